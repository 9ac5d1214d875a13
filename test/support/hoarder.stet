// One member stores all that they can on the built server, and the others have to be left room. A
// simulation can't show this, since it depends on how much memory the rows really take.
import web
import ./client {
  Refused, add_full_cues, appoint, check_status, join, new_sheet, revision_of, send, tight_memory,
}

// The hoarder has no room for the sheet, so its designer keeps it.
fn check_handover_refused(designer: web.Client, hoarder: web.Client, sheet: Str) {
  _ = appoint(designer, sheet, "mal", "assistant")
  send(hoarder, "POST", "/sheets/{sheet}/consent")
  check_status(409, designer, "POST", "/sheets/{sheet}/designer", `{"name":"mal"}`)
  send(designer, "DELETE", "/sheets/{sheet}")
}

// Whatever the histories are full of, dropping them makes room, and no sheet has to go.
fn check_room_comes_back(designer: web.Client, sheets: [Text]) {
  for sheet in sheets {
    through = revision_of(designer, sheet) - 1
    if through >= 1 {
      send(designer, "DELETE", "/sheets/{sheet}/history?through={through}")
    }
  }

  for sheet in sheets { add_full_cues(designer, sheet, 1) }
  add_full_cues(designer, new_sheet(designer), 100)
}

pub fn check_others_have_room(name: Setting, fill: fn(web.Client, Str) fails Refused) {
  server = client.start(tight_memory, name)
  (hoarder, other) = (join("mal"), join("ann"))
  sheet = new_sheet(other)
  var hoards = List<Text>()
  for _ in 0..100 {
    hoard = new_sheet(hoarder)
    hoards.push(hoard)
    fill(hoarder, hoard) catch refused {
      if refused.status != 409 { panic("filling {name} ended with {refused.status}") }
      break
    }
  }

  add_full_cues(other, sheet, 100)
  check_handover_refused(other, hoarder, sheet)
  check_room_comes_back(hoarder, hoards)
  client.stop(server)
}
