// One member stores all that they can on the built server, and the others have to be left room. A
// simulation can't show this, since it depends on how much memory the rows really take.
import web
import ./client { Refused, cue_setting, join, new_sheet, send }

// The hoarder has no room for the sheet, so its designer keeps it.
fn check_handover_refused(designer: web.Client, sheet: Str) {
  send(designer, "POST", "/sheets/{sheet}/crew", `{"name":"mal","role":"assistant"}`)
  handover = web.Request { method: "POST", body: :json(`{"name":"mal"}`) }
  if designer.send("/sheets/{sheet}/designer", handover).status() != 409 {
    panic("a handover took the hoarder past the limit")
  }

  send(designer, "DELETE", "/sheets/{sheet}")
}

pub fn check_others_have_room(name: Setting, fill: fn(web.Client, Str) fails Refused) {
  server = client.start(name, "512M")
  (hoarder, other) = (join("mal"), join("ann"))
  sheet = new_sheet(other)
  for _ in 0..100 {
    hoard = new_sheet(hoarder)
    fill(hoarder, hoard) catch refused {
      if refused.status != 409 { panic("filling {name} ended with {refused.status}") }
      break
    }
  }

  for _ in 0..100 {
    send(other, "POST", "/sheets/{sheet}/cues", cue_setting(1_024))
  }

  check_handover_refused(other, sheet)
  client.stop(server)
}
