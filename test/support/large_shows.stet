// Shows that are as large as the limits allow. Each request here has to be accepted.
import tasks
import web
import ./client { add_full_cues, cue_setting, join, new_sheet, send, until_out_of_room }

// Starts a sheet with one full cue, and sets all of its lamps `changes` times.
pub fn much_changed_sheet(api: web.Client, changes: Int, is_keyed: Bool = false) -> Text {
  (sheet, bodies) = (new_sheet(api), full_changes())
  add_full_cues(api, sheet, 1, is_keyed)
  for round in 0..changes {
    send(api, "PATCH", "/sheets/{sheet}/cues/1", bodies[round % 2], is_keyed)
  }

  sheet
}

fn full_changes() -> [Text; 2] {
  [cue_setting(1_024, level: 99), cue_setting(1_024, level: 100)]
}

pub fn fill_room(api: web.Client, is_keyed: Bool = false) {
  _ = much_changed_sheet(api, 4_999, is_keyed)
  (sheet, bodies) = (much_changed_sheet(api, 0, is_keyed), full_changes())
  until_out_of_room(
    round => send(api, "PATCH", "/sheets/{sheet}/cues/1", bodies[round % 2], is_keyed)
  )
}

pub fn change_one_lamp(api: web.Client, sheet: Str, times: Int, is_keyed: Bool = false) {
  for level in 0..times {
    send(api, "PATCH", "/sheets/{sheet}/cues/1", cue_setting(1, level), is_keyed)
  }
}

// Builds the largest sheet, and edits it while an operator reads it, and then beside a second
// sheet.
pub fn rehearse_largest_sheet(ann: web.Client, is_keyed: Bool = false) -> Text {
  (cy, sheet) = (join("cy"), much_changed_sheet(ann, 4_000, is_keyed))
  add_full_cues(ann, sheet, 999, is_keyed)
  send(ann, "POST", "/sheets/{sheet}/crew", `{"name":"cy","role":"operator"}`)

  // The reads go on until they've seen the last change.
  _ = tasks.map_index(2, i => match i {
    0 => change_one_lamp(ann, sheet, 50, is_keyed)
    else => while cy.get_json<client.Cues>("/sheets/{sheet}/cues/9").revision < 5_050 {}
  })

  _ = much_changed_sheet(ann, 1_000, is_keyed)
  change_one_lamp(ann, sheet, 20, is_keyed)
  sheet
}
