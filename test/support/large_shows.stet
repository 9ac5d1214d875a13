// Shows that are as large as the limits allow. Each request here has to be accepted.
import tasks
import web
import ./client { add_full_cues, appoint, cue_setting, join, new_sheet, send, until_out_of_room }

// Makes 5,000 edits that each set every lamp, and leave 1,000 cues. Cues 1 to 4 are added first, so
// the rest of the history comes after them. A cue's level ends up as its id, modulo 101.
pub fn largest_sheet(api: web.Client, is_keyed: Bool = false) -> Text {
  sheet = new_sheet(api)
  for id in 1..=4 {
    send(api, "POST", "/sheets/{sheet}/cues", numbered_cue(id), is_keyed)
  }

  change_every_lamp(api, sheet, 3_999, is_keyed)
  send(api, "PATCH", "/sheets/{sheet}/cues/1", numbered_cue(1), is_keyed)
  for id in 5..=1_000 {
    send(api, "POST", "/sheets/{sheet}/cues", numbered_cue(id), is_keyed)
  }

  sheet
}

fn numbered_cue(id: Int) -> Text { cue_setting(1_024, level: id % 101) }

// Starts a sheet with one full cue, and sets all of its lamps `changes` times.
pub fn much_changed_sheet(api: web.Client, changes: Int, is_keyed: Bool = false) -> Text {
  sheet = new_sheet(api)
  add_full_cues(api, sheet, 1, is_keyed)
  change_every_lamp(api, sheet, changes, is_keyed)
  sheet
}

fn change_every_lamp(api: web.Client, sheet: Str, times: Int, is_keyed: Bool) {
  bodies = full_changes()
  for round in 0..times {
    send(api, "PATCH", "/sheets/{sheet}/cues/1", bodies[round % 2], is_keyed)
  }
}

fn full_changes() -> [Text; 2] {
  [cue_setting(1_024, level: 99), cue_setting(1_024, level: 100)]
}

pub fn fill_room(api: web.Client, is_keyed: Bool = false) {
  _ = much_changed_sheet(api, 4_999, is_keyed)
  (sheet, bodies) = (much_changed_sheet(api, 0, is_keyed), full_changes())
  until_out_of_room(
    round => send(api, "PATCH", "/sheets/{sheet}/cues/1", bodies[round % 2], is_keyed)
  )
}

pub fn change_one_lamp(api: web.Client, sheet: Str, times: Int, is_keyed: Bool = false) {
  for level in 0..times {
    send(api, "PATCH", "/sheets/{sheet}/cues/1", cue_setting(1, level), is_keyed)
  }
}

// Builds the largest sheet, and edits it while an operator reads it, and then beside a second
// sheet.
pub fn rehearse_largest_sheet(ann: web.Client, is_keyed: Bool = false) -> Text {
  (cy, sheet) = (join("cy"), largest_sheet(ann, is_keyed))
  _ = appoint(ann, sheet, "cy", "operator")

  // The reads go on until they've seen the last change.
  _ = tasks.map_index(2, i => match i {
    0 => change_one_lamp(ann, sheet, 50, is_keyed)
    else => while cy.get_json<client.Cues>("/sheets/{sheet}/cues/9").revision < 5_050 {}
  })

  _ = much_changed_sheet(ann, 1_000, is_keyed)
  change_one_lamp(ann, sheet, 20, is_keyed)
  sheet
}
