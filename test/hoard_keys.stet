// One member fills their room with edits that each have a key, so that their replies are kept too.
import web
import ./support/client { add_full_cues, cue_setting, send }
import ./support/hoarder { check_others_have_room }

// A tiny undo gets a reply that lists 2,048 levels, and that's larger than its entry.
fn fill_replies(api: web.Client, sheet: Str) {
  add_full_cues(api, sheet, 1)
  send(api, "POST", "/sheets/{sheet}/cues", cue_setting(0))
  send(api, "DELETE", "/sheets/{sheet}/cues/1?mode=cue_only")
  for revision in 3..5_000 {
    send(api, "POST", "/sheets/{sheet}/history/{revision}/undo", is_keyed: true)
  }
}

fn main() { check_others_have_room("keys", fill_replies) }
