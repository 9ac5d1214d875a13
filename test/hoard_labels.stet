// One member fills their room with long labels.
import json
import web
import ./support/client { cue_setting, send }
import ./support/hoarder { check_others_have_room }

// An edit that changes nothing still adds its cue's label to the history, twice.
fn fill_labels(api: web.Client, sheet: Str) {
  cue = json.object().put("mode", "carry").put("label", "💡".repeat(200)).finish()
  send(api, "POST", "/sheets/{sheet}/cues", cue)
  for _ in 1..5_000 { send(api, "PATCH", "/sheets/{sheet}/cues/1", cue_setting(0)) }
}

fn main() { check_others_have_room("labels", fill_labels) }
