// One member fills their room with levels, in cues and then in histories.
import web
import ./support/client { cue_setting, send }
import ./support/hoarder { check_others_have_room }

// Each cut hands every lamp on to the next cue, so a tiny request adds 2,048 levels to the history.
fn fill_history(api: web.Client, sheet: Str) {
  send(api, "POST", "/sheets/{sheet}/cues", cue_setting(1_024))
  for id in 1..2_500 {
    send(api, "POST", "/sheets/{sheet}/cues", cue_setting(0))
    send(api, "DELETE", "/sheets/{sheet}/cues/{id}?mode=cue_only")
  }
}

// A Map that has just doubled in size wastes the most memory.
fn fill_cues(api: web.Client, sheet: Str) {
  for _ in 0..100 { send(api, "POST", "/sheets/{sheet}/cues", cue_setting(513)) }
}

fn main() {
  check_others_have_room("cues", fill_cues)
  check_others_have_room("history", fill_history)
}
