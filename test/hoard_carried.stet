// One member fills their room with changes that carry far.
import web
import ./support/client { cue_setting, send }
import ./support/hoarder { check_others_have_room }

// Each entry lists the 513 cues that its change was carried to.
fn fill_carried(api: web.Client, sheet: Str) {
  for _ in 0..=513 { send(api, "POST", "/sheets/{sheet}/cues", cue_setting(0)) }

  for revision in 514..5_000 {
    send(api, "PATCH", "/sheets/{sheet}/cues/1", cue_setting(1, level: revision % 2))
  }
}

fn main() { check_others_have_room("carried", fill_carried) }
