// Tries the largest sheet on the built server, for what a simulation can't show: real sockets, real
// files and real sizes.
import exec
import json { Json }
import web
import ./support/client { appoint, check_status, join, lamps_at, recommended_memory, send }
import ./support/large_shows { largest_sheet }

data Seen { levels: Map<Text, Int>, look: Map<Text, Int> }
data GuardedChange is Json { mode: Text, levels: Map<Text, Int?>, seen: Seen }
data CueState is Json { look: Map<Text, Int> }

const max_cues = 1_000
const max_channel = 1_024

// These are revisions 5,001 to 5,004.
fn edit_first_cues(api: web.Client, sheet: Str) {
  seen = Seen { levels: lamps_at(max_channel, 2), look: lamps_at(max_channel, 2) }
  clear_levels = GuardedChange { mode: "cue_only", levels: lamps_at<Int?>(max_channel, none), seen }
  send(api, "PATCH", "/sheets/{sheet}/cues/2", json.encode(clear_levels))
  send(api, "POST", "/sheets/{sheet}/cues/1/move", `{"before":1000}`)
  send(api, "DELETE", "/sheets/{sheet}/cues/3?mode=carry")

  // Cue 4 hasn't changed since it was added, so this looks through all but one of the 5,000
  // entries.
  send(api, "DELETE", "/sheets/{sheet}/cues/4?mode=carry&seen_revision=4")
}

fn check_look(api: web.Client, sheet: Str, cue: Int, level: Int) {
  state = api.get_json<CueState>("/sheets/{sheet}/cues/{cue}")
  if state.look != lamps_at(max_channel, level) { panic("cue {cue} isn't at {level}") }
}

fn undo(api: web.Client, sheet: Str, revision: Int) {
  send(api, "POST", "/sheets/{sheet}/history/{revision}/undo")
}

fn main() {
  var server = client.start(recommended_memory)
  ann = join("ann")
  sheet = largest_sheet(ann)
  check_status(409, ann, "POST", "/sheets/{sheet}/cues", `{"mode":"carry"}`)
  edit_first_cues(ann, sheet)

  _ = exec.stop(server, :kill, 0s)
  server = client.start(recommended_memory)
  for (cue, level) in [(1, 1), (2, 1), (max_cues, max_cues % 101)] {
    check_look(ann, sheet, cue, level)
  }

  for revision in reverse 5_001..5_005 { undo(ann, sheet, revision) }
  for cue in 1..=4 { check_look(ann, sheet, cue, cue) }

  // These cut the last cue, and then bring it back.
  for revision in [5_000, 5_009] { undo(ann, sheet, revision) }
  check_look(ann, sheet, max_cues, max_cues % 101)

  send(ann, "GET", "/sheets/{sheet}/cues")
  send(ann, "GET", "/sheets/{sheet}/history?limit=100")

  // The largest sheet fits a member who has no others, and is then theirs to delete.
  bo = join("bo")
  _ = appoint(ann, sheet, "bo", "operator")
  send(bo, "POST", "/sheets/{sheet}/consent")
  send(ann, "POST", "/sheets/{sheet}/designer", `{"name":"bo"}`)
  send(bo, "DELETE", "/sheets/{sheet}")
  client.stop(server, time_limit: 10s)
}
