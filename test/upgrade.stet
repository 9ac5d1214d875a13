// Undoes edits and hands over a sheet that were saved before either could be done. A simulation
// can't log in to this data, since its password was really hashed.
import io
import json { Json }
import web
import ./support/client { appoint, check_status, join, log_in, recommended_memory, send }

// The last build that had no undo saved this folder. Ann added three cues, cut the second with
// `cue_only` in revision 4, and added an empty cue in its place in revision 5.
const old_data = embed "before_undo/"

data Sheet { id: Text, role: Text }
data Sheets is Json { sheets: List<Sheet> }
data Entry is Json { cue: Int }
data Cues is Json { cues: json.RawJson }
data History is Json { edits: List<json.RawJson> }

const first_three_cues = `[{"id":1,"label":"","barrier":false,"levels":{"1":50}},`
  + `{"id":2,"label":"","barrier":false,"levels":{"2":70}},`
  + `{"id":3,"label":"","barrier":false,"levels":{"3":20}}]`

fn check_role(api: web.Client, id: Str, role: Str) {
  if api.get_json<Sheets>("/sheets").sheets != [Sheet { id, role }] {
    panic("the sheet wasn't handed over")
  }
}

fn main() {
  io.make_folders("data")
  for (name, contents) in old_data { io.save("data/{name}", contents) }
  server = client.start(recommended_memory)
  ann = log_in("ann", "ann password")
  sheet = ann.get_json<Sheets>("/sheets").sheets[0].id

  edits = ann.get_json<History>("/sheets/{sheet}/history").edits
  if edits.size != 5 or edits.any(entry => entry.text().contains("released")) {
    panic("the old entries don't read as they did")
  }

  for (revision, status) in [(4, 409), (5, 200), (4, 200)] {
    check_status(status, ann, "POST", "/sheets/{sheet}/history/{revision}/undo")
  }

  if ann.get_json<Cues>("/sheets/{sheet}/cues").cues.text() != first_three_cues {
    panic("the cues aren't as at revision 3")
  }

  if ann.post_json<Entry>("/sheets/{sheet}/cues", `{"mode":"carry"}`).cue != 5 {
    panic("the next cue didn't get a new id")
  }

  heir = join("heir")
  _ = appoint(ann, sheet, "heir", "operator")
  check_status(409, ann, "POST", "/sheets/{sheet}/designer", `{"name":"heir"}`)
  send(heir, "POST", "/sheets/{sheet}/consent")
  send(ann, "POST", "/sheets/{sheet}/designer", `{"name":"heir"}`)
  check_role(ann, sheet, "assistant")
  check_role(heir, sheet, "designer")
  client.stop(server, time_limit: 10s)
}
