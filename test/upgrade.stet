// Undoes edits and hands over a sheet that were saved before either could be done. A simulation
// can't log in to this data, since its password was really hashed.
import exec
import io
import json { Json }
import settings
import web

// The last build that had no undo saved this folder. Ann added three cues, cut the second with
// `cue_only` in revision 4, and added an empty cue in its place in revision 5.
const old_data = embed "before_undo/"

data Joined is Json { token: Text }
data Sheet { id: Text, role: Text }
data Sheets is Json { sheets: List<Sheet> }
data CrewMember is Json { id: Text }
data Entry is Json { cue: Int }
data Cues is Json { cues: json.RawJson }
data History is Json { edits: List<json.RawJson> }

const first_three_cues = `[{"id":1,"label":"","barrier":false,"levels":{"1":50}},`
  + `{"id":2,"label":"","barrier":false,"levels":{"2":70}},`
  + `{"id":3,"label":"","barrier":false,"levels":{"3":20}}]`

fn start_on_old_data() -> exec.Child {
  io.make_folders("data")
  for (name, contents) in old_data { io.save("data/{name}", contents) }

  program = settings.program("PROGRAM") else panic("PROGRAM isn't set")
  options = exec.Start { output: :pipe, error: :inherit, overrides: exec.any_environment() }
  :started(server) = exec.start(program, options) else panic("the server didn't start")
  if Exec.stream(server, :output)?.next() is none { panic("the server didn't start") }
  server
}

fn check_role(api: web.Client, id: Str, role: Str) {
  if api.get_json<Sheets>("/sheets").sheets != [Sheet { id, role }] {
    panic("the sheet wasn't handed over")
  }
}

fn main() {
  url = settings.url("URL") else panic("URL isn't set")
  server = start_on_old_data()
  var api = web.Client { site: web.site(url) }
  token = api.post_json<Joined>("/login", `{"name":"ann","password":"ann password"}`).token
  api.auth = web.bearer_from_secret(copy token, url)
  sheet = api.get_json<Sheets>("/sheets").sheets[0].id

  edits = api.get_json<History>("/sheets/{sheet}/history").edits
  if edits.size != 5 or edits.any(entry => entry.text().contains("released")) {
    panic("the old entries don't read as they did")
  }

  post = web.Request { method: "POST" }
  for (revision, status) in [(4, 409), (5, 200), (4, 200)] {
    if api.send("/sheets/{sheet}/history/{revision}/undo", post).status() != status {
      panic("undo {revision} didn't get {status}")
    }
  }

  if api.get_json<Cues>("/sheets/{sheet}/cues").cues.text() != first_three_cues {
    panic("the cues aren't as at revision 3")
  }

  if api.post_json<Entry>("/sheets/{sheet}/cues", `{"mode":"carry"}`).cue != 5 {
    panic("the next cue didn't get a new id")
  }

  heir = web.Client { site: web.site(url) }.post_json<Joined>(
    "/join",
    `{"name":"heir","password":"a long password"}`,
  )
  _ = api.post_json<CrewMember>("/sheets/{sheet}/crew", `{"name":"heir","role":"operator"}`)
  handover = web.Request { method: "POST", body: :json(`{"name":"heir"}`) }
  if api.send("/sheets/{sheet}/designer", handover).status() != 409 {
    panic("an old sheet was handed over without consent")
  }

  heir_api = web.Client { site: web.site(url), auth: web.bearer_from_secret(copy heir.token, url) }
  _ = heir_api.request("/sheets/{sheet}/consent", post)
  _ = api.post_json<CrewMember>("/sheets/{sheet}/designer", `{"name":"heir"}`)
  check_role(api, sheet, "assistant")
  check_role(heir_api, sheet, "designer")

  if exec.stop(server, :term, 10s) is not :exited(0) { panic("the server didn't stop cleanly") }
}
