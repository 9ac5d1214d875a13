// Starts the built server and calls it, for the scripts that test how much it has room for.
import codec
import exec
import json { Json }
import settings
import web

data Login is Json { name: Text, password: Text }
data Joined is Json { token: Text }
data Sheet is Json { id: Text }
data CueEdit is Json { mode: Text, levels: Map<Text, Int> }
pub data Cues { revision: Int }
pub Cues is Json

pub const recommended_memory: Setting = "2G"  // As README.md says.

pub fn start(folder: Setting, memory: Setting) -> exec.Child {
  program = settings.program("PROGRAM") else panic("PROGRAM isn't set")
  options = exec.Start {
    output: :pipe,
    settings: [
      exec.EnvVar { name: "STET_MEMORY", value: memory },
      exec.EnvVar { name: "DATA", value: folder },
    ],
    overrides: exec.any_environment(),
  }

  :started(server) = exec.start(program, options) else panic("the server didn't start")
  if Exec.stream(server, :output)?.next() is none { panic("the server didn't start") }
  server
}

pub fn stop(server: exec.Child) {
  if exec.stop(server, :term, 30s) is not :exited(0) { panic("the server didn't stop cleanly") }
}

pub fn join(name: Str) -> web.Client {
  url = settings.url("URL") else panic("URL isn't set")
  var api = web.Client { site: web.site(url) }
  login = Login { name, password: "a long password" }
  token = api.post_json<Joined>("/join", json.encode(login)).token
  api.auth = web.bearer_from_secret(copy token, url)
  api
}

pub fn new_sheet(api: web.Client) -> Text {
  api.post_json<Sheet>("/sheets", `{"title":"Hamlet"}`).id
}

pub fn cue_setting(lamps: Size, level: Int = 50) -> Text {
  levels = Map.of_pairs(List.filled_by(lamps, index => ("{index + 1}", level)))
  json.encode(CueEdit { mode: "carry", levels })
}

pub data Refused { status: Int }

// With `is_keyed`, the request has a new Idempotency-Key.
pub fn send(api: web.Client, method: Str, path: Url, body: Str = "", is_keyed: Bool = false) {
  key = codec.hex(Random.bytes(16))
  headers: List<(Str, Str)> = if is_keyed { [("idempotency-key", key)] } else { [] }
  request = web.Request { method, headers, body: :bytes("application/json", body) }
  status = api.send(path, request).status() else panic("the server didn't respond")
  if status >= 300 { fail Refused { status } }
}

// Sends one request for each round, until one gets the 409 for a designer's 250 MB.
pub fn until_out_of_room(send_one: fn(Int) fails Refused) {
  for round in 0..5_000 {
    send_one(round) catch Refused { status: 409 } { return }
  }

  panic("the designer never ran out of room")
}

pub fn revision_of(api: web.Client, sheet: Str) -> Int {
  api.get_json<Cues>("/sheets/{sheet}/cues").revision
}

pub fn add_full_cues(api: web.Client, sheet: Str, count: Int, is_keyed: Bool = false) {
  cue = cue_setting(1_024)
  for _ in 0..count { send(api, "POST", "/sheets/{sheet}/cues", cue, is_keyed) }
}
