// Starts the built server and calls it. A script runs in an empty folder, with the program's path
// in PROGRAM and its address in URL.
import codec
import exec
import json { Json }
import settings
import web

data Login is Json { name: Text, password: Text }
data Session is Json { token: Text }
data Identified is Json { id: Text }
data CueEdit is Json { mode: Text, levels: Map<Text, Int> }
pub data Cues { revision: Int }
pub Cues is Json

pub const recommended_memory: Setting = "2G"  // As README.md says.

// About twice a designer's 250 MB. If rows took much more than src/footprint.stet estimates, a
// server this small would run out of memory before their designer got the 409.
pub const tight_memory: Setting = "512M"

// With no `folder`, the server saves to its default one, data/.
pub fn start(memory: Setting, folder: Setting? = none) -> exec.Child {
  program = settings.program("PROGRAM") else panic("PROGRAM isn't set")
  var variables: List<exec.EnvVar> = [exec.EnvVar { name: "STET_MEMORY", value: memory }]
  if folder is some(value) { variables.push(exec.EnvVar { name: "DATA", value }) }
  options = exec.Start { output: :pipe, settings: variables, overrides: exec.any_environment() }

  :started(server) = exec.start(program, options) else panic("the server didn't start")
  if Exec.stream(server, :output)?.next() is none { panic("the server didn't start") }
  server
}

pub fn stop(server: exec.Child, time_limit: Duration = 30s) {
  if exec.stop(server, :term, time_limit) is not :exited(0) {
    panic("the server didn't stop cleanly")
  }
}

pub fn join(name: Str) -> web.Client {
  sign_in("/join", Login { name, password: "a long password" })
}

pub fn log_in(name: Str, password: Str) -> web.Client {
  sign_in("/login", Login { name, password })
}

fn sign_in(route: Url, login: Login) -> web.Client {
  url = settings.url("URL") else panic("URL isn't set")
  var api = web.Client { site: web.site(url) }
  token = api.post_json<Session>(route, json.encode(login)).token
  api.auth = web.bearer_from_secret(copy token, url)
  api
}

pub fn new_sheet(api: web.Client) -> Text {
  api.post_json<Identified>("/sheets", `{"title":"Hamlet"}`).id
}

// Returns the member's id.
pub fn appoint(designer: web.Client, sheet: Str, name: Str, role: Str) -> Text {
  body = json.object().put("name", name).put("role", role).finish()
  designer.post_json<Identified>("/sheets/{sheet}/crew", body).id
}

pub fn lamps_at<T: Copy>(lamps: Size, level: T) -> Map<Text, T> {
  Map.of_pairs(List.filled_by(lamps, index => ("{index + 1}", level)))
}

pub fn cue_setting(lamps: Size, level: Int = 50) -> Text {
  json.encode(CueEdit { mode: "carry", levels: lamps_at(lamps, level) })
}

pub data Refused { status: Int }

// With `is_keyed`, the request has a new Idempotency-Key.
pub fn send(api: web.Client, method: Str, path: Url, body: Str = "", is_keyed: Bool = false) {
  key = codec.hex(Random.bytes(16))
  headers: List<(Str, Str)> = if is_keyed { [("idempotency-key", key)] } else { [] }
  request = web.Request { method, headers, body: :bytes("application/json", body) }
  status = api.send(path, request).status() else panic("the server didn't respond")
  if status >= 300 { fail Refused { status } }
}

pub fn check_status(expected: Int, api: web.Client, method: Str, path: Url, body: Str = "") {
  request = web.Request { method, body: :bytes("application/json", body) }
  status = api.send(path, request).status() else panic("the server didn't respond")
  if status != expected { panic("{method} {path} got {status}, and not {expected}") }
}

// Sends one request for each round, until one gets the 409 for a designer's 250 MB.
pub fn until_out_of_room(send_one: fn(Int) fails Refused) {
  for round in 0..5_000 {
    send_one(round) catch Refused { status: 409 } { return }
  }

  panic("the designer never ran out of room")
}

pub fn revision_of(api: web.Client, sheet: Str) -> Int {
  api.get_json<Cues>("/sheets/{sheet}/cues").revision
}

pub fn add_full_cues(api: web.Client, sheet: Str, count: Int, is_keyed: Bool = false) {
  cue = cue_setting(1_024)
  for _ in 0..count { send(api, "POST", "/sheets/{sheet}/cues", cue, is_keyed) }
}
