// Tries the built server, for what a simulation can't show: real sockets, real files and real
// sizes. It runs in an empty folder, with the program's path in PROGRAM and its address in URL.
import exec
import json { Json }
import settings
import web
import ./support/client { recommended_memory }

data Login is Json { name: Text, password: Text }
data Joined is Json { token: Text }
data Sheet is Json { id: Text }
data Seen { levels: Map<Text, Int>, look: Map<Text, Int> }
data CueEdit is Json { mode: Text, levels: Map<Text, Int?>, seen: Seen? = none }
data CueState is Json { look: Map<Text, Int> }

const max_cues = 1_000
const max_channel = 1_024

fn every_lamp<T: Copy>(level: T) -> Map<Text, T> {
  Map.of_pairs(List.filled_by(max_channel, index => ("{index + 1}", level)))
}

fn every_lamp_at(level: Int) -> Text {
  json.encode(CueEdit { mode: "carry", levels: every_lamp(some(level)) })
}

// Fails unless the server responds with a 2xx status.
fn send(api: web.Client, method: Str, path: Url, body: Str) {
  _ = api.request(path, web.Request { method, body: :bytes("application/json", body) })
}

// Makes 5,000 edits that each set every lamp. A cue's level ends up as its id, modulo 101.
fn fill_sheet(api: web.Client, sheet: Str) {
  send(api, "POST", "/sheets/{sheet}/cues", every_lamp_at(0))
  for id in 2..=4 {
    send(api, "POST", "/sheets/{sheet}/cues", every_lamp_at(id % 101))
  }

  for round in reverse 0..4_000 {
    send(api, "PATCH", "/sheets/{sheet}/cues/1", every_lamp_at(1 + round % 2))
  }

  for id in 5..=max_cues {
    send(api, "POST", "/sheets/{sheet}/cues", every_lamp_at(id % 101))
  }

  one_more = web.Request { method: "POST", body: :json(`{"mode":"carry"}`) }
  status = api.send("/sheets/{sheet}/cues", one_more).status()
  if status != 409 { panic("a full sheet didn't refuse another cue") }
}

fn check_look(api: web.Client, sheet: Str, cue: Int, level: Int) {
  state = api.get_json<CueState>("/sheets/{sheet}/cues/{cue}")
  if state.look != every_lamp(level) { panic("cue {cue} isn't at {level}") }
}

fn undo(api: web.Client, sheet: Str, revision: Int) {
  _ = api.request("/sheets/{sheet}/history/{revision}/undo", web.Request { method: "POST" })
}

fn main() {
  url = settings.url("URL") else panic("URL isn't set")
  var api = web.Client { site: web.site(url) }, server = client.start("data", recommended_memory)
  login = Login { name: "ann", password: "a long password" }
  token = api.post_json<Joined>("/join", json.encode(login)).token
  api.auth = web.bearer_from_secret(copy token, url)
  sheet = api.post_json<Sheet>("/sheets", `{"title":"Hamlet"}`).id

  fill_sheet(api, sheet)
  seen = Seen { levels: every_lamp(2), look: every_lamp(2) }
  clear_levels = CueEdit { mode: "cue_only", levels: every_lamp<Int?>(none), seen }
  send(api, "PATCH", "/sheets/{sheet}/cues/2", json.encode(clear_levels))
  send(api, "POST", "/sheets/{sheet}/cues/1/move", `{"before":1000}`)
  _ = api.request("/sheets/{sheet}/cues/3?mode=carry", web.Request { method: "DELETE" })

  // Cue 4 hasn't changed since it was added, so this looks through all but one of the 5,000
  // entries.
  _ = api.request("/sheets/{sheet}/cues/4?mode=carry&seen_revision=4", web.Request {
    method: "DELETE",
  })

  _ = exec.stop(server, :kill, 0s)
  server = client.start("data", recommended_memory)
  for (cue, level) in [(1, 1), (2, 1), (max_cues, max_cues % 101)] {
    check_look(api, sheet, cue, level)
  }

  for revision in reverse 5_001..5_005 { undo(api, sheet, revision) }
  for cue in 1..=4 { check_look(api, sheet, cue, cue) }

  // These cut the last cue, and then bring it back.
  for revision in [5_000, 5_009] { undo(api, sheet, revision) }
  check_look(api, sheet, max_cues, max_cues % 101)

  _ = api.request("/sheets/{sheet}/cues", web.Request {})
  _ = api.request("/sheets/{sheet}/history?limit=100", web.Request {})

  // The largest sheet fits a member who has no others, and is then theirs to delete.
  heir = web.Client { site: web.site(url) }.post_json<Joined>("/join", json.encode(Login {
    ..login,
    name: "bo",
  }))

  send(api, "POST", "/sheets/{sheet}/crew", `{"name":"bo","role":"operator"}`)
  heir_api = web.Client { site: web.site(url), auth: web.bearer_from_secret(copy heir.token, url) }
  send(heir_api, "POST", "/sheets/{sheet}/consent", "")
  send(api, "POST", "/sheets/{sheet}/designer", `{"name":"bo"}`)
  _ = heir_api.request("/sheets/{sheet}", web.Request { method: "DELETE" })

  if exec.stop(server, :term, 10s) is not :exited(0) { panic("the server didn't stop cleanly") }
}
