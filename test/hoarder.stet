// One member stores all that they can on the built server, and the others have to be left room. A
// simulation can't show this, since it depends on how much memory the rows really take.
import exec
import json { Json }
import settings
import web

data Login is Json { name: Text, password: Text }
data Joined is Json { token: Text }
data Sheet is Json { id: Text }
data CueEdit is Json { mode: Text, levels: Map<Text, Int> }

fn start(folder: Setting) -> exec.Child {
  program = settings.program("PROGRAM") else panic("PROGRAM isn't set")
  options = exec.Start {
    output: :pipe,
    settings: [
      exec.EnvVar { name: "STET_MEMORY", value: "512M" },
      exec.EnvVar { name: "DATA", value: folder },
    ],
    overrides: exec.any_environment(),
  }

  :started(server) = exec.start(program, options) else panic("the server didn't start")
  if Exec.stream(server, :output)?.next() is none { panic("the server didn't start") }
  server
}

fn join(name: Str) -> web.Client {
  url = settings.url("URL") else panic("URL isn't set")
  var api = web.Client { site: web.site(url) }
  login = Login { name, password: "a long password" }
  token = api.post_json<Joined>("/join", json.encode(login)).token
  api.auth = web.bearer_from_secret(copy token, url)
  api
}

fn new_sheet(api: web.Client) -> Text { api.post_json<Sheet>("/sheets", `{"title":"Hamlet"}`).id }

fn cue_setting(lamps: Size) -> Text {
  levels = Map.of_pairs(List.filled_by(lamps, index => ("{index + 1}", 50)))
  json.encode(CueEdit { mode: "carry", levels })
}

data Refused { status: Int }

fn send(api: web.Client, method: Str, path: Url, body: Str = "") {
  status = api.send(path, web.Request { method, body: :bytes("application/json", body) }).status()
    else panic("the server didn't respond")
  if status >= 300 { fail Refused { status } }
}

// Each cut hands every lamp on to the next cue, so a tiny request adds 2,048 levels to the history.
fn fill_history(api: web.Client, sheet: Str) {
  send(api, "POST", "/sheets/{sheet}/cues", cue_setting(1_024))
  for id in 1..2_500 {
    send(api, "POST", "/sheets/{sheet}/cues", cue_setting(0))
    send(api, "DELETE", "/sheets/{sheet}/cues/{id}?mode=cue_only")
  }
}

// A Map that has just doubled in size wastes the most memory.
fn fill_cues(api: web.Client, sheet: Str) {
  for _ in 0..100 { send(api, "POST", "/sheets/{sheet}/cues", cue_setting(513)) }
}

// An edit that changes nothing still adds its cue's label to the history, twice.
fn fill_labels(api: web.Client, sheet: Str) {
  cue = json.object().put("mode", "carry").put("label", "💡".repeat(200)).finish()
  send(api, "POST", "/sheets/{sheet}/cues", cue)
  for _ in 1..5_000 { send(api, "PATCH", "/sheets/{sheet}/cues/1", cue_setting(0)) }
}

// Each entry lists the 513 cues that its change was carried to.
fn fill_carried(api: web.Client, sheet: Str) {
  for _ in 0..=513 { send(api, "POST", "/sheets/{sheet}/cues", cue_setting(0)) }

  for revision in 514..5_000 {
    change = CueEdit { mode: "carry", levels: Map.of_pairs([("1", revision % 2)]) }
    send(api, "PATCH", "/sheets/{sheet}/cues/1", json.encode(change))
  }
}

// The hoarder has no room for the sheet, so its designer keeps it.
fn check_handover_refused(designer: web.Client, sheet: Str) {
  send(designer, "POST", "/sheets/{sheet}/crew", `{"name":"mal","role":"assistant"}`)
  handover = web.Request { method: "POST", body: :json(`{"name":"mal"}`) }
  if designer.send("/sheets/{sheet}/designer", handover).status() != 409 {
    panic("a handover took the hoarder past the limit")
  }

  send(designer, "DELETE", "/sheets/{sheet}")
}

fn check_others_have_room(name: Setting, fill: fn(web.Client, Str) fails Refused) {
  server = start(name)
  (hoarder, other) = (join("mal"), join("ann"))
  sheet = new_sheet(other)
  for _ in 0..100 {
    hoard = new_sheet(hoarder)
    fill(hoarder, hoard) catch refused {
      if refused.status != 409 { panic("filling {name} ended with {refused.status}") }
      break
    }
  }

  for _ in 0..100 {
    send(other, "POST", "/sheets/{sheet}/cues", cue_setting(1_024))
  }

  check_handover_refused(other, sheet)
  if exec.stop(server, :term, 30s) is not :exited(0) { panic("the server didn't stop cleanly") }
}

fn main() {
  check_others_have_room("cues", fill_cues)
  check_others_have_room("history", fill_history)

  // With these it takes over a minute, so they're left to slow/hoarder.sh.
  if Env.get("SLOW") is not none {
    check_others_have_room("labels", fill_labels)
    check_others_have_room("carried", fill_carried)
  }
}
