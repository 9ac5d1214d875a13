// What the scenes in this folder share. A `sheet` is always a sheet's path, such as /sheets/S.
import json
import server/scenarios { Reply, TestClient, anonymous, as_user }
import ../state { Action }
import ../tracking { Mode }

pub fn sign_up(name: Str) -> TestClient {
  as_user(name).with_login(anonymous().post("/join", "name={name}&password={name}+password", :form))
}

// Starts a sheet, and returns its path.
pub fn new_sheet(designer: TestClient) -> Text {
  "/sheets/{designer.post("/sheets", `{"title":"Hamlet"}`).text_at("id")}"
}

// Returns the member's path in the crew.
pub fn appoint(designer: TestClient, sheet: Str, name: Str, role: Str) -> Text {
  body = json.object().put("name", name).put("role", role).finish()
  "{sheet}/crew/{designer.post("{sheet}/crew", body).text_at("id")}"
}

pub const two_cues: List<Text> = [
  `{"mode":"carry","levels":{"1":50}}`,
  `{"mode":"carry","levels":{"2":70}}`,
]

pub const three_cues: List<Text> = two_cues + [`{"mode":"carry","levels":{"3":20}}`]

pub const five_cues: List<Text> = [
  `{"mode":"carry","label":"Preset","levels":{"2":30,"1":50}}`,
  `{"mode":"carry","label":"Ghost","levels":{"3":70}}`,
  `{"mode":"carry","label":"Watch"}`,
  `{"mode":"carry","label":"Dawn","levels":{"1":90}}`,
  `{"mode":"carry","label":"Act 2","barrier":true,"levels":{"4":100}}`,
]

// On a new sheet, the cues' ids and their revisions both count up from 1.
pub fn write_show(editor: TestClient, sheet: Str, show: [Text]) {
  for cue in show { expect editor.post("{sheet}/cues", cue).status() == 201 }
}

// Signs a member up, and puts them on the crew.
pub fn recruit(designer: TestClient, sheet: Str, name: Str, role: Str) -> TestClient {
  member = sign_up(name)
  _ = appoint(designer, sheet, name, role)
  member
}

// Ann designs the sheet, and Bo assists her. A test adds anyone else that it needs, since a longer
// setup would leave each race fewer orders to try.
pub data Rehearsal { sheet: Text, ann: TestClient, bo: TestClient }

pub fn rehearsal(show: [Text]) -> Rehearsal {
  ann = sign_up("ann")
  sheet = new_sheet(ann)
  bo = recruit(ann, sheet, "bo", "assistant")
  write_show(ann, sheet, show)
  Rehearsal { sheet, ann, bo }
}

pub fn look(client: TestClient, sheet: Str, id: Int) -> Text {
  client.get("{sheet}/cues/{id}").json_at("look")
}

pub fn written(reader: TestClient, sheet: Str) -> Text {
  reader.get("{sheet}/cues").json_at("cues")
}

pub fn order(reader: TestClient, sheet: Str) -> List<Int> {
  listed = reader.get("{sheet}/cues")
  List.filled_by(listed.int_at("cues.size"), at => listed.int_at("cues.{at}.id"))
}

pub data Colleague is json.Json { id: Text, name: Text, role: Text }

fn crew_of(reader: TestClient, sheet: Str) -> List<Colleague> {
  json.try_decode<List<Colleague>>(reader.get("{sheet}/crew").json_at("crew"))
    else panic("the crew can't be read")
}

pub fn roles(reader: TestClient, sheet: Str) -> Text {
  crew_of(reader, sheet).map(member => "{member.name} {member.role}").sorted().join(", ")
}

pub fn id_of(reader: TestClient, sheet: Str, name: Str) -> Text {
  crew_of(reader, sheet).first_where(member => member.name == name)?.id
    else panic("they aren't on the crew")
}

pub const ann_designs = "ann designer, bo assistant, cy operator"
pub const bo_designs = "ann assistant, bo designer, cy operator"
pub const cy_designs = "ann assistant, bo assistant, cy designer"

pub const dim_lamp_1 = `{"mode":"carry","levels":{"1":30}}`

pub fn set_lamp_1(editor: TestClient, sheet: Str, level: Int) -> Reply {
  editor.patch("{sheet}/cues/1", `{"mode":"carry","levels":{"1":` + "{level}}}")
}

pub fn set_levels(editor: TestClient, sheet: Str, id: Int, levels: Str, seen: Str) -> Reply {
  body = `{"mode":"carry","levels":` + levels + `,"seen":{"levels":` + seen + "}}"
  editor.patch("{sheet}/cues/{id}", body)
}

pub fn relabel_often(editor: TestClient, sheet: Str, edits: Int) {
  for number in 0..edits {
    relabel = json.object().put("mode", "carry").put("label", "Take {number}").finish()
    expect editor.patch("{sheet}/cues/1", relabel).status() == 200
  }
}

pub fn cut(editor: TestClient, sheet: Str, id: Int, seen: Int, mode: Mode = :carry) -> Reply {
  editor.delete("{sheet}/cues/{id}?mode={mode.name}&seen_revision={seen}")
}

pub fn undo(editor: TestClient, sheet: Str, revision: Int) -> Reply {
  editor.post("{sheet}/history/{revision}/undo", "")
}

pub fn keyed_edit(editor: TestClient, sheet: Str, action: Action) -> Reply {
  keyed = editor.with_header("idempotency-key", "edit")
  match action {
    :add => keyed.post("{sheet}/cues", `{"mode":"carry"}`)
    :change => keyed.patch("{sheet}/cues/2", `{"mode":"cue_only","levels":{"1":100}}`)
    :remove => keyed.delete("{sheet}/cues/2?mode=cue_only")
    :move => keyed.post("{sheet}/cues/2/move", `{"before":1}`)
    :undo => undo(keyed, sheet, 5)
  }
}

pub fn drop_history(sender: TestClient, sheet: Str, through: Int) -> Reply {
  sender.delete("{sheet}/history?through={through}")
}

pub fn dismiss(sender: TestClient, sheet: Str, name: Str) -> Reply {
  sender.delete("{sheet}/crew/{id_of(sender, sheet, name)}")
}

pub fn consent(member: TestClient, sheet: Str) {
  expect member.post("{sheet}/consent", "").status() == 204
}

pub fn hand_over(sender: TestClient, sheet: Str, name: Str) -> Reply {
  sender.post("{sheet}/designer", json.object().put("name", name).finish())
}

pub fn refusal(reply: Reply) -> Text { "{reply.status()} {reply.text_at("error")}" }

// The edit is refused, and leaves the cues, the revision and the history as they were.
pub fn expect_conflict(reader: TestClient, sheet: Str, send_edit: fn() -> Reply) {
  paths = ["{sheet}/cues", "{sheet}/history"]
  was = paths.map(path => reader.get(path).body)
  refused = send_edit()
  expect refusal(refused) == "409 edit_conflict"
  expect paths.map(path => reader.get(path).body) == was
}

pub fn expect_no_consent(designer: TestClient, sheet: Str, name: Str) {
  expect refusal(hand_over(designer, sheet, name)) == "409 no_consent"
}
