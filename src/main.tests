// These tests run the real server on a simulated network, disk and clock.
import json
import server/scenarios { Reply, TestClient, anonymous, as_user, kill, start }

fn with_server(scenario: fn()) { scenarios.run(main, scenario) }

fn sign_up(name: Str) -> TestClient {
  as_user(name).with_login(anonymous().post("/join", "name={name}&password={name}+password", :form))
}

test "a member can start a sheet that has a title" with scenarios {
  with_server(() => {
    ann = sign_up("ann")
    created = ann.post("/sheets", `{"title":"Hamlet"}`)
    expect created.status() == 201 and created.text_at("title") == "Hamlet"
    expect ann.post("/sheets", `{"title":""}`).status() == 400
    expect anonymous().post("/sheets", `{"title":"Hamlet"}`).status() == 401
  })
}

// Starts a sheet, and returns its path.
fn new_sheet(designer: TestClient) -> Text {
  "/sheets/{designer.post("/sheets", `{"title":"Hamlet"}`).text_at("id")}"
}

test "members list and delete only their own sheets" with scenarios {
  with_server(() => {
    (ann, bo) = (sign_up("ann"), sign_up("bo"))
    (first, second) = (new_sheet(ann), new_sheet(ann))
    next = ann.get("/sheets?limit=1").text_at("next")
    expect second.ends_with(ann.get("/sheets?from={next}").text_at("sheets.0.id"))
    expect bo.get("/sheets").int_at("sheets.size") == 0
    expect bo.delete(first).status() == 404
    expect ann.delete(first).status() == 204
    expect ann.get("/sheets").int_at("sheets.size") == 1
  })
}

// Returns the member's path in the crew.
fn appoint(designer: TestClient, sheet: Str, name: Str, role: Str) -> Text {
  body = json.object().put("name", name).put("role", role).finish()
  "{sheet}/crew/{designer.post("{sheet}/crew", body).text_at("id")}"
}

test "the designer chooses the crew, and the others can only leave" with scenarios {
  with_server(() => {
    (ann, bo, cy) = (sign_up("ann"), sign_up("bo"), sign_up("cy"))
    sheet = new_sheet(ann)
    (assistant, operator) =
      (appoint(ann, sheet, "bo", "assistant"), appoint(ann, sheet, "cy", "operator"))
    expect cy.get("{sheet}/crew").text_at("crew.1.name") == "bo"
    expect bo.get("/sheets").text_at("sheets.0.role") == "assistant"
    expect bo.post("{sheet}/crew", `{"name":"cy","role":"assistant"}`).status() == 403
    expect bo.delete(operator).status() == 403 and bo.delete(sheet).status() == 403

    expect cy.delete(operator).status() == 204 and ann.delete(assistant).status() == 204
    expect cy.get("{sheet}/crew").status() == 404 and bo.get("{sheet}/crew").status() == 404
    expect ann.post("{sheet}/crew", `{"name":"nobody","role":"operator"}`).status() == 422
  })
}

test "a sheet always has its one designer" with scenarios {
  with_server(() => {
    (ann, _) = (sign_up("ann"), sign_up("bo"))
    crew = "{new_sheet(ann)}/crew"
    expect ann.post(crew, `{"name":"bo","role":"designer"}`).status() == 400
    expect ann.post(crew, `{"name":"ann","role":"operator"}`).status() == 409
    expect ann.delete("{crew}/{ann.get(crew).text_at("crew.0.id")}").status() == 409
  })
}
