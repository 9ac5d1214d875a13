// These tests run the real server on a simulated network, disk and clock.
import server/scenarios { Reply, TestClient, anonymous, as_user, kill, start }

fn with_server(scenario: fn()) { scenarios.run(main, scenario) }

fn sign_up(name: Str) -> TestClient {
  as_user(name).with_login(anonymous().post("/join", "name={name}&password={name}+password", :form))
}

test "a member can start a sheet that has a title" with scenarios {
  with_server(() => {
    ann = sign_up("ann")
    created = ann.post("/sheets", `{"title":"Hamlet"}`)
    expect created.status() == 201 and created.text_at("title") == "Hamlet"
    expect ann.post("/sheets", `{"title":""}`).status() == 400
    expect anonymous().post("/sheets", `{"title":"Hamlet"}`).status() == 401
  })
}

// Starts a sheet, and returns its path.
fn new_sheet(designer: TestClient) -> Text {
  "/sheets/{designer.post("/sheets", `{"title":"Hamlet"}`).text_at("id")}"
}

test "members list and delete only their own sheets" with scenarios {
  with_server(() => {
    (ann, bo) = (sign_up("ann"), sign_up("bo"))
    (first, second) = (new_sheet(ann), new_sheet(ann))
    next = ann.get("/sheets?limit=1").text_at("next")
    expect second.ends_with(ann.get("/sheets?from={next}").text_at("sheets.0.id"))
    expect bo.get("/sheets").int_at("sheets.size") == 0
    expect bo.delete(first).status() == 404
    expect ann.delete(first).status() == 204
    expect ann.get("/sheets").int_at("sheets.size") == 1
  })
}
