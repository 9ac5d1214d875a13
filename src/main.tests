// These tests run the real server on a simulated network, disk and clock.
import server/scenarios { Reply, TestClient, anonymous, as_user, kill, start }

fn with_server(scenario: fn()) { scenarios.run(main, scenario) }

fn sign_up(name: Str) -> TestClient {
  as_user(name).with_login(anonymous().post("/join", "name={name}&password={name}+password", :form))
}

test "a member can start a sheet that has a title" with scenarios {
  with_server(() => {
    ann = sign_up("ann")
    created = ann.post("/sheets", `{"title":"Hamlet"}`)
    expect created.status() == 201 and created.text_at("title") == "Hamlet"
    expect ann.post("/sheets", `{"title":""}`).status() == 400
    expect anonymous().post("/sheets", `{"title":"Hamlet"}`).status() == 401
  })
}
