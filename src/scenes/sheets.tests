// Starting, listing and deleting sheets.
import json
import server/scenarios { anonymous }
import ../main { with_server }
import ./helpers { new_sheet, sign_up }

test "a member can start a sheet that has a title" with scenarios {
  with_server(() => {
    ann = sign_up("ann")
    created = ann.post("/sheets", `{"title":"Hamlet"}`)
    expect created.status() == 201 and created.text_at("title") == "Hamlet"
    expect ann.post("/sheets", `{"title":""}`).status() == 400
    expect anonymous().post("/sheets", `{"title":"Hamlet"}`).status() == 401
  })
}

test "members list and delete only their own sheets" with scenarios {
  with_server(() => {
    (ann, bo) = (sign_up("ann"), sign_up("bo"))
    (first, second) = (new_sheet(ann), new_sheet(ann))
    next = ann.get("/sheets?limit=1").text_at("next")
    expect second.ends_with(ann.get("/sheets?from={next}").text_at("sheets.0.id"))
    expect bo.get("/sheets").int_at("sheets.size") == 0
    expect bo.delete(first).status() == 404
    expect ann.delete(first).status() == 204
    expect ann.get("/sheets").int_at("sheets.size") == 1
  })
}

test "titles, labels, pages and a designer's sheets may reach their limits, but not pass them"
    with scenarios {
  with_server(() => {
    ann = sign_up("ann")
    sheet = new_sheet(ann)
    for (size, status) in [(200, 201), (201, 400)] {
      text = "é".repeat(size)
      expect ann.post("/sheets", json.object().put("title", text).finish()).status() == status
      cue = json.object().put("mode", "carry").put("label", text).finish()
      expect ann.post("{sheet}/cues", cue).status() == status
    }

    for (over, status) in [(0, 200), (1, 400)] {
      expect ann.get("/sheets?limit={200 + over}").status() == status
      expect ann.get("{sheet}/history?limit={100 + over}").status() == status
    }

    for _ in 2..100 { _ = new_sheet(ann) }
    expect ann.post("/sheets", `{"title":"One more"}`).status() == 409
  })
}
