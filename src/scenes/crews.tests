// Choosing a sheet's crew, and leaving it.
import server/scenarios
import ../main { with_server }
import ../state { Action }
import ./helpers { appoint, five_cues, keyed_edit, new_sheet, sign_up, write_show }

test "the designer chooses the crew, and the others can only leave" with scenarios {
  with_server(() => {
    (ann, bo, cy) = (sign_up("ann"), sign_up("bo"), sign_up("cy"))
    sheet = new_sheet(ann)
    (assistant, operator) =
      (appoint(ann, sheet, "bo", "assistant"), appoint(ann, sheet, "cy", "operator"))
    expect cy.get("{sheet}/crew").text_at("crew.1.name") == "bo"
    expect bo.get("/sheets").text_at("sheets.0.role") == "assistant"
    expect bo.post("{sheet}/crew", `{"name":"cy","role":"assistant"}`).status() == 403
    expect bo.delete(operator).status() == 403 and bo.delete(sheet).status() == 403

    expect cy.delete(operator).status() == 204 and ann.delete(assistant).status() == 204
    expect cy.get("{sheet}/crew").status() == 404 and bo.get("{sheet}/crew").status() == 404
    expect ann.post("{sheet}/crew", `{"name":"nobody","role":"operator"}`).status() == 422
  })
}

test "a member whose name looks like an email address can be on a crew" with scenarios {
  with_server(() => {
    (ann, bo) = (sign_up("ann"), sign_up("bo@example.com"))
    crew = "{new_sheet(ann)}/crew"
    expect ann.post(crew, `{"name":"bo@example.com","role":"operator"}`).status() == 200
    expect bo.get(crew).status() == 200
  })
}

test "a sheet always has its one designer" with scenarios {
  with_server(() => {
    (ann, _) = (sign_up("ann"), sign_up("bo"))
    crew = "{new_sheet(ann)}/crew"
    expect ann.post(crew, `{"name":"bo","role":"designer"}`).status() == 400
    expect ann.post(crew, `{"name":"ann","role":"operator"}`).status() == 409
    expect ann.delete("{crew}/{ann.get(crew).text_at("crew.0.id")}").status() == 409
  })
}

test "a crew has at most 200 people, whose roles can still change" with scenarios {
  with_server(() => {
    ann = sign_up("ann")
    sheet = new_sheet(ann)
    for number in 1..=200 { _ = sign_up("hand{number}") }
    for number in 1..200 { _ = appoint(ann, sheet, "hand{number}", "operator") }
    expect ann.post("{sheet}/crew", `{"name":"hand200","role":"operator"}`).status() == 409
    expect ann.post("{sheet}/crew", `{"name":"hand1","role":"assistant"}`).status() == 200
    expect ann.get("{sheet}/crew").int_at("crew.size") == 200
  })
}

test "a change of role applies to the very next edit" with scenarios {
  action = each(Action.all)
  with_server(() => {
    (ann, bo) = (sign_up("ann"), sign_up("bo"))
    sheet = new_sheet(ann)
    _ = appoint(ann, sheet, "bo", "assistant")
    write_show(bo, sheet, five_cues)

    _ = appoint(ann, sheet, "bo", "operator")
    expect keyed_edit(bo, sheet, action).status() == 403
      and bo.get("{sheet}/cues").int_at("revision") == 5
    _ = appoint(ann, sheet, "bo", "assistant")
    expect keyed_edit(bo, sheet, action).int_at("revision") == 6
  })
}
