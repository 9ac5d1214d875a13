// Handing a sheet to a new designer.
import json
import tasks
import server/scenarios { start }
import ../main { with_server }
import ./helpers {
  Colleague, Rehearsal, ann_designs, appoint, bo_designs, consent, cy_designs, dismiss, hand_over,
  id_of, new_sheet, recruit, refusal, rehearsal, roles, sign_up, two_cues, undo,
}

test "a handover changes two roles and nothing else, and outlasts a restart" with scenarios {
  restarts = each(false, true)
  with_server(() => {
    Rehearsal { sheet, ann, bo } = rehearsal(two_cues)
    cy = recruit(ann, sheet, "cy", "operator")
    consent(bo, sheet)
    paths = ["{sheet}/cues", "{sheet}/history"]
    was = paths.map(path => cy.get(path).body)
    heir = Colleague { id: id_of(ann, sheet, "bo"), name: "bo", role: "designer" }
    reply = hand_over(ann, sheet, "bo")
    expect reply.status() == 200 and reply.body == json.encode(heir)
    if restarts { start([]) }

    expect roles(cy, sheet) == bo_designs
    for (member, role) in [(ann, "assistant"), (bo, "designer"), (cy, "operator")] {
      listed = member.get("/sheets")
      expect sheet == "/sheets/{listed.text_at("sheets.0.id")}"
      expect listed.text_at("sheets.0.title") == "Hamlet"
        and listed.text_at("sheets.0.role") == role
    }

    expect paths.map(path => cy.get(path).body) == was
    expect cy.get("{sheet}/cues").int_at("revision") == 2
  })
}

test "the former designer has an assistant's rights, and the new one a designer's" with scenarios {
  with_server(() => {
    Rehearsal { sheet, ann, bo } = rehearsal(two_cues)
    _ = recruit(ann, sheet, "cy", "operator")
    _ = sign_up("di")
    consent(bo, sheet)
    add_di = `{"name":"di","role":"operator"}`
    expect hand_over(ann, sheet, "bo").status() == 200
    expect ann.delete(sheet).status() == 403 and ann.post("{sheet}/crew", add_di).status() == 403
    expect dismiss(ann, sheet, "cy").status() == 403
    expect hand_over(ann, sheet, "cy").status() == 403
    expect ann.patch("{sheet}/cues/1", `{"mode":"carry","label":"Dusk"}`).int_at("revision") == 3

    expect undo(bo, sheet, 2).status() == 200
    expect bo.post("{sheet}/crew", add_di).status() == 200
    expect refusal(dismiss(bo, sheet, "bo")) == "409 is_designer"
  })
}

test "the former designer can leave, and keeps their other sheets" with scenarios {
  with_server(() => {
    Rehearsal { sheet, ann, bo } = rehearsal(two_cues)
    consent(bo, sheet)
    other = new_sheet(ann)
    _ = appoint(ann, other, "bo", "assistant")
    expect hand_over(ann, sheet, "bo").status() == 200
    expect dismiss(ann, sheet, "ann").status() == 204
    expect ann.get("{sheet}/cues").status() == 404 and bo.delete(sheet).status() == 204
    expect roles(ann, other) == "ann designer, bo assistant"
  })
}

test "an operator can be handed a sheet, and hand it back" with scenarios {
  with_server(() => {
    Rehearsal { sheet, ann, .. } = rehearsal(two_cues)
    cy = recruit(ann, sheet, "cy", "operator")
    consent(cy, sheet)
    expect hand_over(ann, sheet, "cy").status() == 200
    expect cy.post("{sheet}/cues", `{"mode":"carry"}`).status() == 201
    consent(ann, sheet)
    expect hand_over(cy, sheet, "ann").status() == 200
    expect roles(ann, sheet) == "ann designer, bo assistant, cy assistant"
  })
}

test "only the designer can hand a sheet over, and only to another of its crew" with scenarios {
  with_server(() => {
    Rehearsal { sheet, ann, bo } = rehearsal(two_cues)
    cy = recruit(ann, sheet, "cy", "operator")
    di = sign_up("di")
    for name in ["ann", "bo", "cy", "di", "nobody", ""] {
      expect [bo, cy, di].map(sender => hand_over(sender, sheet, name).status()) == [403, 403, 404]
    }

    expect refusal(hand_over(ann, sheet, "di")) == "409 not_on_crew"
    expect refusal(hand_over(ann, sheet, "ann")) == "409 is_designer"
    expect refusal(hand_over(ann, sheet, "nobody")) == "422 no_such_member"
    expect ann.post("{sheet}/designer", `{}`).status() == 400
    expect ann.post("{sheet}/crew", `{"name":"bo","role":"designer"}`).status() == 400
    expect roles(ann, sheet) == ann_designs
  })
}

test "a handover reads a name as adding someone to the crew does" with scenarios {
  (typed, name) = each(("BO", "bo"), (" bo ", "bo"), ("Eve@Example.com", "eve@example.com"))
  with_server(() => {
    Rehearsal { sheet, ann, bo } = rehearsal(two_cues)
    eve = sign_up("eve@example.com")
    place = appoint(ann, sheet, typed, "operator")
    consent(if name == "bo" { bo } else { eve }, sheet)
    expect refusal(hand_over(ann, sheet, "ANN")) == "409 is_designer"
    reply = hand_over(ann, sheet, typed)
    expect place == "{sheet}/crew/{reply.text_at("id")}" and reply.text_at("name") == name
  })
}

test "of simultaneous handovers, just one is accepted" with scenarios {
  with_server(() => {
    Rehearsal { sheet, ann, bo } = rehearsal(two_cues)
    cy = recruit(ann, sheet, "cy", "operator")
    for heir in [bo, cy] { consent(heir, sheet) }
    statuses = simulate(
      only: [],
      () => tasks.map_index(2, i => hand_over(ann, sheet, ["bo", "cy"][i]).status()),
    )
    expect statuses == [200, 403] or statuses == [403, 200]
    expect roles(ann, sheet) == if statuses[0] == 200 { bo_designs } else { cy_designs }
  })
}

test "a handover can't give its new designer more than 100 sheets, and frees a place for the former"
    with scenarios {
  with_server(() => {
    Rehearsal { sheet, ann, bo } = rehearsal(two_cues)
    _ = recruit(ann, sheet, "cy", "operator")
    consent(bo, sheet)
    spare = new_sheet(bo)
    for _ in 1..100 { _ = (new_sheet(ann), new_sheet(bo)) }
    refused = hand_over(ann, sheet, "bo")
    expect refused.status() == 409 and refused.contains("100 sheets")
    expect roles(ann, sheet) == ann_designs

    expect bo.delete(spare).status() == 204 and hand_over(ann, sheet, "bo").status() == 200
    expect bo.post("/sheets", `{"title":"One more"}`).status() == 409
    expect ann.post("/sheets", `{"title":"One more"}`).status() == 201
  })
}

test "of simultaneous handovers to someone with room for one sheet, just one is accepted"
    with scenarios {
  set_time_limit(5m)
  with_server(() => {
    (designers, bo) = ([sign_up("ann"), sign_up("cy")], sign_up("bo"))
    paths = designers.map(designer => new_sheet(designer))
    for i in 0..2 { _ = appoint(designers[i], paths[i], "bo", "operator") }
    for path in paths { consent(bo, path) }
    for _ in 0..99 { _ = new_sheet(bo) }
    statuses = simulate(only: [], () => tasks.map_index(2, i => {
      hand_over(designers[i], paths[i], "bo").status()
    }))

    expect statuses.sorted() == [200, 409]
    expect bo.get("/sheets?limit=200").body.count(`"designer"`) == 100
  })
}

test "a sheet keeps a designer if it's handed to someone just as they leave" with scenarios {
  with_server(() => {
    Rehearsal { sheet, ann, bo } = rehearsal(two_cues)
    _ = recruit(ann, sheet, "cy", "operator")
    consent(bo, sheet)
    calls = [
      ann.new_request("POST", "{sheet}/designer", `{"name":"bo"}`),
      bo.new_request("DELETE", "{sheet}/crew/{id_of(bo, sheet, "bo")}", ""),
    ]

    statuses = simulate(only: [], () => tasks.map_index(2, i => calls[i].send().status()))
    expect statuses == [200, 409] or statuses == [409, 204]
    expect roles(ann, sheet)
      == if statuses[0] == 200 { bo_designs } else { "ann designer, cy operator" }
  })
}

test "whatever fails, a handover is saved whole or not at all, and can be retried" with scenarios {
  set_time_limit(5m)
  with_server(() => {
    Rehearsal { sheet, ann, bo } = rehearsal(two_cues)
    _ = recruit(ann, sheet, "cy", "operator")
    consent(bo, sheet)
    keyed = ann.with_header("idempotency-key", "handover")
    reply = simulate(() => hand_over(keyed, sheet, "bo"))
    saved = roles(ann, sheet)
    expect saved == bo_designs or (saved == ann_designs and reply.end is not :status(200))
    expect hand_over(keyed, sheet, "bo").status() == 200 and roles(ann, sheet) == bo_designs
  })
}
