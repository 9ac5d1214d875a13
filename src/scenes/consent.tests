// Giving and withdrawing the consent that a handover needs.
import tasks
import server/scenarios { start }
import ../main { with_server }
import ./helpers {
  Rehearsal, ann_designs, appoint, bo_designs, consent, cy_designs, dismiss, expect_no_consent,
  hand_over, new_sheet, recruit, refusal, rehearsal, roles, sign_up, two_cues,
}

test "a handover needs its receiver's own consent, for that sheet, and still standing"
    with scenarios {
  with_server(() => {
    Rehearsal { sheet, ann, bo } = rehearsal(two_cues)
    cy = recruit(ann, sheet, "cy", "operator")
    di = sign_up("di")
    expect_no_consent(ann, sheet, "bo")
    consent(cy, sheet)
    expect_no_consent(ann, sheet, "bo")

    other = new_sheet(ann)
    _ = appoint(ann, other, "bo", "assistant")
    consent(bo, other)
    expect_no_consent(ann, sheet, "bo")

    for _ in 0..2 { consent(bo, sheet) }
    for _ in 0..2 { expect bo.delete("{sheet}/consent").status() == 204 }
    expect_no_consent(ann, sheet, "bo")

    for remover in [bo, ann] {
      consent(bo, sheet)
      expect dismiss(remover, sheet, "bo").status() == 204
      _ = appoint(ann, sheet, "bo", "assistant")
      expect_no_consent(ann, sheet, "bo")
    }

    for method in ["POST", "DELETE"] {
      expect refusal(ann.call(method, "{sheet}/consent", "")) == "409 is_designer"
      expect di.call(method, "{sheet}/consent", "").status() == 404
    }

    expect refusal(hand_over(ann, sheet, "di")) == "409 not_on_crew"
  })
}

test "consent outlasts a change of role and a restart, but not a handover" with scenarios {
  with_server(() => {
    Rehearsal { sheet, ann, bo } = rehearsal(two_cues)
    consent(bo, sheet)
    _ = appoint(ann, sheet, "bo", "operator")
    start([])
    expect hand_over(ann, sheet, "bo").status() == 200
    expect_no_consent(bo, sheet, "ann")
    consent(ann, sheet)
    expect hand_over(bo, sheet, "ann").status() == 200
    expect_no_consent(ann, sheet, "bo")
  })
}

test "of a simultaneous handover and withdrawal of consent, just one is accepted" with scenarios {
  with_server(() => {
    Rehearsal { sheet, ann, bo } = rehearsal(two_cues)
    _ = recruit(ann, sheet, "cy", "operator")
    consent(bo, sheet)
    calls = [
      ann.new_request("POST", "{sheet}/designer", `{"name":"bo"}`),
      bo.new_request("DELETE", "{sheet}/consent", ""),
    ]

    statuses = simulate(only: [], () => tasks.map_index(2, i => calls[i].send().status()))
    expect statuses == [200, 409] or statuses == [409, 204]
    expect roles(ann, sheet) == if statuses[0] == 200 { bo_designs } else { ann_designs }
  })
}

test "a member's 100 sheets can't be used up by handing them sheets unasked" with scenarios {
  with_server(() => {
    (di, bo) = (sign_up("di"), sign_up("bo"))
    paths = List.filled_by(100, _ => new_sheet(di))
    for sheet in paths {
      _ = appoint(di, sheet, "bo", "assistant")
      expect_no_consent(di, sheet, "bo")
    }

    for _ in 0..100 {
      expect bo.post("/sheets", `{"title":"My own"}`).status() == 201
    }

    expect_no_consent(di, paths[0], "bo")
    consent(bo, paths[0])
    expect refusal(hand_over(di, paths[0], "bo")) == "409 conflict"
  })
}

test "a handover uses up only its receiver's consent" with scenarios {
  with_server(() => {
    Rehearsal { sheet, ann, bo } = rehearsal(two_cues)
    cy = recruit(ann, sheet, "cy", "operator")
    for heir in [bo, cy] { consent(heir, sheet) }
    expect hand_over(ann, sheet, "bo").status() == 200
    expect hand_over(bo, sheet, "cy").status() == 200 and roles(ann, sheet) == cy_designs
    expect_no_consent(cy, sheet, "bo")
  })
}
