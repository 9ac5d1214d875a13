// Writes that are sent again with the same Idempotency-Key.
import tasks
import server/scenarios { Reply, TestClient }
import ../main { with_server }
import ../state { Action }
import ./helpers {
  Rehearsal, ann_designs, appoint, consent, dismiss, drop_history, expect_no_consent, five_cues,
  hand_over, keyed_edit, look, new_sheet, recruit, refusal, rehearsal, roles, sign_up, two_cues,
  write_show,
}

fn flash(editor: TestClient, sheet: Str, i: Int) -> Reply {
  body = [`{"mode":"cue_only","levels":{"1":100}}`, `{"mode":"cue_only","levels":{"2":100}}`][i]
  editor.with_header("idempotency-key", "flash-{i}").patch("{sheet}/cues/2", body)
}

// Each run has a different fault, such as a crash, a power loss, a full disk or a failed sync.
test "whatever fails, an acknowledged edit is kept and a retry doesn't repeat it" with scenarios {
  set_time_limit(5m)
  with_server(() => {
    Rehearsal { sheet, ann, bo } = rehearsal(five_cues)
    editors = [ann, bo]
    replies = simulate(() => tasks.map_index(2, i => flash(editors[i], sheet, i)))
    for i, reply in replies {
      if reply.end is :status(200) {
        expect editors[i].get("{sheet}/cues/2").int_at("look.{i + 1}") == 100
      }
    }

    expect look(ann, sheet, 3) == `{"1":50,"2":30,"3":70}`

    for i in 0..2 { expect flash(editors[i], sheet, i).status() == 200 }
    expect look(ann, sheet, 2) == `{"1":100,"2":100,"3":70}`
    expect ann.get("{sheet}/history?since=5").int_at("edits.size") == 2
  })
}

test "a retry doesn't show an edit again to someone who has been dismissed" with scenarios {
  with_server(() => {
    Rehearsal { sheet, ann, bo } = rehearsal(five_cues)
    expect flash(bo, sheet, 0).contains("restored")
    expect dismiss(ann, sheet, "bo").status() == 204
    expect not flash(bo, sheet, 0).contains("restored")
    expect ann.get("{sheet}/cues").int_at("revision") == 6
  })
}

test "a stranger can't spoil a retry by adding its author to a crew and dismissing them"
    with scenarios {
  with_server(() => {
    Rehearsal { sheet, ann, .. } = rehearsal(five_cues)
    di = sign_up("di")
    first = flash(ann, sheet, 0)
    expect di.delete(appoint(di, new_sheet(di), "ann", "operator")).status() == 204
    expect flash(ann, sheet, 0).body == first.body
  })
}

type Production = edited | other
type Upheaval = made_assistant | made_operator | dismissed | leaves | sheet_deleted
type Upheavals = List<(Production, Upheaval)> where it.size <= 6

test "a retry gets the first reply just while its author is on that sheet's crew" (
  action: Action,
  upheavals: Upheavals,
) with scenarios {
  set_time_limit(5m)
  with_server(() => {
    (designers, bo) = ([sign_up("ann"), sign_up("mal")], sign_up("bo"))
    paths = designers.map(designer => new_sheet(designer))
    places = [0, 1].map(i => appoint(designers[i], paths[i], "bo", "assistant"))
    sheet = paths[0]
    write_show(bo, sheet, five_cues)
    first = keyed_edit(bo, sheet, action)
    expect first.int_at("revision") == 6

    var is_on_crew = true, is_deleted = false
    for (production, upheaval) in upheavals {
      i = Int(production)
      _ = match upheaval {
        :made_assistant => designers[i].post("{paths[i]}/crew", `{"name":"bo","role":"assistant"}`)
        :made_operator => designers[i].post("{paths[i]}/crew", `{"name":"bo","role":"operator"}`)
        :dismissed => designers[i].delete(places[i])
        :leaves => bo.delete(places[i])
        :sheet_deleted => designers[i].delete(paths[i])
      }

      if production is :edited {
        is_on_crew = upheaval is :made_assistant | :made_operator
        is_deleted = is_deleted or upheaval is :sheet_deleted
      }

      retry = keyed_edit(bo, sheet, action)
      if is_on_crew and not is_deleted {
        expect retry.status() == first.status() and retry.body == first.body
        expect bo.get("{sheet}/cues").int_at("revision") == 6
      } else {
        expect retry.status() == 404
      }
    }
  })
}

test "a retried handover gets the first reply while its sender is on the crew, and isn't repeated"
    with scenarios {
  with_server(() => {
    Rehearsal { sheet, ann, bo } = rehearsal(two_cues)
    _ = recruit(ann, sheet, "cy", "operator")
    consent(bo, sheet)
    keyed = ann.with_header("idempotency-key", "handover")
    (first, retry) = (hand_over(keyed, sheet, "bo"), hand_over(keyed, sheet, "bo"))
    expect first.status() == 200 and retry.status() == 200 and retry.body == first.body
    expect hand_over(ann, sheet, "bo").status() == 403

    consent(ann, sheet)
    expect hand_over(bo, sheet, "ann").status() == 200
    expect hand_over(keyed, sheet, "bo").body == first.body and roles(ann, sheet) == ann_designs

    consent(bo, sheet)
    expect hand_over(ann, sheet, "bo").status() == 200
    place = appoint(bo, sheet, "ann", "operator")
    expect hand_over(keyed, sheet, "bo").body == first.body
    expect bo.delete(place).status() == 204 and hand_over(keyed, sheet, "bo").status() == 404
  })
}

test "a retry doesn't give again a consent that has been withdrawn" with scenarios {
  with_server(() => {
    Rehearsal { sheet, ann, bo } = rehearsal(two_cues)
    keyed = bo.with_header("idempotency-key", "consent")
    consent(keyed, sheet)
    expect bo.delete("{sheet}/consent").status() == 204
    consent(keyed, sheet)
    expect_no_consent(ann, sheet, "bo")

    expect dismiss(bo, sheet, "bo").status() == 204
    expect keyed.post("{sheet}/consent", "").status() == 404
  })
}

test "a retried drop gets the first reply while its sender is on the crew" with scenarios {
  with_server(() => {
    Rehearsal { sheet, ann, bo } = rehearsal(two_cues)
    keyed = ann.with_header("idempotency-key", "drop")
    expect drop_history(keyed, sheet, 1).status() == 204
    consent(bo, sheet)
    expect hand_over(ann, sheet, "bo").status() == 200
    expect drop_history(keyed, sheet, 1).status() == 204
    expect drop_history(ann, sheet, 1).status() == 403

    expect dismiss(bo, sheet, "ann").status() == 204
    expect drop_history(keyed, sheet, 1).status() == 404
  })
}

test "a retry doesn't start a deleted sheet again, and its key can't start another" with scenarios {
  with_server(() => {
    Rehearsal { sheet, ann, .. } = rehearsal(two_cues)
    keyed = ann.with_header("idempotency-key", "start")
    first = keyed.post("/sheets", `{"title":"Lear"}`)
    expect ann.delete("/sheets/{first.text_at("id")}").status() == 204

    retry = keyed.post("/sheets", `{"title":"Lear"}`)
    expect retry.status() == 201 and retry.body == first.body
    listed = ann.get("/sheets")
    expect listed.int_at("sheets.size") == 1 and sheet == "/sheets/{listed.text_at("sheets.0.id")}"
    expect refusal(keyed.post("/sheets", `{"title":"Macbeth"}`)) == "409 key_reused"
  })
}

test "choosing a crew, leaving it and deleting its sheet can be retried from outside the crew"
    with scenarios {
  with_server(() => {
    Rehearsal { sheet, ann, .. } = rehearsal(two_cues)
    di = sign_up("di")
    for _ in 0..2 {
      place = appoint(ann.with_header("idempotency-key", "appoint"), sheet, "di", "operator")
      expect di.with_header("idempotency-key", "leave").delete(place).status() == 204
      expect ann.with_header("idempotency-key", "delete").delete(sheet).status() == 204
    }
  })
}
