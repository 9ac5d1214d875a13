// Undoing an edit, releasing its restoring levels, and redoing it.
import json
import tasks
import server/scenarios { start }
import ../main { with_server }
import ./helpers {
  Rehearsal, cut, dim_lamp_1, drop_history, expect_conflict, five_cues, look, order, recruit,
  refusal, rehearsal, relabel_often, sign_up, three_cues, two_cues, undo, written,
}

const try_in_one_cue = `{"mode":"cue_only","levels":{"1":80}}`

test "a change is undone once what it altered is as it left it, and the rest of its cue stays"
    with scenarios {
  with_server(() => {
    Rehearsal { sheet, ann, bo } = rehearsal(three_cues)
    cue = "{sheet}/cues/2"
    expect ann.patch(cue, `{"mode":"carry","label":"Storm","levels":{"2":40}}`).status() == 200
    expect bo.patch(cue, `{"mode":"carry","levels":{"5":90}}`).status() == 200
    expect bo.patch(cue, `{"mode":"carry","levels":{"2":45}}`).status() == 200
    expect_conflict(ann, sheet, () => undo(ann, sheet, 4))
    expect undo(ann, sheet, 6).status() == 200

    undone = undo(ann, sheet, 4)
    expect undone.text_at("action") == "undo" and undone.int_at("undoes") == 4
    expect undone.json_at("effects.carried_to") == "[3]"
    expect ann.get(cue).json_at("cue")
      == `{"id":2,"label":"","barrier":false,"levels":{"2":70,"5":90}}`
  })
}

test "a later change stops an undo just if it altered the same thing, and so does a cut"
    with scenarios {
  (first, second) = (each(0..3), each(0..3))
  originals = [`"label":"Storm"`, `"barrier":true`, `"levels":{"2":null}`]
  later = [`"label":"Rain"`, `"barrier":false`, `"levels":{"2":0}`]
  with_server(() => {
    Rehearsal { sheet, ann, bo } = rehearsal(three_cues)
    for part in [originals[first], later[second]] {
      expect bo.patch("{sheet}/cues/2", `{"mode":"carry",` + part + "}").status() == 200
    }

    if first != second { expect undo(ann, sheet, 4).status() == 200 }
    expect_conflict(ann, sheet, () => undo(ann, sheet, 4))
    expect bo.delete("{sheet}/cues/2?mode=carry").status() == 200
    expect_conflict(ann, sheet, () => undo(ann, sheet, 5))
  })
}

test "an add is undone only while its cue is as it was added" with scenarios {
  with_server(() => {
    Rehearsal { sheet, ann, bo } = rehearsal(three_cues)
    expect bo.patch("{sheet}/cues/2", `{"mode":"carry","levels":{"4":90}}`).status() == 200
    expect_conflict(ann, sheet, () => undo(ann, sheet, 2))
    expect undo(ann, sheet, 1).json_at("effects.carried_to") == "[2,3]"
    for revision in [4, 2] { expect undo(ann, sheet, revision).status() == 200 }
    expect ann.get("{sheet}/cues").int_at("cues.size") == 1 and look(ann, sheet, 3) == `{"3":20}`
  })
}

test "a cut cue returns as it was, but only once" with scenarios {
  id = each(1, 2, 5)
  with_server(() => {
    Rehearsal { sheet, ann, .. } = rehearsal(five_cues)
    show = written(ann, sheet)
    expect ann.delete("{sheet}/cues/{id}?mode=carry").status() == 200
    expect undo(ann, sheet, 6).status() == 200 and written(ann, sheet) == show
    expect_conflict(ann, sheet, () => undo(ann, sheet, 6))
    expect_conflict(ann, sheet, () => cut(ann, sheet, id, seen: 6))
  })
}

test "a cue returns between its old neighbors wherever they are, but not if they've swapped"
    with scenarios {
  with_server(() => {
    Rehearsal { sheet, ann, bo } = rehearsal(three_cues)
    expect ann.delete("{sheet}/cues/2?mode=carry").status() == 200
    expect bo.post("{sheet}/cues", `{"mode":"carry","before":1}`).status() == 201
    expect bo.post("{sheet}/cues/1/move", `{}`).status() == 200
    expect_conflict(ann, sheet, () => undo(ann, sheet, 4))
    expect bo.post("{sheet}/cues/3/move", `{}`).status() == 200
    expect undo(ann, sheet, 4).status() == 200 and order(ann, sheet) == [4, 1, 2, 3]
  })
}

test "each end of the sheet counts as a neighbor" with scenarios {
  (id, added) = each((1, `{"mode":"carry","before":2}`), (3, `{"mode":"carry"}`))
  with_server(() => {
    Rehearsal { sheet, ann, bo } = rehearsal(three_cues)
    expect ann.delete("{sheet}/cues/{id}?mode=carry").status() == 200
    expect bo.post("{sheet}/cues", added).status() == 201
    expect_conflict(ann, sheet, () => undo(ann, sheet, 4))
  })
}

test "a move is undone unless a cue has come between its old neighbors or its new ones"
    with scenarios {
  (before, status) = each((1, 200), (3, 409), (4, 200), (2, 409), (5, 409))
  with_server(() => {
    Rehearsal { sheet, ann, .. } = rehearsal(five_cues)
    expect ann.post("{sheet}/cues/2/move", `{"before":5}`).status() == 200
    added = json.object().put("mode", "carry").put("before", before).finish()
    expect ann.post("{sheet}/cues", added).status() == 201
    expect undo(ann, sheet, 6).status() == status
    expect order(ann, sheet).filter(id => id != 6).is_sorted() == (status == 200)
  })
}

test "undoing a cue-only change releases its restoring level, so a later change carries"
    with scenarios {
  with_server(() => {
    Rehearsal { sheet, ann, .. } = rehearsal(three_cues)
    (show, tried) = (written(ann, sheet), ann.patch("{sheet}/cues/2", try_in_one_cue))
    expect not tried.contains("undoes") and not tried.contains("released")

    undone = undo(ann, sheet, 4)
    expect undone.status() == 200 and undone.int_at("revision") == 5
    expect undone.text_at("action") == "undo" and undone.int_at("undoes") == 4
    expect undone.int_at("cue") == 2 and undone.text_at("mode") == "cue_only"
    expect undone.json_at("effects.levels") == `[{"channel":1,"from":80}]`
    expect undone.json_at("effects.released") == `[{"cue":3,"channel":1,"level":50}]`
    expect undone.json_at("effects.restored") == "[]"
    expect undone.json_at("effects.carried_to") == "[]"
    expect written(ann, sheet) == show
    expect ann.get("{sheet}/history?since=3").json_at("edits") == "[{tried.body},{undone.body}]"

    expect_conflict(ann, sheet, () => undo(ann, sheet, 4))
    expect_conflict(ann, sheet, () => cut(ann, sheet, 3, seen: 4))
    expect ann.patch("{sheet}/cues/1", dim_lamp_1).json_at("effects.carried_to") == "[2,3]"
  })
}

test "a restoring level stays if its cue would look different without it" with scenarios {
  with_server(() => {
    Rehearsal { sheet, ann, .. } = rehearsal(three_cues)
    expect ann.patch("{sheet}/cues/2", try_in_one_cue).status() == 200
    expect ann.patch("{sheet}/cues/1", dim_lamp_1).status() == 200
    expect undo(ann, sheet, 4).json_at("effects.released") == "[]"
    expect look(ann, sheet, 2) == `{"1":30,"2":70}`
    expect ann.get("{sheet}/cues/3").json_at("cue.levels") == `{"1":50,"3":20}`
  })
}

test "an undo gives restoring levels to a cue that has been added since" with scenarios {
  with_server(() => {
    Rehearsal { sheet, ann, .. } = rehearsal(three_cues)
    expect ann.patch("{sheet}/cues/2", try_in_one_cue).status() == 200
    expect ann.post("{sheet}/cues", `{"mode":"carry","before":3}`).status() == 201
    undone = undo(ann, sheet, 4)
    expect undone.json_at("effects.restored") == `[{"cue":4,"channel":1,"level":80}]`
    expect undone.json_at("effects.released") == "[]"
  })
}

test "a needless level is released only if the original gave it, with that value" with scenarios {
  (level, expected) = each((50, `{"2":70,"3":20}`), (30, `{"1":30,"2":70,"3":20}`))
  with_server(() => {
    Rehearsal { sheet, ann, bo } = rehearsal(three_cues)
    expect ann.patch("{sheet}/cues/2", try_in_one_cue).status() == 200
    fixed = `{"mode":"carry","levels":{"2":70,"1":` + "{level}}}"
    for id in [1, 3] { expect bo.patch("{sheet}/cues/{id}", fixed).status() == 200 }
    expect undo(ann, sheet, 4).status() == 200
    expect ann.get("{sheet}/cues/3").json_at("cue.levels") == expected
  })
}

test "undoing a move releases the moved cue's own levels too, and undoing that redoes it"
    with scenarios {
  with_server(() => {
    Rehearsal { sheet, ann, .. } = rehearsal(three_cues)
    show = written(ann, sheet)
    expect ann.post("{sheet}/cues/1/move", `{}`).status() == 200
    expect ann.get("{sheet}/cues/1").json_at("cue.levels") == `{"1":50,"2":0,"3":0}`
    expect ann.get("{sheet}/cues/2").json_at("cue.levels") == `{"1":50,"2":70}`

    (moved, undone) = (written(ann, sheet), undo(ann, sheet, 4))
    expect not undone.body.contains("mode") and written(ann, sheet) == show
    expect undone.json_at("effects.levels") == `[{"channel":2,"from":0},{"channel":3,"from":0}]`
    expect undone.json_at("effects.released") == `[{"cue":2,"channel":1,"level":50}]`

    expect undo(ann, sheet, 5).status() == 200 and written(ann, sheet) == moved
    expect ann.post("{sheet}/cues/1/move", `{"before":3}`).status() == 200
    expect_conflict(ann, sheet, () => undo(ann, sheet, 6))
  })
}

test "a redo puts back a level that it doesn't need, unless the cue has one or would look different"
    with scenarios {
  (id, levels, expected) = each(
    (3, `{}`, `{"1":50,"3":20}`),
    (3, `{"1":10}`, `{"1":10,"3":20}`),
    (4, `{"1":10}`, `{"3":20}`),
  )

  with_server(() => {
    Rehearsal { sheet, ann, bo } = rehearsal(three_cues)
    expect ann.patch("{sheet}/cues/2", try_in_one_cue).status() == 200
    expect undo(ann, sheet, 4).status() == 200
    expect bo.post("{sheet}/cues", `{"mode":"carry","before":3}`).status() == 201
    expect bo.patch("{sheet}/cues/{id}", `{"mode":"carry","levels":` + levels + "}").status() == 200
    expect undo(ann, sheet, 5).status() == 200
    expect ann.get("{sheet}/cues/3").json_at("cue.levels") == expected
  })
}

test "a moved cue gets back its own level too, and loses it if the redo is undone" with scenarios {
  with_server(() => {
    Rehearsal { sheet, ann, bo } = rehearsal(three_cues)
    expect ann.post("{sheet}/cues/1/move", `{}`).status() == 200
      and undo(ann, sheet, 4).status() == 200
    expect bo.patch("{sheet}/cues/3", `{"mode":"carry","levels":{"3":0}}`).status() == 200
    for (revision, levels) in [(5, `{"1":50,"2":0,"3":0}`), (7, `{"1":50}`)] {
      expect undo(ann, sheet, revision).status() == 200
      expect ann.get("{sheet}/cues/1").json_at("cue.levels") == levels
    }
  })
}

test "a cut is undone after a restart, once the cue that took its place is gone" with scenarios {
  with_server(() => {
    Rehearsal { sheet, ann, .. } = rehearsal(three_cues)
    expect ann.delete("{sheet}/cues/2?mode=cue_only").status() == 200
    expect ann.post("{sheet}/cues", `{"mode":"carry","before":3}`).status() == 201
    start([])

    expect_conflict(ann, sheet, () => undo(ann, sheet, 4))
    expect undo(ann, sheet, 5).int_at("cue") == 4 and undo(ann, sheet, 4).status() == 200
    expect written(ann, sheet)
      == `[{"id":1,"label":"","barrier":false,"levels":{"1":50}},`
        + `{"id":2,"label":"","barrier":false,"levels":{"2":70}},`
        + `{"id":3,"label":"","barrier":false,"levels":{"3":20}}]`
    expect ann.post("{sheet}/cues", `{"mode":"carry"}`).int_at("cue") == 5
  })
}

test "a cue can't return to a full sheet" with scenarios {
  set_time_limit(5m)
  with_server(() => {
    Rehearsal { sheet, ann, bo } = rehearsal(three_cues)
    expect ann.delete("{sheet}/cues/2?mode=carry").status() == 200
    for _ in 0..998 {
      expect bo.post("{sheet}/cues", `{"mode":"carry"}`).status() == 201
    }

    refused = undo(ann, sheet, 4)
    expect refusal(refused) == "409 sheet_full"
    expect ann.delete("{sheet}/cues/1001?mode=carry").int_at("revision") == 1_003
    expect undo(ann, sheet, 4).status() == 200

    // The sheet is full again, but making room wouldn't help.
    expect_conflict(ann, sheet, () => undo(ann, sheet, 4))
  })
}

test "only an editor can undo, only an edit that was made, and a retry doesn't repeat it"
    with scenarios {
  with_server(() => {
    Rehearsal { sheet, ann, bo } = rehearsal(three_cues)
    cy = recruit(ann, sheet, "cy", "operator")
    di = sign_up("di")
    expect undo(di, sheet, 3).status() == 404
    expect undo(cy, sheet, 3).status() == 403
    for revision in [Int.min_value(), -1, 0, 4, Int.max_value()] {
      expect undo(ann, sheet, revision).status() == 404
    }

    keyed = bo.with_header("idempotency-key", "undo")
    first = undo(keyed, sheet, 3)
    expect first.status() == 200 and undo(keyed, sheet, 3).body == first.body
    expect ann.get("{sheet}/cues").int_at("revision") == 4
  })
}

test "an edit can be undone until it drops out of the history" with scenarios {
  set_time_limit(5m)
  with_server(() => {
    Rehearsal { sheet, ann, bo } = rehearsal(three_cues)
    relabel_often(bo, sheet, 4_999)
    gone = undo(ann, sheet, 2)
    expect refusal(gone) == "410 history_gone"
    expect undo(ann, sheet, 3).int_at("revision") == 5_003
      and ann.get("{sheet}/cues/3").status() == 404

    // That pushed the original out, but a redo doesn't need it.
    expect undo(ann, sheet, 3).status() == 410 and undo(ann, sheet, 5_003).status() == 200
    expect ann.get("{sheet}/cues/3").json_at("cue.levels") == `{"3":20}`
  })
}

test "of simultaneous undos just one is accepted, and neither loses a change that's made meanwhile"
    with scenarios {
  with_server(() => {
    Rehearsal { sheet, ann, bo } = rehearsal(three_cues)
    expect ann.patch("{sheet}/cues/2", try_in_one_cue).status() == 200
    statuses = simulate(only: [], () => tasks.map_index(3, i => match i {
      0 => undo(ann, sheet, 4).status()
      1 => undo(bo, sheet, 4).status()
      else => bo.patch("{sheet}/cues/3", dim_lamp_1).status()
    }))

    expect statuses == [200, 409, 200] or statuses == [409, 200, 200]
    expect look(ann, sheet, 2) == `{"1":50,"2":70}`
    expect ann.get("{sheet}/cues/3").json_at("cue.levels") == `{"1":30,"3":20}`
  })
}

test "whatever fails, an undo is saved whole or not at all, and only once" with scenarios {
  set_time_limit(5m)
  with_server(() => {
    Rehearsal { sheet, ann, .. } = rehearsal(three_cues)
    (show, keyed) = (written(ann, sheet), ann.with_header("idempotency-key", "undo"))
    expect ann.patch("{sheet}/cues/2", try_in_one_cue).status() == 200
    tried = written(ann, sheet)
    reply = simulate(() => undo(keyed, sheet, 4))
    saved = written(ann, sheet)
    expect saved == show or (saved == tried and reply.end is not :status(200))
    expect undo(keyed, sheet, 4).int_at("revision") == 5 and written(ann, sheet) == show
  })
}

test "a cut can be redone after its own entry has been dropped" with scenarios {
  with_server(() => {
    Rehearsal { sheet, ann, .. } = rehearsal(two_cues)
    expect ann.delete("{sheet}/cues/1?mode=cue_only").status() == 200
    expect undo(ann, sheet, 3).status() == 200 and drop_history(ann, sheet, 3).status() == 204
    expect refusal(undo(ann, sheet, 3)) == "410 history_gone"
    expect undo(ann, sheet, 4).int_at("revision") == 5
    expect written(ann, sheet) == `[{"id":2,"label":"","barrier":false,"levels":{"1":50,"2":70}}]`
  })
}

test "an edit that altered nothing can be undone, though a move still needs its neighbors"
    with scenarios {
  with_server(() => {
    Rehearsal { sheet, ann, bo } = rehearsal(two_cues)
    show = written(ann, sheet)
    expect ann.patch("{sheet}/cues/1", `{"mode":"carry"}`).int_at("revision") == 3
    expect ann.post("{sheet}/cues/1/move", `{"before":2}`).int_at("revision") == 4
    expect [3, 4].map(revision => undo(ann, sheet, revision).int_at("revision")) == [5, 6]
    expect written(ann, sheet) == show

    expect bo.post("{sheet}/cues", `{"mode":"carry","before":2}`).status() == 201
    expect_conflict(ann, sheet, () => undo(ann, sheet, 4))
    expect undo(ann, sheet, 3).int_at("revision") == 8
  })
}
