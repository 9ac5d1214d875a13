// Edits that overlap, and the safeguards against losing work: `seen` and `seen_revision`.
import tasks
import server/scenarios
import ../main { with_server }
import ./helpers {
  Rehearsal, cut, expect_conflict, five_cues, look, refusal, rehearsal, relabel_often, set_levels,
  three_cues,
}

test "simultaneous changes to different lamps of one cue are both kept" with scenarios {
  with_server(() => {
    Rehearsal { sheet, ann, bo } = rehearsal(five_cues)
    editors = [ann, bo]
    changes = [
      `{"mode":"cue_only","levels":{"1":11},"seen":{"look":{"1":50,"2":30,"3":70}}}`,
      `{"mode":"carry","levels":{"2":22},"seen":{"look":{"1":50,"2":30,"3":70}}}`,
    ]

    replies = simulate(
      only: [],
      () => tasks.map_index(2, i => editors[i].patch("{sheet}/cues/2", changes[i])),
    )
    expect replies.all(reply => reply.status() == 200)
    expect look(ann, sheet, 2) == `{"1":11,"2":22,"3":70}`
    expect look(ann, sheet, 3) == `{"1":50,"2":22,"3":70}`
  })
}

test "of simultaneous changes to one lamp, the one that's out of date is refused" with scenarios {
  with_server(() => {
    Rehearsal { sheet, ann, bo } = rehearsal(five_cues)
    editors = [ann, bo]
    changes = [
      `{"mode":"carry","levels":{"4":10},"seen":{"look":{"4":100}}}`,
      `{"mode":"carry","levels":{"4":20},"seen":{"look":{"4":100}}}`,
    ]

    replies = simulate(
      only: [],
      () => tasks.map_index(2, i => editors[i].patch("{sheet}/cues/5", changes[i])),
    )
    winner = if replies[0].status() == 200 { 0 } else { 1 }
    expect replies[winner].status() == 200 and refusal(replies[1 - winner]) == "409 edit_conflict"
    expect look(ann, sheet, 5) == [`{"4":10}`, `{"4":20}`][winner]
  })
}

test "a cue that was seen dark is out of date once somebody lights it" with scenarios {
  with_server(() => {
    Rehearsal { sheet, ann, bo } = rehearsal(five_cues)
    blackout = "{sheet}/cues/6"
    expect ann.post("{sheet}/cues", `{"mode":"carry","barrier":true}`).status() == 201
    expect ann.patch(blackout, `{"mode":"carry","levels":{"1":10}}`).status() == 200
    stale = bo.patch(blackout, `{"mode":"carry","levels":{"1":20},"seen":{"look":{}}}`)
    expect refusal(stale) == "409 edit_conflict" and look(bo, sheet, 6) == `{"1":10}`
  })
}

test "a label or a barrier that has changed since it was seen isn't overwritten" with scenarios {
  with_server(() => {
    Rehearsal { sheet, ann, bo } = rehearsal(five_cues)
    ghost = "{sheet}/cues/2"
    expect ann.patch(ghost, `{"mode":"carry","label":"Storm","barrier":true}`).status() == 200
    after_ann = bo.get("{sheet}/cues").body

    for stale in [
      `{"mode":"carry","label":"Rain","levels":{"9":10},"seen":{"label":"Ghost"}}`,
      `{"mode":"carry","barrier":false,"levels":{"9":10},"seen":{"barrier":false}}`,
    ] {
      refused = bo.patch(ghost, stale)
      expect refusal(refused) == "409 edit_conflict"
      expect bo.get("{sheet}/cues").body == after_ann
    }

    // The first leaves Ann's work alone, the second agrees with it, and the third has seen it.
    for fair in [
      `{"mode":"carry","levels":{"9":10},"seen":{"label":"Ghost","barrier":false}}`,
      `{"mode":"carry","label":"Storm","barrier":true,"seen":{"label":"Ghost","barrier":false}}`,
      `{"mode":"carry","label":"Rain","barrier":false,"seen":{"label":"Storm","barrier":true}}`,
    ] {
      expect bo.patch(ghost, fair).status() == 200
    }

    expect ann.get(ghost).json_at("cue")
      == `{"id":2,"label":"Rain","barrier":false,"levels":{"3":70,"9":10}}`
  })
}

test "a stale null doesn't remove a level that was fixed at its inherited value" with scenarios {
  with_server(() => {
    Rehearsal { sheet, ann, bo } = rehearsal(three_cues)
    (cue, stale) = ("{sheet}/cues/2", `{"2":70}`)
    expect bo.patch(cue, `{"mode":"carry","levels":{"1":50}}`).status() == 200
    expect_conflict(ann, sheet, () => set_levels(ann, sheet, 2, `{"1":null}`, stale))
    expect set_levels(ann, sheet, 2, `{"1":50}`, stale).status() == 200
    expect set_levels(ann, sheet, 2, `{"2":60}`, stale).status() == 200
    expect set_levels(ann, sheet, 2, `{"1":null}`, seen: `{"1":50,"2":60}`).status() == 200
    expect ann.get(cue).json_at("cue.levels") == `{"2":60}`
  })
}

test "a lamp that's missing from the levels that were seen had no explicit level" with scenarios {
  with_server(() => {
    Rehearsal { sheet, ann, bo } = rehearsal(three_cues)
    expect bo.patch("{sheet}/cues/2", `{"mode":"carry","levels":{"2":null}}`).status() == 200
    expect_conflict(ann, sheet, () => set_levels(ann, sheet, 2, `{"2":60}`, seen: `{"2":70}`))
    expect set_levels(ann, sheet, 2, `{"2":60}`, seen: `{}`).status() == 200
    expect_conflict(ann, sheet, () => set_levels(ann, sheet, 2, `{"2":65}`, seen: `{}`))
  })
}

test "either the levels or the look that was seen can refuse a change" with scenarios {
  id = each(1, 2)
  with_server(() => {
    // In cue 1, this alters only cue 2's look. In cue 2, it alters only its explicit levels.
    Rehearsal { sheet, ann, bo } = rehearsal(three_cues)
    levels = if id == 1 { `{"1":80}` } else { `{"1":50}` }
    expect bo.patch("{sheet}/cues/{id}", `{"mode":"carry","levels":` + levels + "}").status() == 200
    stale = `{"mode":"carry","levels":{"1":10},"seen":{"levels":{"2":70},"look":{"1":50,"2":70}}}`
    expect_conflict(ann, sheet, () => ann.patch("{sheet}/cues/2", stale))
  })
}

test "a cut is refused until its author has seen the cue's latest work" with scenarios {
  with_server(() => {
    Rehearsal { sheet, ann, bo } = rehearsal(three_cues)
    expect bo.patch("{sheet}/cues/2", `{"mode":"carry","levels":{"4":90}}`).status() == 200
    for seen in [0, 3, 5, Int.max_value()] {
      expect_conflict(ann, sheet, () => cut(ann, sheet, 2, seen))
    }

    for malformed in ["-1", "3.5", "four", ""] {
      expect ann.delete("{sheet}/cues/2?mode=carry&seen_revision={malformed}").status() == 400
    }

    expect cut(ann, sheet, 2, seen: 4).int_at("revision") == 5
    expect look(ann, sheet, 3) == `{"1":50,"3":20}`
    for seen in [3, 6] { expect cut(ann, sheet, 2, seen).status() == 404 }
  })
}

test "a restoring level stops a cut that hasn't seen it, but inherited light doesn't"
    with scenarios {
  (mode, status) = each(("carry", 200), ("cue_only", 409))
  with_server(() => {
    Rehearsal { sheet, ann, bo } = rehearsal(three_cues)
    expect bo.patch("{sheet}/cues/1", `{"levels":{"1":80},"mode":"` + mode + `"}`).status() == 200
    expect cut(ann, sheet, 2, seen: 3).status() == status
  })
}

test "a cut has to have seen its cue added, and a label that was put back" with scenarios {
  with_server(() => {
    Rehearsal { sheet, ann, bo } = rehearsal(three_cues)
    expect bo.patch("{sheet}/cues/2", `{"mode":"carry","label":"Storm"}`).status() == 200
    expect bo.patch("{sheet}/cues/2", `{"mode":"carry","label":""}`).status() == 200
    expect_conflict(ann, sheet, () => cut(ann, sheet, 2, seen: 3))
    expect_conflict(ann, sheet, () => cut(ann, sheet, 3, seen: 2))
    expect cut(ann, sheet, 3, seen: 3).status() == 200
  })
}

test "a cut is refused once the history has lost an edit that it hasn't seen" with scenarios {
  set_time_limit(5m)
  (edits, status) = each((5_000, 200), (5_001, 409))
  with_server(() => {
    Rehearsal { sheet, ann, bo } = rehearsal(three_cues)
    relabel_often(bo, sheet, edits)
    expect cut(ann, sheet, 2, seen: 3).status() == status
  })
}

test "of a simultaneous change and cut of one cue, just one is accepted" with scenarios {
  with_server(() => {
    Rehearsal { sheet, ann, bo } = rehearsal(three_cues)
    calls = [
      bo.new_request("PATCH", "{sheet}/cues/2", `{"mode":"carry","levels":{"4":90}}`),
      ann.new_request("DELETE", "{sheet}/cues/2?mode=carry&seen_revision=3", ""),
    ]

    statuses = simulate(only: [], () => tasks.map_index(2, i => calls[i].send().status()))
    expect statuses == [200, 409] or statuses == [404, 200]
  })
}
