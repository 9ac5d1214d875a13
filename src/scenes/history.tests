// Listing a sheet's history, and dropping its oldest entries.
import tasks
import server/scenarios { start, wait }
import ../main { with_server }
import ./helpers {
  Rehearsal, cut, drop_history, expect_conflict, five_cues, look, new_sheet, order, recruit,
  refusal, rehearsal, set_lamp_1, sign_up, two_cues, undo,
}

test "the history says who changed what, a page at a time" with scenarios {
  with_server(() => {
    Rehearsal { sheet, ann, bo } = rehearsal(five_cues)
    path = "{sheet}/history"
    wait(1h)
    saved = bo.patch("{sheet}/cues/2", `{"mode":"cue_only","levels":{"3":40}}`)
    expect saved.text_at("at").starts_with("2027-03-01T10:00:")  // A scene starts at 09:00.
    expect saved.text_at("by") == "bo" and saved.text_at("action") == "change"
    expect saved.json_at("effects.levels") == `[{"channel":3,"from":70,"to":40}]`
    expect saved.json_at("effects.restored") == `[{"cue":3,"channel":3,"level":70}]`
    expect bo.patch("{sheet}/cues/9", `{"mode":"carry"}`).status() == 404
    expect ann.patch("{sheet}/cues/1", `{"mode":"carry","levels":{"1":5}}`).status() == 200

    first = ann.get("{path}?since=5&limit=1")
    expect first.json_at("edits") == "[{saved.body}]"
    last = ann.get("{path}?since={first.int_at("next")}&limit=1")
    expect last.int_at("edits.0.revision") == 7 and not last.body.contains("next")
    expect last.json_at("edits.0.effects.carried_to") == "[2,3]"
  })
}

test "entries that the designer drops count as having dropped out of the history" with scenarios {
  with_server(() => {
    Rehearsal { sheet, ann, .. } = rehearsal(two_cues)
    entries = [60, 70, 80].map(level => set_lamp_1(ann, sheet, level).body)
    was = ann.get("{sheet}/cues").body
    for _ in 0..2 { expect drop_history(ann, sheet, 3).status() == 204 }
    expect ann.get("{sheet}/cues").body == was and ann.get("{sheet}/cues").int_at("revision") == 5

    start([])
    for query in ["", "?since=3"] {
      expect ann.get("{sheet}/history{query}").json_at("edits") == "[{entries[1]},{entries[2]}]"
    }

    expect refusal(ann.get("{sheet}/history?since=2")) == "410 history_gone"
    expect refusal(undo(ann, sheet, 3)) == "410 history_gone"
    expect_conflict(ann, sheet, () => cut(ann, sheet, 2, seen: 2))
    expect cut(ann, sheet, 2, seen: 3).int_at("revision") == 6
    expect undo(ann, sheet, 5).int_at("revision") == 7 and look(ann, sheet, 1) == `{"1":70}`
  })
}

test "only the designer drops history, and never its latest entry" with scenarios {
  with_server(() => {
    Rehearsal { sheet, ann, bo } = rehearsal(two_cues)
    cy = recruit(ann, sheet, "cy", "operator")
    di = sign_up("di")
    was = ann.get("{sheet}/history").body
    expect [bo, cy, di].map(sender => drop_history(sender, sheet, 1).status()) == [403, 403, 404]
    for through in [2, 3, Int.max_value()] {
      expect refusal(drop_history(ann, sheet, through)) == "409 keeps_latest"
    }

    for query in ["?through=0", "?through=-1", "?through=1.5", "?through=", ""] {
      expect ann.delete("{sheet}/history{query}").status() == 400
    }

    expect ann.get("{sheet}/history").body == was
    expect refusal(drop_history(ann, new_sheet(ann), 1)) == "409 keeps_latest"
  })
}

test "an undo that races a drop of its original is either made whole or told that it's gone"
    with scenarios {
  with_server(() => {
    Rehearsal { sheet, ann, bo } = rehearsal(two_cues)
    statuses = simulate(only: [], () => tasks.map_index(2, i => match i {
      0 => drop_history(ann, sheet, 1).status()
      else => undo(bo, sheet, 1).status()
    }))

    outcome = (statuses, order(bo, sheet), bo.get("{sheet}/history").int_at("edits.size"))
    expect outcome == ([204, 200], [2], 2) or outcome == ([204, 410], [1, 2], 1)
  })
}

test "whatever fails, a drop is saved whole or not at all" with scenarios {
  set_time_limit(5m)
  with_server(() => {
    Rehearsal { sheet, ann, .. } = rehearsal(two_cues)
    expect set_lamp_1(ann, sheet, 60).status() == 200
    reply = simulate(() => drop_history(ann, sheet, 2))
    first = ann.get("{sheet}/history").int_at("edits.0.revision")
    expect first == 3 or (first == 1 and reply.end is not :status(204))
  })
}
