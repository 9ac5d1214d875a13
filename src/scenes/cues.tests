// Reading, adding, changing, moving and cutting cues.
import server/scenarios
import ../main { saved_cue_count, with_server }
import ./helpers {
  Rehearsal, appoint, five_cues, look, new_sheet, refusal, rehearsal, sign_up, write_show,
}

test "an operator gets a cue's complete state and what changed, but can't edit" with scenarios {
  with_server(() => {
    (ann, cy) = (sign_up("ann"), sign_up("cy"))
    sheet = new_sheet(ann)
    write_show(ann, sheet, five_cues)
    expect cy.get("{sheet}/cues").status() == 404 and cy.get("{sheet}/cues/1").status() == 404

    _ = appoint(ann, sheet, "cy", "operator")
    expect cy.get("{sheet}/cues").json_at("cues.0")
      == `{"id":1,"label":"Preset","barrier":false,"levels":{"1":50,"2":30}}`
    expect look(cy, sheet, 4) == `{"1":90,"2":30,"3":70}`
    expect cy.get("{sheet}/cues/4").json_at("changes") == `[{"channel":1,"from":50,"to":90}]`
    expect look(cy, sheet, 5) == `{"4":100}`
      and cy.get("{sheet}/cues/5").int_at("changes.size") == 4
    expect cy.get("{sheet}/cues/6").status() == 404
    expect cy.post("{sheet}/cues", `{"mode":"carry"}`).status() == 403
  })
}

test "a cue that's inserted for itself only leaves the later scenes alone" with scenarios {
  with_server(() => {
    Rehearsal { sheet, ann, .. } = rehearsal(five_cues)
    id = ann.post("{sheet}/cues", `{"mode":"cue_only","before":3,"levels":{"1":0,"9":100}}`)
      .int_at("cue")
    expect ann.get("{sheet}/cues").int_at("cues.2.id") == id
    expect look(ann, sheet, id) == `{"2":30,"3":70,"9":100}`
    expect look(ann, sheet, 3) == `{"1":50,"2":30,"3":70}`
  })
}

test "a cue that makes no sense is refused" with scenarios {
  with_server(() => {
    ann = sign_up("ann")
    sheet = new_sheet(ann)
    for levels in [
      `"0":1`,
      `"1025":1`,
      `"01":1`,
      `"a":1`,
      `"1":101`,
      `"1":-1`,
      `"1":0.5`,
      `"1":1,"1":2`,
    ] {
      expect ann.post("{sheet}/cues", `{"mode":"carry","levels":{` + levels + "}}").status() == 400
    }

    expect ann.post("{sheet}/cues", `{"levels":{"1":1}}`).status() == 400
    expect refusal(ann.post("{sheet}/cues", `{"mode":"carry","before":7}`)) == "409 no_such_cue"
    expect ann.get("{sheet}/cues").body == `{"revision":0,"cues":[]}`
  })
}

test "a change carries forward or affects one cue, as its editor chooses" with scenarios {
  with_server(() => {
    Rehearsal { sheet, ann, .. } = rehearsal(five_cues)
    expect ann.patch("{sheet}/cues/2", `{"mode":"carry","levels":{"1":10,"2":20}}`).status() == 200
    expect look(ann, sheet, 3) == `{"1":10,"2":20,"3":70}`
    expect look(ann, sheet, 4) == `{"1":90,"2":20,"3":70}`
    expect look(ann, sheet, 5) == `{"4":100}`

    expect ann.patch("{sheet}/cues/2", `{"mode":"cue_only","levels":{"1":null,"3":0}}`).status()
      == 200
    expect look(ann, sheet, 2) == `{"1":50,"2":20}`
    expect look(ann, sheet, 3) == `{"1":10,"2":20,"3":70}`

    expect ann.patch("{sheet}/cues/5", `{"mode":"carry","barrier":false,"label":"On"}`).status()
      == 200
    expect look(ann, sheet, 5) == `{"1":90,"2":20,"3":70,"4":100}`
    expect ann.get("{sheet}/cues/5").text_at("cue.label") == "On"
  })
}

test "a cue can move anywhere, and no look changes" with scenarios {
  with_server(() => {
    Rehearsal { sheet, ann, .. } = rehearsal(five_cues)
    looks = [1, 2, 3, 4, 5].map(id => look(ann, sheet, id))
    for (body, place) in [
      ("\{}", 4),
      (`{"before":1}`, 0),
      (`{"before":3}`, 0),
      (`{"before":5}`, 3),
    ] {
      expect ann.post("{sheet}/cues/3/move", body).status() == 200
      expect ann.get("{sheet}/cues").int_at("cues.{place}.id") == 3
      expect [1, 2, 3, 4, 5].map(id => look(ann, sheet, id)) == looks
    }
  })
}

test "a cue is cut in either mode, and its id never comes back" with scenarios {
  (mode, expected) = each(("carry", `{"1":50,"2":30}`), ("cue_only", `{"1":50,"2":30,"3":70}`))
  with_server(() => {
    Rehearsal { sheet, ann, .. } = rehearsal(five_cues)
    expect ann.delete("{sheet}/cues/2").status() == 400
    for id in [2, 5] {
      expect ann.delete("{sheet}/cues/{id}?mode={mode}").status() == 200
    }

    expect look(ann, sheet, 3) == expected and saved_cue_count() == 3
    expect ann.post("{sheet}/cues", `{"mode":"carry"}`).int_at("cue") == 6
    expect ann.patch("{sheet}/cues/5", `{"mode":"carry"}`).status() == 404
    expect ann.post("{sheet}/cues/1/move", `{"before":2}`).status() == 409
  })
}
