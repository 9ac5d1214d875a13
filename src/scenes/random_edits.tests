// Random runs of edits and undos, which have to go as the plain model in src/model.tests says.
import json
import server/scenarios { power_loss, start }
import ../main { saved_cue_count, with_server }
import ../model { Model, Place, Step, Writing }
import ../model_json { Entry, expected_cue, expected_entry, expected_list }
import ../tracking { Mode }
import ./helpers { Rehearsal, cut, expect_conflict, recruit, rehearsal }

type Editor = ann | bo
data Turn { editor: Editor, step: Step }
type Turns = List<Turn> where it.size <= 20
type Revision = Int where 1 <= it <= 24

test "any run of edits is answered, shown to an operator and recorded as the model says" (
  opening: [Writing; 4],
  turns: Turns,
  power_loss_at: Revision,
) with scenarios {
  set_time_limit(5m)
  with_server(() => {
    Rehearsal { sheet, ann, bo } = rehearsal([])
    cy = recruit(ann, sheet, "cy", "operator")
    editors = [ann, bo]

    // Random steps cut as often as they add, so they start from a show that has some cues.
    first_turns = opening.map(writing => Turn { editor: :ann, step: :add(0, writing, :carry) })
    var modeled = Model {}, entries = List<Text>()
    for turn in first_turns + turns {
      editor = editors[Int(turn.editor)]
      call = modeled.take_step(turn.step) else continue
      if call is :conflicting_undo(_) {
        expect_conflict(cy, sheet, () => model_json.send(editor, sheet, call))
        continue
      }

      reply = model_json.send(editor, sheet, call)
      entries.push(reply.body)
      revision = entries.size
      expect reply.status() == if call is :add(..) { 201 } else { 200 }
      expect json.decode<Entry>(reply.body) == expected_entry(modeled, call, turn.editor.name)

      if revision == power_loss_at {
        power_loss()
        start([])
      }

      expect cy.get("{sheet}/cues").body == expected_list(modeled.scenes, revision)
      for at, scene in modeled.scenes {
        expect cy.get("{sheet}/cues/{scene.id}").body == expected_cue(modeled.scenes, at, revision)
      }
    }

    expect cy.get("{sheet}/history").json_at("edits") == "[{entries.join(",")}]"
    expect saved_cue_count() == modeled.scenes.size
  })
}

test "a cut is accepted just from the revision that last altered its cue, up to the latest" (
  opening: [Writing; 4],
  turns: Turns,
  closing: [(Place, Mode); 4],
) with scenarios {
  set_time_limit(5m)
  with_server(() => {
    Rehearsal { sheet, ann, bo } = rehearsal([])
    editors = [ann, bo]

    first_turns = opening.map(writing => Turn { editor: :ann, step: :add(0, writing, :carry) })
    last_turns = closing.map(((place, mode)) => Turn { editor: :ann, step: :remove(place, mode) })
    var modeled = Model {}, revision = 0, altered_at = Map<Int, Int>()
    for turn in first_turns + turns + last_turns {
      (editor, was) = (editors[Int(turn.editor)], copy modeled.scenes)
      call = modeled.take_step(turn.step) else continue
      if call is :conflicting_undo(_) { continue }
      reply = if call is :remove(id, mode) {
        for seen in [0, altered_at[id] - 1, revision + 1] {
          expect_conflict(editor, sheet, () => cut(editor, sheet, id, seen, mode))
        }

        cut(editor, sheet, id, altered_at[id], mode)
      } else {
        model_json.send(editor, sheet, call)
      }

      revision += 1
      expect reply.int_at("revision") == revision
      expect editor.get("{sheet}/cues").body == expected_list(modeled.scenes, revision)
      for id in model_json.rewritten(was, modeled.scenes) { altered_at[id] = revision }
    }
  })
}
