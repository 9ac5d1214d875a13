import ./cue { look_of }
import ./model { Call, Model, Step, Writing, channels }

fn as_change(writing: Writing) -> CueChange {
  var change = CueChange { is_barrier: writing.is_barrier }
  if writing.label is some(label) { change.label = label.name }
  for lamp, setting in writing.settings {
    if setting is not :unnamed { change.levels[channels[lamp]] = setting.level }
  }

  change
}

fn make_call(edit list: CueList, call: Call) {
  match call {
    :add(id, before, writing, mode) => {
      cue = as_change(writing).applied_to(Cue { id })
      new = NewCue { label: cue.label, is_barrier: cue.is_barrier, levels: cue.levels }
      expect list.add(new, before, mode) == id
    }
    :change(id, writing, mode) => list.change(id, as_change(writing), Seen {}, mode)
    :remove(id, mode) => list.remove(id, mode)
    :move(id, before) => list.move(id, before)
  }
}

test "any run of edits gives the model's order, looks and explicit levels" (steps: List<Step>) {
  var list = CueList.from_saved([], 0, 1), sheet = Model {}
  for step in steps {
    make_call(edit list, sheet.take_step(step) else continue)
    expect list.cues.map(cue => cue.id) == sheet.scenes.map(scene => scene.id)
    for at, scene in sheet.scenes {
      look = look_of(list.cues, at)
      for lamp, channel in channels {
        expect look.level(channel) == scene.levels[lamp]
        expect list.cues[at].levels.has(channel) == scene.is_explicit[lamp]
      }
    }
  }
}
