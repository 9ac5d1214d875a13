import ./cue { look_of }
import ./effects
import ./model { Call, Model, Step, Writing, channels }
import ./undo { Original }

fn as_change(writing: Writing) -> CueChange {
  var change = CueChange { is_barrier: writing.is_barrier }
  if writing.label is some(label) { change.label = label.name }
  for lamp, setting in writing.settings {
    if setting is not :unnamed { change.levels[channels[lamp]] = setting.level }
  }

  change
}

fn make_call(edit list: CueList, call: Call, originals: [Original]) {
  match call {
    :add(id, before, writing, mode) => {
      cue = as_change(writing).applied_to(Cue { id })
      new = NewCue { label: cue.label, is_barrier: cue.is_barrier, levels: cue.levels }
      expect list.add(new, before, mode) == id
    }
    :change(id, writing, mode) => list.change(id, as_change(writing), Seen {}, mode)
    :remove(id, mode) => list.remove(id, mode)
    :move(id, before) => list.move(id, before)
    :undo(revision) => originals[revision - 1].undo(edit list)
    :conflicting_undo(revision) => {
      expect originals[revision - 1].undo(edit list) fails error.Error { status: 409, .. }
    }
  }
}

// A real list and the model, which take the same steps.
data Rehearsal {
  list: CueList = CueList.from_saved([], 0, 1),
  originals: List<Original> = [],
  sheet: Model = Model {},
}

fn Rehearsal.take_step(edit self, step: Step) {
  call = @sheet.take_step(step) else return
  was = copy @list.cues
  make_call(edit @list, call, @originals)
  if @sheet.edits.get(@originals.size) is some(past) {
    @originals.push(Original {
      cue: past.id,
      mode: past.mode,
      effects: effects.of_edit(was, @list.cues, past.id, is_undo: call is :undo(_)),
      others: @list.ids().filter(id => id != past.id),
    })
  }

  expect_same(@list, @sheet)
}

fn expect_same(list: CueList, sheet: Model) {
  expect list.cues.map(cue => cue.id) == sheet.scenes.map(scene => scene.id)
  for at, scene in sheet.scenes {
    look = look_of(list.cues, at)
    for lamp, channel in channels {
      expect look.level(channel) == scene.levels[lamp]
      expect list.cues[at].levels.has(channel) == scene.is_explicit[lamp]
    }
  }
}

test "any run of edits gives the model's order, looks and explicit levels" (steps: List<Step>) {
  var rehearsal = Rehearsal {}
  for step in steps { rehearsal.take_step(step) }
}

test "undoing any run of edits and undos, newest first, gives back each earlier list of cues" (
  opening: [Writing; 4],
  steps: List<Step>,
) {
  var rehearsal = Rehearsal {}, earlier: List<List<Cue>> = [[]]
  for step in opening.map(writing => Step.add(0, writing, :carry)) + steps {
    rehearsal.take_step(step)
    if rehearsal.list.revision == earlier.size { earlier.push(rehearsal.list.cues) }
  }

  for at, original in reverse rehearsal.originals {
    original.undo(edit rehearsal.list)
    expect rehearsal.list.cues == earlier[at]
  }
}
