import ./shows { barrier, sets }
import ./tracking

// Edits a show of four cues, whose ids are 1 to 4.
fn effects_of(make_edit: fn(edit List<Cue>), edited: CueId = 2) -> Effects {
  show = [sets([(1, 50)]), sets([(2, 60)]), sets([]), sets([(2, 10)])]
  was = List.filled_by(4, at => Cue { ..show[at], id: at + 1 })
  var now = copy was
  make_edit(edit now)
  of_edit(was, now, edited)
}

test "a carried cut lists the levels that went, and the cues that it reached" {
  expect effects_of(cues => tracking.remove_cue(edit cues, 1, :carry)) == Effects {
    was: Heading { position: 2, label: "", barrier: false },
    now: none,
    levels: [LevelEdit { channel: 2, from: 60, to: none }],
    restored: [],
    carried_to: [3],
  }
}

test "a change to one cue only lists its restoring levels" {
  changed = Cue { ..sets([(2, 60), (1, 80)]), id: 2 }
  effects = effects_of(cues => tracking.replace_cue(edit cues, 1, changed, :cue_only))
  expect effects.levels == [LevelEdit { channel: 1, from: none, to: 80 }]
  expect effects.restored == [ExplicitLevel { cue: 3, channel: 1, level: 50 }]
  expect effects.carried_to.is_empty()
}

test "a move lists both positions, and carries to no cue" {
  to = each(0..4)
  effects = effects_of(cues => tracking.move_cue(edit cues, 1, to))
  expect effects.was?.position == 2 and effects.now?.position == to + 1
  expect effects.carried_to.is_empty()
}

test "an added cue lists all of its levels, and the cues that it reached" {
  added = Cue { ..sets([(2, 0), (1, 50)]), id: 5, label: "Storm" }
  expect effects_of(cues => tracking.insert_cue(edit cues, 2, added, :carry), edited: 5)
    == Effects {
      was: none,
      now: Heading { position: 3, label: "Storm", barrier: false },
      levels: [
        LevelEdit { channel: 1, from: none, to: 50 },
        LevelEdit { channel: 2, from: none, to: 0 },
      ],
      restored: [],
      carried_to: [3],
    }
}

test "a new barrier changes none of its own levels, but darkens later cues or restores them" {
  mode = each(tracking.Mode.all)
  changed = Cue { ..barrier([(2, 60)]), id: 2 }
  expect effects_of(cues => tracking.replace_cue(edit cues, 1, changed, mode)) == Effects {
    was: Heading { position: 2, label: "", barrier: false },
    now: Heading { position: 2, label: "", barrier: true },
    levels: [],
    restored: if mode is :carry { [] } else { [ExplicitLevel { cue: 3, channel: 1, level: 50 }] },
    carried_to: if mode is :carry { [3, 4] } else { [] },
  }
}
