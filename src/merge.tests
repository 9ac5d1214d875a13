import ./shows { barrier, sets }

fn look(levels: List<(Channel, Level)>) -> Look { Look.dark().followed_by(sets(levels)) }

test "a change sets and removes the levels that it names, and keeps the rest" {
  change = CueChange { levels: Map.of_pairs([(1, some(0)), (2, none), (9, none)]) }
  expect change.applied_to(barrier([(1, 10), (2, 20), (3, 30)])) == barrier([(1, 0), (3, 30)])
}

test "a lamp conflicts only if both people changed it, and differently" {
  (seen, current) = (Seen { look: look([(1, 10)]) }, sets([(1, 50)]))
  expect seen.conflict(Look.dark(), current, sets([(1, 50), (2, 20)])) is none
  expect seen.conflict(Look.dark(), current, sets([(1, 60)])) == :lamp(1)
  expect Seen {}.conflict(Look.dark(), current, sets([(1, 60)])) is none
}

test "a level of 0 isn't the same as having none, though the lamp is off either way" {
  (off, unset) = (sets([(1_024, 0)]), sets([]))
  (was, current) = each((off, unset), (unset, off))
  seen = Seen { look: Look.dark(), levels: was.levels }
  expect seen.conflict(Look.dark(), current, was) == :explicit_level(1_024)
  expect seen.conflict(Look.dark(), current, current) is none
}

test "a new barrier conflicts with light that somebody has since carried into the cue" {
  expect Seen { look: Look.dark() }.conflict(look([(7, 40)]), sets([]), barrier([])) == :lamp(7)
}

test "a label or a barrier conflicts only if the change would overwrite it" {
  seen = Seen { label: "", is_barrier: false }
  current = Cue { ..barrier([]), label: "Storm" }
  expect seen.conflict(Look.dark(), current, current) is none
  expect seen.conflict(Look.dark(), current, Cue { ..current, label: "Rain" }) == :label
  expect seen.conflict(Look.dark(), current, Cue { ..current, is_barrier: false }) == :barrier
}
