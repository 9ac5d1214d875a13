import ./effects

test "a history keeps its latest 5,000 edits, and says so to someone who has missed more" {
  var state = State {}
  details = Edit {
    at: Moment.epoch(),
    by: "ann",
    action: :move,
    mode: none,
    cue: 1,
    effects: effects.of_edit([], [], 1),
  }

  for revision in 1..=5_002 { record(edit state, "hamlet", revision, details) }
  expect state.history.size() == 5_000
  expect revisions_on(state, "hamlet", Page { since: none, limit: 2 }) == [3, 4]
  expect revisions_on(state, "hamlet", Page { since: 2, limit: 2 }) == [3, 4]
  expect revisions_on(state, "hamlet", Page { since: 1 }) fails error.Error { status: 410, .. }
  expect revisions_on(state, "hamlet", Page { since: Int.max_value() }) == []
}
