// These tests break each rule in `State.rules` on purpose. The routes never do, so nothing else
// would notice if a rule were weakened or removed.

// Returns whether the rules let `user_id` make this edit to a State that has the sheet "hamlet".
fn is_allowed(user_id: Str, make_edit: fn(edit State)) -> Bool {
  var before = State {}
  before.sheets.insert("hamlet", sheet_row("hamlet"))
  var after = copy before, tx = saved_state.fake_tx(user_id, Moment.epoch())
  make_edit(edit after)
  saved_state.run_rules(before, after, edit tx)
  tx.broken_rule is none
}

fn sheet_row(owner: Str) -> Private<Sheet> { Private(owner, Sheet { title: "A play" }) }

test "a row belongs to the sheet in its key" {
  expect is_allowed("ann", state => state.sheets.insert("lear", sheet_row("lear")))
  expect not is_allowed("ann", state => state.sheets.insert("lear", sheet_row("hamlet")))
}
