// These tests break each rule in `State.rules` on purpose. The routes never do, so nothing else
// would notice if a rule were weakened or removed.

import ./effects

// Ann designs "hamlet", Bo assists her, and Cy runs the desk.
fn hamlet() -> State {
  var state = State {}
  state.add_sheet("hamlet", "Hamlet", "ann")
  state.crew.insert(("hamlet", "bo"), :assistant)
  state.crew.insert(("hamlet", "cy"), :operator)
  state.cues.insert(("hamlet", 1), Private("hamlet", Cue { id: 1 }))
  state.history.insert(("hamlet", 1), edit_by("ann"))
  state
}

fn edit_by(name: Str, sheet_id: Str = "hamlet") -> Private<Edit> {
  nothing = effects.of_edit([], [], 1)
  Private(sheet_id, Edit {
    at: Moment.epoch(),
    by: name,
    action: :move,
    mode: none,
    cue: 1,
    effects: nothing,
  })
}

fn record(edit state: State) { state.history.insert(("hamlet", 2), edit_by("bo")) }

fn is_allowed(user_id: Str, make_edit: fn(edit State)) -> Bool {
  is_allowed_from(hamlet(), user_id, make_edit)
}

fn is_allowed_from(before: State, user_id: Str, make_edit: fn(edit State)) -> Bool {
  var after = copy before, tx = saved_state.fake_tx(user_id, Moment.epoch())
  make_edit(edit after)
  saved_state.run_rules(before, after, edit tx)
  tx.broken_rule is none
}

test "a row belongs to the sheet in its key" {
  sheet = Sheet { title: "A play" }
  expect is_allowed("ann", state => state.sheets.put("hamlet", Private("hamlet", sheet)))
  expect not is_allowed("ann", state => state.sheets.put("hamlet", Private("lear", sheet)))
}

test "so does each row that an edit writes" {
  (order, cue, entry) = (each("hamlet", "lear"), each("hamlet", "lear"), each("hamlet", "lear"))
  expected = [order, cue, entry].all(owner => owner == "hamlet")
  expect expected == is_allowed("ann", state => {
    state.orders.put("hamlet", Private(order, RunningOrder { revision: 2 }))
    state.cues.put(("hamlet", 2), Private(cue, Cue { id: 2 }))
    state.history.put(("hamlet", 2), edit_by("ann", entry))
  })
}

test "only its designer can change or delete a sheet" {
  expect is_allowed("ann", state => state.remove_sheet("hamlet"))
  expect not is_allowed("bo", state => state.sheets.remove("hamlet"))
}

test "only the designer and assistants can change cues" {
  (user_id, expected) = each(("ann", true), ("bo", true), ("cy", false), ("stranger", false))
  changes_order = each(true, false)
  expect expected == is_allowed(user_id, state => {
    if changes_order { state.orders.remove("hamlet") } else { state.cues.remove(("hamlet", 1)) }
    record(edit state)
  })
}

test "every edit to cues is added to the history" {
  is_recorded = each(true, false)
  expect is_recorded == is_allowed("bo", state => {
    state.cues.remove(("hamlet", 1))
    if is_recorded { record(edit state) }
  })
}

test "the history is never rewritten" {
  expect not is_allowed("ann", state => state.history.put(("hamlet", 1), edit_by("bo")))
}

test "unless the designer drops it, only a full history's oldest entry goes, for a new one" {
  (size, removed, adds_one) = (each(4_999, 5_000), each(1, 2, 4_999), each(true, false))
  var before = hamlet()
  entry = edit_by("ann")
  for revision in 2..=size { before.history.insert(("hamlet", revision), entry) }

  user_id = each("ann", "bo")
  expected = removed == 1 and (user_id == "ann" or (size == 5_000 and adds_one))
  expect expected == is_allowed_from(before, user_id, state => {
    state.history.remove(("hamlet", removed))
    if adds_one { state.history.insert(("hamlet", size + 1), entry) }
  })
}

test "only the designer drops entries, only the oldest, never the latest, and not in an edit" {
  (user_id, edits_cue) = (each("ann", "bo", "cy", "stranger"), each(true, false))
  removed = [1, 2, 3].filter(_ => each(true, false))
  if removed.is_empty() { return }
  var before = hamlet()
  for revision in [2, 3] { before.history.insert(("hamlet", revision), edit_by("ann")) }

  expected = user_id == "ann" and not edits_cue and (removed == [1] or removed == [1, 2])
  expect expected == is_allowed_from(before, user_id, state => {
    for revision in removed { state.history.remove(("hamlet", revision)) }
    if edits_cue {
      state.cues.remove(("hamlet", 1))
      state.history.insert(("hamlet", 4), edit_by("ann"))
    }
  })
}

test "a new entry follows the history's last" {
  revision = each(0, 2, 3, 5_001)
  expect (revision == 2)
    == is_allowed("ann", state => state.history.insert(("hamlet", revision), edit_by("ann")))
}

test "only its designer can change a crew, though anyone can leave" {
  expect is_allowed("ann", state => state.crew.put(("hamlet", "cy"), :assistant))
  expect not is_allowed("cy", state => state.crew.put(("hamlet", "cy"), :assistant))
  expect is_allowed("cy", state => state.crew.remove(("hamlet", "cy")))
  expect not is_allowed("bo", state => state.crew.remove(("hamlet", "cy")))
}

test "without a handover, whoever starts a sheet stays its only designer" {
  expect not is_allowed("ann", state => state.crew.remove(("hamlet", "ann")))
  expect not is_allowed("ann", state => state.crew.put(("hamlet", "ann"), :assistant))
  expect not is_allowed("ann", state => state.crew.put(("hamlet", "bo"), :designer))
  expect not is_allowed("ann", state => state.add_sheet("lear", "Lear", "bo"))
  expect not is_allowed("ann", state => {
    state.sheets.insert("lear", Private("lear", Sheet { title: "Lear" }))
  })
}

fn with_consent_of(members: [Str]) -> State {
  var state = hamlet()
  for member in members { state.consents.put(("hamlet", member), Consent {}) }
  state
}

test "only its designer hands a sheet over, to just one of its crew, and becomes an assistant" {
  (user_id, stays_as) = (each("ann", "bo"), each(none, some(Role.assistant), some(Role.operator)))
  heirs = ["bo", "cy", "stranger"].filter(_ => each(true, false))
  expected = user_id == "ann" and stays_as == :assistant and (heirs == ["bo"] or heirs == ["cy"])
  expect expected == is_allowed_from(with_consent_of(heirs), user_id, state => {
    state.crew.remove(("hamlet", "ann"))
    if stays_as is some(role) { state.crew.put(("hamlet", "ann"), role) }
    for heir in heirs {
      state.crew.put(("hamlet", heir), :designer)
      state.consents.remove(("hamlet", heir))
    }
  })
}

test "a handover needs its receiver's consent, and uses it up" {
  (consenting, uses_it_up) = (each("bo", "cy"), each(true, false))
  expected = consenting == "bo" and uses_it_up
  expect expected == is_allowed_from(with_consent_of([consenting]), "ann", state => {
    state.crew.put(("hamlet", "ann"), :assistant)
    state.crew.put(("hamlet", "bo"), :designer)
    if uses_it_up { state.consents.remove(("hamlet", "bo")) }
  })
}

test "assistants and operators give and withdraw their own consent, and nobody else's" {
  (user_id, member) = (each("ann", "bo", "cy", "stranger"), each("ann", "bo", "cy", "stranger"))
  expect (user_id == member and member is "bo" | "cy")
    == is_allowed(user_id, state => state.consents.put(("hamlet", member), Consent {}))
  expect (user_id == "bo") == is_allowed_from(with_consent_of(["bo"]), user_id, state => {
    state.consents.remove(("hamlet", "bo"))
  })
}

test "consent ends when its member leaves or is dismissed" {
  (user_id, ends) = (each("ann", "bo"), each(true, false))
  expect ends == is_allowed_from(with_consent_of(["bo"]), user_id, state => {
    state.crew.remove(("hamlet", "bo"))
    if ends { state.consents.remove(("hamlet", "bo")) }
  })
}

test "a member designs at most 100 sheets" {
  expect is_allowed("bo", state => for i in 0..100 { state.add_sheet("{i}", "A play", "bo") })
  expect not is_allowed("bo", state => for i in 0..101 { state.add_sheet("{i}", "A play", "bo") })
}

test "a sheet may grow until its designer's sheets reach the limit, and may always shrink" {
  var before = hamlet()
  for (sheet_id, designer) in [("lear", "ann"), ("macbeth", "bo")] {
    before.add_sheet(sheet_id, "A play", designer)
    before.cues.insert((sheet_id, 1), Private(sheet_id, Cue { id: 1 }))
  }

  before.crew.insert(("macbeth", "ann"), :assistant)
  var after = copy before
  record(edit after)

  // Ann's two sheets now have four empty rows between them. Bo's, where she assists, doesn't count.
  expect has_room(before, after, "hamlet", 800) and not has_room(before, after, "hamlet", 799)
  expect has_room(after, before, "hamlet", 0)
}

test "a sheet that's handed over has to fit beside its new designer's, unless it's empty" {
  var before = hamlet()
  for (sheet_id, designer) in [("lear", "ann"), ("macbeth", "bo")] {
    before.add_sheet(sheet_id, "A play", designer)
    before.cues.insert((sheet_id, 1), Private(sheet_id, Cue { id: 1 }))
  }

  before.add_sheet("empty", "A play", "ann")
  before.crew.insert(("empty", "bo"), :assistant)

  // Hamlet's two rows join Macbeth's one. Lear, which Ann keeps, doesn't count.
  (handed, max_bytes, expected) =
    each(("hamlet", 600, true), ("hamlet", 599, false), ("empty", 0, true))
  var after = copy before
  after.crew.put((handed, "ann"), :assistant)
  after.crew.put((handed, "bo"), :designer)
  expect heirs_have_room(before, after, max_bytes) == expected
}

test "the levels that an undo released count toward the limit, as restored ones do" {
  (bare, lit) = (Cue { id: 2 }, Cue { id: 2, levels: Map.of_pairs([(1, 0), (2, 0)]) })
  (was, now) = each((bare, lit), (lit, bare))
  var after = hamlet()
  after.history.insert(("hamlet", 2), Private("hamlet", Edit {
    at: Moment.epoch(),
    by: "ann",
    action: :undo,
    undoes: 1,
    mode: :cue_only,
    cue: 1,
    effects: effects.of_edit([was], [now], 1, is_undo: true),
  }))

  // There are three rows, and two levels.
  expect has_room(hamlet(), after, "hamlet", 656) and not has_room(hamlet(), after, "hamlet", 655)
}

test "removing a sheet removes all of its rows, and no others" {
  var state = with_consent_of(["bo"])
  state.add_sheet("hamlet 2", "The sequel", "ann")
  state.remove_sheet("hamlet")
  expect state.sheets.all().keys() == ["hamlet 2"] and state.crew.size() == 1
  expect state.orders.all().keys() == ["hamlet 2"]
  expect state.cues.size() == 0 and state.history.size() == 0 and state.consents.size() == 0
}
