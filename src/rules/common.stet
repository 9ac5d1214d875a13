// What rules on more than one subject ask about a change.
part of state

// Tests each sheet whose cues or running order have changed.
fn each_edited_sheet(before: State, after: State, rule: fn(Text) -> Bool) -> Bool {
  after.orders.all_changes(before.orders, (id, _, _) => rule(id))
    and after.cues.all_changes(before.cues, ((id, _), _, _) => rule(id))
}

// No sheet's cues or running order have changed. A table only shows its changes by testing each of
// them, so this uses a test that any change would fail.
fn edits_no_sheet(before: State, after: State) -> Bool {
  each_edited_sheet(before, after, _ => false)
}

// Tests each sheet that has been handed over, with its new designer's id.
fn each_handover(before: State, after: State, rule: fn(Text, Text) -> Bool) -> Bool {
  after.crew.all_changes(before.crew, ((id, member_id), _, now) => {
    now != :designer or not before.sheets.has(id) or rule(id, member_id)
  })
}

// A sheet that doesn't exist yet has no designer to ask, so this is true of anyone. That lets the
// change that starts a sheet add its first rows.
fn State.is_absent_or_designed_by(self, sheet_id: Str, member_id: Str) -> Bool {
  not @sheets.has(sheet_id) or @crew.get((sheet_id, member_id)) == :designer
}
