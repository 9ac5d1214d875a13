// The rules on which sheet a row belongs to, and who may change a sheet and its cues.
part of state

fn ownership_rules(before: State, after: State, edit tx: Tx) {
  State { sheets, orders, cues, history, .. } = after

  true_owner = sheets.all_changes(before.sheets, (id, _, row) => is_owned_by(row, id))
    and orders.all_changes(before.orders, (id, _, row) => is_owned_by(row, id))
    and cues.all_changes(before.cues, ((id, _), _, row) => is_owned_by(row, id))
    and history.all_changes(before.history, ((id, _), _, row) => is_owned_by(row, id))
  kept_true_owner = tx.keeps_rule("a row belongs to the sheet in its key", true_owner)
  proved require kept_true_owner

  by_designer =
    sheets.all_changes(before.sheets, (id, _, _) => before.is_absent_or_designed_by(id, tx.user_id))
  kept_by_designer = tx.keeps_rule("only its designer can change or delete a sheet", by_designer)
  proved require kept_by_designer

  by_editor = each_edited_sheet(before, after, id => {
    before.is_absent_or_designed_by(id, tx.user_id)
      or before.crew.get((id, tx.user_id)) == :assistant
  })

  kept_by_editor = tx.keeps_rule("only the designer and assistants can change cues", by_editor)
  proved require kept_by_editor
}

fn is_owned_by<T>(row: Private<T>?, sheet_id: Str) -> Bool {
  if row is some(stored) { stored.owner == sheet_id } else { true }
}
