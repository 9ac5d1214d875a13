// The rules on what a history gains and loses.
part of state

fn history_rules(before: State, after: State, edit tx: Tx) {
  State { sheets, history, .. } = after

  is_recorded = each_edited_sheet(before, after, id => {
    is_new_or_deleted = not before.sheets.has(id) or not sheets.has(id)
    is_new_or_deleted or after.last_recorded(id) == before.last_recorded(id) + 1
  })

  tx.guard_rule("every edit to cues is added to the history", is_recorded)

  is_fixed = history.all_changes(before.history, (_, was, now) => was is none or now is none)
  kept_is_fixed = tx.keeps_rule("the history is never rewritten", is_fixed)
  proved require kept_is_fixed

  is_no_edit = edits_no_sheet(before, after)
  loses_oldest = history.all_changes(before.history, ((id, revision), _, now) => {
    if now is not none or not sheets.has(id) { return true }
    if history.has((id, revision + edits_kept)) { return true }
    before.is_absent_or_designed_by(id, tx.user_id)
      and is_no_edit
      and not history.has((id, revision - 1))
  })

  kept_loses_oldest = tx.keeps_rule(
    "a sheet loses only its oldest entries, when its history is full or its designer drops them",
    loses_oldest,
  )
  proved require kept_loses_oldest

  keeps_latest = history.all_changes(before.history, ((id, revision), _, _) => {
    not sheets.has(id) or revision <= after.last_recorded(id)
  })

  tx.guard_rule("a history keeps its latest entry", keeps_latest)

  // Otherwise an entry that's far ahead could make the history seem full.
  is_in_order = history.all_changes(before.history, ((id, revision), was, _) => {
    was is not none or revision == before.last_recorded(id) + 1
  })

  tx.guard_rule("a new entry follows the history's last", is_in_order)
}

fn State.last_recorded(self, sheet_id: Str) -> Int {
  [(_, revision)] = @history.all().under(sheet_id).reversed().limit(1).keys() else return 0
  revision
}
