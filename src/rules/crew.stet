// The rules on who changes a crew, and how a sheet keeps its one designer.
part of state

fn crew_rules(before: State, after: State, edit tx: Tx) {
  State { sheets, crew, .. } = after

  crew_by_designer = crew.all_changes(before.crew, ((id, member_id), _, role) => {
    before.is_absent_or_designed_by(id, tx.user_id) or (member_id == tx.user_id and role is none)
  })

  kept_crew_by_designer =
    tx.keeps_rule("only its designer can change a crew, though anyone can leave", crew_by_designer)
  proved require kept_crew_by_designer

  by_handover = crew.all_changes(before.crew, ((id, member_id), was, now) => {
    if not sheets.has(id) { return true }
    if not before.sheets.has(id) { return (now == :designer) == (member_id == tx.user_id) }
    if was == :designer { return member_id == tx.user_id and now == :assistant }
    now != :designer or (was is not none and crew.get((id, tx.user_id)) == :assistant)
  })

  has_designer = sheets.all_changes(before.sheets, (id, was, _) => {
    was is not none or crew.get((id, tx.user_id)) == :designer
  })

  kept_designer = tx.keeps_rule(
    "whoever starts a sheet is its designer, until they hand it to one of its crew",
    by_handover and has_designer,
  )
  proved require kept_designer

  one_designer = crew.all_changes(before.crew, ((id, _), was, now) => {
    not sheets.has(id) or (was != :designer and now != :designer) or after.designer_count(id) == 1
  })

  tx.guard_rule("a sheet has exactly one designer", one_designer)
}

fn State.designer_count(self, sheet_id: Str) -> Int {
  @crew.all().under(sheet_id).to_list().count(((_, role)) => role is :designer)
}
