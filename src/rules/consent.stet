// The rules on the consent that a handover needs.
part of state

fn consent_rules(before: State, after: State, edit tx: Tx) {
  State { crew, consents, .. } = after

  has_consent = each_handover(before, after, (id, heir) => before.consents.has((id, heir)))
  kept_has_consent = tx.keeps_rule("nobody is handed a sheet without their consent", has_consent)
  proved require kept_has_consent

  own_consent = consents.all_changes(before.consents, ((id, member_id), _, now) => {
    if after.is_helped_by(id, member_id) { member_id == tx.user_id } else { now is none }
  })

  kept_own_consent = tx.keeps_rule(
    "assistants and operators give and withdraw their own consent, and nobody else's",
    own_consent,
  )
  proved require kept_own_consent

  consent_ends = crew.all_changes(before.crew, ((id, member_id), _, _) => {
    not before.is_helped_by(id, member_id)
      or after.is_helped_by(id, member_id)
      or not consents.has((id, member_id))
  })

  kept_consent_ends = tx.keeps_rule(
    "consent ends when its member leaves, is dismissed or is handed the sheet",
    consent_ends,
  )
  proved require kept_consent_ends
}

fn State.is_helped_by(self, sheet_id: Str, member_id: Str) -> Bool {
  @crew.get((sheet_id, member_id)) is some(:assistant | :operator)
}
