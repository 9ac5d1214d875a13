// The limits on how much one designer can store. src/footprint.stet estimates the size of each row.
part of state

const max_sheets = 100                  // That one member designs.
const max_designer_bytes = 250_000_000  // For all the sheets that one member designs.

fn quota_rules(before: State, after: State, edit tx: Tx) {
  tx.guard_rule(
    "a member designs at most 100 sheets",
    after.crew.count_by(it => it.designer, tx.user_id) <= max_sheets,
    message: "You can have at most 100 sheets.",
  )

  tx.guard_rule(
    "a designer's sheets can't grow past 250 MB",
    each_edited_sheet(before, after, id => has_room(before, after, id, max_designer_bytes)),
    message: "This designer's sheets are out of room. They can delete an old one, or drop old history by DELETE /sheets/S/history?through=R.",
  )

  tx.guard_rule(
    "a handover can't take its new designer past 100 sheets",
    each_handover(
      before,
      after,
      (_, heir) => after.crew.count_by(it => it.designer, heir) <= max_sheets,
    ),
    message: "That member already designs 100 sheets, which is the most that they can.",
  )

  tx.guard_rule(
    "a handover can't take its new designer past 250 MB",
    heirs_have_room(before, after, max_designer_bytes),
    message: "That member has no room for this sheet. They can delete an old one to make more.",
  )
}

// A sheet may always shrink, so that a designer who is over the limit can get back under it.
fn has_room(before: State, after: State, sheet_id: Str, max_bytes: Int) -> Bool {
  after.bytes_in(sheet_id) <= before.bytes_in(sheet_id)
    or after.bytes_designed_by(after.designer_of(sheet_id)) <= max_bytes
}

// An empty sheet adds nothing, even for a designer who is already over the limit.
fn heirs_have_room(before: State, after: State, max_bytes: Int) -> Bool {
  each_handover(before, after, (id, heir) => {
    after.bytes_in(id) == 0 or after.bytes_designed_by(heir) <= max_bytes
  })
}

fn State.bytes_designed_by(self, member_id: Str) -> Int {
  @crew.all_with_key(it => it.designer, member_id).keys().sum(((id, _)) => @bytes_in(id))
}

fn State.bytes_in(self, sheet_id: Str) -> Int {
  @cues.sum_by(it => it.sheet, sheet_id) + @history.sum_by(it => it.sheet, sheet_id)
}

fn State.designer_of(self, sheet_id: Str) -> Text {
  for row in @crew.all().under(sheet_id) {
    if row.value() is :designer { return row.key().1 }
  }

  panic("a sheet has a designer")
}
