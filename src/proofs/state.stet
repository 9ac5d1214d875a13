// What `State.rules` proves of every change, beyond the rules that it checks before a save.
part of state

// Each sheet's history runs with no gap up to its latest revision, and goes back at most 5,000.
spec fn State.has_whole_histories(self) -> Bool {
  every sheet: Reader {
    every revision: Int {
      if @keeps(sheet.owner, revision) {
        max(@revision(sheet) - 5_000, 0) < revision <= @revision(sheet)
          and (revision == @revision(sheet) or @keeps(sheet.owner, revision + 1))
      }
    } and (@revision(sheet) == 0 or @keeps(sheet.owner, @revision(sheet)))
  }
}

spec fn State.keeps(self, sheet_id: Text, revision: Int) -> Bool {
  @history.row((sheet_id, revision)) is not none
}

pub proof fn histories_start_whole() { claim State {}.has_whole_histories() }

// A change to any of a sheet's cues adds 1 to its revision, unless it deletes the sheet.
spec fn counts_each_edit(before: State, after: State) -> Bool {
  every sheet: Reader {
    id = sheet.owner
    is_unedited = identical(after.orders.row(id), before.orders.row(id)) and every cue: CueId {
      identical(after.cues.row((id, cue)), before.cues.row((id, cue)))
    }

    is_unedited
      or before.sheets.row(id) is none
      or after.sheets.row(id) is none
      or after.revision(sheet) == before.revision(sheet) + 1
  }
}

spec fn State.revision(self, sheet: Reader) -> Int {
  row = @orders.row(sheet.owner) else return 0
  row.read(sheet)?.revision else 0
}

// Each sheet has exactly one designer, and nobody designs a sheet that isn't there.
spec fn State.has_one_designer_each(self) -> Bool {
  every id: Text {
    (@sheets.row(id) is not none) == (any member: Text { @designs(member, id) })
      and every one: Text {
        every other: Text {
          if @designs(one, id) and @designs(other, id) { one == other }
        }
      }
  }
}

pub proof fn starts_with_one_designer_each() { claim State {}.has_one_designer_each() }

spec fn keeps_designers_or_hands_over(before: State, after: State, user_id: Text) -> Bool {
  every id: Text {
    before.sheets.row(id) is none
      or after.sheets.row(id) is none
      or every member: Text { after.designs(member, id) == before.designs(member, id) }
      or any heir: Text { is_handover(before, after, id, user_id, heir) }
  }
}

// The designer becomes an assistant, one of the crew uses up their consent to become the designer,
// and that's all.
spec fn is_handover(before: State, after: State, id: Text, former: Text, heir: Text) -> Bool {
  before.designs(former, id)
    and after.crew.row((id, former)) == :assistant
    and before.crew.row((id, heir)) is not none
    and after.designs(heir, id)
    and before.consents.row((id, heir)) is not none
    and after.consents.row((id, heir)) is none
    and after.consents.differs_only_at(before.consents, (id, heir))
    and identical(after, State { ..before, crew: after.crew, consents: after.consents })
    and every key: (Text, Text) {
      key == (id, former) or key == (id, heir) or after.crew.row(key) == before.crew.row(key)
    }
}

spec fn State.designs(self, member_id: Text, sheet_id: Text) -> Bool {
  @crew.row((sheet_id, member_id)) == :designer
}
