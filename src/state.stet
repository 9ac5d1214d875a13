// The stored data, and the rules that every change to it has to pass.
import json { Json }
import server/private_rows { Private, Reader }
import server/saved_state { Tx }
import server/store
import ./cue { Cue, CueId }
import ./effects { Effects }
import ./footprint { CueIndexes, HistoryIndexes }
import ./tracking { Mode }

pub type Title = Text where 1 <= it.char_count() <= 200

// One production's cue sheet.
pub data Sheet { title: Title }

pub data RunningOrder { ids: List<CueId> = [], revision: Int = 0, next_id: CueId = 1 }

pub type Role = designer | assistant | operator
pub Role is Json

pub data CrewIndexes { member: store.Index<Text>, designer: store.Index<Text> }

pub CrewIndexes is store.Indexes<(Text, Text), Role> {
  fn add_keys(edit self, key: (Text, Text), role: Role) {
    (_, member_id) = key
    @member.add(member_id)
    if role is :designer { @designer.add(member_id) }
  }
}

pub data Consent {}

pub const edits_kept = 5_000            // In each sheet's history.
const max_sheets = 100                  // That one member designs.
const max_designer_bytes = 250_000_000  // For all the sheets that one member designs.

pub type Action = add | change | remove | move | undo

// One entry in a sheet's history. `by` is its editor's name, and a move has no mode.
pub data Edit {
  at: Moment,
  by: Text,
  action: Action,
  undoes: Int? = none,  // The revision that an undo took back.
  mode: Mode?,
  cue: CueId,
  effects: Effects,
}

pub Edit is Json  // All of it is for the crew to read.

// The owner of each `Private` row is the id of the sheet that it belongs to.
pub type State {
  pub sheets: store.Table<Text, Private<Sheet>> = store.Table(),
  pub orders: store.Table<Text, Private<RunningOrder>> = store.Table(),
  // By sheet and cue.
  pub cues: store.Table<(Text, CueId), Private<Cue>, store.InMemory, CueIndexes> = store.Table(),
  // By sheet and member.
  pub crew: store.Table<(Text, Text), Role, store.InMemory, CrewIndexes> = store.Table(),
  // By sheet and revision.
  pub history: store.Table<(Text, Int), Private<Edit>, store.InMemory, HistoryIndexes> =
    store.Table(),
  // By sheet and member. Each of these has agreed to be handed that sheet.
  // This table is on disk because the store then keeps idempotency keys and their replies there
  // too. In memory, one member's could crowd out everyone's sheets.
  pub consents: store.Table<(Text, Text), Consent, store.OnDisk> = store.Table(),
}

pub State is store.Tables

pub const database = saved_state.Database<State>.new()

pub fn State.add_sheet(edit self, sheet_id: Str, title: Title, designer_id: Str) {
  @sheets.insert(sheet_id, Private(sheet_id, Sheet { title }))
  @orders.insert(sheet_id, Private(sheet_id, RunningOrder {}))
  @crew.insert((sheet_id, designer_id), :designer)
}

pub fn State.remove_sheet(edit self, sheet_id: Str) {
  // A new table won't compile until it's listed here.
  State { sheets: _, orders: _, cues: _, crew: _, history: _, consents: _ } = self
  @sheets.remove(sheet_id)
  @orders.remove(sheet_id)
  _ = @cues.remove_range(:under(sheet_id))
  _ = @crew.remove_range(:under(sheet_id))
  _ = @history.remove_range(:under(sheet_id))
  _ = @consents.remove_range(:under(sheet_id))
}

pub State is saved_state.Stored {
  keeps_members = true

  fn rules(before: State, after: State, edit tx: Tx) {
    // A new table won't compile until it's listed here.
    State { sheets, orders, cues, crew, history, consents } = after

    true_owner = sheets.all_changes(before.sheets, (id, _, row) => is_owned_by(row, id))
      and orders.all_changes(before.orders, (id, _, row) => is_owned_by(row, id))
      and cues.all_changes(before.cues, ((id, _), _, row) => is_owned_by(row, id))
      and history.all_changes(before.history, ((id, _), _, row) => is_owned_by(row, id))
    kept_true_owner = tx.keeps_rule("a row belongs to the sheet in its key", true_owner)
    proved require kept_true_owner

    by_designer = sheets.all_changes(
      before.sheets,
      (id, _, _) => before.is_absent_or_designed_by(id, tx.user_id),
    )
    kept_by_designer = tx.keeps_rule("only its designer can change or delete a sheet", by_designer)
    proved require kept_by_designer

    by_editor = each_edited_sheet(before, after, id => {
      before.is_absent_or_designed_by(id, tx.user_id)
        or before.crew.get((id, tx.user_id)) == :assistant
    })

    kept_by_editor = tx.keeps_rule("only the designer and assistants can change cues", by_editor)
    proved require kept_by_editor

    is_recorded = each_edited_sheet(before, after, id => {
      is_new_or_deleted = not before.sheets.has(id) or not sheets.has(id)
      is_new_or_deleted or after.last_recorded(id) == before.last_recorded(id) + 1
    })

    tx.guard_rule("every edit to cues is added to the history", is_recorded)

    is_fixed = history.all_changes(before.history, (_, was, now) => was is none or now is none)
    kept_is_fixed = tx.keeps_rule("the history is never rewritten", is_fixed)
    proved require kept_is_fixed

    is_no_edit = edits_no_sheet(before, after)
    loses_oldest = history.all_changes(before.history, ((id, revision), _, now) => {
      if now is not none or not sheets.has(id) { return true }
      if history.has((id, revision + edits_kept)) { return true }
      before.is_absent_or_designed_by(id, tx.user_id)
        and is_no_edit
        and not history.has((id, revision - 1))
    })

    kept_loses_oldest = tx.keeps_rule(
      "a sheet loses only its oldest entries, when its history is full or its designer drops them",
      loses_oldest,
    )
    proved require kept_loses_oldest

    keeps_latest = history.all_changes(before.history, ((id, revision), _, _) => {
      not sheets.has(id) or revision <= after.last_recorded(id)
    })

    tx.guard_rule("a history keeps its latest entry", keeps_latest)

    // Otherwise an entry that's far ahead could make the history seem full.
    is_in_order = history.all_changes(before.history, ((id, revision), was, _) => {
      was is not none or revision == before.last_recorded(id) + 1
    })

    tx.guard_rule("a new entry follows the history's last", is_in_order)

    crew_by_designer = crew.all_changes(before.crew, ((id, member_id), _, role) => {
      before.is_absent_or_designed_by(id, tx.user_id) or (member_id == tx.user_id and role is none)
    })

    kept_crew_by_designer = tx.keeps_rule(
      "only its designer can change a crew, though anyone can leave",
      crew_by_designer,
    )
    proved require kept_crew_by_designer

    by_handover = crew.all_changes(before.crew, ((id, member_id), was, now) => {
      if not sheets.has(id) { return true }
      if not before.sheets.has(id) { return (now == :designer) == (member_id == tx.user_id) }
      if was == :designer { return member_id == tx.user_id and now == :assistant }
      now != :designer or (was is not none and crew.get((id, tx.user_id)) == :assistant)
    })

    has_designer = sheets.all_changes(before.sheets, (id, was, _) => {
      was is not none or crew.get((id, tx.user_id)) == :designer
    })

    kept_designer = tx.keeps_rule(
      "whoever starts a sheet is its designer, until they hand it to one of its crew",
      by_handover and has_designer,
    )
    proved require kept_designer

    has_consent = each_handover(before, after, (id, heir) => before.consents.has((id, heir)))
    kept_has_consent = tx.keeps_rule("nobody is handed a sheet without their consent", has_consent)
    proved require kept_has_consent

    own_consent = consents.all_changes(before.consents, ((id, member_id), _, now) => {
      if after.is_helped_by(id, member_id) { member_id == tx.user_id } else { now is none }
    })

    kept_own_consent = tx.keeps_rule(
      "assistants and operators give and withdraw their own consent, and nobody else's",
      own_consent,
    )
    proved require kept_own_consent

    consent_ends = crew.all_changes(before.crew, ((id, member_id), _, _) => {
      not before.is_helped_by(id, member_id)
        or after.is_helped_by(id, member_id)
        or not consents.has((id, member_id))
    })

    kept_consent_ends = tx.keeps_rule(
      "consent ends when its member leaves, is dismissed or is handed the sheet",
      consent_ends,
    )
    proved require kept_consent_ends

    one_designer = crew.all_changes(before.crew, ((id, _), was, now) => {
      not sheets.has(id) or (was != :designer and now != :designer) or after.designer_count(id) == 1
    })

    tx.guard_rule("a sheet has exactly one designer", one_designer)

    tx.guard_rule(
      "a member designs at most 100 sheets",
      crew.count_by(it => it.designer, tx.user_id) <= max_sheets,
      message: "You can have at most 100 sheets.",
    )

    tx.guard_rule(
      "a designer's sheets can't grow past 250 MB",
      each_edited_sheet(before, after, id => has_room(before, after, id, max_designer_bytes)),
      message: "This designer's sheets are out of room. They can delete an old one, or drop old history by DELETE /sheets/S/history?through=R.",
    )

    tx.guard_rule(
      "a handover can't take its new designer past 100 sheets",
      each_handover(
        before,
        after,
        (_, heir) => crew.count_by(it => it.designer, heir) <= max_sheets,
      ),
      message: "That member already designs 100 sheets, which is the most that they can.",
    )

    tx.guard_rule(
      "a handover can't take its new designer past 250 MB",
      heirs_have_room(before, after, max_designer_bytes),
      message: "That member has no room for this sheet. They can delete an old one to make more.",
    )

    // Only the tests skip proofs.
    if not tx.skips_proof {
      proved require if before.has_whole_histories() { after.has_whole_histories() }
      proved require counts_each_edit(before, after)
      proved require if before.has_one_designer_each() { after.has_one_designer_each() }
      proved require keeps_designers_or_hands_over(before, after, tx.user_id)
    }
  }
}

// Each sheet's history runs with no gap up to its latest revision, and goes back at most 5,000.
spec fn State.has_whole_histories(self) -> Bool {
  every sheet: Reader {
    every revision: Int {
      if @keeps(sheet.owner, revision) {
        max(@revision(sheet) - 5_000, 0) < revision <= @revision(sheet)
          and (revision == @revision(sheet) or @keeps(sheet.owner, revision + 1))
      }
    } and (@revision(sheet) == 0 or @keeps(sheet.owner, @revision(sheet)))
  }
}

spec fn State.keeps(self, sheet_id: Text, revision: Int) -> Bool {
  @history.row((sheet_id, revision)) is not none
}

pub proof fn histories_start_whole() { claim State {}.has_whole_histories() }

// A change to any of a sheet's cues adds 1 to its revision, unless it deletes the sheet.
spec fn counts_each_edit(before: State, after: State) -> Bool {
  every sheet: Reader {
    id = sheet.owner
    is_unedited = identical(after.orders.row(id), before.orders.row(id)) and every cue: CueId {
      identical(after.cues.row((id, cue)), before.cues.row((id, cue)))
    }

    is_unedited
      or before.sheets.row(id) is none
      or after.sheets.row(id) is none
      or after.revision(sheet) == before.revision(sheet) + 1
  }
}

spec fn State.revision(self, sheet: Reader) -> Int {
  row = @orders.row(sheet.owner) else return 0
  row.read(sheet)?.revision else 0
}

// Each sheet has exactly one designer, and nobody designs a sheet that isn't there.
spec fn State.has_one_designer_each(self) -> Bool {
  every id: Text {
    (@sheets.row(id) is not none) == (any member: Text { @designs(member, id) })
      and every one: Text {
        every other: Text {
          if @designs(one, id) and @designs(other, id) { one == other }
        }
      }
  }
}

pub proof fn starts_with_one_designer_each() { claim State {}.has_one_designer_each() }

spec fn keeps_designers_or_hands_over(before: State, after: State, user_id: Text) -> Bool {
  every id: Text {
    before.sheets.row(id) is none
      or after.sheets.row(id) is none
      or every member: Text { after.designs(member, id) == before.designs(member, id) }
      or any heir: Text { is_handover(before, after, id, user_id, heir) }
  }
}

// The designer becomes an assistant, one of the crew uses up their consent to become the designer,
// and that's all.
spec fn is_handover(before: State, after: State, id: Text, former: Text, heir: Text) -> Bool {
  before.designs(former, id)
    and after.crew.row((id, former)) == :assistant
    and before.crew.row((id, heir)) is not none
    and after.designs(heir, id)
    and before.consents.row((id, heir)) is not none
    and after.consents.row((id, heir)) is none
    and after.consents.differs_only_at(before.consents, (id, heir))
    and identical(after, State { ..before, crew: after.crew, consents: after.consents })
    and every key: (Text, Text) {
      key == (id, former) or key == (id, heir) or after.crew.row(key) == before.crew.row(key)
    }
}

spec fn State.designs(self, member_id: Text, sheet_id: Text) -> Bool {
  @crew.row((sheet_id, member_id)) == :designer
}

// Tests each sheet whose cues or running order have changed.
fn each_edited_sheet(before: State, after: State, rule: fn(Text) -> Bool) -> Bool {
  after.orders.all_changes(before.orders, (id, _, _) => rule(id))
    and after.cues.all_changes(before.cues, ((id, _), _, _) => rule(id))
}

// No sheet's cues or running order have changed. A table only shows its changes by testing each of
// them, so this uses a test that any change would fail.
fn edits_no_sheet(before: State, after: State) -> Bool {
  each_edited_sheet(before, after, _ => false)
}

// Tests each sheet that has been handed over, with its new designer's id.
fn each_handover(before: State, after: State, rule: fn(Text, Text) -> Bool) -> Bool {
  after.crew.all_changes(before.crew, ((id, member_id), _, now) => {
    now != :designer or not before.sheets.has(id) or rule(id, member_id)
  })
}

// A sheet may always shrink, so that a designer who is over the limit can get back under it.
fn has_room(before: State, after: State, sheet_id: Str, max_bytes: Int) -> Bool {
  after.bytes_in(sheet_id) <= before.bytes_in(sheet_id)
    or after.bytes_designed_by(after.designer_of(sheet_id)) <= max_bytes
}

// An empty sheet adds nothing, even for a designer who is already over the limit.
fn heirs_have_room(before: State, after: State, max_bytes: Int) -> Bool {
  each_handover(before, after, (id, heir) => {
    after.bytes_in(id) == 0 or after.bytes_designed_by(heir) <= max_bytes
  })
}

fn State.bytes_designed_by(self, member_id: Str) -> Int {
  @crew.all_with_key(it => it.designer, member_id).keys().sum(((id, _)) => @bytes_in(id))
}

fn State.bytes_in(self, sheet_id: Str) -> Int {
  @cues.sum_by(it => it.sheet, sheet_id) + @history.sum_by(it => it.sheet, sheet_id)
}

fn State.designer_of(self, sheet_id: Str) -> Text {
  for row in @crew.all().under(sheet_id) {
    if row.value() is :designer { return row.key().1 }
  }

  panic("a sheet has a designer")
}

fn State.designer_count(self, sheet_id: Str) -> Int {
  @crew.all().under(sheet_id).to_list().count(((_, role)) => role is :designer)
}

// A sheet that doesn't exist yet has no designer to ask, so this is true of anyone. That lets the
// change that starts a sheet add its first rows.
fn State.is_absent_or_designed_by(self, sheet_id: Str, member_id: Str) -> Bool {
  not @sheets.has(sheet_id) or @crew.get((sheet_id, member_id)) == :designer
}

fn State.is_helped_by(self, sheet_id: Str, member_id: Str) -> Bool {
  @crew.get((sheet_id, member_id)) is some(:assistant | :operator)
}

fn State.last_recorded(self, sheet_id: Str) -> Int {
  [(_, revision)] = @history.all().under(sheet_id).reversed().limit(1).keys() else return 0
  revision
}

fn is_owned_by<T>(row: Private<T>?, sheet_id: Str) -> Bool {
  if row is some(stored) { stored.owner == sheet_id } else { true }
}
