// The stored data. Every change to it has to pass the rules in src/rules/.
part rules/ownership, rules/history, rules/crew, rules/consent, rules/quotas, rules/common
part proofs/state

import json { Json }
import server/private_rows { Private, Reader }
import server/saved_state { Tx }
import server/store
import ./cue { Cue, CueId }
import ./effects { Effects }
import ./footprint { CueIndexes, HistoryIndexes }
import ./tracking { Mode }

pub type Title = Text where 1 <= it.char_count() <= 200

// One production's cue sheet.
pub data Sheet { title: Title }

pub data RunningOrder { ids: List<CueId> = [], revision: Int = 0, next_id: CueId = 1 }

pub type Role = designer | assistant | operator
pub Role is Json

pub data CrewIndexes { member: store.Index<Text>, designer: store.Index<Text> }

pub CrewIndexes is store.Indexes<(Text, Text), Role> {
  fn add_keys(edit self, key: (Text, Text), role: Role) {
    (_, member_id) = key
    @member.add(member_id)
    if role is :designer { @designer.add(member_id) }
  }
}

pub data Consent {}

pub const edits_kept = 5_000  // In each sheet's history.

pub type Action = add | change | remove | move | undo

// One entry in a sheet's history. `by` is its editor's name, and a move has no mode.
pub data Edit {
  at: Moment,
  by: Text,
  action: Action,
  undoes: Int? = none,  // The revision that an undo took back.
  mode: Mode?,
  cue: CueId,
  effects: Effects,
}

pub Edit is Json  // All of it is for the crew to read.

// The owner of each `Private` row is the id of the sheet that it belongs to.
pub type State {
  pub sheets: store.Table<Text, Private<Sheet>> = store.Table(),
  pub orders: store.Table<Text, Private<RunningOrder>> = store.Table(),
  // By sheet and cue.
  pub cues: store.Table<(Text, CueId), Private<Cue>, store.InMemory, CueIndexes> = store.Table(),
  // By sheet and member.
  pub crew: store.Table<(Text, Text), Role, store.InMemory, CrewIndexes> = store.Table(),
  // By sheet and revision.
  pub history: store.Table<(Text, Int), Private<Edit>, store.InMemory, HistoryIndexes> =
    store.Table(),
  // By sheet and member. Each of these has agreed to be handed that sheet.
  // This table is on disk because the store then keeps idempotency keys and their replies there
  // too. In memory, one member's could crowd out everyone's sheets.
  pub consents: store.Table<(Text, Text), Consent, store.OnDisk> = store.Table(),
}

pub State is store.Tables

pub const database = saved_state.Database<State>.new()

pub fn State.add_sheet(edit self, sheet_id: Str, title: Title, designer_id: Str) {
  @sheets.insert(sheet_id, Private(sheet_id, Sheet { title }))
  @orders.insert(sheet_id, Private(sheet_id, RunningOrder {}))
  @crew.insert((sheet_id, designer_id), :designer)
}

pub fn State.remove_sheet(edit self, sheet_id: Str) {
  // A new table won't compile until it's listed here.
  State { sheets: _, orders: _, cues: _, crew: _, history: _, consents: _ } = self
  @sheets.remove(sheet_id)
  @orders.remove(sheet_id)
  _ = @cues.remove_range(:under(sheet_id))
  _ = @crew.remove_range(:under(sheet_id))
  _ = @history.remove_range(:under(sheet_id))
  _ = @consents.remove_range(:under(sheet_id))
}

pub State is saved_state.Stored {
  keeps_members = true

  fn rules(before: State, after: State, edit tx: Tx) {
    // A new table won't compile until it's listed here, as a reminder to give it rules.
    State { sheets: _, orders: _, cues: _, crew: _, history: _, consents: _ } = after

    ownership_rules(before, after, edit tx)
    history_rules(before, after, edit tx)
    crew_rules(before, after, edit tx)
    consent_rules(before, after, edit tx)
    quota_rules(before, after, edit tx)

    // These are proved of every route, and never run. Only the tests skip proofs.
    if not tx.skips_proof {
      proved require if before.has_whole_histories() { after.has_whole_histories() }
      proved require counts_each_edit(before, after)
      proved require if before.has_one_designer_each() { after.has_one_designer_each() }
      proved require keeps_designers_or_hands_over(before, after, tx.user_id)
    }
  }
}
