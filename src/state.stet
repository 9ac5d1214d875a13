// The stored data, and the rules that every change to it has to pass.
import server/private_rows { Private }
import server/saved_state { Tx }
import server/store

pub type Title = Text where 1 <= it.char_count() <= 200

// One production's cue sheet.
pub data Sheet { title: Title }

// The owner of each `Private` row is the id of the sheet that it belongs to.
pub type State { pub sheets: store.Table<Text, Private<Sheet>> = store.Table() }
pub State is store.Tables

pub const database = saved_state.Database<State>.new()

pub State is saved_state.Stored {
  keeps_members = true

  fn rules(before: State, after: State, edit tx: Tx) {
    // A new table won't compile until it's listed here.
    State { sheets } = after

    true_owner = sheets.all_changes(before.sheets, (id, _, row) => is_owned_by(row, id))
    tx.guard_rule("a row belongs to the sheet in its key", true_owner)
  }
}

fn is_owned_by<T>(row: Private<T>?, sheet_id: Str) -> Bool {
  if row is some(stored) { stored.owner == sheet_id } else { true }
}
