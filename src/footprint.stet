// Roughly how many bytes of memory a sheet's rows take. A tiny request can make a large row, so a
// limit on the number of rows isn't enough. test/hoard_*.stet try these figures on a real server.
import server/private_rows { Private }
import server/store
import ./cue { Cue, CueId }
import ./effects { Effects }
import ./state { Edit }

const row_bytes = 200  // With its key and its place in the index.

pub data CueIndexes { sheet: store.Index<Text> }

pub CueIndexes is store.Indexes<(Text, CueId), Private<Cue>> {
  fn add_keys(edit self, key: (Text, CueId), row: Private<Cue>) {
    (sheet_id, _) = key
    @sheet.add_amount(sheet_id, of_cue(row.read_for_index(@sheet)))
  }
}

pub data HistoryIndexes { sheet: store.Index<Text> }

pub HistoryIndexes is store.Indexes<(Text, Int), Private<Edit>> {
  fn add_keys(edit self, key: (Text, Int), row: Private<Edit>) {
    (sheet_id, _) = key
    @sheet.add_amount(sheet_id, of_entry(row.read_for_index(@sheet).effects))
  }
}

fn of_cue(cue: Cue) -> Size { row_bytes + 2 * cue.label.size + 64 * cue.levels.size }

fn of_entry(effects: Effects) -> Size {
  // A new field won't compile until it's listed here.
  Effects { was, now, levels, restored, carried_to, released } = effects
  labels = (was?.label.size else 0) + (now?.label.size else 0)
  level_count = levels.size + restored.size + (released?.size else 0)
  row_bytes + 2 * labels + 28 * level_count + 10 * carried_to.size
}
