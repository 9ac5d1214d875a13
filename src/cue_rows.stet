// Loads and saves a CueList. Each cue has its own row, so an edit writes only the few that it
// touched, however long the show is.
import server/private_rows { Private }
import ./access { Viewer }
import ./cue { CueId }
import ./cue_list { CueList }
import ./state { RunningOrder, State }

pub fn load(state: State, viewer: Viewer) -> CueList {
  claim every list: CueList {
    if is_stored(state, viewer, list) { result == list }
  }

  order = running_order(state, viewer)
  cues = order.ids.map(id => {
    state.cues.read((viewer.sheet_id(), id), row => copy viewer.open(row))
      else panic("a listed cue has a row")
  })

  CueList.from_saved(cues, order.revision, order.next_id)
}

pub fn save(edit state: State, viewer: Viewer, list: CueList) {
  claim is_stored(state, viewer, list)
  claim every key: (Text, CueId) {
    if state.cues.row(key) is some(row) {
      row.owner == key.0 or identical(some(row), (old state).cues.row(key))
    }
  }

  // Every other sheet's cues are left alone.
  claim state.orders.differs_only_at(old state.orders, viewer.sheet_id())
  claim every key: (Text, CueId) {
    key.0 == viewer.sheet_id() or identical(state.cues.row(key), (old state).cues.row(key))
  }

  (sheet_id, ids) = (viewer.sheet_id(), list.ids())
  for id in running_order(state, viewer).ids {
    if not ids.has(id) { state.cues.remove((sheet_id, id)) }
  }

  for at, cue in list.cues {
    invariant every done in list.cues[..at] {
      viewer.finds(state.cues.row((sheet_id, done.id)), done)
    }

    row = Private(sheet_id, cue)
    if state.cues.get((sheet_id, cue.id)) != row { state.cues.put((sheet_id, cue.id), row) }
  }

  order = RunningOrder { ids, revision: list.revision, next_id: list.next_id }
  state.orders.put(sheet_id, Private(sheet_id, order))
}

// What one of the crew saves, any of them loads. Nothing calls this: it's here to be proved.
pub fn loads_what_was_saved(
  edit state: State,
  editor: Viewer,
  reader: Viewer,
  list: CueList,
) -> Bool {
  require editor.sheet_id() == reader.sheet_id()
  claim result

  save(edit state, editor, list)
  load(state, reader) == list
}

spec fn is_stored(state: State, viewer: Viewer, list: CueList) -> Bool {
  order = RunningOrder {
    ids: list.cues.map(cue => cue.id),
    revision: list.revision,
    next_id: list.next_id,
  }

  viewer.finds(state.orders.row(viewer.sheet_id()), order) and every cue in list.cues {
    viewer.finds(state.cues.row((viewer.sheet_id(), cue.id)), cue)
  }
}

pub fn running_order(state: State, viewer: Viewer) -> RunningOrder {
  viewer.open(state.orders.get(viewer.sheet_id()) else panic("a sheet has a running order"))
}
