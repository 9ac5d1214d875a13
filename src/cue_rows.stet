// Loads and saves a CueList. Each cue has its own row, so an edit writes only the few that it
// touched, however long the show is.
import server/private_rows { Private }
import ./access { Viewer }
import ./cue_list { CueList }
import ./state { RunningOrder, State }

pub fn load(state: State, viewer: Viewer) -> CueList {
  order = running_order(state, viewer)
  cues = order.ids.map(id => {
    viewer.open(state.cues.get((viewer.sheet_id(), id)) else panic("a listed cue has a row"))
  })

  CueList.from_saved(cues, order.revision, order.next_id)
}

pub fn save(edit state: State, viewer: Viewer, list: CueList) {
  (sheet_id, ids) = (viewer.sheet_id(), list.cues.map(cue => cue.id))
  for id in running_order(state, viewer).ids {
    if not ids.has(id) { state.cues.remove((sheet_id, id)) }
  }

  for cue in list.cues {
    row = Private(sheet_id, cue)
    if state.cues.get((sheet_id, cue.id)) != row { state.cues.put((sheet_id, cue.id), row) }
  }

  order = RunningOrder { ids, revision: list.revision, next_id: list.next_id }
  state.orders.put(sheet_id, Private(sheet_id, order))
}

fn running_order(state: State, viewer: Viewer) -> RunningOrder {
  viewer.open(state.orders.get(viewer.sheet_id()) else panic("a sheet has a running order"))
}
