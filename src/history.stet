// The record of a sheet's edits, and the routes that list it and drop its oldest entries.
import error
import format { Flat }
import json { Json }
import server/http { Request, Response, SignedIn }
import server/private_rows { Private }
import server/verbs { Verbs }
import ./access { Viewer }
import ./cue { CueId }
import ./cue_list { CueList }
import ./cue_rows
import ./refusals { edit_conflict }
import ./state { database, Edit, State, edits_kept }
import ./strict { NoBody, OnlyNamesOf }
import ./undo { Original }

pub fn add_routes(edit router: http.Router<Text>) {
  router.read("GET /sheets/:sheet_id/history", list)
  router.write("DELETE /sheets/:sheet_id/history", drop_oldest)
}

pub data NumberedEdit is Json { revision: Int, details: Flat<Edit> }

// A long history forgets its oldest edit, since refusing a new one would stop a rehearsal.
pub fn record(edit state: State, sheet_id: Str, revision: Int, details: Edit) {
  state.history.insert((sheet_id, revision), Private(sheet_id, details))
  state.history.remove((sheet_id, revision - edits_kept))
}

pub type Revision = Int where it >= 0

// Fails unless the history shows that no edit after `seen`, up to `latest`, altered the cue.
pub fn check_unaltered(state: State, viewer: Viewer, id: CueId, seen: Revision, latest: Int) {
  claim succeeds
    == (seen <= latest
      and every revision in seen + 1..latest + 1 { shows_unaltered(state, viewer, id, revision) })

  if seen > latest {
    fail edit_conflict("The sheet hasn't reached revision {seen}.")
  }

  for previous in seen..latest {
    is_altered = state.history.read((viewer.sheet_id(), previous + 1), row => {
      entry = viewer.open(row)
      entry.effects.alters(entry.cue, id)
    }) else fail edit_conflict("The history no longer has every edit since revision {seen}.")

    if is_altered {
      fail edit_conflict("This cue has changed since revision {seen}.")
    }
  }
}

// The revision's entry is still kept, and its edit didn't alter the cue.
spec fn shows_unaltered(state: State, viewer: Viewer, id: CueId, revision: Int) -> Bool {
  any entry: Edit {
    viewer.finds(state.history.row((viewer.sheet_id(), revision)), entry)
      and not entry.effects.alters(entry.cue, id)
  }
}

// Looks up an edit that's to be undone. `list` is the sheet's cues as they are now.
pub fn original(state: State, viewer: Viewer, revision: Int, list: CueList) -> Original {
  if not (1 <= revision <= list.revision) { fail error.not_found() }
  row = state.history.get((viewer.sheet_id(), revision))
    else fail gone("The history no longer has revision {revision}.")
  entry = viewer.open(row)
  others = order_at(state, viewer, revision, list).filter(id => id != entry.cue)
  Original { cue: entry.cue, mode: entry.mode, effects: entry.effects, others }
}

// An entry has its cue's position but not its neighbors, so this works back from the latest order.
fn order_at(state: State, viewer: Viewer, revision: Int, list: CueList) -> List<CueId> {
  var ids = list.ids()
  for previous in reverse revision..list.revision {
    state.history.read((viewer.sheet_id(), previous + 1), row => {
      entry = viewer.open(row)
      entry.effects.rewind(entry.cue, edit ids)
    }) else panic("a history loses only its oldest entries")
  }

  ids
}

fn gone(why: error.Sentence) -> error.Error { error.new(410, why, code: "history_gone") }

type PageSize = Int where 1 <= it <= 100
data Page is http.Query { since: Revision?, limit: PageSize = 50 }

// While there are more edits, `next` is the `since` of the following page.
data History is Json { edits: List<NumberedEdit>, next: Int? }

fn list(caller: SignedIn<Text>, request: Request, sheet_id: Str, wanted: Page) -> History {
  database.read(request, state => {
    viewer = access.admit(state, caller, sheet_id, :view)
    revisions = revisions_on(state, sheet_id, wanted)
    edits = revisions.map(revision => {
      row = state.history.get((sheet_id, revision)) else panic("it was just listed")
      NumberedEdit { revision, details: Flat(viewer.open(row)) }
    })

    has_more = revisions.last() is some(last) and state.history.has((sheet_id, last + 1))
    History { edits, next: if has_more { revisions.last() } else { none } }
  })
}

// Fails if the page would skip edits that are no longer kept.
fn revisions_on(state: State, sheet_id: Str, page: Page) -> List<Int> {
  rows = state.history.all().under(sheet_id).after((sheet_id, page.since else 0)).limit(page.limit)
  revisions = rows.keys().map(((_, revision)) => revision)
  if page.since is some(since) and revisions.first() is some(first) and first - 1 != since {
    fail gone("The history now begins at revision {first}.")
  }

  revisions
}

type EditRevision = Int where it >= 1
data Cutoff is http.Query { through: EditRevision }

fn drop_oldest(
  caller: SignedIn<Text>,
  request: Request,
  sheet_id: Str,
  _: OnlyNamesOf<Cutoff>,
  query: Cutoff,
  _: NoBody,
) -> Response {
  access.write_as_crew(request, caller, sheet_id, (state, tx) => {
    viewer = access.admit_writer(state, tx, sheet_id, :manage)
    if query.through >= cue_rows.running_order(state, viewer).revision {
      fail error.conflict("A history keeps its latest entry.", code: "keeps_latest")
    }

    drop_through(edit state, sheet_id, query.through)
    http.empty(204)
  })
}

fn drop_through(edit state: State, sheet_id: Str, through: Int) {
  claim identical(state, State { ..old state, history: state.history })
  claim every key: (Text, Int) {
    is_dropped = key.0 == sheet_id and key.1 <= through
    identical(state.history.row(key), if is_dropped { none } else { (old state).history.row(key) })
  }

  _ = state.history.remove_range(:between(sheet_id, (sheet_id, through + 1)))
}
