// The routes that change cues, which are for the designer and assistants.
import error
import format { Flat }
import json { Json }
import server/http { Request, Response, SignedIn }
import server/verbs { Verbs }
import ./access { Viewer }
import ./cue { Cue, CueId, Label, Level }
import ./cue_list { CueList, NewCue }
import ./cue_rows
import ./cue_specs { is_edit, others_only_gain_levels }
import ./effects
import ./history { NumberedEdit, Revision }
import ./levels_json { ChannelKey, by_channel }
import ./merge { CueChange, Seen }
import ./state { Action, Edit, State }
import ./strict { NoBody, NoQuery, OnlyNamesOf }
import ./tracking { Mode }

pub fn add_routes(edit router: http.Router<Text>) {
  router.write("POST /sheets/:sheet_id/cues", add)
  router.write("PATCH /sheets/:sheet_id/cues/:cue_id", change)
  router.write("DELETE /sheets/:sheet_id/cues/:cue_id", remove)
  router.write("POST /sheets/:sheet_id/cues/:cue_id/move", move)
  router.write("POST /sheets/:sheet_id/history/:revision/undo", undo)
}

data Addition is Json {
  mode: Mode,
  before: CueId?,
  label: Label = "",
  barrier: Bool = false,
  levels: Map<ChannelKey, Level> = Map(),
}

fn add(
  caller: SignedIn<Text>,
  request: Request,
  sheet_id: Str,
  _: NoQuery,
  body: Addition,
) -> Response {
  new = NewCue { label: body.label, is_barrier: body.barrier, levels: by_channel(body.levels) }
  save_edit(caller, request, sheet_id, (list, _, _) => {
    Outline { action: :add, mode: body.mode, cue: list.add(new, body.before, body.mode) }
  })
}

data Change is Json {
  mode: Mode,
  label: Label?,
  barrier: Bool?,
  levels: Map<ChannelKey, Level?> = Map(),
  seen: SeenCue = SeenCue {},
}

data SeenCue {
  label: Label? = none,
  barrier: Bool? = none,
  look: Map<ChannelKey, Level>? = none,
  levels: Map<ChannelKey, Level>? = none,
}

fn change(
  caller: SignedIn<Text>,
  request: Request,
  sheet_id: Str,
  cue_id: CueId,
  _: NoQuery,
  body: Change,
) -> Response {
  wanted = CueChange {
    label: body.label,
    is_barrier: body.barrier,
    levels: by_channel(body.levels),
  }

  seen = Seen {
    label: body.seen.label,
    is_barrier: body.seen.barrier,
    look: body.seen.look.map(levels_json.look_from_lit),
    levels: body.seen.levels.map(levels => by_channel(levels)),
  }

  save_edit(caller, request, sheet_id, (list, _, _) => {
    list.change(cue_id, wanted, seen, body.mode)
    Outline { action: :change, mode: body.mode, cue: cue_id }
  })
}

data Removal { mode: Mode, seen_revision: Revision? }
Removal is http.Query { null_is_none = false }  // An empty `seen_revision` mustn't skip the check.

fn remove(
  caller: SignedIn<Text>,
  request: Request,
  sheet_id: Str,
  cue_id: CueId,
  _: OnlyNamesOf<Removal>,
  query: Removal,
  _: NoBody,
) -> Response {
  save_edit(caller, request, sheet_id, (list, state, viewer) => {
    latest = list.revision
    list.remove(cue_id, query.mode)

    // This follows the edit, so that a cue that's already gone gets 404 and not a conflict.
    if query.seen_revision is some(seen) {
      history.check_unaltered(state, viewer, cue_id, seen, latest)
    }

    Outline { action: :remove, mode: query.mode, cue: cue_id }
  })
}

data Move is Json { before: CueId? }

fn move(
  caller: SignedIn<Text>,
  request: Request,
  sheet_id: Str,
  cue_id: CueId,
  _: NoQuery,
  body: Move,
) -> Response {
  save_edit(caller, request, sheet_id, (list, _, _) => {
    list.move(cue_id, body.before)
    Outline { action: :move, mode: none, cue: cue_id }
  })
}

fn undo(
  caller: SignedIn<Text>,
  request: Request,
  sheet_id: Str,
  revision: Int,
  _: NoQuery,
  _: NoBody,
) -> Response {
  save_edit(caller, request, sheet_id, (list, state, viewer) => {
    original = history.original(state, viewer, revision, list)
    original.undo(edit list)
    Outline { action: :undo, undoes: revision, mode: original.mode, cue: original.cue }
  })
}

// The part of an edit's entry that can't be found by comparing the cues before and after it.
data Outline { action: Action, undoes: Int? = none, mode: Mode?, cue: CueId }

fn Outline.entry(self, was: [Cue], now: [Cue], by: Str, at: Moment) -> Edit {
  // The proof that undoing this entry gives back `was` depends on these.
  proved require is_edit(was, now, @cue, @mode)
  proved require @action is :undo or others_only_gain_levels(was, now, @cue)

  Edit {
    at,
    by,
    action: @action,
    undoes: @undoes,
    mode: @mode,
    cue: @cue,
    effects: effects.of_edit(was, now, @cue, is_undo: @action is :undo),
  }
}

// Makes an edit to the latest cues, in one transaction, so that edits which overlap in time merge.
// The response is the edit's entry in the history.
fn save_edit(
  caller: SignedIn<Text>,
  request: Request,
  sheet_id: Str,
  make_edit: fn(edit CueList, State, Viewer) -> Outline fails error.Error,
) -> Response {
  access.write_as_crew(request, caller, sheet_id, (state, tx) => {
    viewer = access.admit_writer(state, tx, sheet_id, :change_cues)
    was = cue_rows.load(state, viewer)
    var now = copy was
    outline = make_edit(edit now, state, viewer)
    editor = tx.members.get(caller.id) else panic("accounts are never removed")
    details = outline.entry(was.cues, now.cues, editor.name, tx.now)

    revision = now.revision
    cue_rows.save(edit state, viewer, now)
    history.record(edit state, sheet_id, revision, details)
    status: u16 = if outline.action is :add { 201 } else { 200 }
    http.json_of(status, NumberedEdit { revision, details: Flat(details) })
  })
}
