// The routes that change cues, which are for the designer and assistants.
import error
import json { Json }
import server/http { Request, Response, SignedIn }
import server/private_rows { Private }
import server/verbs { Verbs }
import ./access
import ./cue { CueId, Label, Level }
import ./cue_list { CueList, NewCue }
import ./levels_json { ChannelKey, by_channel }
import ./merge { CueChange, Seen }
import ./state { database }
import ./tracking { Mode }

pub fn add_routes(edit router: http.Router<Text>) {
  router.write("POST /sheets/:sheet_id/cues", add)
  router.write("PATCH /sheets/:sheet_id/cues/:cue_id", change)
  router.write("DELETE /sheets/:sheet_id/cues/:cue_id", remove)
  router.write("POST /sheets/:sheet_id/cues/:cue_id/move", move)
}

data Addition is Json {
  mode: Mode,
  before: CueId?,
  label: Label = "",
  barrier: Bool = false,
  levels: Map<ChannelKey, Level> = Map(),
}

fn add(caller: SignedIn<Text>, request: Request, sheet_id: Str, body: Addition) -> Response {
  new = NewCue { label: body.label, is_barrier: body.barrier, levels: by_channel(body.levels) }
  save_edit(caller, request, sheet_id, 201, list => list.add(new, body.before, body.mode))
}

data Change is Json {
  mode: Mode,
  label: Label?,
  barrier: Bool?,
  levels: Map<ChannelKey, Level?> = Map(),
  seen: SeenCue = SeenCue {},
}

data SeenCue { label: Label? = none, barrier: Bool? = none, look: Map<ChannelKey, Level>? = none }

fn change(
  caller: SignedIn<Text>,
  request: Request,
  sheet_id: Str,
  cue_id: CueId,
  body: Change,
) -> Response {
  wanted = CueChange {
    label: body.label,
    is_barrier: body.barrier,
    levels: by_channel(body.levels),
  }

  seen = Seen {
    label: body.seen.label,
    is_barrier: body.seen.barrier,
    look: body.seen.look.map(levels_json.look_from_lit),
  }

  save_edit(caller, request, sheet_id, 200, list => {
    list.change(cue_id, wanted, seen, body.mode)
    cue_id
  })
}

data Removal is http.Query { mode: Mode }

fn remove(
  caller: SignedIn<Text>,
  request: Request,
  sheet_id: Str,
  cue_id: CueId,
  query: Removal,
) -> Response {
  save_edit(caller, request, sheet_id, 200, list => {
    list.remove(cue_id, query.mode)
    cue_id
  })
}

data Move is Json { before: CueId? }

fn move(
  caller: SignedIn<Text>,
  request: Request,
  sheet_id: Str,
  cue_id: CueId,
  body: Move,
) -> Response {
  save_edit(caller, request, sheet_id, 200, list => {
    list.move(cue_id, body.before)
    cue_id
  })
}

data Saved is Json { revision: Int, cue: CueId }

// Makes an edit to the latest cues, in one transaction, so that edits which overlap in time merge.
fn save_edit(
  caller: SignedIn<Text>,
  request: Request,
  sheet_id: Str,
  status: u16,
  make_edit: fn(edit CueList) -> CueId fails error.Error,
) -> Response {
  database.write(request, caller, (state, _) => {
    var list = access.admit(state, caller, sheet_id, :change_cues).cue_list(state)
    cue = make_edit(edit list)
    state.cue_lists.put(sheet_id, Private(sheet_id, list))
    http.json_of(status, Saved { revision: list.revision, cue })
  })
}
