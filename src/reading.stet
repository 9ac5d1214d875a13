// The routes that show cues, which the whole crew may use.
import json { Json }
import server/http { Request, SignedIn }
import server/verbs { Verbs }
import ./access
import ./cue { Cue, CueId, Level, LevelChange, changes_between, look_before, look_of }
import ./cue_rows
import ./levels_json { ChannelKey }
import ./state { database }

pub fn add_routes(edit router: http.Router<Text>) {
  router.read("GET /sheets/:sheet_id/cues", list)
  router.read("GET /sheets/:sheet_id/cues/:cue_id", show)
}

data WrittenCue { id: CueId, label: Text, barrier: Bool, levels: Map<ChannelKey, Level> }

fn as_written(cue: Cue) -> WrittenCue {
  WrittenCue {
    id: cue.id,
    label: cue.label,
    barrier: cue.is_barrier,
    levels: levels_json.in_order(cue.levels),
  }
}

data WrittenCues is Json { revision: Int, cues: List<WrittenCue> }

fn list(caller: SignedIn<Text>, request: Request, sheet_id: Str) -> WrittenCues {
  database.read(request, state => {
    cue_list = cue_rows.load(state, access.admit(state, caller, sheet_id, :view))
    WrittenCues { revision: cue_list.revision, cues: cue_list.cues.map(as_written) }
  })
}

data CueState is Json {
  revision: Int,
  cue: WrittenCue,
  look: Map<ChannelKey, Level>,
  changes: List<LevelChange>,  // From the cue before it.
}

fn show(caller: SignedIn<Text>, request: Request, sheet_id: Str, cue_id: CueId) -> CueState {
  database.read(request, state => {
    cue_list = cue_rows.load(state, access.admit(state, caller, sheet_id, :view))
    at = cue_list.position(cue_id)
    look = look_of(cue_list.cues, at)
    CueState {
      revision: cue_list.revision,
      cue: as_written(cue_list.cues[at]),
      look: levels_json.lit(look),
      changes: changes_between(look_before(cue_list.cues, at), look),
    }
  })
}
