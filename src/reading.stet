// The routes that show cues, which the whole crew may use.
import json { Json }
import server/http { Request, SignedIn }
import server/verbs { Verbs }
import ./access
import ./cue {
  Channel, Cue, CueId, Level, LevelChange, changes_between, level_after, level_in, look_before,
  look_of,
}
import ./cue_list { CueList }
import ./cue_rows
import ./levels_json { ChannelKey, lists_levels, shows_level }
import ./state { database }

pub fn add_routes(edit router: http.Router<Text>) {
  router.read("GET /sheets/:sheet_id/cues", list)
  router.read("GET /sheets/:sheet_id/cues/:cue_id", show)
}

data WrittenCue { id: CueId, label: Text, barrier: Bool, levels: Map<ChannelKey, Level> }

fn as_written(cue: Cue) -> WrittenCue {
  claim is_written_as(cue, result)

  WrittenCue {
    id: cue.id,
    label: cue.label,
    barrier: cue.is_barrier,
    levels: levels_json.in_order(cue.levels),
  }
}

spec fn is_written_as(cue: Cue, written: WrittenCue) -> Bool {
  written.id == cue.id
    and written.label == cue.label
    and written.barrier == cue.is_barrier
    and lists_levels(written.levels, cue.levels)
}

data WrittenCues is Json { revision: Int, cues: List<WrittenCue> }

fn list(caller: SignedIn<Text>, request: Request, sheet_id: Str) -> WrittenCues {
  database.read(request, state => {
    written_cues(cue_rows.load(state, access.admit(state, caller, sheet_id, :view)))
  })
}

fn written_cues(cue_list: CueList) -> WrittenCues {
  claim result.revision == cue_list.revision and result.cues.size == cue_list.cues.size
  claim every at, cue in cue_list.cues { is_written_as(cue, result.cues[at]) }

  WrittenCues { revision: cue_list.revision, cues: cue_list.cues.map(as_written) }
}

data CueState is Json {
  revision: Int,
  cue: WrittenCue,
  look: Map<ChannelKey, Level>,
  changes: List<LevelChange>,  // From the cue before it.
}

fn show(caller: SignedIn<Text>, request: Request, sheet_id: Str, cue_id: CueId) -> CueState {
  database.read(request, state => {
    cue_state(cue_rows.load(state, access.admit(state, caller, sheet_id, :view)), cue_id)
  })
}

fn cue_state(cue_list: CueList, cue_id: CueId) -> CueState {
  claim succeeds == cue_list.cues.any(cue => cue.id == cue_id)
  claim every at, cue in cue_list.cues {
    if succeeds and cue.id == cue_id {
      result.revision == cue_list.revision
        and is_written_as(cue, result.cue)
        and shows_light(result, cue_list.cues, at)
    }
  }

  at = cue_list.position(cue_id)
  look = look_of(cue_list.cues, at)
  CueState {
    revision: cue_list.revision,
    cue: as_written(cue_list.cues[at]),
    look: levels_json.lit(look),
    changes: changes_between(look_before(cue_list.cues, at), look),
  }
}

// It lists exactly the lamps that are lit in `cues[at]`, and those that move as that cue is played.
spec fn shows_light(shown: CueState, cues: [Cue], at: Int) -> Bool {
  (every channel: Channel {
    shows_level(shown.look, channel, level_in(cues, at, channel))
  })
    and every change: LevelChange {
      shown.changes.has(change)
        == (change.from == level_after(cues, at, change.channel)
          and change.to == level_in(cues, at, change.channel)
          and change.from != change.to)
    }
}
