// A sheet's cues, in running order. Edits name cues by id and not by position, so that each still
// means the same after somebody else has added, cut or moved a cue.
import error
import ./cue {
  Channel, Cue, CueId, ExplicitLevel, Label, Level, has_unique_ids, level_in, look_before,
}
import ./cue_specs { is_edit, looks_the_same, new_place }
import ./merge { Conflict, CueChange, Seen }
import ./refusals { edit_conflict }
import ./releasing { is_settled }
import ./tracking {
  Mode, is_only_restored, keep_their_looks, later_cues_follow, others_stay_as_written,
}

const max_cues = 1_000

pub type CueList {
  pub readonly cues: List<Cue>,
  pub readonly revision: Int,  // How many edits it has had.
  pub readonly next_id: CueId,
}
  claim @cues.size <= max_cues
  // No id is used twice, even once its cue has been cut.
  claim every cue in @cues { cue.id < @next_id }
  claim has_unique_ids(@cues)
  claim every method { @next_id >= old @next_id }

pub fn CueList.from_saved(take cues: List<Cue>, revision: Int, next_id: CueId) -> CueList {
  require cues.size <= max_cues
  require every cue in cues { cue.id < next_id }

  // allow(slow-guard): there are at most 1,000 cues.
  require every second in 0..cues.size {
    every first in 0..second { cues[first].id != cues[second].id }
  }

  CueList { cues, revision, next_id }
}

spec fn has_cue(cues: [Cue], id: CueId) -> Bool {
  any cue in cues { cue.id == id }
}

spec fn has_gap(cues: [Cue], before: CueId?) -> Bool {
  if before is some(id) { has_cue(cues, id) } else { true }
}

// `cues[at]` is just ahead of the cue `before`, or with none, it's the last.
spec fn is_placed(cues: [Cue], at: Int, before: CueId?) -> Bool { cues.get(at + 1)?.id == before }

pub fn CueList.ids(self) -> List<CueId> { @cues.map(cue => cue.id) }

pub fn CueList.position(self, id: CueId) -> Size {
  claim succeeds == has_cue(@cues, id)
  claim if succeeds { result < @cues.size and @cues[result].id == id }

  error.found(@cues.find_where(cue => cue.id == id))
}

// The gap just ahead of a cue, or with none, the end of the list.
fn CueList.gap(self, before: CueId?) -> Size {
  id = before else return @cues.size
  @cues.find_where(cue => cue.id == id)
    else fail error.conflict("There's no cue {id} to put it before.", code: "no_such_cue")
}

fn CueList.check_room(self) {
  if @cues.size >= max_cues {
    fail error.conflict("A sheet can have at most {max_cues} cues.", code: "sheet_full")
  }
}

pub data NewCue { label: Label, is_barrier: Bool, levels: Map<Channel, Level> }

pub fn CueList.add(edit self, new: NewCue, before: CueId?, mode: Mode) -> CueId {
  claim succeeds == (has_gap(old @cues, before) and old @cues.size < max_cues)
  claim if fails { identical(self, old self) } else { @revision == old @revision + 1 }
  claim if succeeds { result == old @next_id and @cues.size == old @cues.size + 1 }
  claim if succeeds { is_edit(old @cues, @cues, result, mode) }
  claim if mode is :cue_only {
    every id: CueId { looks_the_same(old @cues, @cues, id) }
  }

  claim if succeeds {
    any at in 0..@cues.size {
      @cues[at].id == result
        and @cues[at].label == new.label
        and @cues[at].is_barrier == new.is_barrier
        and @cues[at].levels == new.levels
        and is_placed(@cues, at, before)
        and keep_their_looks(old @cues, @cues, 0, at, 0)
        and later_cues_follow(mode, old @cues, @cues, at, 1)
        and others_stay_as_written(mode, old @cues, @cues, at, at, 1)
    }
  }

  at = @gap(before)
  @check_room()
  cue = Cue { id: @next_id, label: new.label, is_barrier: new.is_barrier, levels: new.levels }
  tracking.insert_cue(edit @cues, at, cue, mode)
  @next_id += 1
  @revision += 1
  cue.id
}

// Adds a cue that was cut, under the id that it had.
pub fn CueList.bring_back(edit self, cue: Cue, before: CueId?, mode: Mode) {
  require cue.id < @next_id
  proved require every other in @cues { other.id != cue.id }
  claim succeeds == (has_gap(old @cues, before) and old @cues.size < max_cues)
  claim if fails { identical(self, old self) } else { @revision == old @revision + 1 }
  claim if succeeds { @cues.size == old @cues.size + 1 }
  claim if succeeds { is_edit(old @cues, @cues, cue.id, mode) }
  claim if succeeds {
    any at in 0..@cues.size {
      identical(@cues[at], cue)
        and is_placed(@cues, at, before)
        and keep_their_looks(old @cues, @cues, 0, at, 0)
        and later_cues_follow(mode, old @cues, @cues, at, 1)
        and others_stay_as_written(mode, old @cues, @cues, at, at, 1)
    }
  }

  at = @gap(before)
  @check_room()
  tracking.insert_cue(edit @cues, at, cue, mode)
  @revision += 1
}

pub fn CueList.change(edit self, id: CueId, change: CueChange, seen: Seen, mode: Mode) {
  claim if not has_cue(old @cues, id) { fails }
  claim if fails { identical(self, old self) } else { @revision == old @revision + 1 }
  claim @cues.size == old @cues.size
  claim if succeeds { is_edit(old @cues, @cues, id, mode) }
  claim if mode is :cue_only {
    every other: CueId { other == id or looks_the_same(old @cues, @cues, other) }
  }

  // It's refused just when it would overwrite something that its author hasn't seen.
  claim every at, cue in old @cues {
    if cue.id == id {
      fails == seen.is_out_of_date(old @cues, at, change.applied_to(cue))
    }
  }

  // Whatever it asks for, an explicit level that's no longer as it was seen stays as it is.
  claim every at, cue in old @cues {
    if cue.id == id and seen.levels is some(levels) {
      every channel: Channel {
        level = cue.levels.get(channel)
        level == levels.get(channel) or level == @cues[at].levels.get(channel)
      }
    }
  }

  claim every at, cue in old @cues {
    if succeeds and cue.id == id {
      identical(@cues[at], change.applied_to(cue))
        and keep_their_looks(old @cues, @cues, 0, at, 0)
        and later_cues_follow(mode, old @cues, @cues, at + 1, 0)
        and others_stay_as_written(mode, old @cues, @cues, at, at + 1, 0)
    }
  }

  at = @position(id)
  wanted = change.applied_to(@cues[at])
  if seen.conflict(look_before(@cues, at), @cues[at], wanted) is some(conflict) {
    fail refusal(conflict)
  }

  tracking.replace_cue(edit @cues, at, wanted, mode)
  @revision += 1
}

pub fn CueList.remove(edit self, id: CueId, mode: Mode) {
  claim succeeds == has_cue(old @cues, id)
  claim if fails { identical(self, old self) } else { @revision == old @revision + 1 }
  claim if succeeds { not has_cue(@cues, id) and @cues.size == old @cues.size - 1 }
  claim if succeeds { is_edit(old @cues, @cues, id, mode) }
  claim if mode is :cue_only {
    every other: CueId { looks_the_same(old @cues, @cues, other) }
  }

  claim every at, cue in old @cues {
    if cue.id == id {
      succeeds
        and keep_their_looks(old @cues, @cues, 0, at, 0)
        and later_cues_follow(mode, old @cues, @cues, at + 1, -1)
        and others_stay_as_written(mode, old @cues, @cues, at, at + 1, -1)
    }
  }

  tracking.remove_cue(edit @cues, @position(id), mode)
  @revision += 1
}

pub fn CueList.move(edit self, id: CueId, before: CueId?) {
  claim succeeds == (has_cue(old @cues, id) and has_gap(old @cues, before))
  claim if fails { identical(self, old self) } else { @revision == old @revision + 1 }
  claim @cues.size == old @cues.size
  claim if succeeds { is_edit(old @cues, @cues, id, none) }
  claim every each_id: CueId { looks_the_same(old @cues, @cues, each_id) }

  // It goes where it was asked to, and the other cues stay in order. Put before itself, it stays.
  claim every from, cue in old @cues {
    if succeeds and cue.id == id {
      any to in 0..@cues.size {
        @cues[to].id == id
          and (if before == id { to == from } else { is_placed(@cues, to, before) })
          and every at in 0..@cues.size {
            is_only_restored(old @cues, at, @cues, new_place(at, from, to))
          }
      }
    }
  }

  (from, gap) = (@position(id), @gap(before))
  tracking.move_cue(edit @cues, from, if gap > from { gap - 1 } else { gap })
  @revision += 1
}

// This finishes an undo, whose opposite edit has already been counted in the revision.
pub fn CueList.settle(edit self, to_release: [ExplicitLevel], to_put_back: [ExplicitLevel]) {
  claim @revision == old @revision and @next_id == old @next_id
  claim @cues.size == old @cues.size and keep_their_looks(old @cues, @cues, 0, @cues.size, 0)
  claim every at in 0..@cues.size {
    is_settled(old @cues, at, @cues[at], to_release, to_put_back)
  }

  releasing.settle(edit @cues, to_release, to_put_back)
}

fn refusal(conflict: Conflict) -> error.Error {
  what: error.Sentence = match conflict {
    :label => "The label"
    :barrier => "The barrier"
    :lamp(channel) => "Channel {channel}"
    :explicit_level(channel) => "Channel {channel}'s explicit level"
  }

  edit_conflict("{what} has changed since you saw this cue.")
}
