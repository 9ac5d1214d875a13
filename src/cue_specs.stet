// The terms that claims use to find things in a list of cues, and to compare two lists. `was` and
// `now` are from before and after an edit. None of this runs.
import ./cue { Channel, Cue, CueId, ExplicitLevel, Level, has_unique_ids, level_in }
import ./tracking { Mode }

// It's `cues.size` if there's no such cue.
pub spec fn place_of(cues: [Cue], id: CueId) -> Int {
  cues.find_where(cue => cue.id == id) else cues.size
}

// Where the cue at `at` is, once the one at `from` has moved to `to`.
pub spec fn new_place(at: Int, from: Int, to: Int) -> Int {
  if at == from { return to }
  if from < at <= to { at - 1 } else if to <= at < from { at + 1 } else { at }
}

pub spec fn explicit_level(cues: [Cue], id: CueId, channel: Channel) -> Level? {
  cue = try cues.get(place_of(cues, id))
  cue.levels.get(channel)
}

pub spec fn sets(cue: Cue, level: ExplicitLevel) -> Bool {
  cue.id == level.cue and cue.levels.get(level.channel) == level.level
}

pub spec fn holds(cues: [Cue], level: ExplicitLevel) -> Bool {
  explicit_level(cues, level.cue, level.channel) == level.level
}

pub spec fn only_adds_levels(was: Cue, now: Cue) -> Bool {
  now.id == was.id
    and now.label == was.label
    and now.is_barrier == was.is_barrier
    and every channel: Channel {
      if was.levels.has(channel) { now.levels.get(channel) == was.levels.get(channel) }
    }
}

pub spec fn only_adds_or_removes_levels(was: Cue, now: Cue) -> Bool {
  now.id == was.id
    and now.label == was.label
    and now.is_barrier == was.is_barrier
    and every channel: Channel {
      if was.levels.has(channel) and now.levels.has(channel) {
        now.levels.get(channel) == was.levels.get(channel)
      }
    }
}

pub spec fn was_gained(was: [Cue], now: [Cue], gained: ExplicitLevel) -> Bool {
  explicit_level(was, gained.cue, gained.channel) is none
    and explicit_level(now, gained.cue, gained.channel) == gained.level
}

// The cue is in just one of the lists, or its label, its barrier or an explicit level differs.
pub spec fn is_rewritten(was: [Cue], now: [Cue], id: CueId) -> Bool {
  (earlier, later) = (was.get(place_of(was, id)), now.get(place_of(now, id)))
  earlier?.label != later?.label
    or earlier?.is_barrier != later?.is_barrier
    or any channel: Channel {
      explicit_level(was, id, channel) != explicit_level(now, id, channel)
    }
}

// The cue with this id has every lamp at the level that it had, wherever it now is.
pub spec fn looks_the_same(was: [Cue], now: [Cue], id: CueId) -> Bool {
  every from in 0..was.size {
    every to in 0..now.size {
      if was[from].id == id and now[to].id == id {
        every channel: Channel { level_in(now, to, channel) == level_in(was, from, channel) }
      }
    }
  }
}

pub spec fn looks_different(was: [Cue], now: [Cue], id: CueId) -> Bool {
  (from, to) = (place_of(was, id), place_of(now, id))
  to < now.size
    and any channel: Channel { level_in(now, to, channel) != level_in(was, from, channel) }
}

// The lists have the same cues in the same order, apart from the one that was edited.
pub spec fn others_line_up(was: [Cue], now: [Cue], edited: CueId) -> Bool {
  (from, to) = (place_of(was, edited), place_of(now, edited))
  has_unique_ids(was) and has_unique_ids(now) and every at in 0..now.size {
    at == to or was.get(new_place(at, to, from))?.id == now[at].id
  }
}

pub spec fn others_only_gain_levels(was: [Cue], now: [Cue], edited: CueId) -> Bool {
  (from, to) = (place_of(was, edited), place_of(now, edited))
  every at in 0..was.size {
    at == from or (now.get(new_place(at, from, to)) is some(cue) and only_adds_levels(was[at], cue))
  }
}

pub spec fn others_only_gain_or_lose_levels(was: [Cue], now: [Cue], edited: CueId) -> Bool {
  (from, to) = (place_of(was, edited), place_of(now, edited))
  every at in 0..was.size {
    at == from
      or (now.get(new_place(at, from, to)) is some(cue)
        and only_adds_or_removes_levels(was[at], cue))
  }
}

// All that an edit of `edited`, or an undo of one, may do to the cues.
pub spec fn is_edit(was: [Cue], now: [Cue], edited: CueId, mode: Mode?) -> Bool {
  (from, to) = (place_of(was, edited), place_of(now, edited))
  has_its_cue = if mode is none {
    from < was.size and to < now.size and only_adds_or_removes_levels(was[from], now[to])
  } else if from < was.size and to < now.size {
    from == to
  } else {
    from < was.size or to < now.size
  }

  has_its_cue
    and others_line_up(was, now, edited)
    and others_only_gain_or_lose_levels(was, now, edited)
    and every at in 0..was.size {
      place = new_place(at, from, to)
      (at == from and mode is not none)
        or if mode == :carry {
          now[place] == was[at]
        } else {
          every channel: Channel { level_in(now, place, channel) == level_in(was, at, channel) }
        }
    }
}
