// Edits to a list of cues, and how far their light carries. Lighting desks call this tracking.
part proofs/tracking

import json { Json }
import ./cue { Channel, Cue, Look, level_after, level_in, level_over, look_before, max_channel }
import ./cue_specs { new_place, only_adds_levels }

pub type Mode = carry | cue_only
pub Mode is Json

// Puts `cue` in place of `cues[at]`.
pub fn replace_cue(edit cues: List<Cue>, at: Size, cue: Cue, mode: Mode) {
  require at < cues.size
  claim cues.size == old cues.size and identical(cues[at], cue)
  claim keep_their_looks(old cues, cues, 0, at, 0)
  claim later_cues_follow(mode, old cues, cues, at + 1, 0)
  claim others_stay_as_written(mode, old cues, cues, at, at + 1, 0)

  splice(edit cues, at, at + 1, [cue], mode)
}

// Adds a cue, which becomes `cues[at]`.
pub fn insert_cue(edit cues: List<Cue>, at: Size, cue: Cue, mode: Mode) {
  require at <= cues.size
  claim cues.size == old cues.size + 1 and identical(cues[at], cue)
  claim keep_their_looks(old cues, cues, 0, at, 0)
  claim later_cues_follow(mode, old cues, cues, at, 1)
  claim others_stay_as_written(mode, old cues, cues, at, at, 1)

  splice(edit cues, at, at, [cue], mode)
}

pub fn remove_cue(edit cues: List<Cue>, at: Size, mode: Mode) {
  require at < cues.size
  claim cues.size == old cues.size - 1
  claim keep_their_looks(old cues, cues, 0, at, 0)
  claim later_cues_follow(mode, old cues, cues, at + 1, -1)
  claim others_stay_as_written(mode, old cues, cues, at, at + 1, -1)

  splice(edit cues, at, at + 1, [], mode)
}

// Moves `cues[from]` so that it becomes `cues[to]`.
pub fn move_cue(edit cues: List<Cue>, from: Size, to: Size) {
  require from < cues.size, to < cues.size
  claim cues.size == old cues.size

  // Every cue goes to its new place, and looks there as it did before.
  claim every at in 0..cues.size {
    is_only_restored(old cues, at, cues, new_place(at, from, to))
  }

  claim every at in 0..cues.size {
    every channel: Channel {
      level_in(cues, new_place(at, from, to), channel) == level_in(old cues, at, channel)
    }
  }

  // Taking it out and putting it back would leave restoring levels that nothing needs.
  if from == to { return }

  (cue, inherited) = (copy cues[from], look_before(cues, from))
  splice(edit cues, from, from + 1, [], :cue_only)
  moved = restored(cue, inherited, look_before(cues, to))
  splice(edit cues, to, to, [moved], :cue_only)
}

// In the rules below, `was` and `now` are the cues before and after an edit, and the cues in
// question have moved `shift` places down the list.

// Each of `was[from..to]` has every lamp at the level that it had.
pub spec fn keep_their_looks(was: [Cue], now: [Cue], from: Int, to: Int, shift: Int) -> Bool {
  every at in from..to {
    every channel: Channel {
      level_in(now, at + shift, channel) == level_in(was, at, channel)
    }
  }
}

// In `was[from..]`, a lamp has whatever level the edit left it at, until a cue sets that lamp or is
// a barrier. From there on it has the level that it had.
pub spec fn carry_until_stopped(was: [Cue], now: [Cue], from: Int, shift: Int) -> Bool {
  every at in from..was.size {
    every channel: Channel {
      level_in(now, at + shift, channel)
        == if is_stopped(was, from, at + 1, channel) {
          level_in(was, at, channel)
        } else {
          level_after(now, from + shift, channel)
        }
    }
  }
}

pub spec fn is_stopped(cues: [Cue], from: Int, to: Int, channel: Channel) -> Bool {
  any at in 0..cues.size {
    from <= at < to and (cues[at].is_barrier or cues[at].levels.has(channel))
  }
}

pub spec fn later_cues_follow(mode: Mode, was: [Cue], now: [Cue], from: Int, shift: Int) -> Bool {
  match mode {
    :carry => carry_until_stopped(was, now, from, shift)
    :cue_only => keep_their_looks(was, now, from, was.size, shift)
  }
}

// The cues outside `was[from..to]` are untouched, except that with `cue_only`, the next one may be
// given restoring levels.
pub spec fn others_stay_as_written(
  mode: Mode,
  was: [Cue],
  now: [Cue],
  from: Int,
  to: Int,
  shift: Int,
) -> Bool {
  (every at in 0..from { identical(now[at], was[at]) }) and every at in to..was.size {
    if mode is :cue_only and at == to {
      is_only_restored(was, at, now, at + shift)
    } else {
      identical(now[at + shift], was[at])
    }
  }
}

// `now[place]` has all that was written in `was[at]`, and has gained no level that it could do
// without and still look as it did.
pub spec fn is_only_restored(was: [Cue], at: Int, now: [Cue], place: Int) -> Bool {
  only_adds_levels(was[at], now[place]) and every channel: Channel {
    if level_over(was[at], level_after(now, place, channel), channel)
        == level_in(was, at, channel) {
      now[place].levels.get(channel) == was[at].levels.get(channel)
    }
  }
}

// Puts `added` in place of `cues[from..to]`. Every edit goes through here.
fn splice(edit cues: List<Cue>, from: Size, to: Size, added: [Cue], mode: Mode) {
  require from <= to <= cues.size
  spec shift = added.size - (to - from)
  claim cues.size == old cues.size + shift
  claim every at in 0..added.size { identical(cues[from + at], added[at]) }
  claim keep_their_looks(old cues, cues, 0, from, 0)
  claim later_cues_follow(mode, old cues, cues, to, shift)
  claim others_stay_as_written(mode, old cues, cues, from, to, shift)

  var edited = cues[..from] + added + cues[to..]
  next = from + added.size
  if mode is :cue_only and to < cues.size {
    // Once the next cue looks as it did, so do all that follow it.
    edited[next] = restored(cues[to], look_before(cues, to), look_before(edited, next))
    proof same_rest(cues, edited, to + 1, shift)
  }

  prove if mode is :carry { carry_until_stopped(cues, edited, to, shift) }

  cues = edited
}

// Adds the restoring levels that a cue needs to look the same after `now` as it did after `was`.
fn restored(cue: Cue, was: Look, now: Look) -> Cue {
  claim only_adds_levels(cue, result)
  claim every channel: Channel {
    level_over(result, now.level(channel), channel) == level_over(cue, was.level(channel), channel)
  }

  // It adds none that isn't needed, since each would stop a later carried change.
  claim every channel: Channel {
    if level_over(cue, now.level(channel), channel)
        == level_over(cue, was.level(channel), channel) {
      result.levels.get(channel) == cue.levels.get(channel)
    }
  }

  if cue.is_barrier { return cue }
  var levels = cue.levels
  for channel in 1..max_channel + 1 {
    invariant every other: Channel {
      is_added =
        other < channel and not cue.levels.has(other) and was.level(other) != now.level(other)
      if is_added {
        levels.get(other) == was.level(other)
      } else {
        levels.get(other) == cue.levels.get(other)
      }
    }

    if was.level(channel) != now.level(channel) and not levels.has(channel) {
      levels[channel] = was.level(channel)
    }
  }

  Cue { ..cue, levels }
}
