// Releasing restoring levels that have outlived their cause, and putting them back for a redo.
import ./cue { Channel, Cue, ExplicitLevel, Look, level_after, level_in, level_over }
import ./cue_specs { only_adds_or_removes_levels, sets }
import ./tracking { keep_their_looks, same_looks }

// Removes each level of `to_release` that its cue still has, and adds each of `to_put_back` whose
// cue doesn't set that lamp. It skips any that would make a cue look different.
pub fn settle(edit cues: List<Cue>, to_release: [ExplicitLevel], to_put_back: [ExplicitLevel]) {
  claim cues.size == old cues.size and keep_their_looks(old cues, cues, 0, cues.size, 0)
  claim every at in 0..cues.size { is_settled(old cues, at, cues[at], to_release, to_put_back) }

  var look = Look.dark()
  for at, edit cue in cues {
    invariant every channel: Channel { look.level(channel) == level_after(old cues, at, channel) }

    invariant every done in 0..at {
      every channel: Channel {
        level_over(cues[done], level_after(old cues, done, channel), channel)
          == level_in(old cues, done, channel)
      }
    }

    release(edit cue, look, to_release)
    put_back(edit cue, look, to_put_back)
    look.play(cue)
  }

  proof same_looks(old cues, cues)
}

// `now` is `was[at]`, having lost or gained just those of the listed levels that make no
// difference.
pub spec fn is_settled(
  was: [Cue],
  at: Int,
  now: Cue,
  to_release: [ExplicitLevel],
  to_put_back: [ExplicitLevel],
) -> Bool {
  only_adds_or_removes_levels(was[at], now) and every level: ExplicitLevel {
    sets(now, level)
      == if makes_no_difference(level, was[at], level_after(was, at, level.channel)) {
        to_put_back.has(level) or (sets(was[at], level) and not to_release.has(level))
      } else {
        sets(was[at], level)
      }
  }
}

// The cue has the lamp at this level, and would have whether or not it set it.
pub spec fn makes_no_difference(level: ExplicitLevel, cue: Cue, inherited: Int) -> Bool {
  level.cue == cue.id
    and level.level == level_over(cue, inherited, level.channel)
    and level.level == if cue.is_barrier { 0 } else { inherited }
}

spec fn keeps_its_look(was: Cue, now: Cue, inherited: Look) -> Bool {
  only_adds_or_removes_levels(was, now) and every channel: Channel {
    level_over(now, inherited.level(channel), channel)
      == level_over(was, inherited.level(channel), channel)
  }
}

fn release(edit cue: Cue, inherited: Look, levels: [ExplicitLevel]) {
  claim keeps_its_look(old cue, cue, inherited)
  claim every level: ExplicitLevel {
    is_released =
      levels.has(level) and makes_no_difference(level, old cue, inherited.level(level.channel))
    sets(cue, level) == (sets(old cue, level) and not is_released)
  }

  for level in levels {
    if is_needless(level, cue, inherited) and cue.levels.get(level.channel) == level.level {
      cue.levels.swap_remove(level.channel)
    }
  }
}

fn put_back(edit cue: Cue, inherited: Look, levels: [ExplicitLevel]) {
  claim keeps_its_look(old cue, cue, inherited)
  claim every level: ExplicitLevel {
    is_put_back =
      levels.has(level) and makes_no_difference(level, old cue, inherited.level(level.channel))
    sets(cue, level) == (sets(old cue, level) or is_put_back)
  }

  for level in levels {
    if is_needless(level, cue, inherited) and not cue.levels.has(level.channel) {
      cue.levels[level.channel] = level.level
    }
  }
}

// The level is for this cue, whose lamp would be at that level even if the cue didn't set it.
fn is_needless(level: ExplicitLevel, cue: Cue, inherited: Look) -> Bool {
  level.cue == cue.id
    and level.level == if cue.is_barrier { 0 } else { inherited.level(level.channel) }
}
