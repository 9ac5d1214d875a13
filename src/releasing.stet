// Releasing restoring levels that have outlived their cause, and putting them back for a redo.
import ./cue { Cue, Look }
import ./effects { RestoringLevel }

// Removes each level of `to_release` that its cue still has, and adds each of `to_put_back` whose
// cue doesn't set that lamp. It skips any that would make a cue look different.
pub fn settle(edit cues: List<Cue>, to_release: [RestoringLevel], to_put_back: [RestoringLevel]) {
  var look = Look.dark()
  for edit cue in cues {
    release(edit cue, look, to_release)
    put_back(edit cue, look, to_put_back)
    look.play(cue)
  }
}

fn release(edit cue: Cue, inherited: Look, levels: [RestoringLevel]) {
  for level in levels {
    if is_needless(level, cue, inherited) and cue.levels.get(level.channel) == level.level {
      cue.levels.swap_remove(level.channel)
    }
  }
}

fn put_back(edit cue: Cue, inherited: Look, levels: [RestoringLevel]) {
  for level in levels {
    if is_needless(level, cue, inherited) and not cue.levels.has(level.channel) {
      cue.levels[level.channel] = level.level
    }
  }
}

// The level is for this cue, whose lamp would be at that level even if the cue didn't set it.
fn is_needless(level: RestoringLevel, cue: Cue, inherited: Look) -> Bool {
  level.cue == cue.id
    and level.level == if cue.is_barrier { 0 } else { inherited.level(level.channel) }
}
