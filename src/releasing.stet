// Letting go of restoring levels that have outlived their cause, without changing any cue's look.
import ./cue { Cue, Look }
import ./effects { RestoringLevel }

// Removes each of `levels` that its cue still has, and would look no different without.
pub fn release(edit cues: List<Cue>, levels: [RestoringLevel]) {
  var look = Look.dark()
  for edit cue in cues {
    for level in levels {
      if is_needless(level, cue, look) and cue.levels.get(level.channel) == level.level {
        cue.levels.swap_remove(level.channel)
      }
    }

    look.play(cue)
  }
}

// The level is for this cue, whose lamp would be at that level even if the cue didn't set it.
fn is_needless(level: RestoringLevel, cue: Cue, inherited: Look) -> Bool {
  level.cue == cue.id
    and level.level == if cue.is_barrier { 0 } else { inherited.level(level.channel) }
}
