// Merging one person's change into a cue that others may have changed since they looked at it.
import ./cue { Channel, Cue, Label, Level, Look, changes_between, level_over }

// Whatever it doesn't name stays as it is.
pub data CueChange {
  label: Label? = none,
  is_barrier: Bool? = none,
  levels: Map<Channel, Level?> = Map(),  // None removes the cue's explicit level.
}

pub fn CueChange.applied_to(self, cue: Cue) -> Cue {
  claim result.id == cue.id
  claim result.label == (@label else cue.label)
  claim result.is_barrier == (@is_barrier else cue.is_barrier)
  claim every channel: Channel {
    result.levels.get(channel)
      == if @levels.has(channel) { @levels[channel] } else { cue.levels.get(channel) }
  }

  var levels = cue.levels
  for channel, wanted in @levels {
    if wanted is some(level) { levels[channel] = level } else { levels.swap_remove(channel) }
  }

  Cue {
    id: cue.id,
    label: @label else cue.label,
    is_barrier: @is_barrier else cue.is_barrier,
    levels,
  }
}

// The cue as a change's author last saw it. A part that they leave out isn't checked.
pub data Seen { label: Label? = none, is_barrier: Bool? = none, look: Look? = none }

pub type Conflict = label | barrier | lamp(Channel)

// Finds something that `wanted` would overwrite in `current`, and that its author hasn't seen. Two
// people who make the same change don't conflict.
pub fn Seen.conflict(self, inherited: Look, current: Cue, wanted: Cue) -> Conflict? {
  claim if result is none and @look is some(look) {
    every channel: Channel {
      not overwrites_unseen(look, inherited, current, wanted, channel)
    }
  }

  claim if result is some(:lamp(channel)) {
    @look is some(look) and overwrites_unseen(look, inherited, current, wanted, channel)
  }

  if @label is some(seen) and seen != current.label and wanted.label != current.label {
    return :label
  }

  if @is_barrier is some(seen)
      and seen != current.is_barrier
      and wanted.is_barrier != current.is_barrier {
    return :barrier
  }

  look = try @look
  changes = changes_between(inherited.followed_by(current), inherited.followed_by(wanted))
  unseen = try changes.first_where(change => change.from != look.level(change.channel))
  :lamp(unseen.channel)
}

spec fn overwrites_unseen(
  seen: Look,
  inherited: Look,
  current: Cue,
  wanted: Cue,
  channel: Channel,
) -> Bool {
  level = level_over(current, inherited.level(channel), channel)
  level != seen.level(channel) and level != level_over(wanted, inherited.level(channel), channel)
}
