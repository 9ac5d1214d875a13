// Merging one person's change into a cue that others may have changed since they looked at it.
import ./cue {
  Channel, Cue, Label, Level, Look, changes_between, level_after, level_over, max_channel,
}

// Whatever it doesn't name stays as it is.
pub data CueChange {
  label: Label? = none,
  is_barrier: Bool? = none,
  levels: Map<Channel, Level?> = Map(),  // None removes the cue's explicit level.
}

pub fn CueChange.applied_to(self, cue: Cue) -> Cue {
  claim result.id == cue.id
  claim result.label == (@label else cue.label)
  claim result.is_barrier == (@is_barrier else cue.is_barrier)
  claim every channel: Channel {
    result.levels.get(channel)
      == if @levels.has(channel) { @levels[channel] } else { cue.levels.get(channel) }
  }

  var levels = cue.levels
  for channel, wanted in @levels {
    if wanted is some(level) { levels[channel] = level } else { levels.swap_remove(channel) }
  }

  Cue {
    id: cue.id,
    label: @label else cue.label,
    is_barrier: @is_barrier else cue.is_barrier,
    levels,
  }
}

// The cue as a change's author last saw it. A part that they leave out isn't checked.
pub data Seen {
  label: Label? = none,
  is_barrier: Bool? = none,
  look: Look? = none,
  levels: Map<Channel, Level>? = none,  // All of its explicit levels.
}

pub type Conflict = label | barrier | lamp(Channel) | explicit_level(Channel)

// Finds something that `wanted` would overwrite in `current`, and that its author hasn't seen. Two
// people who make the same change don't conflict.
pub fn Seen.conflict(self, inherited: Look, current: Cue, wanted: Cue) -> Conflict? {
  claim if result is none {
    not @misses_label(current, wanted)
      and not @misses_barrier(current, wanted)
      and every channel: Channel {
        not @misses_level(inherited.level(channel), current, wanted, channel)
          and not @misses_explicit_level(current, wanted, channel)
      }
  }

  claim if result is some(conflict) {
    match conflict {
      :label => @misses_label(current, wanted)
      :barrier => @misses_barrier(current, wanted)
      :lamp(channel) => @misses_level(inherited.level(channel), current, wanted, channel)
      :explicit_level(channel) => @misses_explicit_level(current, wanted, channel)
    }
  }

  if @label is some(seen) and seen != current.label and wanted.label != current.label {
    return :label
  }

  if @is_barrier is some(seen)
      and seen != current.is_barrier
      and wanted.is_barrier != current.is_barrier {
    return :barrier
  }

  if @levels is some(seen) {
    for channel in 1..max_channel + 1 {
      level = current.levels.get(channel)
      if level != seen.get(channel) and level != wanted.levels.get(channel) {
        return :explicit_level(channel)
      }
    }
  }

  look = try @look
  changes = changes_between(inherited.followed_by(current), inherited.followed_by(wanted))
  unseen = try changes.first_where(change => change.from != look.level(change.channel))
  :lamp(unseen.channel)
}

// Putting `wanted` in place of `cues[at]` would alter something that's no longer as it was seen.
pub spec fn Seen.is_out_of_date(self, cues: [Cue], at: Int, wanted: Cue) -> Bool {
  @misses_label(cues[at], wanted) or @misses_barrier(cues[at], wanted) or any channel: Channel {
    @misses_level(level_after(cues, at, channel), cues[at], wanted, channel)
      or @misses_explicit_level(cues[at], wanted, channel)
  }
}

spec fn Seen.misses_label(self, current: Cue, wanted: Cue) -> Bool {
  @label is some(seen) and current.label != seen and current.label != wanted.label
}

spec fn Seen.misses_barrier(self, current: Cue, wanted: Cue) -> Bool {
  @is_barrier is some(seen)
    and current.is_barrier != seen
    and current.is_barrier != wanted.is_barrier
}

spec fn Seen.misses_level(
  self,
  inherited: Int,
  current: Cue,
  wanted: Cue,
  channel: Channel,
) -> Bool {
  level = level_over(current, inherited, channel)
  @look is some(seen)
    and level != seen.level(channel)
    and level != level_over(wanted, inherited, channel)
}

spec fn Seen.misses_explicit_level(self, current: Cue, wanted: Cue, channel: Channel) -> Bool {
  @levels is some(seen)
    and current.levels.get(channel) != seen.get(channel)
    and current.levels.get(channel) != wanted.levels.get(channel)
}
