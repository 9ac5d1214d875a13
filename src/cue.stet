// Cues, and the light that results from playing a list of them.

pub const max_channel = 1_024  // Two full DMX universes.

// The number that a lamp has on the lighting desk.
pub type Channel = Int where 1 <= it <= max_channel

// A percentage of full brightness.
pub type Level = Int where 0 <= it <= 100

// Stays the same when the cue moves, so it says nothing about the running order.
pub type CueId = Int

pub type Label = Text where it.char_count() <= 200

pub data Cue {
  id: CueId,
  label: Label = "",
  is_barrier: Bool = false,
  levels: Map<Channel, Level> = Map(),  // Its explicit levels.
}

// A level that a cue sets for a lamp, whether an editor wrote it or it's a restoring level.
pub data ExplicitLevel { cue: CueId, channel: Channel, level: Level }

pub spec fn has_unique_ids(cues: [Cue]) -> Bool {
  every second in 0..cues.size {
    every first in 0..second { cues[first].id != cues[second].id }
  }
}

// A lamp's level in a cue, if it's at `inherited` when the cue begins.
pub spec fn level_over(cue: Cue, inherited: Int, channel: Channel) -> Int {
  if cue.levels.get(channel) is some(level) { return level }
  if cue.is_barrier { 0 } else { inherited }
}

// A lamp's level once the first `count` cues have been played on a dark stage. The claims about
// edits are all in terms of this definition, which shares no code with them.
pub spec fn level_after(cues: [Cue], count: Int, channel: Channel) -> Int {
  if count <= 0 or count > cues.size { return 0 }
  level_over(cues[count - 1], level_after(cues, count - 1, channel), channel)
}

// A lamp's resulting level in `cues[at]`.
pub spec fn level_in(cues: [Cue], at: Int, channel: Channel) -> Int {
  level_after(cues, at + 1, channel)
}

// The complete lighting state of the stage.
pub type Look { levels: [Level; max_channel] }

pub fn Look.dark() -> Look {
  claim every channel: Channel { result.level(channel) == 0 }

  Look { levels: [0; max_channel] }
}

pub fn Look.level(self, channel: Channel) -> Level { @levels[channel - 1] }

pub fn Look.play(edit self, cue: Cue) {
  claim every channel: Channel {
    @level(channel) == level_over(cue, (old self).level(channel), channel)
  }

  if cue.is_barrier { self = Look.dark() }
  spec inherited = self
  for channel, level in cue.levels {
    invariant every other: Channel {
      is_done = cue.levels.has(other) and not _rest.has(other)
      @level(other) == if is_done { cue.levels[other] } else { inherited.level(other) }
    }

    @levels[channel - 1] = level
  }
}

pub fn Look.followed_by(self, cue: Cue) -> Look {
  var look = self
  look.play(cue)
  look
}

// What's on stage when `cues[at]` begins, or with `cues.size`, when the show ends.
pub fn look_before(cues: [Cue], at: Size) -> Look {
  require at <= cues.size
  claim every channel: Channel { result.level(channel) == level_after(cues, at, channel) }

  var look = Look.dark()
  for index in 0..at { look.play(cues[index]) }

  look
}

pub fn look_of(cues: [Cue], at: Size) -> Look {
  require at < cues.size
  claim every channel: Channel { result.level(channel) == level_in(cues, at, channel) }

  look_before(cues, at + 1)
}

pub data LevelChange { channel: Channel, from: Level, to: Level }

// Lists the lamps whose levels differ, in the order of their channels.
pub fn changes_between(before: Look, after: Look) -> List<LevelChange> {
  claim every change in result {
    change.from == before.level(change.channel)
      and change.to == after.level(change.channel)
      and change.from != change.to
  }

  claim every channel: Channel {
    if before.level(channel) != after.level(channel) {
      any change in result { change.channel == channel }
    }
  }

  claim every at in 1..result.size { result[at - 1].channel < result[at].channel }

  var changes = List<LevelChange>()
  for channel in 1..max_channel + 1 {
    (from, to) = (before.level(channel), after.level(channel))
    if from != to { changes.push(LevelChange { channel, from, to }) }
  }

  changes
}
