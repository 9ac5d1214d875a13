// Helpers for writing out small shows in tests.
import ./cue { Channel, Cue, Level, look_of }

pub fn sets(levels: List<(Channel, Level)>) -> Cue { Cue { id: 0, levels: Map.of_pairs(levels) } }

pub fn barrier(levels: List<(Channel, Level)>) -> Cue { Cue { ..sets(levels), is_barrier: true } }

// One lamp's resulting level in each cue.
pub fn track(cues: [Cue], channel: Channel) -> List<Int> {
  List.filled_by(cues.size, at => Int(look_of(cues, at).level(channel)))
}
