// Lemmas about when two lists of cues look the same.
part of tracking

spec fn ends_the_same(was: [Cue], now: [Cue], from: Int, shift: Int) -> Bool {
  0 <= from <= was.size
    and 0 <= from + shift
    and now.size == was.size + shift
    and every at in from..was.size { identical(now[at + shift], was[at]) }
}

// An ending that starts from the same look has the same looks throughout.
proof fn same_rest(was: [Cue], now: [Cue], from: Int, shift: Int) {
  require ends_the_same(was, now, from, shift)
  require every channel: Channel {
    level_after(now, from + shift, channel) == level_after(was, from, channel)
  }

  claim keep_their_looks(was, now, from, was.size, shift)
}

// It's enough that each cue looks the same, or would if it inherited the same light.
pub proof fn same_looks(was: [Cue], now: [Cue]) {
  require now.size == was.size
  require every at in 0..was.size {
    every channel: Channel {
      level = level_in(was, at, channel)
      level == level_in(now, at, channel)
        or level == level_over(now[at], level_after(was, at, channel), channel)
    }
  }

  claim keep_their_looks(was, now, 0, was.size, 0)
}
