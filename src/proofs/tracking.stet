// Lemmas about two lists that have a run of cues in common.
part of tracking

// Lists that begin with the same cues begin with the same looks.
proof fn same_start(was: [Cue], now: [Cue], count: Int) {
  require 0 <= count <= was.size and count <= now.size
  require every at in 0..count { identical(now[at], was[at]) }
  claim every channel: Channel {
    level_after(now, count, channel) == level_after(was, count, channel)
  }

  claim keep_their_looks(was, now, 0, count, 0)

  if count > 0 { same_start(was, now, count - 1) }
}

spec fn ends_the_same(was: [Cue], now: [Cue], from: Int, shift: Int) -> Bool {
  0 <= from <= was.size
    and 0 <= from + shift
    and now.size == was.size + shift
    and every at in from..was.size { identical(now[at + shift], was[at]) }
}

// Through such an ending, a lamp keeps the level that it came in with until it's stopped, and after
// that the two lists agree.
proof fn carried_to(was: [Cue], now: [Cue], from: Int, shift: Int, to: Int, channel: Channel) {
  require ends_the_same(was, now, from, shift) and from <= to <= was.size
  claim if is_stopped(was, from, to, channel) {
    level_after(now, to + shift, channel) == level_after(was, to, channel)
  } else {
    level_after(now, to + shift, channel) == level_after(now, from + shift, channel)
      and level_after(was, to, channel) == level_after(was, from, channel)
  }

  if to > from { carried_to(was, now, from, shift, to - 1, channel) }
}

proof fn carried_rest(was: [Cue], now: [Cue], from: Int, shift: Int) {
  require ends_the_same(was, now, from, shift)
  claim carry_until_stopped(was, now, from, shift)

  prove every at in from..was.size {
    every channel: Channel {
      level_in(now, at + shift, channel)
        == if is_stopped(was, from, at + 1, channel) {
          level_in(was, at, channel)
        } else {
          level_after(now, from + shift, channel)
        }
    }
  } by {
    carried_to(was, now, from, shift, at + 1, channel)
  }
}

// An ending that starts from the same look has the same looks throughout.
proof fn same_rest(was: [Cue], now: [Cue], from: Int, shift: Int) {
  require ends_the_same(was, now, from, shift)
  require every channel: Channel {
    level_after(now, from + shift, channel) == level_after(was, from, channel)
  }

  claim keep_their_looks(was, now, from, was.size, shift)

  prove every at in from..was.size {
    every channel: Channel {
      level_in(now, at + shift, channel) == level_in(was, at, channel)
    }
  } by {
    carried_to(was, now, from, shift, at + 1, channel)
  }
}
