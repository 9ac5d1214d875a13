// A lemma about two lists that end with the same cues.
part of tracking

spec fn ends_the_same(was: [Cue], now: [Cue], from: Int, shift: Int) -> Bool {
  0 <= from <= was.size
    and 0 <= from + shift
    and now.size == was.size + shift
    and every at in from..was.size { identical(now[at + shift], was[at]) }
}

// An ending that starts from the same look has the same looks throughout.
proof fn same_rest(was: [Cue], now: [Cue], from: Int, shift: Int) {
  require ends_the_same(was, now, from, shift)
  require every channel: Channel {
    level_after(now, from + shift, channel) == level_after(was, from, channel)
  }

  claim keep_their_looks(was, now, from, was.size, shift)
}
