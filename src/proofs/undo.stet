// The proof that an undo gives back the cues that were there before the original.
part of undo

// An edit or an undo turned `was` into `now`, and `list` has those cues again, as it does once
// every later edit has been undone. Nothing calls this: it's here to be proved.
pub fn undo_latest(
  was: CueList,
  now: CueList,
  cue: CueId,
  mode: Mode?,
  is_undo: Bool,
  edit list: CueList,
) {
  proved require is_edit(was.cues, now.cues, cue, mode)
  proved require is_undo or others_only_gain_levels(was.cues, now.cues, cue)
  proved require list.cues == now.cues
  claim succeeds and list.cues == was.cues

  var others = now.ids()
  if others.find(cue) is some(at) { _ = others.remove(at) }
  original = Original {
    cue,
    mode,
    effects: effects.of_edit(was.cues, now.cues, cue, is_undo),
    others,
  }

  proof describes_equal_cues(original, was.cues, now.cues, list.cues)
  proof latest_can_be_undone(original, was.cues, list.cues)
  original.undo(edit list)
  prove every midway: CueList {
    if original.is_opposite(old list.cues, midway.cues)
        and original.settles(midway.cues, list.cues) {
      list.cues == was.cues
    }
  } by {
    gives_back_levels(original, was.cues, old list.cues, midway.cues, list.cues)
  }
}

// This is the edit that turned `was` into `now`.
spec fn Original.describes(self, was: [Cue], now: [Cue]) -> Bool {
  is_edit(was, now, @cue, @mode)
    and @lists_others_in(now)
    and is_heading(@effects.was, was, @cue)
    and is_heading(@effects.now, now, @cue)
    and (every level: LevelEdit {
      @effects.levels.has(level)
        == (level.from == explicit_level(was, @cue, level.channel)
          and level.to == explicit_level(now, @cue, level.channel)
          and level.from != level.to)
    })
    and every level: ExplicitLevel {
      @effects.restored.has(level) == (level.cue != @cue and was_gained(was, now, level))
        and (@effects.released is some(lost) and lost.has(level))
          == (level.cue != @cue and was_gained(now, was, level))
    }
}

// Equal cues may still have their levels in different orders.
proof fn describes_equal_cues(original: Original, was: [Cue], now: [Cue], equal: [Cue]) {
  require original.describes(was, now), equal == now
  claim original.describes(was, equal)

  same_looks(now, equal)
  prove every id: CueId { place_of(equal, id) == place_of(now, id) }
  prove every id: CueId {
    every channel: Channel {
      explicit_level(equal, id, channel) == explicit_level(now, id, channel)
    }
  }
}

proof fn lists_own_levels(original: Original, was: [Cue], now: [Cue]) {
  require original.describes(was, now)
  claim every level in original.effects.levels {
    level.from == explicit_level(was, original.cue, level.channel)
      and level.to == explicit_level(now, original.cue, level.channel)
      and level.from != level.to
  }

  claim every channel: Channel {
    explicit_level(was, original.cue, channel) == explicit_level(now, original.cue, channel)
      or any level in original.effects.levels { level.channel == channel }
  }

  prove every channel: Channel {
    (from, to) =
      (explicit_level(was, original.cue, channel), explicit_level(now, original.cue, channel))
    from == to or original.effects.levels.has(LevelEdit { channel, from, to })
  }
}

proof fn latest_can_be_undone(original: Original, was: [Cue], now: [Cue]) {
  require original.describes(was, now), was.size <= 1_000
  claim original.can_be_undone(now)

  lists_own_levels(original, was, now)
  prove original.lists_others_in(was)
}

// In the lemmas below, the original turned `was` into `now`. The opposite edit turns that into
// `midway`, and releasing and putting back levels leaves `undone`.

proof fn gives_back_order(original: Original, was: [Cue], now: [Cue], midway: [Cue]) {
  require original.describes(was, now), original.is_opposite(now, midway)
  claim midway.size == was.size and place_of(midway, original.cue) == place_of(was, original.cue)

  prove original.lists_others_in(was)
  prove original.lists_others_in(midway)
}

proof fn gives_back_its_cue(original: Original, was: [Cue], now: [Cue], midway: [Cue]) {
  require original.describes(was, now), original.is_opposite(now, midway)

  spec at = place_of(was, original.cue)
  claim if original.mode is not none { midway.get(at) == was.get(at) }

  gives_back_order(original, was, now, midway)
  lists_own_levels(original, was, now)
}

proof fn gives_back_levels(
  original: Original,
  was: [Cue],
  now: [Cue],
  midway: [Cue],
  undone: [Cue],
) {
  require original.describes(was, now),
    original.is_opposite(now, midway),
    original.settles(midway, undone)
  claim undone == was

  gives_back_order(original, was, now, midway)
  gives_back_its_cue(original, was, now, midway)
  if original.mode != :carry {
    same_looks(was, midway)
    prove every at in 0..was.size {
      every channel: Channel {
        undone[at].levels.get(channel) == was[at].levels.get(channel)
      }
    } by {
      gives_back_level(original, was, now, midway, undone, at, channel)
    }
  }

  prove every at in 0..was.size { undone[at] == was[at] }
}

// Each cue looks as it did in `was`. So a level that it didn't have there makes no difference now,
// and nor does one that it had there and still lacks.
proof fn gives_back_level(
  original: Original,
  was: [Cue],
  now: [Cue],
  midway: [Cue],
  undone: [Cue],
  at: Int,
  channel: Channel,
) {
  require original.describes(was, now),
    original.is_opposite(now, midway),
    original.settles(midway, undone)
  require original.mode != :carry, 0 <= at < was.size, keep_their_looks(was, midway, 0, was.size, 0)
  claim undone[at].levels.get(channel) == was[at].levels.get(channel)

  gives_back_order(original, was, now, midway)
  gives_back_its_cue(original, was, now, midway)
  lists_own_levels(original, was, now)
  id = was[at].id
  prove midway[at].id == id and place_of(was, id) == at
  prove level_after(midway, at, channel) == level_after(was, at, channel)
  prove level_in(midway, at, channel) == level_in(was, at, channel)
  if (was[at].levels.get(channel) else undone[at].levels.get(channel)) is some(value) {
    level = ExplicitLevel { cue: id, channel, level: value }
    if id == original.cue and original.mode is not none {
      prove not original.gave(level) and not original.released(level)
    } else {
      place = new_place(at, place_of(was, original.cue), place_of(now, original.cue))
      prove place_of(now, id) == place
      prove is_only_restored(now, place, midway, at)
      prove original.gave(level) == was_gained(was, now, level)
      prove original.released(level) == was_gained(now, was, level)
    }

    prove sets(undone[at], level) == sets(was[at], level)
  }
}

spec fn Original.lists_others_in(self, cues: [Cue]) -> Bool {
  place = place_of(cues, @cue)
  @others.size == (if place < cues.size { cues.size - 1 } else { cues.size })
    and every at, id in @others {
      id == cues[if at < place { at } else { at + 1 }].id
    }
}
