// What an edit did. This compares the cues before and after it, so it reports what really happened
// and not what was asked for.
import ./cue {
  Channel, Cue, CueId, ExplicitLevel, Level, Look, has_unique_ids, level_after, level_in,
}
import ./cue_specs {
  explicit_level, is_rewritten, looks_different, others_line_up, others_only_gain_levels,
  others_only_gain_or_lose_levels, place_of, was_gained,
}

pub data Effects {
  was: Heading?,                  // None for a cue that was added.
  now: Heading?,                  // None for a cue that was cut.
  levels: List<LevelEdit>,        // The edited cue's own explicit levels.
  restored: List<ExplicitLevel>,  // The restoring levels that other cues were given.
  carried_to: List<CueId>,        // The other cues that now look different.
  // The levels that other cues lost. Only an undo has this list.
  released: List<ExplicitLevel>? = none,
}

// The first cue's position is 1.
pub data Heading { position: Int, label: Text, barrier: Bool }

pub data LevelEdit { channel: Channel, from: Level?, to: Level? }

pub fn of_edit(was: [Cue], now: [Cue], edited: CueId, is_undo: Bool = false) -> Effects {
  proved require others_line_up(was, now, edited)
  proved require others_only_gain_or_lose_levels(was, now, edited)
  proved require is_undo or others_only_gain_levels(was, now, edited)
  claim is_heading(result.was, was, edited) and is_heading(result.now, now, edited)
  claim every level: LevelEdit {
    result.levels.has(level)
      == (level.from == explicit_level(was, edited, level.channel)
        and level.to == explicit_level(now, edited, level.channel)
        and level.from != level.to)
  }

  claim every level: ExplicitLevel {
    result.restored.has(level) == (level.cue != edited and was_gained(was, now, level))
  }

  claim (result.released is not none) == is_undo
  claim if result.released is some(lost) {
    every level: ExplicitLevel {
      lost.has(level) == (level.cue != edited and was_gained(now, was, level))
    }
  }

  claim every id: CueId {
    result.carried_to.has(id) == (id != edited and looks_different(was, now, id))
  }

  var restored = List<ExplicitLevel>(), released = List<ExplicitLevel>()
  var carried_to = List<CueId>()
  var old_look = Look.dark(), new_look = Look.dark(), old_at = 0
  for at, cue in now {
    spec others = if at > place_of(now, edited) { at - 1 } else { at }

    invariant old_at == if others > place_of(was, edited) { others + 1 } else { others }
    invariant every channel: Channel { new_look.level(channel) == level_after(now, at, channel) }
    invariant every channel: Channel {
      old_look.level(channel) == level_after(was, old_at, channel)
    }

    invariant every id: CueId {
      carried_to.has(id)
        == (id != edited and place_of(now, id) < at and looks_different(was, now, id))
    }

    invariant every level: ExplicitLevel {
      restored.has(level)
        == (level.cue != edited and place_of(now, level.cue) < at and was_gained(was, now, level))
    }

    invariant if is_undo {
      every level: ExplicitLevel {
        released.has(level)
          == (level.cue != edited and place_of(now, level.cue) < at and was_gained(now, was, level))
      }
    }

    new_look.play(cue)
    if cue.id == edited { continue }
    if was[old_at].id == edited {
      old_look.play(was[old_at])
      old_at += 1
    }

    old_look.play(was[old_at])

    // This names the lamp that makes the cue look different, which the prover is slow to find.
    prove new_look == old_look
      or any channel: Channel { new_look.level(channel) != old_look.level(channel) }
    if new_look != old_look { carried_to.push(cue.id) }
    restored.append(added_levels(was[old_at], cue))
    if is_undo { released.append(added_levels(cue, was[old_at])) }
    old_at += 1
  }

  Effects {
    was: heading(was, edited),
    now: heading(now, edited),
    levels: level_edits(levels_of(was, edited), levels_of(now, edited)),
    restored,
    carried_to,
    released: if is_undo { released } else { none },
  }
}

// Turns the running order after this edit of `edited` into the one before it.
pub fn Effects.rewind(self, edited: CueId, edit ids: List<CueId>) {
  if @now is some(now) { _ = ids.remove(now.position - 1) }
  if @was is some(was) { ids.insert(was.position - 1, edited) }
}

// Whether this edit of `edited` added or cut the cue `id`, or altered its label, its barrier or its
// explicit levels.
pub fn Effects.alters(self, edited: CueId, id: CueId) -> Bool {
  if id != edited {
    return @restored.any(level => level.cue == id)
      or (@released is some(released) and released.any(level => level.cue == id))
  }

  @was?.label != @now?.label or @was?.barrier != @now?.barrier or not @levels.is_empty()
}

pub proof fn alters_just_what_differs(
  was: [Cue],
  now: [Cue],
  edited: CueId,
  is_undo: Bool,
  id: CueId,
) {
  require others_line_up(was, now, edited), others_only_gain_or_lose_levels(was, now, edited)
  require is_undo or others_only_gain_levels(was, now, edited)
  claim of_edit(was, now, edited, is_undo).alters(edited, id) == is_rewritten(was, now, id)

  effects = of_edit(was, now, edited, is_undo)
  released = effects.released else []
  prove every level in effects.levels {
    effects.levels.has(level)
      and explicit_level(was, edited, level.channel) != explicit_level(now, edited, level.channel)
  }

  prove every level in effects.restored {
    effects.restored.has(level) and was_gained(was, now, level)
  }

  prove every channel: Channel {
    (from, to) = (explicit_level(was, id, channel), explicit_level(now, id, channel))
    from == to
      or if id == edited {
        effects.levels.has(LevelEdit { channel, from, to })
      } else if to is some(level) {
        effects.restored.has(ExplicitLevel { cue: id, channel, level })
      } else {
        from is some(level) and released.has(ExplicitLevel { cue: id, channel, level })
      }
  }
}

pub spec fn is_heading(heading: Heading?, cues: [Cue], id: CueId) -> Bool {
  at = place_of(cues, id)
  cue = cues.get(at) else return heading is none
  heading is some(shown)
    and shown.position == at + 1
    and shown.label == cue.label
    and shown.barrier == cue.is_barrier
}

fn heading(cues: [Cue], id: CueId) -> Heading? {
  at = try cues.find_where(cue => cue.id == id)
  Heading { position: at + 1, label: cues[at].label, barrier: cues[at].is_barrier }
}

// A cue that isn't in the list has no levels there.
fn levels_of(cues: [Cue], id: CueId) -> Map<Channel, Level> {
  cues.first_where(cue => cue.id == id)?.levels else Map()
}

fn level_edits(was: Map<Channel, Level>, now: Map<Channel, Level>) -> List<LevelEdit> {
  claim every level: LevelEdit {
    result.has(level)
      == (level.from == was.get(level.channel)
        and level.to == now.get(level.channel)
        and level.from != level.to)
  }

  channels = Set.of(was.keys() + now.keys()).keys().sorted()
  prove every channel: Channel {
    if was.has(channel) or now.has(channel) { channels.has(channel) }
  }

  channels
    .map(channel => LevelEdit { channel, from: was.get(channel), to: now.get(channel) })
    .filter(level => level.from != level.to)
}

fn added_levels(was: Cue, now: Cue) -> List<ExplicitLevel> {
  claim every added: ExplicitLevel {
    result.has(added)
      == (added.cue == now.id
        and not was.levels.has(added.channel)
        and now.levels.get(added.channel) == added.level)
  }

  channels = now.levels.keys().filter(channel => not was.levels.has(channel)).sorted()
  prove every channel: Channel {
    channels.has(channel) == (now.levels.has(channel) and not was.levels.has(channel))
  }

  channels.map(channel => ExplicitLevel { cue: now.id, channel, level: now.levels[channel] })
}
