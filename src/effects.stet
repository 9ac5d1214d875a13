// What an edit did. This compares the cues before and after it, so it reports what really happened
// and not what was asked for.
import ./cue { Channel, Cue, CueId, Level, Look }

pub data Effects {
  was: Heading?,                   // None for a cue that was added.
  now: Heading?,                   // None for a cue that was cut.
  levels: List<LevelEdit>,         // The edited cue's own explicit levels.
  restored: List<RestoringLevel>,  // Those that other cues were given.
  carried_to: List<CueId>,         // The other cues that now look different.
}

// The first cue's position is 1.
pub data Heading { position: Int, label: Text, barrier: Bool }

pub data LevelEdit { channel: Channel, from: Level?, to: Level? }
pub data RestoringLevel { cue: CueId, channel: Channel, level: Level }

// The lists have to have the same cues in the same order, apart from the one that was edited.
pub fn of_edit(was: [Cue], now: [Cue], edited: CueId) -> Effects {
  var restored = List<RestoringLevel>(), carried_to = List<CueId>()
  var old_look = Look.dark(), new_look = Look.dark(), old_at = 0
  for cue in now {
    new_look.play(cue)
    if cue.id == edited { continue }
    if was[old_at].id == edited {
      old_look.play(was[old_at])
      old_at += 1
    }

    old_look.play(was[old_at])
    if new_look != old_look { carried_to.push(cue.id) }
    restored.append(added_levels(was[old_at], cue))
    old_at += 1
  }

  Effects {
    was: heading(was, edited),
    now: heading(now, edited),
    levels: level_edits(levels_of(was, edited), levels_of(now, edited)),
    restored,
    carried_to,
  }
}

fn heading(cues: [Cue], id: CueId) -> Heading? {
  at = try cues.find_where(cue => cue.id == id)
  Heading { position: at + 1, label: cues[at].label, barrier: cues[at].is_barrier }
}

// A cue that isn't in the list has no levels there.
fn levels_of(cues: [Cue], id: CueId) -> Map<Channel, Level> {
  cues.first_where(cue => cue.id == id)?.levels else Map()
}

fn level_edits(was: Map<Channel, Level>, now: Map<Channel, Level>) -> List<LevelEdit> {
  channels = Set.of(was.keys() + now.keys()).keys().sorted()
  channels
    .map(channel => LevelEdit { channel, from: was.get(channel), to: now.get(channel) })
    .filter(level => level.from != level.to)
}

fn added_levels(was: Cue, now: Cue) -> List<RestoringLevel> {
  channels = now.levels.keys().filter(channel => not was.levels.has(channel)).sorted()
  channels.map(channel => RestoringLevel { cue: now.id, channel, level: now.levels[channel] })
}
