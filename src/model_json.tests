// The model's calls as requests, and the replies that it expects. These are written from README.md,
// and use none of the server's own types.
import json { Json }
import server/scenarios { Reply, TestClient }
import ./model { Call, Model, Past, Scene, Writing, channels, explicit_level, find }

data Body is Json {
  mode: Text,
  before: Int?,
  label: Text?,
  barrier: Bool?,
  levels: Map<Text, Int?>,
}

data Destination is Json { before: Int? }

fn body(writing: Writing, mode: Str, before: Int?) -> Text {
  var levels = Map<Text, Int?>()
  for lamp, setting in reverse writing.settings {
    if setting is not :unnamed { levels["{channels[lamp]}"] = setting.level }
  }

  json.encode(Body {
    mode,
    before,
    label: writing.label?.name,
    barrier: writing.is_barrier,
    levels,
  })
}

pub fn send(editor: TestClient, sheet: Str, call: Call) -> Reply {
  match call {
    :add(_, before, writing, mode) => {
      // A new cue has no level to remove, so it takes no null.
      var new = writing
      for edit setting in new.settings {
        if setting is :inherit { setting = :unnamed }
      }

      editor.post("{sheet}/cues", body(new, mode.name, before))
    }
    :change(id, writing, mode) => editor.patch("{sheet}/cues/{id}", body(writing, mode.name, none))
    :remove(id, mode) => editor.delete("{sheet}/cues/{id}?mode={mode.name}")
    :move(id, before) => editor.post("{sheet}/cues/{id}/move", json.encode(Destination { before }))
    :undo(revision) | :conflicting_undo(revision) =>
      editor.post("{sheet}/history/{revision}/undo", "")
  }
}

data Written { id: Int, label: Text, barrier: Bool, levels: Map<Text, Int> }
data Listing is Json { revision: Int, cues: List<Written> }
pub data Fade { channel: Int, from: Int?, to: Int? }
data Stage is Json { revision: Int, cue: Written, look: Map<Text, Int>, changes: List<Fade> }

fn written(scene: Scene) -> Written {
  var levels = Map<Text, Int>()
  for lamp, channel in channels {
    if explicit_level(scene, lamp) is some(level) { levels["{channel}"] = level }
  }

  Written { id: scene.id, label: scene.label, barrier: scene.is_barrier, levels }
}

// The cues that are new, or whose label, barrier or explicit levels differ.
pub fn rewritten(was: [Scene], now: [Scene]) -> List<Int> {
  earlier = was.map(written)
  now.filter(scene => not earlier.has(written(scene))).map(scene => scene.id)
}

pub fn expected_list(scenes: [Scene], revision: Int) -> Text {
  json.encode(Listing { revision, cues: scenes.map(written) })
}

pub fn expected_cue(scenes: [Scene], at: Int, revision: Int) -> Text {
  var look = Map<Text, Int>(), changes = List<Fade>()
  for lamp, channel in channels {
    (from, to) = (if at == 0 { 0 } else { scenes[at - 1].levels[lamp] }, scenes[at].levels[lamp])
    if to > 0 { look["{channel}"] = to }
    if from != to { changes.push(Fade { channel, from, to }) }
  }

  json.encode(Stage { revision, cue: written(scenes[at]), look, changes })
}

pub data Heading { position: Int, label: Text, barrier: Bool }
pub data Restored { cue: Int, channel: Int, level: Int }

pub data Effects {
  was: Heading?,
  now: Heading?,
  levels: List<Fade>,
  restored: List<Restored>,
  carried_to: List<Int>,
  released: List<Restored>?,
}

// An entry in the history, without its time.
pub data Entry is Json {
  revision: Int,
  by: Text,
  action: Text,
  undoes: Int?,
  mode: Text?,
  cue: Int,
  effects: Effects,
}

// The entry for the sheet's latest edit, which `call` made.
pub fn expected_entry(sheet: Model, call: Call, by: Str) -> Entry {
  revision = sheet.edits.size
  Past { kind, id, mode, was, now } = sheet.edits[revision - 1]
  undoes = if call is :undo(original) { some(original) } else { none }
  Entry {
    revision,
    by,
    action: if undoes is none { kind.name } else { "undo" },
    undoes,
    mode: mode?.name,
    cue: id,
    effects: effects(was, now, id, is_undo: undoes is not none),
  }
}

fn effects(was: [Scene], now: [Scene], id: Int, is_undo: Bool) -> Effects {
  var levels = List<Fade>(), restored = List<Restored>(), carried_to = List<Int>()
  var lost = List<Restored>()
  for lamp, channel in channels {
    (from, to) = (explicit_level(find(was, id), lamp), explicit_level(find(now, id), lamp))
    if from != to { levels.push(Fade { channel, from, to }) }
  }

  for scene in now.filter(other => other.id != id) {
    earlier = find(was, scene.id) else panic("only the edited cue is new")
    if scene.levels != earlier.levels { carried_to.push(scene.id) }
    for lamp, channel in channels {
      if scene.is_explicit[lamp] and not earlier.is_explicit[lamp] {
        restored.push(Restored { cue: scene.id, channel, level: scene.levels[lamp] })
      }

      if earlier.is_explicit[lamp] and not scene.is_explicit[lamp] {
        lost.push(Restored { cue: scene.id, channel, level: earlier.levels[lamp] })
      }
    }
  }

  released = if is_undo { some(lost) } else { none }
  Effects { was: heading(was, id), now: heading(now, id), levels, restored, carried_to, released }
}

fn heading(scenes: [Scene], id: Int) -> Heading? {
  at = try scenes.find_where(scene => scene.id == id)
  Heading { position: at + 1, label: scenes[at].label, barrier: scenes[at].is_barrier }
}
