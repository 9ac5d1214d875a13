// Compares a CueList with a plain model, which is written from the spec and shares no code with it.
// The model stores each cue's resulting levels, where the real list has to work them out.
import ./cue { look_of }

// There are few lamps, levels and places, so that random edits often overlap.
type Place = Int where 0 <= it <= 5

table Setting | level: Level? {
  inherit     | none
  off         | 0
  half        | 50
  full        | 100
}

data Writing { is_barrier: Bool, settings: [Setting; 3] }

type Step =
  | add(Place, Writing, Mode)
  | change(Place, Writing, Mode)
  | remove(Place, Mode)
  | move(Place, Place)

data Scene { id: Int, is_barrier: Bool, is_explicit: [Bool; 3], levels: [Int; 3] }

fn incoming(scenes: [Scene], at: Int, is_barrier: Bool, lamp: Int) -> Int {
  if at == 0 or is_barrier { 0 } else { scenes[at - 1].levels[lamp] }
}

fn written(scenes: [Scene], at: Int, id: Int, writing: Writing) -> Scene {
  var scene = Scene { id, is_barrier: writing.is_barrier, is_explicit: [false; 3], levels: [0; 3] }
  for lamp, setting in writing.settings {
    scene.is_explicit[lamp] = setting is not :inherit
    scene.levels[lamp] = incoming(scenes, at, writing.is_barrier, lamp)
    if setting.level is some(level) { scene.levels[lamp] = level }
  }

  scene
}

// Wherever a lamp no longer matches what it inherits, either it follows or it's made explicit.
fn settle(edit scenes: List<Scene>, mode: Mode) {
  for at in 0..scenes.size {
    for lamp in 0..3 {
      inherited = incoming(scenes, at, scenes[at].is_barrier, lamp)
      if scenes[at].is_explicit[lamp] or scenes[at].levels[lamp] == inherited { continue }
      match mode {
        :carry => scenes[at].levels[lamp] = inherited
        :cue_only => scenes[at].is_explicit[lamp] = true
      }
    }
  }
}

fn as_change(writing: Writing) -> CueChange {
  levels: Map<Channel, Level?> =
    Map.of([0, 1, 2], lamp => (Channel(lamp + 1), writing.settings[lamp].level))
  CueChange { is_barrier: writing.is_barrier, levels }
}

fn take_step(edit list: CueList, edit scenes: List<Scene>, step: Step) {
  if scenes.is_empty() and step is not :add(..) { return }
  match step {
    :add(place, writing, mode) => {
      at = place % (scenes.size + 1)
      levels = as_change(writing).applied_to(Cue { id: 0 }).levels
      id = list.add(
        NewCue { label: "", is_barrier: writing.is_barrier, levels },
        scenes.get(at)?.id,
        mode,
      )
      scenes.insert(at, written(scenes, at, id, writing))
      settle(edit scenes, mode)
    }
    :change(place, writing, mode) => {
      at = place % scenes.size
      list.change(scenes[at].id, as_change(writing), Seen {}, mode)
      scenes[at] = written(scenes, at, scenes[at].id, writing)
      settle(edit scenes, mode)
    }
    :remove(place, mode) => {
      list.remove(scenes.remove(place % scenes.size).id, mode)
      settle(edit scenes, mode)
    }
    :move(from, to) => {
      scene = scenes.remove(from % scenes.size)
      at = to % (scenes.size + 1)
      list.move(scene.id, scenes.get(at)?.id)
      scenes.insert(at, scene)
      settle(edit scenes, :cue_only)
    }
  }
}

test "any run of edits gives the model's order, looks and explicit levels" (steps: List<Step>) {
  var list = CueList.from_saved([], 0, 1), scenes = List<Scene>()
  for step in steps {
    take_step(edit list, edit scenes, step)
    expect list.cues.map(cue => cue.id) == scenes.map(scene => scene.id)
    for at, scene in scenes {
      look = look_of(list.cues, at)
      for lamp in 0..3 {
        expect look.level(lamp + 1) == scene.levels[lamp]
        expect list.cues[at].levels.has(lamp + 1) == scene.is_explicit[lamp]
      }
    }
  }
}
