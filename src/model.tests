// A plain model of a sheet, which is written from the spec and shares no code with the real one. It
// stores each cue's resulting levels, where the real sheet has to work them out.
import ./cue { Channel, Level }
import ./tracking { Mode }

// There are few lamps, levels and places, so that random edits often overlap.
pub const channels: [Channel; 3] = [1, 9, 1_024]
pub type Place = Int where 0 <= it <= 5
pub type Name = storm | dawn

pub table Setting | level: Level? {
  unnamed         | none
  inherit         | none
  off             | 0
  half            | 50
  full            | 100
}

pub data Writing { label: Name?, is_barrier: Bool?, settings: [Setting; 3] }

pub type Step =
  | add(Place, Writing, Mode)
  | change(Place, Writing, Mode)
  | remove(Place, Mode)
  | move(Place, Place)

// A step as it's asked of the real sheet, which names cues by id.
pub type Call =
  | add(id: Int, before: Int?, writing: Writing, mode: Mode)
  | change(id: Int, writing: Writing, mode: Mode)
  | remove(id: Int, mode: Mode)
  | move(id: Int, before: Int?)

pub data Scene {
  id: Int,
  label: Text = "",
  is_barrier: Bool = false,
  is_explicit: [Bool; 3] = [false; 3],
  levels: [Int; 3] = [0; 3],
}

pub data Model { scenes: List<Scene> = [], last_id: Int = 0 }

// Returns none if there's no cue for the step to edit.
pub fn Model.take_step(edit self, step: Step) -> Call? {
  if @scenes.is_empty() and step is not :add(..) { return none }
  match step {
    :add(place, writing, mode) => {
      at = place % (@scenes.size + 1)
      @last_id += 1
      @scenes.insert(at, Scene { id: @last_id })
      write(edit @scenes, at, writing)
      settle(edit @scenes, mode)
      :add(@last_id, @scenes.get(at + 1)?.id, writing, mode)
    }
    :change(place, writing, mode) => {
      at = place % @scenes.size
      write(edit @scenes, at, writing)
      settle(edit @scenes, mode)
      :change(@scenes[at].id, writing, mode)
    }
    :remove(place, mode) => {
      scene = @scenes.remove(place % @scenes.size)
      settle(edit @scenes, mode)
      :remove(scene.id, mode)
    }
    :move(from, to) => {
      scene = @scenes.remove(from % @scenes.size)
      at = to % (@scenes.size + 1)
      @scenes.insert(at, scene)
      settle(edit @scenes, :cue_only)
      :move(@scenes[at].id, @scenes.get(at + 1)?.id)
    }
  }
}

fn incoming(scenes: [Scene], at: Int, lamp: Int) -> Int {
  if at == 0 or scenes[at].is_barrier { 0 } else { scenes[at - 1].levels[lamp] }
}

fn write(edit scenes: List<Scene>, at: Int, writing: Writing) {
  if writing.label is some(label) { scenes[at].label = label.name }
  if writing.is_barrier is some(is_barrier) { scenes[at].is_barrier = is_barrier }
  for lamp, setting in writing.settings {
    if setting is not :unnamed { scenes[at].is_explicit[lamp] = setting is not :inherit }
    if setting.level is some(level) { scenes[at].levels[lamp] = level }
    if not scenes[at].is_explicit[lamp] { scenes[at].levels[lamp] = incoming(scenes, at, lamp) }
  }
}

// Wherever a lamp no longer matches what it inherits, either it follows or it's made explicit.
fn settle(edit scenes: List<Scene>, mode: Mode) {
  for at in 0..scenes.size {
    for lamp in 0..3 {
      inherited = incoming(scenes, at, lamp)
      if scenes[at].is_explicit[lamp] or scenes[at].levels[lamp] == inherited { continue }
      match mode {
        :carry => scenes[at].levels[lamp] = inherited
        :cue_only => scenes[at].is_explicit[lamp] = true
      }
    }
  }
}
