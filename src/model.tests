// A plain model of a sheet, which is written from the spec and shares no code with the real one. It
// stores each cue's resulting levels, where the real sheet has to work them out.
import ./cue { Channel, Level }
import ./tracking { Mode }

// There are few lamps, levels and places, so that random edits often overlap.
pub const channels: [Channel; 3] = [1, 9, 1_024]
pub type Place = Int where 0 <= it <= 5
pub type Name = storm | dawn

pub table Setting | level: Level? {
  unnamed         | none
  inherit         | none
  off             | 0
  half            | 50
  full            | 100
}

pub data Writing { label: Name?, is_barrier: Bool?, settings: [Setting; 3] }

pub type Step =
  | add(Place, Writing, Mode)
  | change(Place, Writing, Mode)
  | remove(Place, Mode)
  | move(Place, Place)
  | undo(Place)  // This counts back from the latest edit.

// A step as it's asked of the real sheet, which names cues by id.
pub type Call =
  | add(id: Int, before: Int?, writing: Writing, mode: Mode)
  | change(id: Int, writing: Writing, mode: Mode)
  | remove(id: Int, mode: Mode)
  | move(id: Int, before: Int?)
  | undo(revision: Int)
  | conflicting_undo(revision: Int)

pub data Scene {
  id: Int,
  label: Text = "",
  is_barrier: Bool = false,
  is_explicit: [Bool; 3] = [false; 3],
  levels: [Int; 3] = [0; 3],
}

// The model remembers the whole sheet before and after each edit. `kind` is what the edit amounted
// to, even if it was an undo.
pub data Past { kind: Kind, id: Int, mode: Mode?, was: List<Scene>, now: List<Scene> }

pub type Kind = add | change | remove | move

pub data Model { scenes: List<Scene> = [], last_id: Int = 0, edits: List<Past> = [] }

// Returns none if there's nothing for the step to edit.
pub fn Model.take_step(edit self, step: Step) -> Call? {
  was = copy @scenes
  call = try @edit_scenes(step)
  made: (Kind, Int, Mode?) = match call {
    :add(id, _, _, how) => (:add, id, how)
    :change(id, _, how) => (:change, id, how)
    :remove(id, how) => (:remove, id, how)
    :move(id, _) => (:move, id, none)
    :undo(revision) => {
      past = @edits[revision - 1]
      (opposite(past.kind), past.id, past.mode)
    }
    :conflicting_undo(_) => return call
  }

  (kind, cue, mode) = made
  @edits.push(Past { kind, id: cue, mode, was, now: @scenes })
  call
}

fn Model.edit_scenes(edit self, step: Step) -> Call? {
  if @scenes.is_empty() and step is not :add(..) | :undo(_) { return none }
  match step {
    :add(place, writing, mode) => {
      at = place % (@scenes.size + 1)
      @last_id += 1
      @scenes.insert(at, Scene { id: @last_id })
      write(edit @scenes, at, writing)
      settle(edit @scenes, mode)
      :add(@last_id, @scenes.get(at + 1)?.id, writing, mode)
    }
    :change(place, writing, mode) => {
      at = place % @scenes.size
      write(edit @scenes, at, writing)
      settle(edit @scenes, mode)
      :change(@scenes[at].id, writing, mode)
    }
    :remove(place, mode) => {
      scene = @scenes.remove(place % @scenes.size)
      settle(edit @scenes, mode)
      :remove(scene.id, mode)
    }
    :move(from, to) => {
      scene = @scenes.remove(from % @scenes.size)
      at = to % (@scenes.size + 1)
      @scenes.insert(at, scene)
      settle(edit @scenes, :cue_only)
      :move(@scenes[at].id, @scenes.get(at + 1)?.id)
    }
    :undo(place) => {
      if @edits.is_empty() { return none }
      revision = @edits.size - place % @edits.size
      past = @edits[revision - 1]
      @scenes = past.reversed(@scenes) else return :conflicting_undo(revision)
      settle(edit @scenes, past.mode else :cue_only)
      past.release_and_put_back(edit @scenes)
      :undo(revision)
    }
  }
}

fn incoming(scenes: [Scene], at: Int, lamp: Int) -> Int {
  if at == 0 or scenes[at].is_barrier { 0 } else { scenes[at - 1].levels[lamp] }
}

fn write(edit scenes: List<Scene>, at: Int, writing: Writing) {
  if writing.label is some(label) { scenes[at].label = label.name }
  if writing.is_barrier is some(is_barrier) { scenes[at].is_barrier = is_barrier }
  for lamp, setting in writing.settings {
    if setting is not :unnamed { scenes[at].is_explicit[lamp] = setting is not :inherit }
    if setting.level is some(level) { scenes[at].levels[lamp] = level }
  }

  inherit(edit scenes, at)
}

fn inherit(edit scenes: List<Scene>, at: Int) {
  for lamp in 0..3 {
    if not scenes[at].is_explicit[lamp] { scenes[at].levels[lamp] = incoming(scenes, at, lamp) }
  }
}

// Wherever a lamp no longer matches what it inherits, either it follows or it's made explicit.
fn settle(edit scenes: List<Scene>, mode: Mode) {
  for at in 0..scenes.size {
    for lamp in 0..3 {
      inherited = incoming(scenes, at, lamp)
      if scenes[at].is_explicit[lamp] or scenes[at].levels[lamp] == inherited { continue }
      match mode {
        :carry => scenes[at].levels[lamp] = inherited
        :cue_only => scenes[at].is_explicit[lamp] = true
      }
    }
  }
}

table opposite(kind: Kind) -> Kind {
  :add    => :remove
  :remove => :add
  :change => :change
  :move   => :move
}

// Makes the opposite edit to its one cue. Returns none if that conflicts.
fn Past.reversed(self, current: [Scene]) -> List<Scene>? {
  var scenes = copy current
  found = scenes.find_where(scene => scene.id == @id)
  match @kind {
    :change => {
      at = try found
      scenes[at] = try changed_back(scenes[at], @scene_in(@was), @scene_in(@now))
      inherit(edit scenes, at)
    }
    :add => {
      (scene, added) = (scenes.remove(try found), @scene_in(@now))
      if scene.label != added.label or scene.is_barrier != added.is_barrier { return none }
      for lamp in 0..3 {
        if explicit_level(scene, lamp) != explicit_level(added, lamp) { return none }
      }
    }
    :remove => {
      if found is not none { return none }
      at = try @put_between_old_neighbors(edit scenes, @scene_in(@was))
      inherit(edit scenes, at)
    }
    :move => {
      at = try found
      if @neighbors_in(scenes) != @neighbors_in(@now) { return none }
      scene = scenes.remove(at)
      _ = try @put_between_old_neighbors(edit scenes, scene)
    }
  }

  scenes
}

// Returns none if something that went from `was` to `now` has been altered again.
fn changed_back(take scene: Scene, was: Scene, now: Scene) -> Scene? {
  if was.label != now.label {
    if scene.label != now.label { return none }
    scene.label = was.label
  }

  if was.is_barrier != now.is_barrier {
    if scene.is_barrier != now.is_barrier { return none }
    scene.is_barrier = was.is_barrier
  }

  for lamp in 0..3 {
    if explicit_level(was, lamp) == explicit_level(now, lamp) { continue }
    if explicit_level(scene, lamp) != explicit_level(now, lamp) { return none }
    scene.is_explicit[lamp] = was.is_explicit[lamp]
    scene.levels[lamp] = was.levels[lamp]
  }

  scene
}

// Tries every place, and returns the one that fits.
fn Past.put_between_old_neighbors(self, edit scenes: List<Scene>, scene: Scene) -> Int? {
  places = scenes.size + 1
  for at in 0..places {
    scenes.insert(at, scene)
    if @neighbors_in(scenes) == @neighbors_in(@was) { return at }
    _ = scenes.remove(at)
  }

  none
}

fn Past.release_and_put_back(self, edit scenes: List<Scene>) {
  for at in 0..scenes.size {
    id = scenes[at].id
    if id == @id and @kind is not :move { continue }
    for lamp in 0..3 {
      level = scenes[at].levels[lamp]
      if level != incoming(scenes, at, lamp) { continue }
      (was, now) = (explicit_level(find(@was, id), lamp), explicit_level(find(@now, id), lamp))
      if was is none and now == level { scenes[at].is_explicit[lamp] = false }
      if was == level and now is none { scenes[at].is_explicit[lamp] = true }
    }
  }
}

fn Past.scene_in(self, scenes: [Scene]) -> Scene { find(scenes, @id) else panic("it's there") }

fn Past.neighbors_in(self, scenes: [Scene]) -> (Int?, Int?) {
  at = scenes.find_where(scene => scene.id == @id) else panic("it's there")
  (scenes.get(at - 1)?.id, scenes.get(at + 1)?.id)
}

pub fn find(scenes: [Scene], id: Int) -> Scene? { scenes.first_where(scene => scene.id == id) }

pub fn explicit_level(scene: Scene?, lamp: Int) -> Int? {
  found = try scene
  if found.is_explicit[lamp] { found.levels[lamp] } else { none }
}
