// Taking back an edit, while keeping what others have done since.
part proofs/undo

import ./cue { Channel, Cue, CueId, ExplicitLevel, level_after, level_in }
import ./cue_list { CueList }
import ./cue_specs {
  explicit_level, holds, is_edit, looks_the_same, new_place, only_adds_or_removes_levels,
  others_only_gain_levels, place_of, sets, was_gained,
}
import ./effects { Effects, Heading, LevelEdit, is_heading }
import ./merge { CueChange, Seen }
import ./refusals { edit_conflict }
import ./releasing { makes_no_difference }
import ./tracking { Mode, is_only_restored, keep_their_looks, same_looks }

// The edit that's to be undone.
pub data Original {
  cue: CueId,
  mode: Mode?,  // A move has none.
  effects: Effects,
  others: List<CueId>,  // The sheet's other cues at the time, in running order.
}

type Kind =
  | change(Mode)
  | add(Mode)
  | cut(was: Heading, mode: Mode)
  | move(was: Heading, now: Heading)

// This goes by what the original did and not by its action, so an undo can be undone too.
fn Original.kind(self) -> Kind? {
  mode = @mode else return :move(was: try @effects.was, now: try @effects.now)
  if @effects.now is none { return :cut(was: try @effects.was, mode: mode) }
  if @effects.was is none { :add(mode) } else { :change(mode) }
}

pub fn Original.undo(self, edit list: CueList) {
  claim succeeds == @can_be_undone(old list.cues)
  claim if fails { identical(list, old list) } else { list.revision == old list.revision + 1 }
  claim if succeeds { is_edit(old list.cues, list.cues, @cue, @mode) }
  claim if succeeds {
    any midway: CueList {
      @is_opposite(old list.cues, midway.cues) and @settles(midway.cues, list.cues)
    }
  }

  // Undoing a cue-only edit changes no other cue's look, and undoing a move changes no look at all.
  claim if @mode == :cue_only {
    every id: CueId { id == @cue or looks_the_same(old list.cues, list.cues, id) }
  }

  claim if @is_move() {
    every id: CueId { looks_the_same(old list.cues, list.cues, id) }
  }

  // Whatever it replaces or removes, in any cue, was as the original left it.
  claim every cue in old list.cues {
    kept = list.cues.get(place_of(list.cues, cue.id))
    left = if cue.id == @cue { @effects.now } else { none }
    (cue.label == kept?.label or cue.label == left?.label)
      and (cue.is_barrier == kept?.is_barrier or cue.is_barrier == left?.barrier)
  }

  claim every level: ExplicitLevel {
    if holds(old list.cues, level) { holds(list.cues, level) or @wrote(level) }
  }

  @make_opposite(edit list)
  spec opposite = list

  // A carried edit neither gives nor releases restoring levels.
  if @mode != :carry { list.settle(@given_levels(), @released_levels()) }

  // This names the `midway` of the claim above.
  prove @is_opposite(old list.cues, opposite.cues) and @settles(opposite.cues, list.cues)
}

fn Original.make_opposite(self, edit list: CueList) {
  claim succeeds == @can_be_undone(old list.cues)
  claim if fails { identical(list, old list) } else { list.revision == old list.revision + 1 }
  claim if succeeds { @is_opposite(old list.cues, list.cues) }

  kind = @kind() else panic("an edit changes, adds, cuts or moves its cue")
  match kind {
    :change(mode) => @change_back(edit list, mode)
    :add(mode) => @cut(edit list, mode)
    :cut(was, mode) => @bring_back(edit list, was, mode)
    :move(was, now) => @move_back(edit list, was, now)
  }
}

// The restoring levels that the original gave. Any that a moved cue gained are among them.
fn Original.given_levels(self) -> List<ExplicitLevel> {
  claim every level: ExplicitLevel { result.has(level) == @gave(level) }

  if @mode is not none { return @effects.restored }
  @effects.restored + @effects.levels.filter_map(level => {
    ExplicitLevel { cue: @cue, channel: level.channel, level: try level.to }
  })
}

// If the original was an undo, the levels that it released, including those of a moved cue.
fn Original.released_levels(self) -> List<ExplicitLevel> {
  claim every level: ExplicitLevel { result.has(level) == @released(level) }

  released = @effects.released else []
  if @mode is not none { return released }
  released + @effects.levels.filter_map(level => {
    ExplicitLevel { cue: @cue, channel: level.channel, level: try level.from }
  })
}

fn Original.change_back(self, edit list: CueList, mode: Mode) {
  @check_as_left(list.cues[@position_in(list)])
  list.change(@cue, @reversal(), Seen {}, mode)
}

fn Original.cut(self, edit list: CueList, mode: Mode) {
  cue = list.cues[@position_in(list)]
  @check_as_left(cue)
  added = Set.of(@effects.levels.map(level => level.channel))
  if cue.levels.any((channel, _) => not added.has(channel)) {
    fail edit_conflict("The cue has gained a level since that edit.")
  }

  list.remove(@cue, mode)
}

fn Original.bring_back(self, edit list: CueList, was: Heading, mode: Mode) {
  ids = list.ids()
  if ids.has(@cue) { fail edit_conflict("Cue {@cue} is already back.") }
  list.bring_back(@reversal().applied_to(Cue { id: @cue }), @old_gap(was, ids).next, mode)
}

fn Original.move_back(self, edit list: CueList, was: Heading, now: Heading) {
  at = @position_in(list)
  var others = list.ids()
  _ = others.remove(at)
  if gap_at(others, at) != gap_at(@others, now.position - 1) {
    fail edit_conflict("The cue no longer has the neighbors that the move left it with.")
  }

  list.move(@cue, @old_gap(was, others).next)
}

// A place between two neighbors. None is an end of the sheet.
data Gap { previous: CueId?, next: CueId? }

fn gap_at(ids: [CueId], at: Int) -> Gap { Gap { previous: ids.get(at - 1), next: ids.get(at) } }

// Where the cue was before the original. Fails unless `others` still has that gap.
fn Original.old_gap(self, was: Heading, others: [CueId]) -> Gap {
  gap = gap_at(@others, was.position - 1)
  if gap != gap_at(others, others.find_where(id => id == gap.next) else others.size) {
    fail edit_conflict("The cue's old neighbors are no longer next to each other.")
  }

  gap
}

fn Original.position_in(self, list: CueList) -> Size {
  list.cues.find_where(cue => cue.id == @cue) else fail edit_conflict("Cue {@cue} has been cut.")
}

// Fails unless all that the original altered in its cue is as it left it.
fn Original.check_as_left(self, cue: Cue) {
  Effects { was, now, levels, .. } = @effects
  if was?.label != now?.label and cue.label != now?.label {
    fail edit_conflict("The label has changed since that edit.")
  }

  if was?.barrier != now?.barrier and cue.is_barrier != now?.barrier {
    fail edit_conflict("The barrier has changed since that edit.")
  }

  if levels.first_where(level => cue.levels.get(level.channel) != level.to) is some(level) {
    fail edit_conflict("Channel {level.channel}'s explicit level has changed since that edit.")
  }
}

// Gives all that the original altered in its cue the value that it had before.
fn Original.reversal(self) -> CueChange {
  Effects { was, now, levels, .. } = @effects
  var change = CueChange { levels: Map.of(levels, level => (level.channel, level.from)) }
  if was is some(heading) {
    if heading.label != now?.label { change.label = heading.label }
    if heading.barrier != now?.barrier { change.is_barrier = heading.barrier }
  }

  change
}

// The claims use these and not `kind`, or a slip in that would change them too.
spec fn Original.is_move(self) -> Bool { @mode is none }

spec fn Original.is_change(self) -> Bool {
  not @is_move() and @effects.was is not none and @effects.now is not none
}

spec fn Original.is_add(self) -> Bool {
  not @is_move() and @effects.was is none and @effects.now is not none
}

spec fn Original.is_cut(self) -> Bool {
  not @is_move() and @effects.was is not none and @effects.now is none
}

// The cue is back as it was, and others have gained just the restoring levels that they need.
spec fn Original.is_opposite(self, before: [Cue], after: [Cue]) -> Bool {
  (from, to) = (place_of(before, @cue), place_of(after, @cue))
  is_edit(before, after, @cue, @mode) and @is_back(before, after) and every at in 0..before.size {
    @mode == :carry
      or (at == from and not @is_move())
      or is_only_restored(before, at, after, new_place(at, from, to))
  }
}

spec fn Original.is_back(self, before: [Cue], after: [Cue]) -> Bool {
  (from, to) = (place_of(before, @cue), place_of(after, @cue))
  was = @effects.was else return to == after.size
  to < after.size
    and (if @is_change() { to == from } else { @has_neighbors(was, after, to) })
    and (@is_move() or @is_reverted(was, before.get(from) else Cue { id: @cue }, after[to]))
}

// What the original altered is back as it was, and the rest of the cue stays.
spec fn Original.is_reverted(self, was: Heading, before: Cue, after: Cue) -> Bool {
  Effects { now, levels, .. } = @effects
  after.label == (if was.label == now?.label { before.label } else { was.label })
    and after.is_barrier
      == (if was.barrier == now?.barrier { before.is_barrier } else { was.barrier })
    and every channel: Channel {
      if (any level in levels { level.channel == channel }) {
        any level in levels {
          level.channel == channel and level.from == after.levels.get(channel)
        }
      } else {
        after.levels.get(channel) == before.levels.get(channel)
      }
    }
}

spec fn Original.can_be_undone(self, cues: [Cue]) -> Bool {
  at = place_of(cues, @cue)
  is_there = at < cues.size
  if @is_change() { return is_there and @is_as_left(cues[at]) }
  if @is_add() {
    return is_there and @is_as_left(cues[at]) and @added_every_level(cues[at])
  }

  was = @effects.was else return false
  if @is_cut() {
    return not is_there and @has_old_gap(was, cues) and cues.size < 1_000
  }

  now = @effects.now else return false
  @is_move() and is_there and @has_neighbors(now, cues, at) and @has_old_gap(was, cues.without(at))
}

spec fn Original.added_every_level(self, cue: Cue) -> Bool {
  every channel, _ in cue.levels {
    any added in @effects.levels { added.channel == channel }
  }
}

spec fn Original.is_as_left(self, cue: Cue) -> Bool {
  Effects { was, now, levels, .. } = @effects
  (was?.label == now?.label or cue.label == now?.label)
    and (was?.barrier == now?.barrier or cue.is_barrier == now?.barrier)
    and every level in levels { cue.levels.get(level.channel) == level.to }
}

// These were the cue's neighbors when it had that heading.
spec fn Original.was_between(self, heading: Heading, previous: Cue?, next: Cue?) -> Bool {
  previous?.id == @others.get(heading.position - 2)
    and next?.id == @others.get(heading.position - 1)
}

spec fn Original.has_neighbors(self, heading: Heading, cues: [Cue], at: Int) -> Bool {
  @was_between(heading, cues.get(at - 1), cues.get(at + 1))
}

spec fn Original.has_old_gap(self, was: Heading, others: [Cue]) -> Bool {
  any at in 0..others.size + 1 { @was_between(was, others.get(at - 1), others.get(at)) }
}

// The original gave this level, to its own cue or to another.
spec fn Original.wrote(self, level: ExplicitLevel) -> Bool {
  @effects.restored.has(level)
    or (level.cue == @cue
      and any own in @effects.levels { own.channel == level.channel and own.to == level.level })
}

spec fn Original.gave(self, level: ExplicitLevel) -> Bool {
  if @is_move() { @wrote(level) } else { @effects.restored.has(level) }
}

spec fn Original.released(self, level: ExplicitLevel) -> Bool {
  is_own = level.cue == @cue
    and any own in @effects.levels { own.channel == level.channel and own.from == level.level }
  (@effects.released is some(lost) and lost.has(level)) or (@is_move() and is_own)
}

// Of the levels that make no difference to a look, those that the original gave go, and those that
// it released come back. Nothing else changes.
spec fn Original.settles(self, before: [Cue], after: [Cue]) -> Bool {
  if @mode == :carry { return identical(after, before) }
  after.size == before.size and every at, cue in before {
    only_adds_or_removes_levels(cue, after[at]) and every level: ExplicitLevel {
      sets(after[at], level)
        == if makes_no_difference(level, cue, level_after(before, at, level.channel)) {
          @released(level) or (sets(cue, level) and not @gave(level))
        } else {
          sets(cue, level)
        }
    }
  }
}
