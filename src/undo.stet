// Taking back an edit, while keeping what others have done since.
import error
import ./cue { Cue, CueId }
import ./cue_list { CueList }
import ./effects { Effects, Heading, RestoringLevel }
import ./merge { CueChange, Seen }
import ./tracking { Mode }

// The edit that's to be undone.
pub data Original {
  cue: CueId,
  mode: Mode?,  // A move has none.
  effects: Effects,
  others: List<CueId>,  // The sheet's other cues at the time, in running order.
}

// This goes by what the original did and not by its action, so an undo can be undone too.
pub fn Original.undo(self, edit list: CueList) {
  match (@mode, @effects.was, @effects.now) {
    (some(mode), some(_), some(_)) => @change_back(edit list, mode)
    (some(mode), none, some(_)) => @cut(edit list, mode)
    (some(mode), some(was), none) => @bring_back(edit list, was, mode)
    (none, some(was), some(now)) => @move_back(edit list, was, now)
    else => panic("an edit changes, adds, cuts or moves its cue")
  }

  list.settle(@given_levels(), @released_levels())
}

// The restoring levels that the original gave. Any that a moved cue gained are among them.
fn Original.given_levels(self) -> List<RestoringLevel> {
  if @mode is not none { return @effects.restored }
  @effects.restored + @effects.levels.filter_map(level => {
    RestoringLevel { cue: @cue, channel: level.channel, level: try level.to }
  })
}

// If the original was an undo, the levels that it released, including those of a moved cue.
fn Original.released_levels(self) -> List<RestoringLevel> {
  released = @effects.released else []
  if @mode is not none { return released }
  released + @effects.levels.filter_map(level => {
    RestoringLevel { cue: @cue, channel: level.channel, level: try level.from }
  })
}

fn Original.change_back(self, edit list: CueList, mode: Mode) {
  @check_as_left(list.cues[@position_in(list)])
  list.change(@cue, @reversal(), Seen {}, mode)
}

fn Original.cut(self, edit list: CueList, mode: Mode) {
  cue = list.cues[@position_in(list)]
  @check_as_left(cue)
  if not @reversal().applied_to(cue).levels.is_empty() {
    fail conflict("The cue has gained a level since that edit.")
  }

  list.remove(@cue, mode)
}

fn Original.bring_back(self, edit list: CueList, was: Heading, mode: Mode) {
  ids = list.ids()
  if ids.has(@cue) { fail conflict("Cue {@cue} is already back.") }
  list.bring_back(@reversal().applied_to(Cue { id: @cue }), @old_gap(was, ids).next, mode)
}

fn Original.move_back(self, edit list: CueList, was: Heading, now: Heading) {
  at = @position_in(list)
  var others = list.ids()
  _ = others.remove(at)
  if gap_at(others, at) != gap_at(@others, now.position - 1) {
    fail conflict("The cue no longer has the neighbors that the move left it with.")
  }

  list.move(@cue, @old_gap(was, others).next)
}

// A place between two neighbors. None is an end of the sheet.
data Gap { previous: CueId?, next: CueId? }

fn gap_at(ids: [CueId], at: Int) -> Gap { Gap { previous: ids.get(at - 1), next: ids.get(at) } }

// Where the cue was before the original. Fails unless `others` still has that gap.
fn Original.old_gap(self, was: Heading, others: [CueId]) -> Gap {
  gap = gap_at(@others, was.position - 1)
  if gap != gap_at(others, others.find_where(id => id == gap.next) else others.size) {
    fail conflict("The cue's old neighbors are no longer next to each other.")
  }

  gap
}

fn Original.position_in(self, list: CueList) -> Size {
  list.cues.find_where(cue => cue.id == @cue) else fail conflict("Cue {@cue} has been cut.")
}

// Fails unless all that the original altered in its cue is as it left it.
fn Original.check_as_left(self, cue: Cue) {
  Effects { was, now, levels, .. } = @effects
  if was?.label != now?.label and cue.label != now?.label {
    fail conflict("The label has changed since that edit.")
  }

  if was?.barrier != now?.barrier and cue.is_barrier != now?.barrier {
    fail conflict("The barrier has changed since that edit.")
  }

  if levels.first_where(level => cue.levels.get(level.channel) != level.to) is some(level) {
    fail conflict("Channel {level.channel}'s explicit level has changed since that edit.")
  }
}

// Gives all that the original altered in its cue the value that it had before.
fn Original.reversal(self) -> CueChange {
  Effects { was, now, levels, .. } = @effects
  var change = CueChange { levels: Map.of(levels, level => (level.channel, level.from)) }
  if was is some(heading) {
    if heading.label != now?.label { change.label = heading.label }
    if heading.barrier != now?.barrier { change.is_barrier = heading.barrier }
  }

  change
}

fn conflict(why: error.Sentence) -> error.Error { error.conflict(why, code: "edit_conflict") }
