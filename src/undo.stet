// Taking back an edit, while keeping what others have done since.
import error
import ./cue { Cue, CueId }
import ./cue_list { CueList }
import ./effects { Effects }
import ./merge { CueChange, Seen }
import ./tracking { Mode }

// The edit that's to be undone. A move has no mode.
pub data Original { cue: CueId, mode: Mode?, effects: Effects }

// This goes by what the original did and not by its action, so an undo can be undone too.
pub fn Original.undo(self, edit list: CueList) {
  match (@mode, @effects.was, @effects.now) {
    (some(mode), some(_), some(_)) => @change_back(edit list, mode)
    (some(mode), none, _) => @cut(edit list, mode)
    else => fail conflict("Only a change or an add can be undone so far.")
  }
}

fn Original.change_back(self, edit list: CueList, mode: Mode) {
  @check_as_left(list.cues[@position_in(list)])
  list.change(@cue, @reversal(), Seen {}, mode)
}

fn Original.cut(self, edit list: CueList, mode: Mode) {
  cue = list.cues[@position_in(list)]
  @check_as_left(cue)
  if not @reversal().applied_to(cue).levels.is_empty() {
    fail conflict("The cue has gained a level since that edit.")
  }

  list.remove(@cue, mode)
}

fn Original.position_in(self, list: CueList) -> Size {
  list.cues.find_where(cue => cue.id == @cue) else fail conflict("Cue {@cue} has been cut.")
}

// Fails unless all that the original altered in its cue is as it left it.
fn Original.check_as_left(self, cue: Cue) {
  Effects { was, now, levels, .. } = @effects
  if was?.label != now?.label and cue.label != now?.label {
    fail conflict("The label has changed since that edit.")
  }

  if was?.barrier != now?.barrier and cue.is_barrier != now?.barrier {
    fail conflict("The barrier has changed since that edit.")
  }

  if levels.first_where(level => cue.levels.get(level.channel) != level.to) is some(level) {
    fail conflict("Channel {level.channel}'s explicit level has changed since that edit.")
  }
}

// Gives all that the original altered in its cue the value that it had before.
fn Original.reversal(self) -> CueChange {
  Effects { was, now, levels, .. } = @effects
  var change = CueChange { levels: Map.of(levels, level => (level.channel, level.from)) }
  if was is some(heading) {
    if heading.label != now?.label { change.label = heading.label }
    if heading.barrier != now?.barrier { change.is_barrier = heading.barrier }
  }

  change
}

fn conflict(why: error.Sentence) -> error.Error { error.conflict(why, code: "edit_conflict") }
