// Who may do what. Handlers look inside a sheet's rows only through a Viewer.
import error
import server/http { Request, Response, SignedIn }
import server/private_rows { Private, Reader }
import server/saved_state { Tx }
import ./refusals
import ./state { database, Role, Sheet, State }

pub type Right = view | change_cues | manage

table may(role: Role, right: Right) -> Bool {
  :designer  | _                     => true
  :assistant | :view or :change_cues => true
  :operator  | :view                 => true
  _          | _                     => false
}

// Anyone may take themselves off a crew.
pub fn right_to_dismiss(tx: Tx, member_id: Str) -> Right {
  if member_id == tx.user_id { :view } else { :manage }
}

// A member of one sheet's crew.
pub check Viewer { reader: Reader, role: Role }

pub fn admit(state: State, caller: SignedIn<Text>, sheet_id: Str, right: Right) -> Viewer {
  claim succeeds == has_right(state, caller.id, sheet_id, right)
  claim if not state.crew.has((sheet_id, caller.id)) { fails error.Error { status: 404, .. } }
  claim if succeeds {
    result.reader.owner == sheet_id and state.crew.get((sheet_id, caller.id)) == result.role
  }

  admit_member(state, caller.id, sheet_id, right)
}

// A write admits the user of its transaction, since that's whom `State.rules` is proved for.
pub fn admit_writer(state: State, tx: Tx, sheet_id: Str, right: Right) -> Viewer {
  claim succeeds == has_right(state, tx.user_id, sheet_id, right)
  claim if not state.crew.has((sheet_id, tx.user_id)) { fails error.Error { status: 404, .. } }
  claim if succeeds {
    result.reader.owner == sheet_id and state.crew.get((sheet_id, tx.user_id)) == result.role
  }

  admit_member(state, tx.user_id, sheet_id, right)
}

// Like `database.write`, but only the sheet's crew can retry it. A retry gets the stored reply, and
// skips `change` and the `admit_writer` in it, so its sender is checked beforehand. Any role will
// do, since theirs may have changed, as it does in a handover.
//
// Four writes to sheets go without this. Starting one has no crew to check. Whoever deletes a sheet
// or dismisses themselves is then off its crew, so their retry would get 404. The reply to an
// appointment shows nothing but the member whom its sender named.
pub fn write_as_crew(
  request: Request,
  caller: SignedIn<Text>,
  sheet_id: Str,
  change: saved_state.Edit<State, Response>,
) -> Response {
  _ = admit(database.state(), caller, sheet_id, :view)
  database.write(request, caller, change)
}

// This doesn't call `may`, or a slip in that table would change the claims too.
spec fn has_right(state: State, member_id: Str, sheet_id: Str, right: Right) -> Bool {
  role = state.crew.row((sheet_id, member_id)) else return false
  match right {
    :view => true
    :change_cues => role is :designer | :assistant
    :manage => role is :designer
  }
}

// Someone who isn't on the crew gets 404, as if the sheet didn't exist.
fn admit_member(state: State, member_id: Str, sheet_id: Str, right: Right) -> Viewer {
  role = error.found(state.crew.get((sheet_id, member_id)))
  if not may(role, right) {
    fail error.forbidden("Your role doesn't allow that.", code: "not_allowed")
  }

  Viewer { reader: private_rows.read_as(sheet_id), role }
}

// Only an assistant or an operator has a consent to give or withdraw.
pub fn Viewer.check_may_consent(self) {
  if @role is :designer { fail refusals.already_designer() }
}

pub fn Viewer.sheet_id(self) -> Str { @reader.owner }

pub fn Viewer.sheet(self, state: State) -> Sheet {
  @open(state.sheets.get(@sheet_id()) else panic("a crew has a sheet"))
}

pub fn Viewer.open<T>(self, row: Private<T>) -> read T {
  row.read(@reader) else panic("the row belongs to the viewer's sheet")
}

// The row is there, and opening it gives `value`.
pub spec fn Viewer.finds<T: Copy + Equal>(self, row: Private<T>?, value: T) -> Bool {
  row is some(stored) and stored.read(@reader) is some(found) and found == value
}
