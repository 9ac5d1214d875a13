// Who may do what. Handlers look inside a sheet's rows only through a Viewer.
import error
import server/http { SignedIn }
import server/private_rows { Private, Reader }
import ./state { Role, Sheet, State }

pub type Right = view | change_cues | manage

table may(role: Role, right: Right) -> Bool {
  :designer  | _                     => true
  :assistant | :view or :change_cues => true
  :operator  | :view                 => true
  _          | _                     => false
}

// Anyone may take themselves off a crew.
pub fn right_to_dismiss(caller: SignedIn<Text>, member_id: Str) -> Right {
  if member_id == caller.id { :view } else { :manage }
}

// A member of one sheet's crew.
pub check Viewer { reader: Reader, pub role: Role }

// Someone who isn't on the crew gets 404, as if the sheet didn't exist.
pub fn admit(state: State, caller: SignedIn<Text>, sheet_id: Str, right: Right) -> Viewer {
  claim if succeeds {
    result.reader.owner == sheet_id and state.crew.get((sheet_id, caller.id)) == result.role
  }

  role = error.found(state.crew.get((sheet_id, caller.id)))
  if not may(role, right) {
    fail error.forbidden("Your role doesn't allow that.", code: "not_allowed")
  }

  Viewer { reader: private_rows.read_as(sheet_id), role }
}

pub fn Viewer.sheet_id(self) -> Str { @reader.owner }

pub fn Viewer.sheet(self, state: State) -> Sheet {
  @open(state.sheets.get(@sheet_id()) else panic("a crew has a sheet"))
}

pub fn Viewer.open<T: Copy>(self, row: Private<T>) -> T {
  row.read(@reader) else panic("the row belongs to the viewer's sheet")
}

// The row is there, and opening it gives `value`.
pub spec fn Viewer.finds<T: Copy + Equal>(self, row: Private<T>?, value: T) -> Bool {
  row is some(stored) and stored.read(@reader) is some(found) and found == value
}
