// The routes for the people who work on a sheet.
import error
import json { Json }
import server/http { Request, Response, SignedIn }
import server/members { Member }
import server/saved_state { Tx }
import server/verbs { Verbs }
import ./access
import ./refusals
import ./state { database, Consent, Role, State }
import ./strict { NoBody, NoQuery }

const max_crew = 200

pub fn add_routes(edit router: http.Router<Text>) {
  router.read("GET /sheets/:sheet_id/crew", list)
  router.write("POST /sheets/:sheet_id/crew", appoint)
  router.write("DELETE /sheets/:sheet_id/crew/:member_id", dismiss)
  router.write("POST /sheets/:sheet_id/designer", hand_over)
  router.write("POST /sheets/:sheet_id/consent", give_consent)
  router.write("DELETE /sheets/:sheet_id/consent", withdraw_consent)
}

data CrewMember is Json { id: Text, name: Text, role: Role }
data Crew is Json { crew: List<CrewMember> }

fn list(caller: SignedIn<Text>, request: Request, sheet_id: Str) -> Crew {
  roles = database.read(request, state => {
    viewer = access.admit(state, caller, sheet_id, :view)
    state.crew.all().under(viewer.sheet_id()).to_list()
  })

  members = database.members()
  crew = roles.map((((_, id), role)) => {
    member = members.get(id) else panic("accounts are never removed")
    CrewMember { id, name: member.name, role }
  })

  Crew { crew }
}

type HelperRole = Role where it is not :designer, "must be assistant or operator"
data Appointment is Json { name: Text, role: HelperRole }

// Adds a member to the crew, or changes their role.
fn appoint(
  caller: SignedIn<Text>,
  request: Request,
  sheet_id: Str,
  _: NoQuery,
  wanted: Appointment,
) -> Response {
  database.write(request, caller, (state, tx) => {
    _ = access.admit_writer(state, tx, sheet_id, :manage)
    member = member_named(tx, wanted.name)
    refuse_designer(state, sheet_id, member.id)
    state.crew.put((sheet_id, member.id), wanted.role)
    if state.crew.count_under(sheet_id) > max_crew {
      fail error.conflict("A crew can have at most {max_crew} people.", code: "crew_full")
    }

    http.json_of(200, CrewMember { id: member.id, name: member.name, role: wanted.role })
  })
}

fn dismiss(
  caller: SignedIn<Text>,
  request: Request,
  sheet_id: Str,
  member_id: Str,
  _: NoQuery,
  _: NoBody,
) -> Response {
  database.write(request, caller, (state, tx) => {
    _ = access.admit_writer(state, tx, sheet_id, access.right_to_dismiss(tx, member_id))
    if not state.crew.has((sheet_id, member_id)) { fail error.not_found() }
    refuse_designer(state, sheet_id, member_id)
    state.crew.remove((sheet_id, member_id))
    state.consents.remove((sheet_id, member_id))
    http.empty(204)
  })
}

data Handover is Json { name: Text }

// Makes one of the crew the designer, and the caller an assistant.
fn hand_over(
  caller: SignedIn<Text>,
  request: Request,
  sheet_id: Str,
  _: NoQuery,
  wanted: Handover,
) -> Response {
  access.write_as_crew(request, caller, sheet_id, (state, tx) => {
    _ = access.admit_writer(state, tx, sheet_id, :manage)
    member = member_named(tx, wanted.name)
    role = state.crew.get((sheet_id, member.id))
      else fail error.conflict("That member isn't on the crew.", code: "not_on_crew")
    if role is :designer { fail refusals.already_designer() }
    if not state.consents.has((sheet_id, member.id)) {
      fail error.conflict("That member hasn't agreed to be handed this sheet.", code: "no_consent")
    }

    state.consents.remove((sheet_id, member.id))
    state.crew.put((sheet_id, tx.user_id), :assistant)
    state.crew.put((sheet_id, member.id), :designer)
    http.json_of(200, CrewMember { id: member.id, name: member.name, role: :designer })
  })
}

fn give_consent(
  caller: SignedIn<Text>,
  request: Request,
  sheet_id: Str,
  _: NoQuery,
  _: NoBody,
) -> Response {
  set_consent(caller, request, sheet_id, is_given: true)
}

fn withdraw_consent(
  caller: SignedIn<Text>,
  request: Request,
  sheet_id: Str,
  _: NoQuery,
  _: NoBody,
) -> Response {
  set_consent(caller, request, sheet_id, is_given: false)
}

fn set_consent(
  caller: SignedIn<Text>,
  request: Request,
  sheet_id: Str,
  is_given: Bool,
) -> Response {
  access.write_as_crew(request, caller, sheet_id, (state, tx) => {
    access.admit_writer(state, tx, sheet_id, :view).check_may_consent()
    if is_given {
      state.consents.put((sheet_id, tx.user_id), Consent {})
    } else {
      state.consents.remove((sheet_id, tx.user_id))
    }

    http.empty(204)
  })
}

// Nothing here confirms a name, so one that looks like an email address is a name like any other.
fn member_named(tx: Tx, name: Str) -> Member {
  tx.members.any_by_name(name)
    else fail error.new(422, "Nobody has signed up with that name.", code: "no_such_member")
}

// Nobody could manage a sheet that had lost its designer.
fn refuse_designer(state: State, sheet_id: Str, member_id: Str) {
  if state.crew.get((sheet_id, member_id)) == :designer { fail refusals.keeps_designer() }
}
