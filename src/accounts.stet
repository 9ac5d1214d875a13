// Signing up, logging in and logging out.
import error
import settings
import server/account
import server/http { Anyone, NoLimit, Request, Response, SignedIn }
import server/members
import server/verbs { Verbs }
import ./join_code { JoinCode }
import ./state { database }

pub fn add_routes(edit router: http.Router<Text>) {
  router.write("POST /logout", log_out)

  // These hash a password, so they get a longer time limit.
  router.with(members.slow, group => {
    group.write("POST /join", join)
    group.write("POST /login", log_in)
  })
}

// server/members limits the rate of these two itself.
fn join(_: Anyone<NoLimit>, request: Request) -> Response {
  claim before account.sign_up_with_rules { last JoinCode.admits returned true }

  // This comes first, or a 409 would tell a stranger which names are taken. A code that can't be
  // read as text is as wrong as a missing one.
  sent = account.text_if_sent(request, "code") catch error.Error { status: 400, .. } { none }
  if not settings.Given<JoinCode>.get().admits(sent) {
    fail error.forbidden("The join code is missing or wrong.", code: "wrong_join_code")
  }

  members.sign_up_by_name(request, database)
}

fn log_in(_: Anyone<NoLimit>, request: Request) -> Response {
  members.log_in_by_name(request, database)
}

fn log_out(caller: SignedIn<Text>, request: Request) -> Response {
  members.log_out(request, caller, database)
}
