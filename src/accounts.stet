// Signing up, logging in and out, and changing a password.
import error
import settings
import system
import server/account
import server/http { Anyone, NoLimit, Request, Response, SignedIn }
import server/members
import server/verbs { Verbs }
import ./access { Joining }
import ./state { database }

const min_code_bytes = 16

pub fn read_joining() -> Joining {
  // `settings.secret` takes an empty variable for an unset one, which would let anyone join.
  code = Env.get("JOIN_CODE") else return :open
  if code.exact_bytes().size < min_code_bytes {
    fail settings.invalid("JOIN_CODE", "must have at least {min_code_bytes} bytes")
  }

  :by_code(settings.Secret.of(code))
}

pub fn add_routes(edit router: http.Router<Text>) {
  router.write("POST /logout", log_out)

  // These hash a password, so they get a longer time limit.
  router.with(members.slow, group => {
    group.write("POST /join", join)
    group.write("POST /login", log_in)
    group.write("POST /password", change_password)
  })
}

// server/members limits the rate of these two itself.
fn join(_: Anyone<NoLimit>, request: Request) -> Response {
  _ = members.login_in(request, "name")  // so that a malformed request gets 400

  // A code that can't be read, such as one with a NUL in it, is just another wrong one.
  code = account.text_if_sent(request, "code") catch error.Error { status: 400, .. } { none }
  access.permit_joining(settings.Given<Joining>.get(), code)
  members.sign_up_by_name(request, database)
}

fn log_in(_: Anyone<NoLimit>, request: Request) -> Response {
  members.log_in_by_name(request, database)
}

fn log_out(caller: SignedIn<Text>, request: Request) -> Response {
  members.log_out(request, caller, database)
}

// This ends all of the member's sessions, and the library adds a new one's token to the reply.
fn change_password(caller: SignedIn<Text>, request: Request) -> Response {
  current = account.password_in(request)
  new = account.password_in(request, "new_password")
  members.new_password(request, caller, current, new, database, (_, member) => member.to_response())
}
