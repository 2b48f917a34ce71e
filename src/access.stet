// Who may do what. Only this module can make a Reader, an Auditor or a Worker, so a function that
// takes one can't be called for someone who hasn't that right.
import error
import settings
import sha256
import server/api_keys
import server/http
import server/members
import ./engagement { Role }
import ./state { State }

// Who may make an account.
pub type Joining = open | by_code(settings.Secret)

pub fn permit_joining(joining: Joining, sent: Text?) {
  claim succeeds == match joining {
    :open => true
    :by_code(code) => sent is some(text) and text == code.expose()
  }

  :by_code(code) = joining else return
  if sent is some(text) and sha256.constant_time_eq(text, code.expose()) { return }
  fail error.forbidden("Joining takes the right code.", code: "wrong_code")
}

// The right to read an engagement's progress, which its clients and its auditors have.
pub check Reader { pub readonly engagement: Text, pub readonly role: Role }

// The right to read and manage all of an engagement.
pub check Auditor { pub readonly engagement: Text }

pub fn Auditor.as_reader(self) -> Reader { Reader { engagement: @engagement, role: :auditor } }

// The right to post batches to an engagement's campaigns.
pub check Worker { pub readonly engagement: Text }

pub spec fn role_of(state: State, member: Str, engagement: Str) -> Role? {
  row = try state.engagements.row(engagement)
  row.people.get(member)
}

// Someone who isn't on the engagement gets 404, as if it didn't exist.
pub fn reader(state: State, member: Str, engagement: Str) -> Reader {
  claim succeeds == (role_of(state, member, engagement) is not none)
  claim if succeeds {
    result.engagement == engagement and role_of(state, member, engagement) == some(result.role)
  }

  row = state.engagements.get(engagement) else fail error.not_found()
  role = row.people.get(member) else fail error.not_found()
  Reader { engagement, role }
}

pub fn auditor(state: State, member: Str, engagement: Str) -> Auditor {
  claim succeeds == (role_of(state, member, engagement) is some(:auditor))
  claim if succeeds { result.engagement == engagement }

  if reader(state, member, engagement).role is not :auditor {
    fail error.forbidden("Only the engagement's auditors may do that.", code: "auditors_only")
  }

  Auditor { engagement }
}

// An auditor may remove anyone, and anyone may leave.
pub fn permit_removal(state: State, member: Str, engagement: Str, removed: Str) {
  claim succeeds
    == (role_of(state, member, engagement) is some(role)
      and (role is :auditor or removed == member))

  _ = reader(state, member, engagement)
  if removed != member { _ = auditor(state, member, engagement) }
}

pub fn worker(accounts: members.Members, caller: http.SignedIn<Text>, engagement: Str) -> Worker {
  claim succeeds == (api_keys.team_of(accounts, caller) is some(owner) and owner == engagement)
  claim if succeeds { result.engagement == engagement }

  if api_keys.team_of(accounts, caller) is some(team) and team == engagement {
    return Worker { engagement }
  }

  fail error.not_found()
}
