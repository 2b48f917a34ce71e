// The routes for engagements and their people.
import error
import json { Json }
import server/api_keys
import server/http { Created, Reply, Request, Response, SignedIn }
import server/saved_state { Tx }
import server/verbs { Verbs }
import ./access
import ./engagement { Engagement, Role, Title }
import ./paging { Page, Wanted }
import ./state { database, State }

pub fn add_routes(edit router: http.Router<Text>) {
  router.write("POST /engagements", create)
  router.read("GET /engagements", list)
  router.read("GET /engagements/:engagement/people", list_people)
  router.write("POST /engagements/:engagement/people", set_role)
  router.write("DELETE /engagements/:engagement/people/:member", remove_person)
}

data NewEngagement is Json { name: Title }

// `role` is the caller's.
data EngagementView is Json { id: Text, name: Text, role: Role }

fn create(caller: SignedIn<Text>, request: Request, new: NewEngagement) -> Response {
  database.write(request, caller, (state, tx) => {
    id = tx.new_id()
    state.engagements.insert(id, Engagement(new.name, tx.user_id))
    Created(EngagementView { id, name: new.name, role: :auditor }).respond()
  })
}

fn list(caller: SignedIn<Text>, request: Request, wanted: Wanted) -> Page<EngagementView> {
  database.read(request, state => {
    theirs = state.engagements.all_with_key(it => it.person, caller.id)
    Page(theirs.page(wanted.from, wanted.limit, (id, row) => {
      EngagementView { id, name: row.name, role: try row.people.get(caller.id) }
    }))
  })
}

data Person is Json { id: Text, name: Text, role: Role }
data People is Json { items: List<Person> }

fn list_people(caller: SignedIn<Text>, request: Request, engagement: Str) -> People {
  row = database.read(request, state => {
    auditor = access.auditor(state, caller.id, engagement)
    error.found(state.engagements.get(auditor.engagement))
  })

  members = database.members()
  items = row.people.map((id, role) => {
    member = members.get(id) else panic("accounts are never removed")
    Person { id, name: member.name, role }
  })

  People { items }
}

data NewPerson is Json { name: Text, role: Role }

// Adds a member to the engagement, or changes the role that they have.
fn set_role(caller: SignedIn<Text>, request: Request, engagement: Str, new: NewPerson) -> Response {
  database.write(request, caller, (state, tx) => {
    auditor = access.auditor(state, tx.user_id, engagement)

    // No name is verified here, so `by_name` would never find one that's an email address.
    member = tx.members.any_by_name(new.name)
      else fail error.bad_request("No member has that name.", code: "unknown_member")

    _ = state.engagements.update(auditor.engagement, row => { row.people[member.id] = new.role })
    end_lost_rights(state, edit tx, engagement, member.id)
    http.json_of(200, Person { id: member.id, name: member.name, role: new.role })
  })
}

fn remove_person(
  caller: SignedIn<Text>,
  request: Request,
  engagement: Str,
  member: Str,
) -> Response {
  database.write(request, caller, (state, tx) => {
    access.permit_removal(state, tx.user_id, engagement, member)
    _ = state.engagements.update(engagement, row => {
      _ = error.found(row.people.swap_remove(member))
    })

    end_lost_rights(state, edit tx, engagement, member)
    http.empty(204)
  })
}

// Call this after a member's role has changed. Unless they're an auditor now, the worker keys
// that they made stop working, and they can't fetch an auditor's reply by repeating its request.
fn end_lost_rights(state: State, edit tx: Tx, engagement: Str, member: Str) {
  if state.is_auditor(member, engagement) { return }
  tx.withhold_stored_responses(member)
  for key in api_keys.list(tx.members, :team(engagement)) {
    if key.creator is some(creator) and creator == member {
      api_keys.revoke(edit tx, :team(engagement), key.id)
    }
  }
}
