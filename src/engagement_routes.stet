// The routes for engagements.
import json { Json }
import server/http { Created, Reply, Request, Response, SignedIn }
import server/verbs { Verbs }
import ./engagement { Engagement, Role, Title }
import ./state { database }

pub fn add_routes(edit router: http.Router<Text>) { router.write("POST /engagements", create) }

data NewEngagement is Json { name: Title }

// `role` is the caller's.
data EngagementView is Json { id: Text, name: Text, role: Role }

fn create(caller: SignedIn<Text>, request: Request, new: NewEngagement) -> Response {
  database.write(request, caller, (state, tx) => {
    id = tx.new_id()
    state.engagements.insert(id, Engagement(new.name, tx.user_id))
    Created(EngagementView { id, name: new.name, role: :auditor }).respond()
  })
}
