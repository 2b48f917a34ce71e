// Adding people to an engagement, what their roles allow, and removing them.
import tasks
import server/scenarios { anonymous, as_user, kill, start }
import ./engagement { Role }
import ./scenes { Audit, post_join, post_login, sign_up, start_audit, with_run, with_server }

with scenarios

test "whoever creates an engagement is its auditor" {
  with_server(() => {
    ann = sign_up("ann")
    expect ann.post("/engagements", `{"name":"Vault audit"}`).text_at("role") == "auditor"
    expect ann.post("/engagements", `{"name":""}`).status() == 400
    expect anonymous().post("/engagements", `{"name":"Vault audit"}`).status() == 401
  })
}

test "an auditor adds a client, who can leave but can't manage people" {
  with_server(() => {
    audit = start_audit("ann")
    (cy, cy_path) = audit.add_person("cy", "client")
    expect cy.get("/engagements").text_at("items.0.role") == "client"
    expect audit.auditor.get("{audit.path}/people").text_at("items.1.name") == "cy"
    expect audit.set_role("nobody", "client").text_at("error") == "unknown_member"
    expect cy.post("{audit.path}/people", `{"name":"cy","role":"auditor"}`).status() == 403

    expect cy.delete(cy_path).status() == 204
    expect cy.get("/engagements").int_at("items.size") == 0
    expect cy.get("{audit.path}/people").status() == 404
  })
}

test "when two auditors step down at once, one of them stays" {
  with_server(() => {
    audit = start_audit("ann")
    (bo, bo_path) = audit.add_person("bo", "auditor")
    statuses = simulate(only: [], () => tasks.map_index(2, i => {
      if i == 0 { audit.set_role("ann", "client").status() } else { bo.delete(bo_path).status() }
    }))

    expect statuses == [200, 409] or statuses == [409, 204]
  })
}

test "a client reads the campaigns of their own engagement, and no other" {
  with_server(() => {
    (audit, other) = (start_audit("ann"), start_audit("bo"))
    (campaign, hidden) = (audit.add_campaign("v1"), other.add_campaign("v1"))
    (cy, _) = audit.add_person("cy", "client")
    expect cy.get(campaign).text_at("build") == "v1"
    expect cy.get("{audit.path}/campaigns").int_at("items.size") == 1
    expect cy.get(hidden).status() == 404
    expect cy.get(hidden.replace(other.path, audit.path)).status() == 404
  })
}

test "a worker's key ends when its maker stops being an auditor" {
  with_server(() => {
    audit = start_audit("ann")
    (bo, bo_path) = audit.add_person("bo", "auditor")
    _ = audit.add_worker()
    _ = Audit { ..audit, auditor: bo }.add_worker()
    expect audit.set_role("bo", "auditor").status() == 200
    expect audit.auditor.get("{audit.path}/keys").int_at("items.size") == 2

    _ = if each(true, false) {
      audit.set_role("bo", "client")
    } else {
      audit.auditor.delete(bo_path)
    }

    keys = audit.auditor.get("{audit.path}/keys")
    expect keys.int_at("items.size") == 1 and keys.text_at("items.0.label") == "ann-worker"
  })
}

test "a member who is named by an email address can be added, in either role" {
  with_run(run => {
    for name in ["carol@client.example", "eve+audit@firm.co.uk"] { _ = post_join(name) }
    kill()
    start([])
    _ = post_join("bob@firm")

    for name in ["carol@client.example", "eve+audit@firm.co.uk", "bob@firm"] {
      expect run.audit.set_role(name, "client").status() == 200
      client = as_user(name).with_login(post_login(name))
      expect client.get("{run.path}/progress").status() == 200
    }

    carol = as_user("carol").with_login(post_login("carol@client.example"))
    expect carol.get("{run.path}/replay").status() == 403
    promoted = run.audit.set_role("CAROL@client.example", "auditor")
    expect promoted.status() == 200 and promoted.text_at("name") == "carol@client.example"
    expect carol.get("{run.path}/replay").status() == 200

    unknown = run.audit.set_role("nobody@client.example", "client")
    expect unknown.status() == 400 and unknown.text_at("error") == "unknown_member"
  })
}

type NameEnd = plain | host | domain

test "whoever can join can be added by the name that they gave" (
  word: Text,
  end: NameEnd,
  role: Role,
) {
  name = match end {
    :plain => word
    :host => "{word}@firm"
    :domain => "{word}@Client.example"
  }

  with_server(() => {
    audit = start_audit("ann")
    joined = post_join(name, password: "a long password")  // so that only the name can be refused
    if joined.status() is 400 | 409 { return }

    expect audit.set_role(name, role.name).text_at("id") == joined.text_at("id")
    expect as_user("new").with_login(joined).get("/engagements").text_at("items.0.role")
      == role.name
  })
}
