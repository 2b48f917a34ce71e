// Helpers for the scripts that run the built server.
import exec
import io
import json { Json }
import settings
import web

data Joined is Json { token: Text }
data Created is Json { id: Text }
data Issued is Json { key: Text }

pub data Batch {
  id: Text,
  build: Text = "v1",
  strategy: Text,
  executions: Int = 1_000_000_000,
  cpu_ms: Int = 1_000_000_000,
  hits: Map<Text, Int> = Map(),
  inputs: Map<Text, List<Text>> = Map(),
}

pub Batch is Json

// A script may remove this, so it isn't where a real server keeps its data.
pub const data_folder: Path = "tmp/script-data"

// Starts the server, and waits until it says that it's ready.
pub fn start() -> exec.Child {
  io.make_folders(data_folder)
  program = settings.program("PROGRAM") else panic("PROGRAM isn't set")
  options = exec.Start {
    output: :pipe,
    error: :inherit,
    settings: [exec.EnvVar { name: "DATA", value: "tmp/script-data" }],
    overrides: exec.any_environment(),
  }

  :started(server) = exec.start(program, options) else panic("the server didn't start")
  if Exec.stream(server, :output)?.next() is none { panic("the server didn't start") }
  server
}

// A campaign of build "v1", with its auditor and a worker.
pub data Run { auditor: web.Client, worker: web.Client, engagement: Text, campaign: Text }

pub fn start_run() -> Run {
  url = settings.url("URL") else panic("URL isn't set")
  var auditor = web.Client { site: web.site(url) }, worker = web.Client { site: web.site(url) }
  token = auditor.post_json<Joined>("/join", `{"name":"ann","password":"a long password"}`).token
  auditor.auth = web.bearer_from_secret(copy token, url)
  engagement = auditor.post_json<Created>("/engagements", `{"name":"Vault audit"}`).id
  key = auditor.post_json<Issued>("/engagements/{engagement}/keys", `{"label":"fleet"}`).key
  worker.auth = web.bearer_from_secret(copy key, url)
  campaign = auditor.post_json<Created>(
    "/engagements/{engagement}/campaigns",
    `{"name":"Vault","build":"v1"}`,
  ).id

  Run { auditor, worker, engagement, campaign }
}
