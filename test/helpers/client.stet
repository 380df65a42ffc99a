// What the scripts need to start the built server and call it. They're given the program's path in
// PROGRAM, and the address that it will listen on in URL.
import exec
import json { Json }
import settings
import web

data Login is Json { name: Text, password: Text }
data Joined is Json { token: Text }

// Starts the server, and waits until it says that it's ready.
pub fn start(variables: List<exec.EnvVar> = []) -> exec.Child {
  program = settings.program("PROGRAM") else panic("PROGRAM isn't set")
  options = exec.Start {
    output: :pipe,
    error: :inherit,
    settings: variables,
    overrides: exec.any_environment(),
  }

  :started(server) = exec.start(program, options) else panic("the server didn't start")
  if Exec.stream(server, :output)?.next() is none { panic("the server didn't start") }
  server
}

pub fn sign_up(name: Str) -> web.Client { enter("/join", name) }

pub fn log_in(name: Str) -> web.Client { enter("/login", name) }

fn enter(path: Url, name: Str) -> web.Client {
  url = settings.url("URL") else panic("URL isn't set")
  var client = web.Client { site: web.site(url), timeout: 5m }
  login = Login { name, password: "a long password" }
  token = client.post_json<Joined>(path, json.encode(login)).token
  client.auth = web.bearer_from_secret(copy token, url)
  client
}

// Returns the response, even if it's a refusal.
pub fn post(client: web.Client, path: Url, body: Str) -> web.Response {
  result = client.send(path, web.Request { method: "POST", body: :bytes("application/json", body) })
  :response(response) = result else panic("the server didn't answer")
  response
}
