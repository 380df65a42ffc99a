// What the scripts need to start the built server and call it. They're given the program's path in
// PROGRAM, and the address that it will listen on in URL.
import exec
import json { Json }
import settings
import web

data Login is Json { name: Text, password: Text }
data Joined is Json { token: Text }
pub data Made is Json { id: Text }
data Appointment is Json { name: Text, role: Text }
pub data Spot { variants: List<Text>, then: Text }
pub data Upload is Json { title: Text, opening: Text, spots: List<Spot> }
pub data Correction is Json { find: Text, replace: Text }
pub data Leak is Json { excerpt: Text }
pub data Fit { judge: Text }
pub data Report is Json { verdict: Text, copies_checked: Int, fits: List<Fit> }
pub data Holder { judge: Text, has: Int }
pub data Examination is Json { verdict: Text, clues: Int, copies: List<Holder> }

pub const consent = `{"accept_tracing":true}`

// Starts the server, and waits until it says that it's ready.
pub fn start(variables: List<exec.EnvVar> = []) -> exec.Child {
  program = settings.program("PROGRAM") else panic("PROGRAM isn't set")
  options = exec.Start {
    output: :pipe,
    error: :inherit,
    settings: variables,
    overrides: exec.any_environment(),
  }

  :started(server) = exec.start(program, options) else panic("the server didn't start")
  if Exec.stream(server, :output)?.next() is none { panic("the server didn't start") }
  server
}

pub fn sign_up(name: Str) -> web.Client { enter("/join", name) }

pub fn log_in(name: Str) -> web.Client { enter("/login", name) }

fn enter(path: Url, name: Str) -> web.Client {
  url = settings.url("URL") else panic("URL isn't set")
  var client = web.Client { site: web.site(url), timeout: 5m }
  login = Login { name, password: "a long password" }
  token = client.post_json<Joined>(path, json.encode(login)).token
  client.auth = web.bearer_from_secret(copy token, url)
  client
}

pub fn appoint(secretary: web.Client, prize: Str, name: Str, role: Str) -> web.Client {
  member = sign_up(name)
  _ = secretary.post_json<Made>("/prizes/{prize}/seats", json.encode(Appointment { name, role }))
  member
}
