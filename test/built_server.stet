// Steps that the scripts share.
import exec
import json
import settings
import web

const password = "a long password"

// Starts the server, and waits until it says that it's ready.
pub fn start() -> exec.Child {
  program = settings.program("PROGRAM") else panic("PROGRAM isn't set")
  options = exec.Start {
    output: :pipe,
    error: :discard,
    settings: [
      exec.EnvVar { name: "ADMIN_NAME", value: "admin" },
      exec.EnvVar { name: "ADMIN_PASSWORD", value: password },
    ],
    overrides: exec.any_environment(),
  }

  :started(server) = exec.start(program, options) else panic("the server didn't start")
  if Exec.stream(server, :output)?.next() is none { panic("the server didn't start") }
  server
}

pub fn send(api: web.Client, method: Str, path: Url, body: Str) -> json.Doc {
  reply =
    api.request(path, web.Request { method, body: :bytes("application/json", copy body.bytes) })
  json.parse(if reply.body.is_empty() { "null".bytes } else { reply.body })
}

pub fn signed_in(guest: web.Client, url: Url, path: Url, name: Str) -> web.Client {
  login = json.object().put("name", name).put("password", password).finish()
  token = send(guest, "POST", path, login).at("token").text()
  web.Client { ..guest, auth: web.bearer_from_secret(copy token, url) }
}

pub fn confirm(holds: Bool, what: Str) {
  if not holds { panic("expected that {what}") }
}
