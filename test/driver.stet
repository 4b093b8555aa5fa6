// What the scripts share: starting the built server, and calling it.
import exec
import json { Json }
import settings
import web

data Joined is Json { token: Text }
data Created is Json { id: Text }

pub data Session {
  url: Url,
  api: web.Client,
  tokens: Map<Text, Text> = Map(),
  slowest: Duration = 0s,
}

pub fn Session.new() -> Session {
  url = settings.url("URL") else panic("URL isn't set")
  Session { url, api: web.Client { site: web.site(url) } }
}

fn Session.send_timed(edit self, path: Url, request: web.Request) -> web.SendResult {
  began = Clock.monotonic()
  sent = @api.send(path, request)
  @slowest = max(@slowest, Clock.monotonic() - began)
  sent
}

fn json_request(method: Str, body: Str) -> web.Request {
  web.Request { method, body: :bytes("application/json", body) }
}

// Any reply but a 2xx is a failure.
pub fn Session.call(edit self, method: Str, path: Url, body: Str = "") -> Text {
  request = json_request(method, body)
  @send_timed(path, request).require_success(request).text()
}

// Returns false for a 409, and true for a 200.
pub fn Session.try_put(edit self, path: Url, body: Str) -> Bool {
  status = @send_timed(path, json_request("PUT", body)).status()
  if status != 200 and status != 409 { panic("a command failed") }
  status == 200
}

pub fn Session.sign_up(edit self, name: Str) {
  body = json.object().put("name", name).put("password", "a long password").finish()
  token = json.decode<Joined>(@call("POST", "/join", body)).token
  @tokens[name] = token
}

pub fn Session.act_as(edit self, name: Str) {
  @api.auth = web.bearer_from_secret(@tokens[name], @url)
}

pub fn Session.create_exercise(edit self) -> Text {
  day = `{"name":"Largest","sunrise":"00:00","sunset":"23:59","reserve_minutes":0}`
  json.decode<Created>(@call("POST", "/exercises", day)).id
}

pub fn helicopter(index: Int, base: Str, speed: Int) -> json.Writer {
  json.object()
    .put("name", "n{index}")
    .put("kind", "helicopter")
    .put("base", base)
    .put("speed_kmh", speed)
    .put("duty_starts", "00:00")
    .put("duty_ends", "23:59")
}

pub fn north(name: Str, degrees: F64) -> json.Writer {
  json.object().put("name", name).put("lat", 39.0 + degrees).put("lon", -8.0)
}

// Starts the server, and waits until it says that it's ready.
pub fn start() -> exec.Child {
  program = settings.program("PROGRAM") else panic("PROGRAM isn't set")
  options = exec.Start { output: :pipe, error: :inherit, overrides: exec.any_environment() }
  :started(server) = exec.start(program, options) else panic("the server didn't start")
  if Exec.stream(server, :output)?.next() is none { panic("the server didn't start") }
  server
}
