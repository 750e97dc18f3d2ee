// What the scripts share. Each starts in an empty folder, with the built program's path in PROGRAM
// and its address in URL.
import exec
import io
import json { Json }
import settings
import web

const staff_file = """
  olive 1 token-that-belongs-to-olive
  mia 2 token-that-belongs-to-mia
  sue 3 token-that-belongs-to-sue

  """

pub data Saved is Json { id: Text }

// Starts the server, and waits until it says that it's ready.
pub fn start(take options: exec.Start = exec.Start {}) -> exec.Child {
  io.save("staff.txt", staff_file)
  program = settings.program("PROGRAM") else panic("PROGRAM isn't set")
  options.output = :pipe
  options.overrides = exec.any_environment()
  :started(server) = exec.start(program, options) else panic("the server didn't start")
  if Exec.stream(server, :output)?.next() is none { panic("the server didn't start") }
  server
}

pub fn client(name: Str) -> web.Client {
  url = settings.url("URL") else panic("URL isn't set")
  web.Client {
    site: web.site(url),
    auth: web.bearer_from_secret("token-that-belongs-to-{name}", url),
  }
}

pub fn post(by: web.Client, path: Url, take body: json.Writer) {
  _ = by.post_json<Saved>(path, body.finish())
}
