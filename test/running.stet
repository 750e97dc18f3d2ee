// What the scripts share. Each starts in an empty folder, with the built program's path in PROGRAM
// and its address in URL.
import exec
import io
import json { Json }
import settings
import web

// Lou has the longest name that the file allows.
const staff_file = """
  olive 1 token-that-belongs-to-olive
  mia 2 token-that-belongs-to-mia
  {"lou".repeat(85)} 2 token-that-belongs-to-lou
  sue 3 token-that-belongs-to-sue

  """

pub data Saved is Json { id: Text }

// Starts the server, and waits until it says that it's ready.
pub fn start(take options: exec.Start = exec.Start {}) -> exec.Child {
  io.save("staff.txt", staff_file)
  program = settings.program("PROGRAM") else panic("PROGRAM isn't set")
  options.output = :pipe
  options.overrides = exec.any_environment()
  :started(server) = exec.start(program, options) else panic("the server didn't start")
  if Exec.stream(server, :output)?.next() is none { panic("the server didn't start") }
  server
}

// That's little enough for a script to fill, and it sets little of the disk aside.
pub fn start_in_64_mb() -> exec.Child {
  start(exec.Start { settings: [exec.EnvVar { name: "STET_MEMORY", value: "64M" }] })
}

// The more memory the store has, the more of the disk it holds in reserve. With a limit on the size
// of a file, it can't set that aside, and so takes the disk for nearly full.
pub fn start_nearly_full() -> exec.Child {
  server = start(exec.Start {
    settings: [exec.EnvVar { name: "STET_MEMORY", value: "2G" }],
    limits: [exec.ResourceLimit { resource: :file_size, soft: 8 << 20, hard: 8 << 20 }],
  })

  if not is_refused_for_room("sue", "/rides", `{"id":"one-more","name":"One More"}`) {
    panic("the store isn't full, so this would test nothing")
  }

  server
}

pub fn client(name: Str) -> web.Client {
  url = settings.url("URL") else panic("URL isn't set")
  web.Client {
    site: web.site(url),
    auth: web.bearer_from_secret("token-that-belongs-to-{name}", url),
  }
}

pub fn post(by: web.Client, path: Url, take body: json.Writer) {
  _ = by.post_json<Saved>(path, body.finish())
}

pub fn is_refused_for_room(name: Str, path: Url, body: Str) -> Bool {
  client(name).send(path, web.Request { method: "POST", body: :json(body) }).status() == 507
}
