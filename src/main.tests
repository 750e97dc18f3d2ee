// Scenes about the server as a whole.
import server/scenarios { anonymous, reload_config }
import ./park { operator, person, staff_file, with_server }

with scenarios

test "only those in the staff file can sign in" {
  with_server(() => {
    expect anonymous().get("/healthz").status() == 200
    expect anonymous().get("/rides").status() == 401
    expect person("nobody").get("/rides").status() == 401
    expect operator().get("/rides").status() == 200
  })
}

test "a change to the staff file takes effect without a restart" {
  with_server(() => {
    reload_config([("staff.txt", staff_file.replace("olive", "oscar"))])
    expect operator().get("/rides").status() == 401
    expect person("oscar").get("/rides").status() == 200
  })
}
