import server/scenarios { reload_config }
import ./park {
  add_ride, lock_out, mechanic, operator, other_mechanic, staff_file, supervisor, with_server,
}

with scenarios

test "only a mechanic places a lockout, and only on a ride that exists" {
  with_server(() => {
    add_ride("comet")
    body = `{"reason":"brakes"}`
    expect operator().post("/rides/comet/lockouts", body).status() == 403
    expect supervisor().post("/rides/comet/lockouts", body).status() == 403
    expect mechanic().post("/rides/comit/lockouts", body).status() == 404
    expect mechanic().post("/rides/comet/lockouts", body).text_at("mechanic") == "mia"
  })
}

test "only the mechanic who placed a lockout removes it, and its record stays" {
  with_server(() => {
    add_ride("comet")
    lockout = lock_out(mechanic(), "comet")
    for other in [other_mechanic(), supervisor(), operator()] {
      refusal = other.delete(lockout)
      expect refusal.status() == 403 and refusal.text_at("error") == "not_your_lockout"
    }

    expect operator().get("/rides/comet/lockouts").json_at("items.0.removed_at") == "null"
    expect mechanic().delete(lockout).status() == 204
    expect mechanic().delete(lockout).text_at("error") == "already_removed"
    expect operator().get("/rides/comet/lockouts").is_time_near("items.0.removed_at", 0s)
  })
}

test "a mechanic who is promoted can still remove their own lockout" {
  with_server(() => {
    add_ride("comet")
    lockout = lock_out(mechanic(), "comet")
    reload_config([("staff.txt", staff_file.replace("mia 2", "mia 3"))])
    expect mechanic().post("/rides/comet/lockouts", `{"reason":"brakes"}`).status() == 403
    expect mechanic().delete(lockout).status() == 204
  })
}
