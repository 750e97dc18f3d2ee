import tasks
import server/scenarios { move_clock, wait }
import ./park {
  add_component, add_ride, add_vehicle, correct_move, cycles, expect_causes, fit_lap_bar, inspect,
  is_bad_request, is_conflict, log_trips, march, may_open, mechanic, move, now, operator,
  run_for_an_hour, set_clock, supervisor, time_in, void_as, with_comet, with_server,
  with_three_rides,
}

with scenarios

fn with_two_cars(scene: fn()) {
  with_server(() => {
    add_ride("comet")
    for car in ["car-1", "car-2"] { add_vehicle(car, "comet") }
    add_component("wheel-1")
    scene()
  })
}

fn place_of_wheel() -> Text { operator().get("/components/wheel-1").json_at("vehicle") }

test "a mechanic fits a component, moves it and takes it off" {
  with_two_cars(() => {
    expect place_of_wheel() == "null"
    for car in ["car-1", "car-2"] {
      expect move("wheel-1", car).status() == 201
      expect place_of_wheel() == json.quote(car)
    }

    expect move("wheel-1", none).status() == 201
    expect place_of_wheel() == "null"
    expect operator().get("/components/wheel-1/moves").int_at("items.size") == 3
  })
}

test "a move that makes no sense is refused" {
  with_two_cars(() => {
    expect supervisor().post("/components/wheel-1/moves", `{"vehicle":"car-1"}`).status() == 403
    expect mechanic().post("/components/wheel-1/moves", `{}`).status() == 400
    expect move("wheel-2", "car-1").status() == 404
    expect move("wheel-1", "car-3").status() == 404
    expect is_bad_request(move("wheel-1", "car-1", at: now() + 1h), "in_future")
    expect is_conflict(move("wheel-1", none), "already_there")
  })
}

test "a correction overrides what was recorded for the time since" {
  with_two_cars(() => {
    start = now()
    expect move("wheel-1", "car-1").status() == 201
    wait(2h)
    expect move("wheel-1", none).status() == 201
    expect correct_move("wheel-1", "car-2", at: start + 1h).status() == 201

    moves = operator().get("/components/wheel-1/moves")
    expect place_of_wheel() == `"car-2"` and moves.json_at("items.0.until") == "null"
    expect moves.text_at("items.1.until") == moves.text_at("items.1.at")
    expect moves.text_at("items.2.until") == moves.text_at("items.0.at")
  })
}

test "a correction that's later than every move is refused, and two steps make a move later" {
  with_three_rides(() => {
    (mistaken, really) = (march(2, "09:00:00"), march(2, "14:00:00"))
    set_clock(march(2, "18:00:00"))
    expect move("wheel-1", "car-2", mistaken).status() == 201
    for refusal in [
      correct_move("wheel-1", "car-2", really),
      correct_move("wheel-1", "car-1", mistaken + 1ms),
      correct_move("wheel-1", "car-1", none),
    ] {
      expect is_conflict(refusal, "nothing_to_correct")
    }

    expect operator().get("/components/wheel-1/moves").int_at("items.size") == 2
    expect correct_move("wheel-1", "car-1", mistaken).status() == 201
    expect move("wheel-1", "car-2", really).status() == 201
    expect log_trips("car-1", 100, march(2, "10:00:00"), march(2, "13:00:00")).status() == 201
    expect cycles("wheel-1") == 100
    expect_causes("comet", faults: [("wheel-1", "overdue_by_cycles")])
  })
}

test "a move that's been overridden is nothing to correct, and that's said before trips are" {
  with_three_rides(() => {
    set_clock(march(2, "18:00:00"))
    expect move("wheel-1", "car-2", march(2, "12:00:00")).status() == 201
    expect correct_move("wheel-1", "car-3", march(2, "09:00:00")).status() == 201
    expect log_trips("car-3", 5, march(2, "09:00:00")).status() == 201

    expect is_conflict(correct_move("wheel-1", none, march(2, "10:00:00")), "nothing_to_correct")
    expect is_conflict(correct_move("wheel-1", none, march(2, "09:00:00")), "trips_logged_since")
    expect is_conflict(correct_move("wheel-1", "car-3", none), "already_there")
  })
}

test "a removal that's recorded late doesn't hide a failed wheel that was fitted since" {
  with_two_cars(() => {
    expect move("wheel-1", "car-1").status() == 201
    wait(1h)
    taken_off = now()
    wait(1h)
    expect move("wheel-1", "car-2").status() == 201
    _ = inspect("wheel-1", "failed")

    late = move("wheel-1", none, at: taken_off)
    expect not may_open("comet") and place_of_wheel() == `"car-2"`
    expect is_conflict(late, "moved_since")
  })
}

test "moves with no time can follow each other within a millisecond" {
  with_two_cars(() => {
    for n in 3..=10 { add_vehicle("car-{n}", "comet") }
    replies = tasks.map_index(10, i => move("wheel-1", "car-{i + 1}"))
    expect replies.all(reply => reply.status() == 201)
    expect Set.of(replies.map(reply => reply.text_at("at"))).size < replies.size
  })
}

type Car = Int where 1 <= it <= 2
type HoursAgo = Int where 0 <= it <= 4
data TrueMove { car: Car?, ago: HoursAgo }
type TrueMoves = List<TrueMove> where it.size <= 8

// Of a removal and a fitting at the same time, the fitting has to have come second.
fn TrueMove.order(self) -> (Int, Bool) { (-@ago, @car is not none) }

test "in whatever order moves are recorded, a component is where the latest put it" (
  moves: TrueMoves,
) {
  with_two_cars(() => {
    start = now()
    var accepted = List<TrueMove>()
    for made in moves {
      reply = move("wheel-1", made.car.map(n => "car-{n}"), at: start - 1h * made.ago)
      if accepted.all(other => other.order() < made.order()) { expect reply.status() == 201 }
      if reply.status() == 201 { accepted.push(made) }

      latest = accepted.max_by(each => each.order()) else panic("the first move is accepted")
      expect place_of_wheel() == (latest.car.map(n => json.quote("car-{n}")) else "null")
    }
  })
}

test "a move can't be backdated into trips that have been counted" {
  with_comet(() => {
    opening = now()
    _ = run_for_an_hour("car-1", 10)
    expect is_conflict(move("wheel-1", none, opening), "trips_logged_since")
    expect is_conflict(move("wheel-2", "car-1", opening), "trips_logged_since")
    expect move("wheel-2", none, opening).status() == 201
  })
}

test "a move can't reach back into an entry by even a millisecond" {
  with_three_rides(() => {
    set_clock(march(2, "09:00:00"))
    expect log_trips("car-1", 60, march(1, "09:00:00"), march(1, "17:00:00")).status() == 201

    expect is_conflict(move("wheel-1", none, march(1, "16:59:59.999")), "trips_logged_since")
    expect move("wheel-1", none, march(1, "17:00:00.000")).status() == 201
    expect cycles("wheel-1") == 60
  })
}

test "a move can't reach back into the last day of an entry that covers several" {
  with_three_rides(() => {
    set_clock(march(5, "09:00:00"))
    expect log_trips("car-2", 90, march(1, "09:00:00"), march(4, "17:00:00")).status() == 201

    expect is_conflict(move("wheel-2", none, march(4, "12:00:00")), "trips_logged_since")
    expect operator().get("/components/wheel-2").text_at("vehicle") == "car-2"
  })
}

test "a late move isn't refused for trips on a vehicle that the component had already left" {
  with_comet(() => {
    fit_lap_bar("car-1")
    _ = run_for_an_hour("car-1", 10)
    left_at = time_in(move("wheel-1", none), "at")
    _ = run_for_an_hour("car-1", 20)

    expect is_conflict(correct_move("wheel-1", "car-2", left_at - 1ms), "trips_logged_since")
    expect move("wheel-1", "car-2", left_at + each(0s, 30m)).status() == 201
    expect cycles("wheel-1") == 10
  })
}

test "a late move is refused for trips on a vehicle that the component was only on in between" {
  with_comet(() => {
    opening = now()
    move_clock(1h)
    expect move("wheel-1", "car-2").status() == 201
    entry = run_for_an_hour("car-2", 10)
    expect move("wheel-1", none).status() == 201

    expect is_conflict(correct_move("wheel-1", "car-1", opening), "trips_logged_since")
    expect void_as(supervisor(), entry).status() == 200
    expect correct_move("wheel-1", "car-1", opening).status() == 201
  })
}

const most_ms = 20_000_000_000_000  // That's over 600 years.

type Milliseconds = Int where 1 <= it <= most_ms
data Entry { length: Milliseconds, ended_ago: Milliseconds }
type Entries = List<Entry> where 1 <= it.size <= 3

test "no move reaches back into counted trips, by however little, and however long their entry" (
  entries: Entries,
  reach: Milliseconds,
) {
  with_two_cars(() => {
    start = now()
    add_component("spare")
    expect move("wheel-1", "car-1", start - 1ms * (3 * most_ms)).status() == 201

    ends = entries.map(entry => start - 1ms * entry.ended_ago)
    for i, to in ends {
      expect log_trips("car-1", 10, to - 1ms * entries[i].length, to).status() == 201
    }

    // The wheel would keep trips that it never made, and the spare would miss some that it did.
    for to in ends {
      for at in [to - 1ms, to - 1ms * reach] {
        expect is_conflict(move("wheel-1", none, at), "trips_logged_since")
        expect is_conflict(move("spare", "car-1", at), "trips_logged_since")
      }
    }

    last_end = ends.max() else panic("there's at least one entry")
    expect move("wheel-1", none, last_end).status() == 201
    expect move("spare", "car-1", last_end).status() == 201
    expect cycles("wheel-1") == 10 * entries.size and cycles("spare") == 0
  })
}
