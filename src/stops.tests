// Changing an outing.
import calls { Edit }
import tasks
import server/scenarios { checkpoint, kill, move_clock, start, wait }
import ../share/slots { at, date, tomorrow }
import ./bookings
import ./main { play }
import ./notices
import ./outings
import ./schedule
import ./steps {
  add_place, book, book_outing, close_place, itinerary, line_for, link_places, new_stop, plan,
  skip_to,
}
import ./valley { open_valley, usual_stops }

with scenarios

fn set_times(edit wanted: Itinerary, from: Str, ends: [Str]) {
  wanted.from = at(from)
  for i, until in ends { wanted.stops[i].until = at(until) }
}

test "an outing moves over its own old stops, and a dropped one gives its ground back" {
  play(() => {
    valley = open_valley()
    id = valley.book_usual(tomorrow)
    valley.change(id, (edit it) => set_times(edit it, "09:00", [
      "09:30", "12:30", "13:30", "14:00",
    ]))
    expect valley.stops(id)
      == ["Trail 09:00–09:30", "Pillar 09:30–12:30", "Cave 12:30–13:30", "Trail 13:30–14:00"]

    valley.change(id, (edit it) => {
      _ = it.stops.remove(2)
      it.stops[2].until = at("13:00")
    })

    expect valley.stops(id) == ["Trail 09:00–09:30", "Pillar 09:30–12:30", "Trail 12:30–13:00"]
    expect valley.bo.send(Server.schedule.outing(id)).dropped.map(line_for)
      == ["Cave 12:30–13:30 canceled"]
    expect book(valley.bo, valley.cave, "12:30-13:30", day: tomorrow) succeeds
  })
}

test "only its instructor changes an outing, and not from an old screen" {
  play(() => {
    valley = open_valley()
    id = valley.book_usual(tomorrow)
    seen = valley.outing(id).itinerary
    larger = Server.outings.update(id, Edit.of(seen, Itinerary { ..seen, size: 9 }))
    for other in [copy valley.bo, copy valley.guide] {
      expect other.send(larger) fails e and e.kind is :forbidden
    }

    valley.change(id, (edit it) => { it.stops[2].until = at("13:15") })
    expect valley.ann.send(larger) fails e and e.code == "changed_elsewhere"
  })
}

test "before it begins, one save can change everything, but is refused whole" {
  play(() => {
    valley = open_valley()
    id = valley.book_usual()
    _ = book(valley.bo, valley.trail, "14:30-15:00", day: tomorrow)
    for (until, is_free) in [("14:31", false), ("14:30", true)] {
      expect valley.stops(id) == usual_stops
      is_saved = {
        valley.change(id, (edit it) => {
          (it.day, it.group, it.size) = (date(tomorrow), "Teens", 6)
          it.stops[1].place_id = valley.gully
          it.stops.push(new_stop(valley.pillar, until))
        })

        true
      } catch _ {
        false
      }

      expect is_saved == is_free
    }

    stops = valley.outing(id).stops
    expect stops.map(it => it.place_name) == ["Trail", "Gully", "Cave", "Trail", "Pillar"]
    expect stops.all(
      it => (it.plan.slot.day, it.plan.group, it.plan.size) == (date(tomorrow), "Teens", 6)
    )
  })
}

test "a save can't take another booking as a stop, or list one twice" {
  play(() => {
    valley = open_valley()
    (id, other) = (valley.book_usual(), valley.book_usual(tomorrow))
    for taken in [
      book(valley.ann, valley.cave, "15:00-16:00"),
      copy valley.outing(other).stops[3].id,
    ] {
      expect valley.change(id, (edit it) => { it.stops[3].id = taken }) fails e
        and e.message.contains("isn't one of this outing's stops")
    }

    expect valley.change(id, (edit it) => { it.stops[3].id = it.stops[0].id }) fails e
      and e.message == "Each stop can only be listed once."
  })
}

test "once it has begun, finished stops are fixed, and the present one keeps its place and start" {
  play(() => {
    valley = open_valley()
    id = valley.book_usual()
    skip_to("11:50")
    expect valley.change(id, (edit it) => { it.stops[0].until = at("09:10") }) fails e
      and e.message.contains("already over")
    expect valley.change(id, (edit it) => { it.stops[0].place_id = valley.cave }) fails e
      and e.message.contains("already over")
    expect valley.change(id, (edit it) => { it.stops[1].place_id = valley.gully }) fails e
      and e.message.contains("has begun")
    expect valley.change(id, (edit it) => { it.stops[1].until = at("11:49") }) fails e
      and e.message.contains("already passed")
    for i in [0, 1] {
      expect valley.change(id, (edit it) => { _ = it.stops.remove(i) }) fails e
        and e.message.contains("can't be dropped")
    }

    expect valley.stops(id) == usual_stops
    valley.change(id, (edit it) => { it.stops[1].until = at("11:51") })
    skip_to("13:30")
    expect valley.change(id, (edit it) => { it.stops[3].until = at("14:00") }) fails e
      and e.message == "That outing is already over."
  })
}

test "its day, start, name and size are fixed from its first minute" {
  play(() => {
    valley = open_valley()
    id = valley.book_usual()
    skip_to("08:30")
    for detail in 0..4 {
      expect valley.change(id, (edit it) => match detail {
        0 => it.day = date(tomorrow)
        1 => it.group = "Teens"
        2 => it.size = 5
        else => {
          it.from = at("08:20")
          it.stops.insert(0, new_stop(valley.cave, "08:30"))
        }
      }) fails e
        and e.message == "That outing has begun, so its day, start, name and size can't be changed."
    }
  })
}

test "a stop on a closed place can be left, shortened, moved or dropped, and nothing else" {
  play(() => {
    valley = open_valley()
    id = valley.book_usual(tomorrow)
    close_place(valley.guide, valley.trail, "Avalanche")
    for detail in 0..5 {
      expect valley.change(id, (edit it) => match detail {
        0 => it.stops[3].until = at("13:31")
        1 => it.stops[2].until = at("13:10")
        2 => it.stops[2].place_id = valley.trail
        3 => it.stops[3].id = "another"
        else => it.size = 5
      }) fails e and e.message.contains("Trail is closed: Avalanche")
    }

    valley.change(id, (edit it) => { it.stops[1].until = at("12:15") })
    valley.change(id, (edit it) => { it.stops[3].until = at("13:20") })
    valley.change(id, (edit it) => { it.stops[0].place_id = valley.cave })
    valley.change(id, (edit it) => { _ = it.stops.remove(3) })
    expect valley.stops(id) == ["Cave 08:30–09:00", "Pillar 09:00–12:15", "Cave 12:15–13:00"]
  })
}

// ## Running late

test "running late extends the present stop and moves the later ones, or changes nothing" {
  play(() => {
    valley = open_valley()
    id = valley.book_usual()
    _ = book(valley.bo, valley.gully, "14:00-16:00", group: "Teens")
    skip_to("11:50")
    valley.run_late(id, 1, 30)
    late: List<Text> = [
      "Trail 08:30–09:00", "Pillar 09:00–12:30", "Cave 12:30–13:30", "Trail 13:30–14:00",
    ]
    expect valley.stops(id) == late
    expect valley.run_late(id, 1, 1) fails e
      and e.message.contains("Teens (Bo) on Gully, Mon Mar 1, 14:00–16:00")
    expect valley.stops(id) == late

    valley.change(id, (edit it) => { it.stops[1].until = at("13:00") })
    changed: List<Text> = [
      "Trail 08:30–09:00", "Pillar 09:00–13:00", "Cave 13:00–13:30", "Trail 13:30–14:00",
    ]
    expect valley.stops(id) == changed
    skip_to("13:00")
    expect valley.run_late(id, 1, 10) fails e and e.message == "That stop is already over."
    expect valley.stops(id) == changed
  })
}

test "only its instructor runs late, on its present stop, and by 1 to 180 minutes" {
  play(() => {
    valley = open_valley()
    (id, other) = (valley.book_usual(), book(valley.ann, valley.gully, "09:00-12:00"))
    expect valley.run_late(id, 0, 10) fails e and e.message == "That isn't the present stop."
    skip_to("10:00")
    expect valley.run_late(id, 2, 10) fails e and e.message == "That isn't the present stop."
    expect valley.ann.send(Server.outings.run_late(id, other, 10)) fails e and e.kind is :not_found
    pillar = copy valley.outing(id).stops[1].id
    for user in [copy valley.bo, copy valley.guide] {
      expect user.send(Server.outings.run_late(id, pillar, 10)) fails e and e.kind is :forbidden
    }

    for (minutes, status) in [(0, 400), (181, 400), (1, 200), (180, 200)] {
      body = "\{\"id\": \"{id}\", \"stop_id\": \"{pillar}\", \"minutes\": {minutes}}"
      caller = valley.ann.with_header("idempotency-key", "{minutes}-minutes")
      expect caller.post("/_calls/outings/run_late", body).status() == status
    }

    expect valley.stops(id)[3] == "Trail 16:01–16:31"
  })
}

test "running late can't take an outing past midnight" {
  play(() => {
    valley = open_valley()
    wanted = itinerary("2027-03-01", "03:00", [
      new_stop(valley.cave, "22:00"),
      new_stop(valley.trail, "23:00"),
    ])
    id = book_outing(valley.ann, wanted)
    expect valley.run_late(id, 0, 60) fails e and e.message.contains("past midnight")
    valley.run_late(id, 0, 59)
    expect valley.stops(id) == ["Cave 03:00–22:59", "Trail 22:59–23:59"]
  })
}

test "running late can't move a later stop on a closed place" {
  play(() => {
    valley = open_valley()
    id = valley.book_usual()
    skip_to("08:00")
    close_place(valley.guide, valley.trail, "Avalanche")
    skip_to("11:00")
    expect valley.run_late(id, 1, 15) fails e and e.message.contains("Trail is closed: Avalanche")
    valley.change(id, (edit it) => { it.stops[1].until = at("12:15") })
    expect valley.stops(id)
      == ["Trail 08:30–09:00", "Pillar 09:00–12:15", "Cave 12:15–13:00", "Trail 13:00–13:30"]
  })
}

test "a stop on a closed place is extended only if that stop had begun when it was closed" {
  (closed_at, had_begun) = each(("08:59", false), ("10:00", true))
  play(() => {
    valley = open_valley()
    id = valley.book_usual()
    skip_to(closed_at)
    close_place(valley.guide, valley.pillar, "Cracked")
    skip_to("11:00")
    if had_begun {
      valley.run_late(id, 1, 15)
      expect valley.stops(id)[1..]
        == ["Pillar 09:00–12:15", "Cave 12:15–13:15", "Trail 13:15–13:45"]
    } else {
      expect valley.run_late(id, 1, 15) fails e and e.message.contains("Pillar is closed")
    }
  })
}

test "if running late races a booking above the way out, exactly one is saved" {
  play(() => {
    valley = open_valley()
    id = valley.book_usual()
    skip_to("11:00")
    racers = [
      valley.ann.new_call(Server.outings.run_late(id, valley.outing(id).stops[1].id, 30)),
      valley.bo.new_call(Server.bookings.add(plan(valley.gully, "13:30-15:00"))),
    ]
    simulate(only: [], () => {
      statuses = tasks.map_index(2, i => racers[i].send().status())
      expect statuses.sorted() == [200, 400]
      expect (valley.stops(id) == usual_stops) == (statuses[0] == 400)
    })
  })
}

test "running late is saved whole, and once, even if the server crashes" {
  play(() => {
    valley = open_valley()
    id = valley.book_usual()
    skip_to("11:00")
    same_call = valley.ann.with_header("idempotency-key", "running-late")
    late = Server.outings.run_late(id, valley.outing(id).stops[1].id, 30)
    _ = simulate(() => same_call.post_call(late))
    same_call.send(late)
    expect valley.stops(id)[1..] == ["Pillar 09:00–12:30", "Cave 12:30–13:30", "Trail 13:30–14:00"]
  })
}

// ## Moving on

const moved_on: List<Text> = [
  "Trail 08:30–09:00", "Pillar 09:00–11:20", "Cave 11:20–13:00", "Trail 13:00–13:30",
]

test "moving on starts the next stop at the present minute, and frees the ground that was left" {
  play(() => {
    valley = open_valley()
    id = valley.book_usual()
    skip_to("11:20")
    move_clock(40s)
    expect book(valley.bo, valley.trail, "11:20-12:30") fails e
      and e.message.contains("Intro (Ann) on Pillar")
    valley.move_on(id, 1)
    expect valley.stops(id) == moved_on and valley.outing(id).present_stop()?.place_name == "Cave"
    expect book(valley.bo, valley.trail, "11:19-12:30") fails e
      and e.message.contains("Intro (Ann) on Pillar")
    expect book(valley.bo, valley.trail, "11:20-12:30") succeeds
  })
}

test "a group that has moved on can move on again, and run late" {
  play(() => {
    valley = open_valley()
    id = valley.book_usual()
    skip_to("08:45")
    valley.move_on(id, 0)
    expect valley.stops(id) == ["Trail 08:30–08:45", "Pillar 08:45–12:00"] + usual_stops[2..]
    skip_to("11:00")
    valley.move_on(id, 1)
    expect valley.stops(id)[1..] == ["Pillar 08:45–11:00", "Cave 11:00–13:00", "Trail 13:00–13:30"]
    skip_to("12:50")
    valley.run_late(id, 2, 15)
    expect valley.stops(id)
      == ["Trail 08:30–08:45", "Pillar 08:45–11:00", "Cave 11:00–13:15", "Trail 13:15–13:45"]
  })
}

test "a stop that's left in its first minute lasts that out, and a second press changes nothing" {
  play(() => {
    valley = open_valley()
    id = valley.book_usual()
    skip_to("12:00")
    move_clock(20s)
    for _ in 0..2 {
      valley.move_on(id, 2)
      expect valley.stops(id) == usual_stops[..2] + ["Cave 12:00–12:01", "Trail 12:01–13:30"]
    }

    expect valley.move_on(id, 3) fails e and e.message == "That isn't the present stop."
  })
}

test "a second request to leave a stop doesn't skip the next" {
  again_at = each("11:20", "11:25")
  play(() => {
    valley = open_valley()
    id = valley.book_usual()
    skip_to("11:20")
    valley.move_on(id, 1)
    if again_at != "11:20" { skip_to(again_at) }
    expect valley.move_on(id, 1) fails e and e.message == "That stop is already over."
    expect valley.stops(id) == moved_on
  })
}

test "only its instructor moves on, from its present stop, and not from the last" {
  play(() => {
    valley = open_valley()
    (id, other) = (valley.book_usual(), book(valley.ann, valley.gully, "09:00-12:00"))
    skip_to("08:00")
    expect valley.move_on(id, 0) fails e and e.message == "That isn't the present stop."
    skip_to("11:20")
    expect valley.move_on(id, 2) fails e and e.message == "That isn't the present stop."
    expect valley.ann.send(Server.outings.move_on(id, other, valley.cave)) fails e
      and e.kind is :not_found
    pillar = copy valley.outing(id).stops[1].id
    for user in [copy valley.bo, copy valley.guide] {
      expect user.send(Server.outings.move_on(id, pillar, valley.cave)) fails e
        and e.kind is :forbidden
    }

    skip_to("13:10")
    expect valley.move_on(id, 3) fails e and e.message.starts_with("That's the last stop.")
    expect valley.stops(id) == usual_stops
  })
}

test "moving on doesn't revive a stop that was canceled by ending the outing" {
  play(() => {
    valley = open_valley()
    id = valley.book_usual()
    skip_to("12:00")
    valley.end(valley.guide, id, "Too warm")
    expect valley.move_on(id, 2) fails e and e.message.starts_with("That's the last stop.")
    expect valley.stops(id)[2..] == ["Cave 12:00–12:01", "Trail 13:00–13:30 canceled"]
  })
}

test "moving on outlasts a restart, tells nobody, and leaves the outing free to change" {
  play(() => {
    valley = open_valley()
    id = valley.book_usual()
    skip_to("11:20")
    since = checkpoint()
    valley.move_on(id, 1)
    kill()
    start([])
    wait(1m)
    expect valley.stops(id) == moved_on and valley.outing(id).phase is :under_way
    expect valley.outing(id).stops.all(it => it.ended_by is none and it.end_reason is none)
    expect since.outgoing_calls("MAIL").is_empty()
    for user in [copy valley.ann, copy valley.bo, copy valley.guide] {
      expect user.send(Server.notices.mine()).is_empty()
    }

    skip_to("11:30")
    valley.change(id, (edit it) => { it.stops[2].until = at("12:45") })
    expect valley.stops(id) == moved_on[..2] + ["Cave 11:20–12:45", "Trail 12:45–13:30"]
  })
}

test "a group can't move on to a place that another is on, above or below" {
  (from_stop, now, hours, free_at) = each(
    (0, "08:44", "08:00-08:45", "08:45"),
    (1, "11:20", "11:40-11:50", "11:50"),
    (2, "12:20", "12:00-12:30", "12:30"),
  )
  play(() => {
    valley = open_valley()
    ledge = add_place(valley.guide, "Ledge")
    link_places(valley.guide, valley.pillar, ledge)
    id = valley.book_usual()
    _ = book(
      valley.bo,
      [ledge, copy valley.cave, copy valley.gully][from_stop],
      hours,
      group: "Teens",
    )
    skip_to(now)
    expect valley.move_on(id, from_stop) fails e and e.message.contains("in the way: Teens (Bo)")
    expect valley.stops(id) == usual_stops
    skip_to(free_at)
    valley.move_on(id, from_stop)
    expect valley.outing(id).stops[from_stop + 1].plan.slot.from == at(free_at)
  })
}

test "a group can move off a closed place, but not on to one" {
  play(() => {
    valley = open_valley()
    id = valley.book_usual()
    close_place(valley.guide, valley.pillar, "Cracked")
    skip_to("08:45")
    expect valley.move_on(id, 0) fails e
      and e.message == "The stop on Mon Mar 1, 08:45–12:00 can't be had. Pillar is closed: Cracked"
    expect valley.stops(id) == usual_stops

    // A later stop on a closed place stays as it was, so it's no obstacle.
    close_place(valley.guide, valley.trail, "Avalanche")
    skip_to("11:20")
    valley.move_on(id, 1)
    expect valley.stops(id) == moved_on
  })
}

test "if two screens move on while someone books the next place, just one is saved" {
  play(() => {
    valley = open_valley()
    id = valley.book_usual()
    skip_to("11:20")
    moving = Server.outings.move_on(id, valley.outing(id).stops[1].id, valley.cave)
    racers = [
      valley.ann.new_call(moving),
      valley.ann.new_call(moving),
      valley.bo.new_call(Server.bookings.add(plan(valley.cave, "11:30-12:00"))),
    ]
    simulate(only: [], () => {
      statuses = tasks.map_index(3, i => racers[i].send().status())
      expect statuses.sorted() == [200, 400, 400]
      expect valley.stops(id) == if statuses[2] == 200 { usual_stops } else { moved_on }
    })
  })
}

test "moving on is saved whole or not at all in a crash, and once if it's sent again" {
  play(() => {
    valley = open_valley()
    id = valley.book_usual()
    skip_to("11:20")
    same_call = valley.ann.with_header("idempotency-key", "moving-on")
    moving = Server.outings.move_on(id, valley.outing(id).stops[1].id, valley.cave)

    // If the clock jumps, the server rightly takes another minute for the present one.
    _ = simulate(except: [:clock_jump], () => same_call.post_call(moving))
    kill()
    start([])
    was_saved = valley.stops(id) == moved_on
    expect was_saved or valley.stops(id) == usual_stops
    skip_to("11:40")
    same_call.send(moving)
    left_at = if was_saved { "11:20" } else { "11:40" }
    expect valley.stops(id)[1..3] == ["Pillar 09:00–{left_at}", "Cave {left_at}–13:00"]
  })
}
