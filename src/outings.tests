import tasks
import server/scenarios { kill, start }
import ../share/slots { date, tomorrow }
import ./bookings
import ./links
import ./main { play }
import ./schedule
import ./steps {
  book, book_outing, call_off, change, close_place, end_early, itinerary, line_for, link_places,
  new_stop, plan, skip_to,
}
import ./valley { open_valley, usual_stops }

with scenarios

// ## Booking

test "each stop reserves its ground, and only for its own time" {
  play(() => {
    valley = open_valley()
    expect valley.stops(valley.book_usual(tomorrow)) == usual_stops
    expect book(valley.bo, valley.gully, "08:00-10:00", day: tomorrow) fails e
      and e.message
        == "Another booking is in the way: Intro (Ann) on Trail, Tue Mar 2, 08:30–09:00."
    expect book(valley.bo, valley.gully, "09:00-13:00", day: tomorrow) succeeds
  })
}

test "an outing has one to eight stops" {
  play(() => {
    valley = open_valley()
    for (count, status) in [(0, 400), (9, 400), (8, 200), (1, 200)] {
      stops = List.filled_by(count, i => {
        `{"id": "` + "{i}" + `", "place_id": "` + valley.cave + `", "until": "` + "1{i}:00" + `"}`
      })

      details = `"from": "09:00", "group": "Intro", "size": 4, "day": "2027-03-1` + "{count}" + `"`
      body =
        `{"other_days": [], "itinerary": {` + details + `, "stops": [` + stops.join(", ") + "]}}"
      reply =
        valley.ann.with_header("idempotency-key", "{count}-stops").post("/_calls/outings/add", body)
      expect reply.status() == status
      expect valley.booked_on("2027-03-1{count}").size == if status == 200 { count } else { 0 }
    }
  })
}

test "a request is for up to seven different days" {
  play(() => {
    valley = open_valley()
    (usual, others) = (valley.usual(tomorrow), List.filled_by(7, i => date("2027-03-1{i}")))
    expect valley.ann.send(Server.outings.add(usual, others)) fails e
      and e.message == "Book up to seven days at a time."
    for repeated in [usual.day, others[0]] {
      expect valley.ann.send(Server.outings.add(usual, [others[0], repeated])) fails e
        and e.message == "Each day can only be listed once."
    }

    ids = valley.ann.send(Server.outings.add(usual, others[..6]))
    expect ids.map(id => valley.outing(id).itinerary.day) == [usual.day] + others[..6]
    expect ids.all(id => valley.stops(id) == usual_stops)
  })
}

test "one stop that breaks a rule for bookings refuses them all" {
  play(() => {
    valley = open_valley()
    close_place(valley.guide, valley.gully, "Cracked")
    for (day, from, second, reason) in [
      (
        tomorrow,
        "08:30",
        new_stop(valley.pillar, "09:00"),
        "The end has to be later than the start.",
      ),
      (
        tomorrow,
        "08:30",
        new_stop(valley.pillar, "08:45"),
        "The end has to be later than the start.",
      ),
      (tomorrow, "08:30", new_stop(valley.gully, "12:00"), "Gully is closed: Cracked"),
      (tomorrow, "08:30", new_stop("nowhere", "12:00"), "That place isn't in the route book."),
      ("2027-03-01", "02:44", new_stop(valley.pillar, "12:00"), "That start has already passed."),
      ("2028-03-01", "02:00", new_stop(valley.pillar, "12:00"), "That's more than a year away."),
    ] {
      wanted = itinerary(day, from, [new_stop(valley.trail, "09:00"), second])
      expect book_outing(valley.ann, wanted) fails e and e.message.contains(reason)
      expect valley.booked_on(day).is_empty()
    }
  })
}

test "if the last stop of the last day is taken, nothing is booked on any day" {
  play(() => {
    valley = open_valley()
    _ = book(valley.bo, valley.gully, "12:00-15:00", day: "2027-03-10", group: "Teens")
    course =
      Server.outings.add(valley.usual("2027-03-08"), [date("2027-03-09"), date("2027-03-10")])
    expect valley.ann.send(course) fails e
      and e.message
        == "The stop on Wed Mar 10, 13:00–13:30 can't be had. Another booking is in the way: Teens (Bo) on Gully, Wed Mar 10, 12:00–15:00."
    expect ["08", "09", "10"].flat_map(day => valley.booked_on("2027-03-{day}"))
      == ["Gully 12:00–15:00"]
  })
}

test "a link is held up by just the stops that it would put below another group" {
  play(() => {
    valley = open_valley()
    _ = valley.book_usual(tomorrow)
    _ = book(valley.bo, valley.gully, "09:00-13:00", day: tomorrow)
    expect link_places(valley.guide, valley.pillar, valley.cave) succeeds
    expect link_places(valley.guide, valley.gully, valley.cave) fails e
      and e.message.contains("Intro (Ann) on Cave")
    expect valley.guide.send(Server.links.clashing(valley.gully, valley.cave)).map(line_for)
      == ["Gully 09:00–13:00", "Cave 12:00–13:00"]
  })
}

test "a stop isn't changed, canceled or ended as a separate booking" {
  play(() => {
    valley = open_valley()
    id = valley.book_usual()
    skip_to("10:20")
    [_, pillar, cave, last] = valley.outing(id).stops.map(it => it.id) else never
    refusal = "That's one stop of an outing. Change the outing, or call it off, instead."
    expect change(valley.ann, last, plan(valley.trail, "13:00-14:00")) fails e
      and e.message == refusal
    for user in [copy valley.ann, copy valley.guide] {
      expect call_off(user, cave, "Too warm") fails e and e.message == refusal
      expect end_early(user, pillar) fails e and e.message == refusal
    }

    expect valley.stops(id) == usual_stops
  })
}

// ## Calling off

test "canceling an outing cancels every stop, and leaves the request's other days" {
  play(() => {
    valley = open_valley()
    ids = valley.ann.send(
      Server.outings.add(valley.usual(course_days[0]), course_days[1..].map(date))
    )
    expect valley.end(valley.ann, ids[1]) fails e and e.message.contains("hasn't begun")
    valley.cancel(valley.ann, ids[1])
    expect valley.stops(ids[1]) == usual_stops.map(it => "{it} canceled")
    expect course_days.map(day => valley.booked_on(day).size) == [4, 0, 4]
    expect valley.cancel(valley.ann, ids[1]) fails e
      and e.message == "That outing has been canceled."
    expect valley.change(ids[1], _ => {}) fails e and e.message == "That outing has been canceled."
  })
}

test "a head guide cancels someone else's outing with a reason, but not from an old screen" {
  play(() => {
    valley = open_valley()
    id = valley.book_usual()
    seen = Seen.of(valley.outing(id).itinerary)
    valley.change(id, (edit it) => { it.stops[1].place_id = valley.gully })
    expect valley.guide.send(Server.outings.cancel(id, seen, "Too warm")) fails e
      and e.code == "changed_elsewhere"
    expect valley.cancel(valley.bo, id, "I want it") fails e and e.kind is :forbidden
    expect valley.cancel(valley.guide, id) fails e and e.message == "Tell the instructor why."
    valley.cancel(valley.guide, id, "Too warm")
    expect valley.outing(id).stops.all(it => it.cancellation?.reason == "Too warm")
  })
}

test "ending an outing ends its present stop, and cancels the later ones" {
  play(() => {
    valley = open_valley()
    id = valley.book_usual()
    skip_to("10:20")
    expect valley.cancel(valley.ann, id) fails e and e.message.contains("has begun")
    expect valley.end(valley.bo, id, "I want it") fails e and e.kind is :forbidden
    expect valley.end(valley.guide, id) fails e and e.message == "Tell the instructor why."
    valley.end(valley.guide, id, "Too warm")
    expect valley.stops(id) == [
      "Trail 08:30–09:00",
      "Pillar 09:00–10:20",
      "Cave 12:00–13:00 canceled",
      "Trail 13:00–13:30 canceled",
    ]
    expect valley.outing(id).phase is :over
    expect book(valley.bo, valley.trail, "10:20-14:00") succeeds
  })
}

test "a request to end an outing is only for its present stop, even if another has that place" {
  play(() => {
    valley = open_valley()
    (id, other) = (valley.book_usual(), book(valley.ann, valley.cave, "13:00-14:00"))
    shown = valley.outing(id).itinerary
    for (now, stop_id, refusal) in [
      ("08:45", copy shown.stops[3].id, "That isn't the present stop."),
      ("13:10", copy shown.stops[0].id, "That stop is already over."),
      ("13:11", other, "This outing has no such stop."),
    ] {
      skip_to(now)
      for user in [copy valley.ann, copy valley.guide] {
        expect user.send(Server.outings.end_now(id, stop_id, Seen.of(shown), "Too warm")) fails e
          and e.message == refusal
      }
    }

    expect valley.stops(id) == usual_stops
  })
}

test "a stop that's ended in its first minute lasts that out, and can still be extended" {
  play(() => {
    valley = open_valley()
    id = valley.book_usual()
    skip_to("12:00")
    valley.end(valley.ann, id)
    expect valley.stops(id)[2..] == ["Cave 12:00–12:01", "Trail 13:00–13:30 canceled"]
    valley.run_late(id, 2, 9)
    expect valley.stops(id)[2..] == ["Cave 12:00–12:10"]
    expect valley.bo.send(Server.schedule.outing(id)).dropped.map(line_for)
      == ["Trail 13:00–13:30 canceled"]
  })
}

// ## Races and crashes

const course_days = ["2027-03-08", "2027-03-09", "2027-03-10"]

fn count_course_stops(valley: valley.Valley) -> Int {
  course_days.sum(day => valley.booked_on(day).count(it => not it.starts_with("Gully")))
}

test "when a course races a booking above its last stop, exactly one is accepted" {
  play(() => {
    valley = open_valley()
    anns = valley.ann.with_header("idempotency-key", "the-course")
    course = Server.outings.add(valley.usual(course_days[0]), course_days[1..].map(date))
    bos = Server.bookings.add(plan(valley.gully, "13:00-14:00", course_days[2]))
    simulate(only: [], () => {
      statuses = tasks.map_index(2, i => {
        if i == 0 { anns.post_call(course).status() } else { valley.bo.post_call(bos).status() }
      })

      expect statuses.sorted() == [200, 400]
    })

    kill()
    start([])
    has_won = valley.bo.send(Server.schedule.upcoming()).all(it => it.instructor != "Bo")
    expect count_course_stops(valley) == if has_won { 12 } else { 0 }
    if has_won {
      expect anns.send(course).size == 3 and count_course_stops(valley) == 12
    }
  })
}

test "a course is saved whole or not at all in a crash, and once if it's sent again" {
  play(() => {
    valley = open_valley()
    same_call = valley.ann.with_header("idempotency-key", "the-course")
    course = Server.outings.add(valley.usual(course_days[0]), course_days[1..].map(date))
    _ = simulate(() => same_call.post_call(course))
    kill()
    start([])
    expect count_course_stops(valley) is 0 | 12
    expect same_call.send(course).size == 3 and count_course_stops(valley) == 12
  })
}

test "if a change races a cancellation, just one of them is saved, and all of it" {
  play(() => {
    valley = open_valley()
    id = valley.book_usual()
    seen = valley.outing(id).itinerary
    longer = Itinerary { ..seen, stops: seen.stops + [new_stop(valley.cave, "14:00")] }
    racers = [
      valley.ann.new_call(Server.outings.update(id, Edit.of(seen, longer))),
      valley.guide.new_call(Server.outings.cancel(id, Seen.of(seen), "Too warm")),
    ]
    simulate(only: [], () => {
      are_saved = tasks.map_index(2, i => racers[i].send().status() == 200)
      expect are_saved[0] != are_saved[1]
      expect valley.booked_on("2027-03-01").size == if are_saved[0] { 5 } else { 0 }
    })
  })
}

test "an outing is ended whole or not at all in a crash" {
  play(() => {
    valley = open_valley()
    id = valley.book_usual()
    skip_to("10:20")
    shown = valley.outing(id).itinerary
    ending = Server.outings.end_now(id, shown.stops[1].id, Seen.of(shown), "Too warm")
    _ = simulate(() => valley.guide.post_call(ending))
    kill()
    start([])
    outing = valley.outing(id)
    if outing.stops[1].ended_by is none {
      expect valley.stops(id) == usual_stops
    } else {
      expect outing.stops[2..].all(it => it.phase is :canceled)
    }
  })
}
