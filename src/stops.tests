// Changing an outing.
import calls { Edit }
import server/scenarios
import ./main { play }
import ./outings
import ./schedule
import ./school { book, skip_to }
import ./valley { at, date, line_for, new_stop, open_valley, tomorrow, usual_stops }

with scenarios

fn set_times(edit wanted: Itinerary, from: Str, ends: [Str]) {
  wanted.from = at(from)
  for i, until in ends { wanted.stops[i].until = at(until) }
}

test "an outing moves over its own old stops, and a dropped one gives its ground back" {
  play(() => {
    valley = open_valley()
    id = valley.book_usual(tomorrow)
    valley.change(id, (edit it) => set_times(edit it, "09:00", [
      "09:30", "12:30", "13:30", "14:00",
    ]))
    expect valley.stops(id)
      == ["Trail 09:00–09:30", "Pillar 09:30–12:30", "Cave 12:30–13:30", "Trail 13:30–14:00"]

    valley.change(id, (edit it) => {
      _ = it.stops.remove(2)
      it.stops[2].until = at("13:00")
    })

    expect valley.stops(id) == ["Trail 09:00–09:30", "Pillar 09:30–12:30", "Trail 12:30–13:00"]
    expect valley.bo.send(Server.schedule.outing(id)).dropped.map(line_for)
      == ["Cave 12:30–13:30 canceled"]
    expect book(valley.bo, valley.cave, "12:30-13:30", day: tomorrow) succeeds
  })
}

test "only its instructor changes an outing, and not from an old screen" {
  play(() => {
    valley = open_valley()
    id = valley.book_usual(tomorrow)
    seen = valley.outing(id).itinerary
    larger = Server.outings.update(id, Edit.of(seen, Itinerary { ..seen, size: 9 }))
    for other in [copy valley.bo, copy valley.guide] {
      expect other.send(larger) fails e and e.kind is :forbidden
    }

    valley.change(id, (edit it) => { it.stops[2].until = at("13:15") })
    expect valley.ann.send(larger) fails e and e.code == "changed_elsewhere"
  })
}

test "before it begins, one save can change everything, but is refused whole" {
  play(() => {
    valley = open_valley()
    id = valley.book_usual()
    _ = book(valley.bo, valley.trail, "14:30-15:00", day: tomorrow)
    for (until, is_free) in [("14:31", false), ("14:30", true)] {
      expect valley.stops(id) == usual_stops
      is_saved = {
        valley.change(id, (edit it) => {
          (it.day, it.group, it.size) = (date(tomorrow), "Teens", 6)
          it.stops[1].place_id = valley.gully
          it.stops.push(new_stop(valley.pillar, until))
        })

        true
      } catch _ {
        false
      }

      expect is_saved == is_free
    }

    stops = valley.outing(id).stops
    expect stops.map(it => it.place_name) == ["Trail", "Gully", "Cave", "Trail", "Pillar"]
    expect stops.all(
      it => (it.plan.slot.day, it.plan.group, it.plan.size) == (date(tomorrow), "Teens", 6)
    )
  })
}

test "a save can't take another booking as a stop, or list one twice" {
  play(() => {
    valley = open_valley()
    (id, other) = (valley.book_usual(), valley.book_usual(tomorrow))
    for taken in [
      book(valley.ann, valley.cave, "15:00-16:00"),
      copy valley.outing(other).stops[3].id,
    ] {
      expect valley.change(id, (edit it) => { it.stops[3].id = taken }) fails e
        and e.message.contains("isn't one of this outing's stops")
    }

    expect valley.change(id, (edit it) => { it.stops[3].id = it.stops[0].id }) fails e
      and e.message == "Each stop can only be listed once."
  })
}

test "once it has begun, finished stops are fixed, and the present one keeps its place and start" {
  play(() => {
    valley = open_valley()
    id = valley.book_usual()
    skip_to("11:50")
    expect valley.change(id, (edit it) => { it.stops[0].until = at("09:10") }) fails e
      and e.message.contains("already over")
    expect valley.change(id, (edit it) => { it.stops[0].place_id = valley.cave }) fails e
      and e.message.contains("already over")
    expect valley.change(id, (edit it) => { it.stops[1].place_id = valley.gully }) fails e
      and e.message.contains("has begun")
    expect valley.change(id, (edit it) => { it.stops[1].until = at("11:49") }) fails e
      and e.message.contains("already passed")
    for i in [0, 1] {
      expect valley.change(id, (edit it) => { _ = it.stops.remove(i) }) fails e
        and e.message.contains("can't be dropped")
    }

    expect valley.stops(id) == usual_stops
    valley.change(id, (edit it) => { it.stops[1].until = at("11:51") })
    skip_to("13:30")
    expect valley.change(id, (edit it) => { it.stops[3].until = at("14:00") }) fails e
      and e.message == "That outing is already over."
  })
}

test "its day, start, name and size are fixed from its first minute" {
  play(() => {
    valley = open_valley()
    id = valley.book_usual()
    skip_to("08:30")
    for detail in 0..4 {
      expect valley.change(id, (edit it) => match detail {
        0 => it.day = date(tomorrow)
        1 => it.group = "Teens"
        2 => it.size = 5
        else => {
          it.from = at("08:20")
          it.stops.insert(0, new_stop(valley.cave, "08:30"))
        }
      }) fails e
        and e.message == "That outing has begun, so its day, start, name and size can't be changed."
    }
  })
}

test "a stop on a closed place can be left, shortened, moved or dropped, and nothing else" {
  play(() => {
    valley = open_valley()
    id = valley.book_usual(tomorrow)
    valley.close(valley.trail, "Avalanche")
    for detail in 0..5 {
      expect valley.change(id, (edit it) => match detail {
        0 => it.stops[3].until = at("13:31")
        1 => it.stops[2].until = at("13:10")
        2 => it.stops[2].place_id = valley.trail
        3 => it.stops[3].id = "another"
        else => it.size = 5
      }) fails e and e.message.contains("Trail is closed: Avalanche")
    }

    valley.change(id, (edit it) => { it.stops[1].until = at("12:15") })
    valley.change(id, (edit it) => { it.stops[3].until = at("13:20") })
    valley.change(id, (edit it) => { it.stops[0].place_id = valley.cave })
    valley.change(id, (edit it) => { _ = it.stops.remove(3) })
    expect valley.stops(id) == ["Cave 08:30–09:00", "Pillar 09:00–12:15", "Cave 12:15–13:00"]
  })
}
