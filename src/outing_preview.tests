import server/scenarios
import ../share/slots { at, clock, date, tomorrow }
import ./main { play }
import ./steps { book, close_place, itinerary, line_for, new_stop, skip_to }
import ./valley { Valley, open_valley }

with scenarios

// A line for each problem, and then the starts that are offered.
fn said(valley: Valley, wanted: Itinerary, other_days: [Str] = [], id: Text? = none) -> List<Text> {
  match valley.ann.send(Server.outing_preview.check(id, wanted, other_days.map(date))) {
    :clear => []
    :refused(reason) => [reason]
    :blocked(problems, starts) => problems.map(line_about) + [starts.map(clock).join(" ")]
  }
}

fn line_about(problem: Problem) -> Text {
  causes = [problem.reason].filter_map(it => it) + problem.in_the_way.map(line_for)
  "{problem.slot.label()}: {causes.join(", ")}"
}

test "only the stop that's taken is marked, and the nearest starts for every day are offered" {
  play(() => {
    valley = open_valley()
    (course, days) = (valley.usual("2027-03-08"), ["2027-03-09", "2027-03-10"])
    expect said(valley, course, days).is_empty()
    _ = book(valley.bo, valley.gully, "12:00-15:00", day: days[1])
    expect said(valley, course, days)
      == ["Wed Mar 10, 13:00–13:30: Gully 12:00–15:00", "07:00 10:30"]

    // This is only in the way of the later start.
    _ = book(valley.bo, valley.cave, "14:00-14:10", day: days[0])
    expect said(valley, course, days)[1] == "07:00 10:45"
  })
}

test "every stop that can't be had is marked, with each reason" {
  play(() => {
    valley = open_valley()
    _ = book(valley.bo, valley.gully, "08:00-14:00", day: tomorrow)
    _ = book(valley.bo, valley.cave, "12:30-13:00", day: tomorrow)
    close_place(valley.guide, valley.cave, "Flooded")
    skip_to("08:50")
    expect said(valley, valley.usual(), [tomorrow]) == [
      "Mon Mar 1, 08:30–09:00: That start has already passed. Pick a later one.",
      "Mon Mar 1, 12:00–13:00: Cave is closed: Flooded",
      "Tue Mar 2, 08:30–09:00: Gully 08:00–14:00",
      "Tue Mar 2, 12:00–13:00: Cave is closed: Flooded, Cave 12:30–13:00",
      "Tue Mar 2, 13:00–13:30: Gully 08:00–14:00",
      "",
    ]
  })
}

test "a stop that ends too soon is marked, and a day that's listed twice refuses it all" {
  play(() => {
    valley = open_valley()
    wanted = itinerary(tomorrow, "09:00", [
      new_stop(valley.cave, "23:50"),
      new_stop(valley.trail, "10:00"),
    ])
    expect said(valley, wanted)
      == ["Tue Mar 2, 23:50–10:00: The end has to be later than the start.", ""]
    expect said(valley, valley.usual(tomorrow), [tomorrow]) == ["Each day can only be listed once."]
  })
}

test "starts are offered in steps from the one asked for, within the hours that are searched" {
  play(() => {
    valley = open_valley()
    _ = book(valley.bo, valley.cave, "08:00-17:00", day: tomorrow)
    for (from, until, offered) in [
      ("12:00", "13:00", "07:00 17:00"),
      ("12:00", "13:01", ""),
      ("12:05", "12:50", "07:05 17:05"),
      ("06:10", "08:10", ""),
      ("16:30", "18:30", ""),
      ("16:45", "17:15", "07:30 17:00"),
    ] {
      expect said(valley, itinerary(tomorrow, from, [new_stop(valley.cave, until)]))[1] == offered
    }
  })
}

test "no start that has passed is offered, even if it would be accepted" {
  play(() => {
    valley = open_valley()
    skip_to("09:20")
    expect said(valley, valley.usual(), [tomorrow]).last() == "09:30"
  })
}

test "an outing that's being changed isn't in its own way, and keeps what has begun" {
  play(() => {
    valley = open_valley()
    id = valley.book_usual()
    _ = book(valley.bo, valley.gully, "14:00-16:00")
    saved = valley.outing(id).itinerary
    expect said(valley, saved.starting_at(at("09:00")), id: id).is_empty()
    expect said(valley, saved.starting_at(at("09:15")), id: id)
      == ["Mon Mar 1, 13:45–14:15: Gully 14:00–16:00", "09:00 11:30"]
    expect valley.bo.send(Server.outing_preview.check(id, saved, [])) fails e
      and e.kind is :forbidden

    skip_to("10:00")
    expect said(valley, saved, id: id).is_empty()
    expect said(valley, Itinerary { ..saved, size: 5 }, id: id)[0].contains("has begun")
    longer = Itinerary { ..saved, stops: saved.stops + [new_stop(valley.trail, "14:15")] }
    expect said(valley, longer, id: id) == ["Mon Mar 1, 13:30–14:15: Gully 14:00–16:00", ""]
  })
}

test "a single booking isn't taken for a stop of a new outing, and stays in its way" {
  play(() => {
    valley = open_valley()
    single = book(valley.ann, valley.cave, "09:00-10:00", day: tomorrow)
    wanted = itinerary(tomorrow, "09:00", [Stop { ..new_stop(valley.cave, "10:00"), id: single }])
    expect said(valley, wanted)
      == ["Tue Mar 2, 09:00–10:00: It isn't one of this outing's stops., Cave 09:00–10:00", ""]
  })
}
