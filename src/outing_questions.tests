// What "End now" and "Move on" ask, and what the answer does when the screen is out of date.
import test_tabs { BrowserTab, css }
import server/scenarios { checkpoint, move_clock, wait }
import ../share/itineraries { Outing }
import ../share/slots { at, at_minute, clock, minute_of }
import ./main { play }
import ./notices
import ./schedule
import ./steps { book, close_place, skip_to }
import ./valley { Valley, open_valley, usual_stops }

// Gives the answer with no signal, which then returns.
fn confirm_and_reconnect(tab: BrowserTab) {
  tab.click("Everyone is off")
  wait(3s)
  tab.set_network(:ok)
  wait(15s)
}

// ## End now

test "an answer from a phone that had no signal doesn't end the next stop"
    with scenarios, test_tabs {
  play(() => {
    valley = open_valley()
    id = valley.book_usual()
    skip_to("12:58")
    tab = valley.ann.open_tab("/outings/{id}")
    tab.set_network(:offline)
    skip_to("13:08")
    tab.click("End now")
    expect tab.is_visible("Is everyone off Cave?")
    confirm_and_reconnect(tab)
    expect valley.stops(id) == usual_stops and tab.is_visible("That stop is already over.")
    expect book(valley.bo, valley.gully, "13:10-14:00") fails e
      and e.message.contains("Intro (Ann) on Trail")

    tab.click("Keep it")
    skip_to("13:12")
    tab.click("End now")
    expect tab.is_visible("Is everyone off Trail?")
    tab.click("Everyone is off")
    expect valley.stops(id) == usual_stops[..3] + ["Trail 13:00–13:12"]
    expect not tab.is_visible("Everyone is off")
  })
}

test "a head guide's open question stays about its stop, and is refused once that's over"
    with scenarios, test_tabs {
  (opened_at, place, refusal) = each(
    ("12:59", "Cave", "That stop is already over."),
    ("13:29", "Trail", "That outing is already over."),
  )
  play(() => {
    valley = open_valley()
    id = valley.book_usual()
    skip_to(opened_at)
    (office, since) = (valley.guide.open_tab("/outings/{id}"), checkpoint())
    office.click("End now")
    wait(2m)
    expect office.is_visible("Is everyone off {place}?")
    office.type("Reason", "Too warm")
    office.click("Everyone is off")
    wait(30s)
    expect office.is_visible(refusal) and valley.stops(id) == usual_stops
    expect since.outgoing_calls("MAIL").is_empty()
    expect valley.ann.send(Server.notices.mine()).is_empty()
  })
}

// ## Move on

test "an answer from a phone that had no signal only moves on to the place that it named"
    with scenarios, test_tabs {
  is_place_changed = each(true, false)
  play(() => {
    valley = open_valley()
    id = valley.book_usual()
    skip_to("11:20")
    tab = valley.ann.open_tab("/outings/{id}")
    tab.set_network(:offline)
    valley.change(id, (edit it) => {
      if is_place_changed {
        it.stops[2].place_id = valley.gully
      } else {
        it.stops[2].until = at("12:45")
      }
    })

    tab.click("Move on to Cave")
    confirm_and_reconnect(tab)
    if is_place_changed {
      expect valley.stops(id)[1..3] == ["Pillar 09:00–12:00", "Gully 12:00–13:00"]
      expect tab.is_visible("Your next stop has been changed to Gully.")
    } else {
      expect valley.stops(id)[1..3] == ["Pillar 09:00–11:20", "Cave 11:20–12:45"]
    }
  })
}

fn question(tab: BrowserTab) -> Text { tab.texts(css("dialog")).join(" ") }

fn offers_nothing(tab: BrowserTab) -> Bool {
  not ["This gives you", "veryone is off", "veryone off"].any(it => question(tab).contains(it))
}

test "the question gives the booking in the way at once, and asks as usual once that's over"
    with scenarios, test_tabs {
  play(() => {
    valley = open_valley()
    id = valley.book_usual()
    _ = book(valley.bo, valley.gully, "12:05-12:45", group: "Teens")
    skip_to("12:30")
    tab = valley.ann.open_tab("/outings/{id}")
    tab.click("Move on to Trail")
    expect question(tab).contains("Teens (Bo) on Gully, 12:05–12:45") and offers_nothing(tab)

    tab.click("Not yet")
    skip_to("12:45")
    wait(3s)
    tab.click("Move on to Trail")
    expect tab.is_visible("Is everyone off Cave?")
    tab.click("Everyone is off")
    expect valley.stops(id)[2..] == ["Cave 12:00–12:45", "Trail 12:45–13:30"]
  })
}

test "the question gives the next place's closure at once" with scenarios, test_tabs {
  play(() => {
    valley = open_valley()
    id = valley.book_usual()
    close_place(valley.guide, valley.cave, "Icicles")
    skip_to("11:20")
    tab = valley.ann.open_tab("/outings/{id}")
    tab.click("Move on to Cave")
    expect question(tab).contains("Cave is closed: Icicles") and offers_nothing(tab)
  })
}

test "the question gives both a closure and a booking in the way" with scenarios, test_tabs {
  play(() => {
    valley = open_valley()
    id = valley.book_usual()
    _ = book(valley.bo, valley.cave, "11:00-11:45", group: "Teens")
    skip_to("11:20")
    close_place(valley.guide, valley.cave, "Icicles")
    tab = valley.ann.open_tab("/outings/{id}")
    tab.click("Move on to Cave")
    expect tab.texts(css("dialog .alert"))
      == ["Cave is closed: Icicles", "In the way: Teens (Bo) on Cave, 11:00–11:45"]
    expect tab.texts(css("dialog button")) == ["Not yet"]
    tab.visit("/places/{valley.cave}")
    expect tab.is_visible(
      "Head guide closed it on Mon Mar 1. This affects 2 bookings, for 8 people."
    )
  })
}

test "an open question says when its next stop has been dropped, and is then refused"
    with scenarios, test_tabs {
  play(() => {
    valley = open_valley()
    id = valley.book_usual()
    skip_to("11:20")
    tab = valley.ann.open_tab("/outings/{id}")
    tab.click("Move on to Cave")
    valley.change(id, (edit it) => { _ = it.stops.remove(2) })
    wait(3s)
    expect tab.is_visible("Going from there to Cave is no longer your next move.")
    tab.click("Everyone is off")
    expect tab.is_visible("Your next stop has been changed to Trail.")
    expect valley.stops(id)[1..] == ["Pillar 09:00–12:00", "Trail 12:00–13:30"]
  })
}

// ## Any old screen

// When the question is opened. Some of these are in a stop's first minute.
table Opening  | time: Str {
  walking_in   | "08:45"
  on_pillar    | "11:45"
  reached_cave | "12:00"
  in_cave      | "12:45"
  walking_out  | "13:15"
}

type Quarters = Int where 1 <= it <= 4

type Spot = pillar | gully | trail | cave

// Ann makes her changes on another screen.
type Event =
  | pass(Quarters)
  | run_late
  | move_on
  | change_next_place(Spot)
  | shorten_next
  | drop_next
  | bo_books(Spot, Quarters)
  | close(Spot)

// An event that the server refuses changes nothing, which is as good a case as any.
fn happen(valley: Valley, id: Str, events: [Event?]) {
  for event in events.filter_map(it => it) {
    try_event(valley, id, event) catch _ {}
  }
}

fn try_event(valley: Valley, id: Str, event: Event) {
  stops = valley.outing(id).stops
  present = stops.find_where(it => it.phase is :under_way) else return
  next = min(present + 1, stops.size - 1)
  places = [copy valley.pillar, copy valley.gully, copy valley.trail, copy valley.cave]
  match event {
    :pass(quarters) => move_clock(15m * quarters)
    :run_late => valley.run_late(id, present, 15)
    :move_on => valley.move_on(id, present)
    :change_next_place(spot) =>
      valley.change(id, (edit it) => { it.stops[next].place_id = places[Int(spot)] })
    :shorten_next => valley.change(id, (edit it) => {
      it.stops[next].until = at_minute(minute_of(it.stops[next].until) - 5)
    })
    :drop_next => if next > present {
      valley.change(id, (edit it) => { _ = it.stops.remove(next) })
    }
    :bo_books(spot, quarters) => {
      from = valley.bo.send(Server.schedule.day(none)).time_now
      until = at_minute(minute_of(from) + 15 * quarters)
      _ = book(valley.bo, places[Int(spot)], "{clock(from)}-{clock(until)}", group: "Teens")
    }
    :close(spot) => close_place(valley.guide, places[Int(spot)], "Cracked")
  }
}

// Lets the events happen while a question is open, and returns the outing as they leave it.
fn leave_open(
  valley: Valley,
  id: Str,
  tab: BrowserTab,
  events: [Event?],
  has_signal: Bool,
) -> Outing {
  if not has_signal { tab.set_network(:offline, optional: true) }
  happen(valley, id, events)
  wait(3s)
  valley.outing(id)
}

fn says_why_not(tab: BrowserTab) -> Bool { tab.count(css("dialog [role=alert]")) == 1 }

test "however old the screen, \"End now\" ends the stop that it asked about, or says why not" (
  opening: Opening,
  events: [Event?; 2],
  has_signal: Bool,
  is_guide: Bool,
) with scenarios, test_tabs {
  set_time_limit(120s)
  play(() => {
    valley = open_valley()
    id = valley.book_usual()
    skip_to(opening.time)
    tab = (if is_guide { copy valley.guide } else { copy valley.ann }).open_tab("/outings/{id}")
    shown = valley.outing(id)
    asked = shown.present_stop() else never
    heading = "Is everyone off {asked.place_name}?"
    tab.click("End now")
    tab.type(if is_guide { "Reason" } else { "Reason, if any" }, "Too warm")
    expect tab.is_visible(heading)

    before = leave_open(valley, id, tab, events, has_signal)
    confirm_and_reconnect(tab)
    after = valley.outing(id)
    if before.present_stop()?.id == asked.id and before.itinerary == shown.itinerary {
      expect after.stops.filter(it => it.end_reason is not none).map(it => it.id) == [asked.id]
    } else {
      expect after.itinerary == before.itinerary and after.stops.all(it => it.end_reason is none)
      expect tab.is_visible(heading) and says_why_not(tab)
    }
  })
}

test "however old the screen, \"Move on\" gives the place that it named, or says why not" (
  opening: Opening,
  earlier: [Event?; 2],
  meanwhile: [Event?; 2],
  has_signal: Bool,
) with scenarios, test_tabs {
  set_time_limit(120s)
  play(() => {
    valley = open_valley()
    id = valley.book_usual()
    skip_to(opening.time)
    happen(valley, id, earlier)
    shown = valley.outing(id)
    leaving = shown.present_stop() else return
    named = shown.stop_after(leaving.id)?.place_name else return
    tab = valley.ann.open_tab("/outings/{id}")
    tab.click("Move on to {named}")

    before = leave_open(valley, id, tab, meanwhile, has_signal)
    is_same_move =
      before.present_stop()?.id == leaving.id and before.stop_after(leaving.id)?.place_name == named
    is_promised = question(tab).contains("This gives you")
    expect is_promised == question(tab).contains("This gives you {named}")
    if not tab.is_visible("Everyone is off") {
      // With a signal, it only holds back a move that couldn't have been made.
      if has_signal and is_same_move { happen(valley, id, [:move_on]) }
      expect offers_nothing(tab) and valley.outing(id).itinerary == before.itinerary
      return
    }

    confirm_and_reconnect(tab)
    if question(tab).is_empty() {
      wait(1m)
      expect is_same_move and is_promised and valley.outing(id).present_stop()?.place_name == named
    } else {
      expect valley.outing(id).itinerary == before.itinerary and says_why_not(tab)
      expect not (has_signal and is_promised)
    }
  })
}
