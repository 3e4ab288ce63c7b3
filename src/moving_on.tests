// "Move on", through the page. stops.tests has the scenes that call the server directly.
import test_tabs { BrowserTab, css }
import server/scenarios { kill, move_clock, start, wait }
import ../share/slots { at }
import ./main { play }
import ./old_screens { Event, Opening, confirm_and_reconnect, happen, leave_open, says_why_not }
import ./steps { book, close_place, skip_to }
import ./valley { open_valley, usual_stops }

fn times(tab: BrowserTab) -> List<Text> { tab.texts(css(".stops time")) }

fn offer(tab: BrowserTab) -> List<Text> { tab.texts(css("button.move-on")) }

const times_moved_on: List<Text> = ["08:30–09:00", "09:00–11:20", "11:20–13:00", "13:00–13:30"]

test "an instructor moves on from a phone, unless they back out at the question"
    with scenarios, test_tabs {
  play(() => {
    valley = open_valley()
    id = valley.book_usual()
    skip_to("11:20")
    move_clock(40s)
    tab = valley.ann.open_tab("/outings/{id}")
    tab.resize(390, 800)
    tab.click("Move on to Cave")
    expect tab.is_visible("Is everyone off Pillar?") and tab.count(css("dialog input")) == 0
    expect tab.screen().contains(
      "This gives you Cave from now until 13:00, unless you've changed that end on another screen."
    )
    tab.click("Not yet")
    expect valley.stops(id) == usual_stops and not tab.is_visible("Is everyone off Pillar?")

    tab.click("Move on to Cave")
    tab.click("Everyone is off")
    expect times(tab) == times_moved_on and tab.texts(css(".stops [aria-current] a")) == ["Cave"]
    expect offer(tab) == ["Move on to Trail"] and not tab.is_visible("Everyone is off")
  })
}

test "an outing that has moved on isn't shown as ended, and counts once" with scenarios, test_tabs {
  play(() => {
    valley = open_valley()
    id = valley.book_usual()
    skip_to("11:20")
    valley.move_on(id, 1)
    kill()
    start([])
    tab = valley.ann.open_tab("/outings/{id}")
    expect times(tab) == times_moved_on and not tab.screen().contains("Ended early")
    expect tab.texts(css(".stops .badge")) == ["Over", "Over", "On the ice", "Booked"]
    expect ["Running late", "Change", "End now"].all(it => tab.is_visible(it))
    tab.visit("/")
    expect tab.is_visible("1 booking, for 4 people.") and tab.count(css(".upset")) == 0
  })
}

test "only its instructor is offered a move, while a stop is under way and another follows"
    with scenarios, test_tabs {
  play(() => {
    valley = open_valley()
    address = "/outings/{valley.book_usual()}"
    skip_to("08:00")
    expect offer(valley.ann.open_tab(address)).is_empty()
    skip_to("11:20")
    expect offer(valley.ann.open_tab(address)) == ["Move on to Cave"]
    expect offer(valley.bo.open_tab(address)).is_empty()
    expect offer(valley.guide.open_tab(address)).is_empty()
    skip_to("13:10")
    tab = valley.ann.open_tab(address)
    expect offer(tab).is_empty() and tab.is_visible("End now")
  })
}

test "no move is offered to a stop that was canceled" with scenarios, test_tabs {
  play(() => {
    valley = open_valley()
    id = valley.book_usual()
    skip_to("12:00")
    valley.end(valley.ann, id)
    tab = valley.ann.open_tab("/outings/{id}")
    expect tab.texts(css(".stops [aria-current] a")) == ["Cave"] and offer(tab).is_empty()
  })
}

// ## What stops a move

fn question(tab: BrowserTab) -> Text { tab.texts(css("dialog")).join(" ") }

fn offers_nothing(tab: BrowserTab) -> Bool {
  not ["This gives you", "veryone is off", "veryone off"].any(it => question(tab).contains(it))
}

test "the question gives the booking in the way at once, and asks as usual once that's over"
    with scenarios, test_tabs {
  play(() => {
    valley = open_valley()
    id = valley.book_usual()
    _ = book(valley.bo, valley.gully, "12:05-12:45", group: "Teens")
    skip_to("12:30")
    tab = valley.ann.open_tab("/outings/{id}")
    tab.click("Move on to Trail")
    expect question(tab).contains("Teens (Bo) on Gully, 12:05–12:45") and offers_nothing(tab)

    tab.click("Not yet")
    skip_to("12:45")
    wait(3s)
    tab.click("Move on to Trail")
    expect tab.is_visible("Is everyone off Cave?")
    tab.click("Everyone is off")
    expect valley.stops(id)[2..] == ["Cave 12:00–12:45", "Trail 12:45–13:30"]
  })
}

test "the question gives the next place's closure at once" with scenarios, test_tabs {
  play(() => {
    valley = open_valley()
    id = valley.book_usual()
    close_place(valley.guide, valley.cave, "Icicles")
    skip_to("11:20")
    tab = valley.ann.open_tab("/outings/{id}")
    tab.click("Move on to Cave")
    expect question(tab).contains("Cave is closed: Icicles") and offers_nothing(tab)
  })
}

test "the question gives both a closure and a booking in the way" with scenarios, test_tabs {
  play(() => {
    valley = open_valley()
    id = valley.book_usual()
    _ = book(valley.bo, valley.cave, "11:00-11:45", group: "Teens")
    skip_to("11:20")
    close_place(valley.guide, valley.cave, "Icicles")
    tab = valley.ann.open_tab("/outings/{id}")
    tab.click("Move on to Cave")
    expect tab.texts(css("dialog .alert"))
      == ["Cave is closed: Icicles", "In the way: Teens (Bo) on Cave, 11:00–11:45"]
    expect tab.texts(css("dialog button")) == ["Not yet"]
    tab.visit("/places/{valley.cave}")
    expect tab.is_visible(
      "Head guide closed it on Mon Mar 1. This affects 2 bookings, for 8 people."
    )
  })
}

// ## Old screens

test "a question that's left open on a second screen can't skip a stop" with scenarios, test_tabs {
  play(() => {
    valley = open_valley()
    id = valley.book_usual()
    skip_to("11:20")
    (one, other) = (valley.ann.open_tab("/outings/{id}"), valley.ann.open_tab("/outings/{id}"))
    other.click("Move on to Cave")
    one.click("Move on to Cave")
    one.click("Everyone is off")
    wait(5m)
    expect other.texts(css(".stops [aria-current] a")) == ["Cave"]
    other.click("Everyone is off")
    expect other.is_visible("That stop is already over.") and times(other) == times_moved_on
  })
}

test "a move that's refused stays on the screen, and names who is in the way"
    with scenarios, test_tabs {
  play(() => {
    valley = open_valley()
    id = valley.book_usual()
    skip_to("11:20")
    tab = valley.ann.open_tab("/outings/{id}")
    tab.set_network(:offline)
    _ = book(valley.bo, valley.cave, "11:20-12:00", group: "Teens")
    tab.click("Move on to Cave")
    tab.click("Everyone is off")
    tab.set_network(:ok)
    wait(1m)
    expect tab.screen().contains("Teens (Bo) on Cave, Mon Mar 1, 11:20–12:00")
    expect valley.stops(id) == usual_stops
  })
}

test "an answer from a phone that had no signal only moves on to the place that it named"
    with scenarios, test_tabs {
  is_place_changed = each(true, false)
  play(() => {
    valley = open_valley()
    id = valley.book_usual()
    skip_to("11:20")
    tab = valley.ann.open_tab("/outings/{id}")
    tab.set_network(:offline)
    valley.change(id, (edit it) => {
      if is_place_changed {
        it.stops[2].place_id = valley.gully
      } else {
        it.stops[2].until = at("12:45")
      }
    })

    tab.click("Move on to Cave")
    confirm_and_reconnect(tab)
    if is_place_changed {
      expect valley.stops(id)[1..3] == ["Pillar 09:00–12:00", "Gully 12:00–13:00"]
      expect tab.is_visible("Your next stop has been changed to Gully.")
    } else {
      expect valley.stops(id)[1..3] == ["Pillar 09:00–11:20", "Cave 11:20–12:45"]
    }
  })
}

test "an open question says when its next stop has been dropped, and is then refused"
    with scenarios, test_tabs {
  play(() => {
    valley = open_valley()
    id = valley.book_usual()
    skip_to("11:20")
    tab = valley.ann.open_tab("/outings/{id}")
    tab.click("Move on to Cave")
    valley.change(id, (edit it) => { _ = it.stops.remove(2) })
    wait(3s)
    expect tab.is_visible("Going from there to Cave is no longer your next move.")
    tab.click("Everyone is off")
    expect tab.is_visible("Your next stop has been changed to Trail.")
    expect valley.stops(id)[1..] == ["Pillar 09:00–12:00", "Trail 12:00–13:30"]
  })
}

test "however old the screen, \"Move on\" gives the place that it named, or says why not" (
  opening: Opening,
  earlier: [Event?; 2],
  meanwhile: [Event?; 2],
  has_signal: Bool,
) with scenarios, test_tabs {
  set_time_limit(120s)
  play(() => {
    valley = open_valley()
    id = valley.book_usual()
    skip_to(opening.time)
    happen(valley, id, earlier)
    shown = valley.outing(id)
    leaving = shown.present_stop() else return
    named = shown.stop_after(leaving.id)?.place_name else return
    tab = valley.ann.open_tab("/outings/{id}")
    tab.click("Move on to {named}")

    before = leave_open(valley, id, tab, meanwhile, has_signal)
    is_same_move =
      before.present_stop()?.id == leaving.id and before.stop_after(leaving.id)?.place_name == named
    is_promised = question(tab).contains("This gives you")
    expect is_promised == question(tab).contains("This gives you {named}")
    if not tab.is_visible("Everyone is off") {
      // With a signal, it only holds back a move that couldn't have been made.
      if has_signal and is_same_move { happen(valley, id, [:move_on]) }
      expect offers_nothing(tab) and valley.outing(id).itinerary == before.itinerary
      return
    }

    confirm_and_reconnect(tab)
    if question(tab).is_empty() {
      wait(1m)
      expect is_same_move and is_promised and valley.outing(id).present_stop()?.place_name == named
    } else {
      expect valley.outing(id).itinerary == before.itinerary and says_why_not(tab)
      expect not (has_signal and is_promised)
    }
  })
}
