// Booking an outing, changing it and running late, through the page.
import test_tabs { BrowserTab, css }
import server/scenarios { start, wait }
import ../share/slots { tomorrow }
import ./main { play }
import ./steps { book, close_place, skip_to }
import ./valley { open_valley, usual_stops }

fn problems(tab: BrowserTab) -> List<Text> { tab.texts(css(".problems li")) }

fn set_stop(tab: BrowserTab, number: Int, place: Str, until: Str) {
  tab.type("Where is stop {number}", place)
  tab.type("Until, for stop {number}", until)
}

fn fill_in_usual(tab: BrowserTab) {
  tab.type("Start", "08:30")
  for i, (place, until) in [
    ("Trail", "09:00"), ("Pillar", "12:00"), ("Cave", "13:00"), ("Trail", "13:30"),
  ] {
    if i > 0 { tab.click("Add a stop") }
    set_stop(tab, i + 1, place, until)
  }

  tab.type("Group name", "Intro")
  tab.type("How many", "4")
}

test "an instructor books an outing for the day that the board shows" with scenarios, test_tabs {
  play(() => {
    valley = open_valley()
    tab = valley.ann.open_tab("/?date={tomorrow}")
    tab.click("Book an outing")
    expect tab.is_visible("Choose a place for every stop.") and tab.is_disabled("Drop stop 1")
    fill_in_usual(tab)
    expect tab.is_visible("Every stop can be had.")
    tab.click("Reserve every stop")
    expect tab.is_visible("Outing for Intro") and valley.booked_on(tomorrow) == usual_stops

    tab.visit("/outings/new?date={tomorrow}")
    expect tab.count(css(".stop-fields li")) == 1 and tab.value("Group name") == ""
  })
}

test "a course that's blocked on its last day is offered other starts, and takes one"
    with scenarios, test_tabs {
  width = each(1280, 390)
  play(() => {
    valley = open_valley()
    _ = book(valley.bo, valley.gully, "12:00-15:00", day: "2027-03-10", group: "Teens")
    tab = valley.ann.open_tab("/outings/new")
    tab.resize(width, 800)
    tab.type("Day", "2027-03-08")
    for _ in 0..2 { tab.click("Repeat on another day") }
    fill_in_usual(tab)
    expect problems(tab)
      == ["Stop 4, Trail · Wed Mar 10, 13:00–13:30 In the way: Teens (Bo) on Gully, 12:00–15:00"]
    expect tab.texts(css(".alternatives button")) == ["07:00", "10:30"]

    tab.click("Reserve every stop")
    expect tab.screen().contains("The stop on Wed Mar 10, 13:00–13:30 can't be had.")
    expect valley.booked_on("2027-03-08").is_empty()

    tab.click("10:30")
    expect tab.is_visible("Every stop can be had.")
    tab.click("Reserve every stop")
    expect tab.texts(css("tbody time"))
      == ["Mon Mar 8, 10:30–15:30", "Tue Mar 9, 10:30–15:30", "Wed Mar 10, 10:30–15:30"]
  })
}

test "the form marks stops before it's finished, and follows other people's changes"
    with scenarios, test_tabs {
  play(() => {
    valley = open_valley()
    tab = valley.ann.open_tab("/outings/new?date={tomorrow}")
    set_stop(tab, 1, "Cave", "10:00")
    tab.click("Add a stop")
    close_place(valley.guide, valley.cave, "Flooded")
    wait(3s)
    expect problems(tab) == ["Stop 1, Cave · Tue Mar 2, 09:00–10:00 Cave is closed: Flooded"]
    set_stop(tab, 2, "Trail", "10:00")
    expect problems(tab)[1]
      == "Stop 2, Trail · Tue Mar 2, 10:00–10:00 The end has to be later than the start."
    expect tab.is_visible("No other start would do.")
    tab.type("Start", "")
    expect tab.is_visible("Fill in the day and every time to see what's free.")
  })
}

test "the form takes up to eight stops and seven days, and any of them can be removed"
    with scenarios, test_tabs {
  play(() => {
    valley = open_valley()
    tab = valley.ann.open_tab("/outings/new?date={tomorrow}")
    tab.click("Add a stop before stop 1")
    expect (tab.value("Until, for stop 1"), tab.value("Until, for stop 2")) == ("09:30", "10:00")
    for _ in 0..6 {
      tab.click("Add a stop")
      tab.click("Repeat on another day")
    }

    expect ["Add a stop", "Add a stop before stop 3", "Repeat on another day"].all(
      it => tab.is_disabled(it)
    )
    tab.click("Drop stop 2")
    tab.click("Remove day 2")
    expect (tab.value("Until, for stop 2"), tab.value("Day 2")) == ("11:00", "2027-03-04")
    tab.type("Day 2", tomorrow)
    expect tab.is_visible("Each day can only be listed once.")
  })
}

test "the form is still filled in after a look at the booking that's in the way"
    with scenarios, test_tabs {
  play(() => {
    valley = open_valley()
    bos = book(valley.bo, valley.gully, "12:00-15:00", day: "2027-03-03", group: "Teens")
    tab = valley.ann.open_tab("/outings/new?date={tomorrow}")
    tab.click("Repeat on another day")
    fill_in_usual(tab)
    tab.click("Teens (Bo) on Gully, 12:00–15:00")
    expect tab.address() == "/outings/new?date={tomorrow}"
    expect tab.attribute(css(".problems a"), "href") == "/bookings/{bos}"
    tab.click("07:00")
    tab.click("Reserve every stop")
    expect tab.texts(css("tbody time")) == ["Tue Mar 2, 07:00–12:00", "Wed Mar 3, 07:00–12:00"]
  })
}

// ## Changing

test "the form moves an outing over its own stops, and drops and adds some"
    with scenarios, test_tabs {
  play(() => {
    valley = open_valley()
    id = valley.book_usual(tomorrow)
    for other in [copy valley.bo, copy valley.guide] {
      expect not other.open_tab("/outings/{id}").is_visible("Change")
    }

    tab = valley.ann.open_tab("/outings/{id}")
    tab.click("Change")
    tab.type("Start", "09:00")
    for i, until in ["09:30", "12:30", "13:30", "14:00"] {
      tab.type("Until, for stop {i + 1}", until)
    }

    expect tab.is_visible("Every stop can be had.")
    tab.click("Save")
    expect tab.is_visible("Tue Mar 2, 09:00–14:00")

    tab.click("Change")
    tab.click("Drop stop 3")
    tab.click("Add a stop before stop 2")
    set_stop(tab, 2, "Gully", "10:30")
    tab.type("Until, for stop 4", "13:00")
    tab.click("Save")
    expect valley.stops(id)
      == ["Trail 09:00–09:30", "Gully 09:30–10:30", "Pillar 10:30–12:30", "Trail 12:30–13:00"]
    expect tab.texts(css(".dropped li")) == ["Cave Tue Mar 2, 12:30–13:30 Canceled"]
  })
}

test "a form that was opened before another change doesn't save over it" with scenarios, test_tabs {
  play(() => {
    valley = open_valley()
    id = valley.book_usual(tomorrow)
    tab = valley.ann.open_tab("/outings/{id}")
    tab.click("Change")
    tab.type("Until, for stop 4", "15:00")
    valley.change(id, (edit it) => { _ = it.stops.remove(2) })
    changed = valley.stops(id)
    tab.click("Save")
    expect valley.stops(id) == changed and tab.is_visible("Leave it")
  })
}

test "once it has begun, the form locks what's fixed, and lets a closed stop be left"
    with scenarios, test_tabs {
  play(() => {
    valley = open_valley()
    id = valley.book_usual()
    close_place(valley.guide, valley.trail, "Avalanche")
    skip_to("11:00")
    tab = valley.ann.open_tab("/outings/{id}")
    tab.click("Change")
    expect [
      "Group name",
      "How many",
      "Day",
      "Start",
      "Where is stop 1",
      "Until, for stop 1",
      "Where is stop 2",
      "Drop stop 2",
      "Add a stop before stop 2",
    ].all(it => tab.is_disabled(it))
    tab.type("Until, for stop 3", "13:15")
    expect problems(tab) == ["Stop 4, Trail · Mon Mar 1, 13:15–13:30 Trail is closed: Avalanche"]
    tab.type("Until, for stop 3", "13:00")
    tab.type("Until, for stop 2", "12:15")
    expect tab.is_visible("Every stop can be had.")
    tab.click("Save")
    expect valley.stops(id)[1..] == ["Pillar 09:00–12:15", "Cave 12:15–13:00", "Trail 13:00–13:30"]
  })
}

test "on a closed place, a save that alters nothing is accepted for a stop, but not for a booking"
    with scenarios, test_tabs {
  play(() => {
    valley = open_valley()
    (anns, bos) = (valley.book_usual(), book(valley.bo, valley.cave, "14:00-15:00", group: "Teens"))
    skip_to("08:00")
    close_place(valley.guide, valley.cave, "Icicles")
    bo = valley.bo.open_tab("/bookings/{bos}")
    bo.click("Change")
    bo.click("Save")
    expect bo.texts(css("dialog [role=alert]")) == ["Cave is closed: Icicles"]

    ann = valley.ann.open_tab("/outings/{anns}")
    ann.click("Change")
    ann.click("Save")
    expect ann.count(css("dialog")) == 0
    ann.click("Change")
    ann.type("How many", "5")
    ann.click("Save")
    expect ann.texts(css("dialog [role=alert]"))
      == ["The stop on Mon Mar 1, 12:00–13:00 can't be had. Cave is closed: Icicles"]
  })
}

// ## Running late

test "running late shows the new times, or names who is in the way" with scenarios, test_tabs {
  play(() => {
    valley = open_valley()
    id = valley.book_usual()
    _ = book(valley.bo, valley.gully, "14:00-16:00", group: "Teens")
    skip_to("11:50")
    tab = valley.ann.open_tab("/outings/{id}")
    tab.click("Running late")
    tab.type("Minutes late", "31")
    tab.click("Extend it")
    expect tab.screen().contains("Teens (Bo) on Gully")
    tab.type("Minutes late", "30")
    tab.click("Extend it")
    expect tab.texts(css(".stops time"))
      == ["08:30–09:00", "09:00–12:30", "12:30–13:30", "13:30–14:00"]
  })
}

test "running late that's sent after its stop is over doesn't extend the next"
    with scenarios, test_tabs {
  play(() => {
    valley = open_valley()
    id = valley.book_usual()
    skip_to("11:59")
    tab = valley.ann.open_tab("/outings/{id}")
    tab.click("Running late")
    tab.type("Minutes late", "15")
    wait(3m)
    expect tab.texts(css(".stops [aria-current] a")) == ["Cave"]
    tab.click("Extend it")
    expect tab.is_visible("That stop is already over.") and valley.stops(id) == usual_stops
  })
}
