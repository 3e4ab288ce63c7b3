// An outing's own screen, and how other screens show it, through the page.
import test_tabs { BrowserTab, css }
import server/scenarios { move_clock, wait }
import ../share/slots { tomorrow }
import ./main { play }
import ./steps { book, book_outing, close_place, itinerary, new_stop, skip_to }
import ./users { signed_in }
import ./valley { open_valley }

fn stops(tab: BrowserTab) -> List<Text> { tab.texts(css(".stops li")) }

test "an outing's page lists its stops in order, marking the present one and any that's closed"
    with scenarios, test_tabs {
  play(() => {
    valley = open_valley()
    id = valley.book_usual()
    skip_to("10:00")
    close_place(valley.guide, valley.trail, "Avalanche")
    tab = valley.bo.open_tab("/outings/{id}")
    expect tab.is_visible("Outing for Intro") and tab.is_visible("Mon Mar 1, 08:30–13:30")
    expect stops(tab) == [
      "08:30–09:00 Trail Over",
      "09:00–12:00 Pillar Keeps clear: Trail On the ice",
      "12:00–13:00 Cave Booked",
      "13:00–13:30 Trail Closed: Avalanche This stop keeps its ground only until its end time, 13:30. Place closed",
    ]
    expect tab.texts(css(".stops [aria-current] a")) == ["Pillar"]
    expect tab.texts(css("dd")) == ["Place closed", "Ann", "4 people"]

    valley.change(id, (edit it) => { _ = it.stops.remove(3) })
    wait(3s)
    expect stops(tab).size == 3 and tab.texts(css("dd"))[0] == "On the ice"
    expect tab.texts(css(".dropped li")) == ["Trail Mon Mar 1, 13:00–13:30 Canceled"]
  })
}

test "a stop leads to its outing from the board, a place, a notice and its own address"
    with scenarios, test_tabs {
  play(() => {
    valley = open_valley()
    id = valley.book_usual()
    close_place(valley.guide, valley.cave, "Flooded")
    tab = valley.ann.open_tab("/?from=08:00&until=09:00")
    expect tab.texts(css("button.tile"))[..3]
      == ["Pillar Above Intro", "Gully Above Intro", "Trail Intro (Ann)"]
    for (address, links, count) in [
      ("/", ".bookings a", 4),
      ("/", ".bar.occupied", 4),
      ("/", ".upset a", 1),
      ("/?from=08:00&until=14:00&place={valley.gully}", ".verdict a", 2),
      ("/places/{valley.trail}", "#on-it a", 2),
    ] {
      tab.visit(address)
      expect tab.count(css(links)) == count
      expect tab.count(css("{links}[href='/outings/{id}']")) == count
    }

    tab.visit("/bookings/{valley.outing(id).stops[2].id}")
    expect tab.address() == "/outings/{id}"
  })
}

test "the board and a closure count an outing's group and its people once"
    with scenarios, test_tabs {
  play(() => {
    valley = open_valley()
    _ = valley.book_usual(tomorrow)
    tab = valley.guide.open_tab("/?date={tomorrow}")
    expect tab.is_visible("1 booking, for 4 people.")
      and tab.texts(css(".weekday"))[1] == "Tue 2 1 out"
    _ = book(valley.ann, valley.trail, "15:00-16:00", day: tomorrow)
    wait(3s)
    expect tab.is_visible("2 bookings, for 8 people.")
      and tab.texts(css(".weekday"))[1] == "Tue 2 2 out"

    tab.visit("/places/{valley.trail}")
    tab.click("Close to bookings")
    expect tab.is_visible("This affects 2 bookings, for 8 people.")
  })
}

fn rows(tab: BrowserTab) -> List<Text> { tab.texts(css("tbody tr")) }

test "an outing is one row under Bookings, and is past once its last stop is"
    with scenarios, test_tabs {
  play(() => {
    valley = open_valley()
    (id, next) = (valley.book_usual(), valley.book_usual(tomorrow))
    _ = book(valley.bo, valley.gully, "09:00-13:00", group: "Teens")
    valley.change(next, (edit it) => { _ = it.stops.remove(2) })
    valley.cancel(valley.ann, next)
    skip_to("10:20")
    tab = valley.ann.open_tab("/bookings?show=everyone")
    expect rows(tab) == [
      "Intro Mon Mar 1, 08:30–13:30 Trail → Pillar → Cave → Trail Ann 4 On the ice",
      "Teens Mon Mar 1, 09:00–13:00 Gully Bo 4 On the ice",
      "Intro Tue Mar 2, 08:30–13:30 Trail → Pillar → Trail Ann 4 Canceled",
    ]
    tab.click("Last 90 days")
    expect tab.count(css("tbody a")) == 0

    valley.end(valley.ann, id)
    wait(3s)
    expect rows(tab) == ["Intro Mon Mar 1, 08:30–10:20 Trail → Pillar Ann 4 Over"]
    tab.click("Mine")
    expect tab.texts(css("tbody time")) == ["Tue Mar 2, 08:30–13:30"]
    tab.click(css("tbody a"))
    expect tab.address() == "/outings/{next}"
  })
}

test "an outing's row shows a closure until its stop there is over" with scenarios, test_tabs {
  play(() => {
    valley = open_valley()
    _ = valley.book_usual()
    skip_to("10:00")
    close_place(valley.guide, valley.cave, "Icicles")
    tab = valley.ann.open_tab("/bookings")
    for (time, status) in [
      ("10:01", "Place closed"), ("12:30", "On closed ice"), ("13:00", "On the ice"),
    ] {
      skip_to(time)
      wait(3s)
      expect rows(tab)
        == ["Intro Mon Mar 1, 08:30–13:30 Trail → Pillar → Cave → Trail Ann 4 {status}"]
    }
  })
}

test "filtering Bookings by a place finds the outings that stop there" with scenarios, test_tabs {
  play(() => {
    valley = open_valley()
    _ = valley.book_usual()
    _ = book(valley.ann, valley.cave, "14:00-15:00", group: "Snack")
    _ = book(valley.ann, valley.gully, "15:00-16:00", group: "Teens")
    tab = valley.ann.open_tab("/bookings")
    tab.click("Filter by Place")
    tab.click("Cave")
    expect tab.texts(css("tbody a")) == ["Intro", "Snack"]
    tab.click("Gully")
    tab.click("Cave")
    expect tab.texts(css("tbody a")) == ["Teens"]
  })
}

fn found_by(tab: BrowserTab, search: Str) -> List<Text> {
  tab.type(css("input[type=search]"), search)
  wait(1s)
  tab.texts(css("tbody time"))
}

test "searching Bookings finds a row by its day or its hours, and sorting stays in order of time"
    with scenarios, test_tabs {
  list = each("mine", "everyone", "past")
  play(() => {
    valley = open_valley()
    _ = book_outing(valley.ann, itinerary("2027-04-02", "13:00", [new_stop(valley.cave, "15:00")]))
    _ = book(valley.ann, valley.gully, "09:00-12:00", day: "2027-03-10")
    if list == "past" { move_clock(24h * 33) }
    tab = signed_in("Ann").open_tab("/bookings?show={list}")
    (march, april) = ("Wed Mar 10, 09:00–12:00", "Fri Apr 2, 13:00–15:00")
    for search in ["Mar 10", "wed", "12:00", "2027-03-10"] {
      expect found_by(tab, search) == [march]
    }

    for search in ["Apr 2", "Fri", "15:00"] { expect found_by(tab, search) == [april] }
    expect found_by(tab, "").size == 2
    tab.click("When")
    expect tab.texts(css("tbody time")) == [march, april]
    tab.click("When")
    expect tab.texts(css("tbody time")) == [april, march]
  })
}

test "every word that a row under Bookings shows finds that row" with scenarios, test_tabs {
  play(() => {
    valley = open_valley()
    _ = (valley.book_usual(tomorrow), book(valley.bo, valley.gully, "03:00-17:45", group: "Teens"))
    tab = valley.ann.open_tab("/bookings?show=everyone")
    shown = rows(tab)
    expect shown.size == 2
    for row in shown {
      // A keyboard has a hyphen, and not the dash that's between the hours.
      for search in row.split(' ').list() + row.replace("–", "-").split(' ').list() + [row[..]] {
        _ = found_by(tab, search)
        expect rows(tab).has(row)
      }
    }
  })
}
