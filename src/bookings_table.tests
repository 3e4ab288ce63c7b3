// The table under Bookings, through the page.
import test_tabs { BrowserTab, css }
import server/scenarios { move_clock, wait }
import ../share/slots { tomorrow }
import ./main { play }
import ./school { open_school }
import ./steps { book, book_outing, call_off, close_place, itinerary, new_stop, skip_to }
import ./users { signed_in }
import ./valley { open_valley }

fn rows(tab: BrowserTab) -> List<Text> { tab.texts(css("tbody tr")) }

test "the table lists bookings by when they start, with each one's status"
    with scenarios, test_tabs {
  play(() => {
    school = open_school()
    _ = book(school.ann, school.pillar, "09:00-12:00", day: "2027-03-02", group: "Tomorrow")
    _ = book(school.ann, school.slab, "03:00-17:00", group: "All day")
    _ = book(school.ann, school.gully, "03:00-03:10", group: "Done")
    call_off(school.bo, book(school.bo, school.gully, "10:00-11:00", group: "Dropped"))
    close_place(school.guide, school.pillar, "Cracked")
    wait(15m)

    tab = school.ann.open_tab("/bookings")
    expect tab.texts(css("tbody a")) == ["All day", "Tomorrow"]
    expect tab.texts(css("tbody time")) == ["Mon Mar 1, 03:00–17:00", "Tue Mar 2, 09:00–12:00"]
    tab.click("Everyone's")
    expect tab.texts(css("tbody a")) == ["All day", "Dropped", "Tomorrow"]
    expect tab.texts(css("tbody .badge")) == ["On the ice", "Canceled", "Place closed"]
    tab.click("Last 90 days")
    expect tab.texts(css("tbody a")) == ["Done"]
  })
}

test "an outing is one row under Bookings, and is past once its last stop is"
    with scenarios, test_tabs {
  play(() => {
    valley = open_valley()
    (id, next) = (valley.book_usual(), valley.book_usual(tomorrow))
    _ = book(valley.bo, valley.gully, "09:00-13:00", group: "Teens")
    valley.change(next, (edit it) => { _ = it.stops.remove(2) })
    valley.cancel(valley.ann, next)
    skip_to("10:20")
    tab = valley.ann.open_tab("/bookings?show=everyone")
    expect rows(tab) == [
      "Intro Mon Mar 1, 08:30–13:30 Trail → Pillar → Cave → Trail Ann 4 On the ice",
      "Teens Mon Mar 1, 09:00–13:00 Gully Bo 4 On the ice",
      "Intro Tue Mar 2, 08:30–13:30 Trail → Pillar → Trail Ann 4 Canceled",
    ]
    tab.click("Last 90 days")
    expect tab.count(css("tbody a")) == 0

    valley.end(valley.ann, id)
    wait(3s)
    expect rows(tab) == ["Intro Mon Mar 1, 08:30–10:20 Trail → Pillar Ann 4 Over"]
    tab.click("Mine")
    expect tab.texts(css("tbody time")) == ["Tue Mar 2, 08:30–13:30"]
    tab.click(css("tbody a"))
    expect tab.address() == "/outings/{next}"
  })
}

test "an outing's row shows a closure until its stop there is over" with scenarios, test_tabs {
  play(() => {
    valley = open_valley()
    _ = valley.book_usual()
    skip_to("10:00")
    close_place(valley.guide, valley.cave, "Icicles")
    tab = valley.ann.open_tab("/bookings")
    for (time, status) in [
      ("10:01", "Place closed"), ("12:30", "On closed ice"), ("13:00", "On the ice"),
    ] {
      skip_to(time)
      wait(3s)
      expect rows(tab)
        == ["Intro Mon Mar 1, 08:30–13:30 Trail → Pillar → Cave → Trail Ann 4 {status}"]
    }
  })
}

// ## Filtering and searching

test "filtering Bookings by a place finds the outings that stop there" with scenarios, test_tabs {
  play(() => {
    valley = open_valley()
    _ = valley.book_usual()
    _ = book(valley.ann, valley.cave, "14:00-15:00", group: "Snack")
    _ = book(valley.ann, valley.gully, "15:00-16:00", group: "Teens")
    tab = valley.ann.open_tab("/bookings")
    tab.click("Filter by Place")
    tab.click("Cave")
    expect tab.texts(css("tbody a")) == ["Intro", "Snack"]
    tab.click("Gully")
    tab.click("Cave")
    expect tab.texts(css("tbody a")) == ["Teens"]
  })
}

fn found_by(tab: BrowserTab, search: Str) -> List<Text> {
  tab.type(css("input[type=search]"), search)
  wait(1s)
  tab.texts(css("tbody time"))
}

test "searching Bookings finds a row by its day or its hours, and sorting stays in order of time"
    with scenarios, test_tabs {
  list = each("mine", "everyone", "past")
  play(() => {
    valley = open_valley()
    _ = book_outing(valley.ann, itinerary("2027-04-02", "13:00", [new_stop(valley.cave, "15:00")]))
    _ = book(valley.ann, valley.gully, "09:00-12:00", day: "2027-03-10")
    if list == "past" { move_clock(24h * 33) }
    tab = signed_in("Ann").open_tab("/bookings?show={list}")
    (march, april) = ("Wed Mar 10, 09:00–12:00", "Fri Apr 2, 13:00–15:00")
    for search in ["Mar 10", "wed", "12:00", "2027-03-10"] {
      expect found_by(tab, search) == [march]
    }

    for search in ["Apr 2", "Fri", "15:00"] { expect found_by(tab, search) == [april] }
    expect found_by(tab, "").size == 2
    tab.click("When")
    expect tab.texts(css("tbody time")) == [march, april]
    tab.click("When")
    expect tab.texts(css("tbody time")) == [april, march]
  })
}

test "every word that a row under Bookings shows finds that row" with scenarios, test_tabs {
  play(() => {
    valley = open_valley()
    _ = (valley.book_usual(tomorrow), book(valley.bo, valley.gully, "03:00-17:45", group: "Teens"))
    tab = valley.ann.open_tab("/bookings?show=everyone")
    shown = rows(tab)
    expect shown.size == 2
    for row in shown {
      // A keyboard has a hyphen, and not the dash that's between the hours.
      for search in row.split(' ').list() + row.replace("–", "-").split(' ').list() + [row[..]] {
        _ = found_by(tab, search)
        expect rows(tab).has(row)
      }
    }
  })
}
