// An outing's own screen, and how other screens show it, through the page.
import test_tabs { BrowserTab, css }
import server/scenarios { wait }
import ../share/slots { tomorrow }
import ./main { play }
import ./steps { book, close_place, skip_to }
import ./valley { open_valley }

fn stops(tab: BrowserTab) -> List<Text> { tab.texts(css(".stops li")) }

test "an outing's page lists its stops in order, marking the present one and any that's closed"
    with scenarios, test_tabs {
  play(() => {
    valley = open_valley()
    id = valley.book_usual()
    skip_to("10:00")
    close_place(valley.guide, valley.trail, "Avalanche")
    tab = valley.bo.open_tab("/outings/{id}")
    expect tab.is_visible("Outing for Intro") and tab.is_visible("Mon Mar 1, 08:30–13:30")
    expect stops(tab) == [
      "08:30–09:00 Trail Over",
      "09:00–12:00 Pillar Keeps clear: Trail On the ice",
      "12:00–13:00 Cave Booked",
      "13:00–13:30 Trail Closed: Avalanche This stop keeps its ground only until its end time, 13:30. Place closed",
    ]
    expect tab.texts(css(".stops [aria-current] a")) == ["Pillar"]
    expect tab.texts(css("dd")) == ["Place closed", "Ann", "4 people"]

    valley.change(id, (edit it) => { _ = it.stops.remove(3) })
    wait(3s)
    expect stops(tab).size == 3 and tab.texts(css("dd"))[0] == "On the ice"
    expect tab.texts(css(".dropped li")) == ["Trail Mon Mar 1, 13:00–13:30 Canceled"]
  })
}

test "a stop leads to its outing from the board, a place, a notice and its own address"
    with scenarios, test_tabs {
  play(() => {
    valley = open_valley()
    id = valley.book_usual()
    close_place(valley.guide, valley.cave, "Flooded")
    tab = valley.ann.open_tab("/?from=08:00&until=09:00")
    expect tab.texts(css("button.tile"))[..3]
      == ["Pillar Above Intro", "Gully Above Intro", "Trail Intro (Ann)"]
    for (address, links, count) in [
      ("/", ".bookings a", 4),
      ("/", ".bar.occupied", 4),
      ("/", ".upset a", 1),
      ("/?from=08:00&until=14:00&place={valley.gully}", ".verdict a", 2),
      ("/places/{valley.trail}", "#on-it a", 2),
    ] {
      tab.visit(address)
      expect tab.count(css(links)) == count
      expect tab.count(css("{links}[href='/outings/{id}']")) == count
    }

    tab.visit("/bookings/{valley.outing(id).stops[2].id}")
    expect tab.address() == "/outings/{id}"
  })
}

test "the board and a closure count an outing's group and its people once"
    with scenarios, test_tabs {
  play(() => {
    valley = open_valley()
    _ = valley.book_usual(tomorrow)
    tab = valley.guide.open_tab("/?date={tomorrow}")
    expect tab.is_visible("1 booking, for 4 people.")
      and tab.texts(css(".weekday"))[1] == "Tue 2 1 out"
    _ = book(valley.ann, valley.trail, "15:00-16:00", day: tomorrow)
    wait(3s)
    expect tab.is_visible("2 bookings, for 8 people.")
      and tab.texts(css(".weekday"))[1] == "Tue 2 2 out"

    tab.visit("/places/{valley.trail}")
    tab.click("Close to bookings")
    expect tab.is_visible("This affects 2 bookings, for 8 people.")
  })
}
