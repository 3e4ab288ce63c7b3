// The board, through the page.
import test_tabs { BrowserTab, css }
import server/scenarios { wait }
import ./account { joined }
import ./main { play }
import ./school { book, call_off, open_school }

fn tiles(tab: BrowserTab) -> List<Text> { tab.texts(css("button.tile")) }

fn choose(tab: BrowserTab, name: Str) { tab.click(css("button.tile strong", text: name)) }

test "with no places, the board says what's missing" with scenarios, test_tabs {
  play(() => {
    tab = joined("Ann").open_tab("/")
    expect tab.is_visible("The route book is empty") and tab.is_visible("Nobody is booked.")
  })
}

test "the wall shows who is out during the slot, and shades what's under them"
    with scenarios, test_tabs {
  play(() => {
    school = open_school()
    _ = book(school.ann, school.pillar, "09:00-12:00")
    _ = book(school.bo, school.base, "12:00-13:00", group: "Lunch")
    call_off(school.bo, book(school.bo, school.gully, "09:00-12:00"))
    tab = school.bo.open_tab("/")
    expect tiles(tab)
      == ["Pillar Intro (Ann)", "Curtain Under Intro", "Gully Free", "Base Under Intro"]
    expect tab.texts(css("button.exposed strong")) == ["Curtain", "Base"]
    expect tab.count(css("path.exposed")) == 2

    tab.type("From", "12:00")
    expect tab.is_visible("The end has to be later than the start.") and tiles(tab).is_empty()
    tab.type("Until", "14:00")
    expect tiles(tab)
      == ["Pillar Above Lunch", "Curtain Above Lunch", "Gully Above Lunch", "Base Lunch (Bo)"]
    choose(tab, "Pillar")
    expect tab.texts(css("button.shaded strong")) == ["Curtain", "Base"]
    expect tab.texts(css("button.blocking strong")) == ["Base"]
    tab.click("Goat Canyon")
    expect tiles(tab) == ["Slab Free"]
  })
}

test "the week counts each day's groups, and the board follows the clock"
    with scenarios, test_tabs {
  play(() => {
    school = open_school()
    for id in [copy school.pillar, copy school.slab] {
      _ = book(school.ann, id, "09:00-12:00", day: "2027-03-03")
    }

    wait(10h + 20m)
    tab = school.bo.open_tab("/")
    expect (tab.value("From"), tab.value("Until")) == ("13:15", "16:15")
    expect tab.texts(css(".weekday"))[..4] == ["Today 1", "Tue 2", "Wed 3 2 out", "Thu 4"]
    tab.click(css(".weekday strong", text: "3"))
    expect tab.is_visible("Wednesday, March 3, 2027")
      and tab.is_visible("2 bookings, for 8 people.")
    tab.click("Next week")
    expect tab.is_visible("Wednesday, March 10, 2027") and tab.is_visible("Nobody is booked.")
  })
}
