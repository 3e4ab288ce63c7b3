// What "End now" and "Move on" ask, and what the answer does when the screen is out of date.
import test_tabs { BrowserTab, css }
import server/scenarios { checkpoint, wait }
import ./main { play }
import ./notices
import ./school { book, skip_to }
import ./valley { open_valley, usual_stops }

// Gives the answer with no signal, which then returns.
fn confirm_and_reconnect(tab: BrowserTab) {
  tab.click("Everyone is off")
  wait(3s)
  tab.set_network(:ok)
  wait(15s)
}

// ## End now

test "an answer from a phone that had no signal doesn't end the next stop"
    with scenarios, test_tabs {
  play(() => {
    valley = open_valley()
    id = valley.book_usual()
    skip_to("12:58")
    tab = valley.ann.open_tab("/outings/{id}")
    tab.set_network(:offline)
    skip_to("13:08")
    tab.click("End now")
    expect tab.is_visible("Is everyone off Cave?")
    confirm_and_reconnect(tab)
    expect valley.stops(id) == usual_stops and tab.is_visible("That stop is already over.")
    expect book(valley.bo, valley.gully, "13:10-14:00") fails e
      and e.message.contains("Intro (Ann) on Trail")

    tab.click("Keep it")
    skip_to("13:12")
    tab.click("End now")
    expect tab.is_visible("Is everyone off Trail?")
    tab.click("Everyone is off")
    expect valley.stops(id) == usual_stops[..3] + ["Trail 13:00–13:12"]
    expect not tab.is_visible("Everyone is off")
  })
}

test "a head guide's open question stays about its stop, and is refused once that's over"
    with scenarios, test_tabs {
  (opened_at, place, refusal) = each(
    ("12:59", "Cave", "That stop is already over."),
    ("13:29", "Trail", "That outing is already over."),
  )
  play(() => {
    valley = open_valley()
    id = valley.book_usual()
    skip_to(opened_at)
    (office, since) = (valley.guide.open_tab("/outings/{id}"), checkpoint())
    office.click("End now")
    wait(2m)
    expect office.is_visible("Is everyone off {place}?")
    office.type("Reason", "Too warm")
    office.click("Everyone is off")
    wait(30s)
    expect office.is_visible(refusal) and valley.stops(id) == usual_stops
    expect since.outgoing_calls("MAIL").is_empty()
    expect valley.ann.send(Server.notices.mine()).is_empty()
  })
}
