// Canceling an outing and "End now", through the page.
import test_tabs { css }
import server/scenarios { checkpoint, wait }
import ./main { play }
import ./notices
import ./old_screens { Event, Opening, confirm_and_reconnect, leave_open, says_why_not }
import ./steps { book, change, plan, skip_to }
import ./valley { open_valley, usual_stops }

test "an instructor cancels their own outing with no reason" with scenarios, test_tabs {
  play(() => {
    valley = open_valley()
    address = "/outings/{valley.book_usual()}"
    expect not valley.bo.open_tab(address).is_visible("Cancel outing")
    tab = valley.ann.open_tab(address)
    expect not tab.is_visible("End now") and not tab.is_visible("Running late")
    tab.click("Cancel outing")
    tab.click("Cancel it")
    expect tab.is_visible("Canceled by Ann") and not tab.is_visible("Change")
    expect tab.texts(css(".stops .badge")) == ["Canceled", "Canceled", "Canceled", "Canceled"]
  })
}

test "the head guide ends an outing with a reason, which its instructor sees"
    with scenarios, test_tabs {
  play(() => {
    valley = open_valley()
    id = valley.book_usual()
    skip_to("10:20")
    office = valley.guide.open_tab("/outings/{id}")
    expect not office.is_visible("Cancel outing") and not office.is_visible("Running late")
    office.click("End now")
    expect office.is_visible("Is everyone off Pillar?")
    office.click("Everyone is off")
    expect valley.stops(id) == usual_stops
    office.type("Reason", "Too warm")
    office.click("Everyone is off")

    tab = valley.ann.open_tab("/")
    expect tab.texts(css(".upset strong")) == ["Head guide ended your outing at 10:20: Too warm"]
    tab.click("View outing")
    expect tab.is_visible("Ended early by Head guide: Too warm")
    expect tab.texts(css(".stops li")) == [
      "08:30–09:00 Trail Over",
      "09:00–10:20 Pillar Over",
      "12:00–13:00 Cave Canceled",
      "13:00–13:30 Trail Canceled",
    ]
  })
}

// ## Old screens

test "a change that comes while the head guide is canceling stops the first press"
    with scenarios, test_tabs {
  what = each("booking", "outing")
  play(() => {
    valley = open_valley()
    (single, outing) = (book(valley.ann, valley.cave, "14:00-15:00"), valley.book_usual())
    office = valley.guide.open_tab("/{what}s/{if what == "booking" { single } else { outing }}")
    office.click("Cancel {what}")
    office.type("Reason", "Too warm")
    change(valley.ann, single, plan(valley.cave, "14:00-16:00"))
    valley.change(outing, (edit it) => { it.size = 5 })
    wait(3s)
    office.click("Cancel it")
    expect office.count(css("dialog [role=alert]")) == 1 and office.value("Reason") == "Too warm"
    office.click("Cancel it")
    expect office.is_visible("Canceled by Head guide: Too warm")
  })
}

test "an answer from a phone that had no signal doesn't end the next stop"
    with scenarios, test_tabs {
  play(() => {
    valley = open_valley()
    id = valley.book_usual()
    skip_to("12:58")
    tab = valley.ann.open_tab("/outings/{id}")
    tab.set_network(:offline)
    skip_to("13:08")
    tab.click("End now")
    expect tab.is_visible("Is everyone off Cave?")
    confirm_and_reconnect(tab)
    expect valley.stops(id) == usual_stops and tab.is_visible("That stop is already over.")
    expect book(valley.bo, valley.gully, "13:10-14:00") fails e
      and e.message.contains("Intro (Ann) on Trail")

    tab.click("Keep it")
    skip_to("13:12")
    tab.click("End now")
    expect tab.is_visible("Is everyone off Trail?")
    tab.click("Everyone is off")
    expect valley.stops(id) == usual_stops[..3] + ["Trail 13:00–13:12"]
    expect not tab.is_visible("Everyone is off")
  })
}

test "a head guide's open question stays about its stop, and is refused once that's over"
    with scenarios, test_tabs {
  (opened_at, place, refusal) = each(
    ("12:59", "Cave", "That stop is already over."),
    ("13:29", "Trail", "That outing is already over."),
  )
  play(() => {
    valley = open_valley()
    id = valley.book_usual()
    skip_to(opened_at)
    (office, since) = (valley.guide.open_tab("/outings/{id}"), checkpoint())
    office.click("End now")
    wait(2m)
    expect office.is_visible("Is everyone off {place}?")
    office.type("Reason", "Too warm")
    office.click("Everyone is off")
    wait(30s)
    expect office.is_visible(refusal) and valley.stops(id) == usual_stops
    expect since.outgoing_calls("MAIL").is_empty()
    expect valley.ann.send(Server.notices.mine()).is_empty()
  })
}

test "however old the screen, \"End now\" ends the stop that it asked about, or says why not" (
  opening: Opening,
  events: [Event?; 2],
  has_signal: Bool,
  is_guide: Bool,
) with scenarios, test_tabs {
  set_time_limit(120s)
  play(() => {
    valley = open_valley()
    id = valley.book_usual()
    skip_to(opening.time)
    tab = (if is_guide { copy valley.guide } else { copy valley.ann }).open_tab("/outings/{id}")
    shown = valley.outing(id)
    asked = shown.present_stop() else never
    heading = "Is everyone off {asked.place_name}?"
    tab.click("End now")
    tab.type(if is_guide { "Reason" } else { "Reason, if any" }, "Too warm")
    expect tab.is_visible(heading)

    before = leave_open(valley, id, tab, events, has_signal)
    confirm_and_reconnect(tab)
    after = valley.outing(id)
    if before.present_stop()?.id == asked.id and before.itinerary == shown.itinerary {
      expect after.stops.filter(it => it.end_reason is not none).map(it => it.id) == [asked.id]
    } else {
      expect after.itinerary == before.itinerary and after.stops.all(it => it.end_reason is none)
      expect tab.is_visible(heading) and says_why_not(tab)
    }
  })
}
