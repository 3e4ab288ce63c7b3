// A booking's own screen, through the page.
import test_tabs { BrowserTab, css }
import server/scenarios { wait }
import ../share/plans { Plan }
import ../share/slots { Slot, at_minute, clock }
import ./main { play }
import ./school { open_school }
import ./steps { book, booking, close_place, link_places, plan, skip_to }

test "anyone sees what a booking keeps clear, and the head guide can cancel it"
    with scenarios, test_tabs {
  play(() => {
    school = open_school()
    address = "/bookings/{book(school.ann, school.pillar, "09:00-12:00")}"
    (bo, guide) = (school.bo.open_tab(address), school.guide.open_tab(address))
    expect bo.texts(css("dd")) == ["Booked", "Ann", "4 people", "Pillar", "Curtain, Base"]
    expect not bo.is_visible("Cancel booking") and not guide.is_visible("Change")

    guide.click("Cancel booking")
    guide.type("Reason", "Too warm")
    guide.click("Cancel it")
    wait(3s)
    expect bo.is_visible("Canceled by Head guide: Too warm")
    expect bo.texts(css("dd")) == ["Canceled", "Ann", "4 people", "Pillar"]
  })
}

test "once a booking begins, its screen offers to extend it or end it" with scenarios, test_tabs {
  play(() => {
    school = open_school()
    id = book(school.ann, school.pillar, "03:01-05:00")
    tab = school.ann.open_tab("/bookings/{id}")
    expect tab.is_visible("Cancel booking") and not tab.is_visible("End now")
    wait(3m)
    tab.click("Change")
    expect tab.is_disabled("Where") and tab.is_disabled("From")
    tab.type("Until", "06:00")
    tab.click("Save")
    expect tab.is_visible("Mon Mar 1, 03:01–06:00")

    tab.click("End now")
    tab.click("Everyone is off")
    expect tab.is_visible("Mon Mar 1, 03:01–03:03") and booking(school.ann, id).phase is :over
  })
}

test "a group that has already left isn't shown as in the way of an extension"
    with scenarios, test_tabs {
  play(() => {
    school = open_school()
    id = book(school.ann, school.pillar, "03:00-05:00")
    _ = book(school.bo, school.slab, "03:00-03:30", group: "Gone")
    _ = book(school.bo, school.slab, "06:00-07:00", group: "Next")
    wait(30m)
    link_places(school.guide, school.base, school.slab)

    tab = school.ann.open_tab("/bookings/{id}")
    tab.click("Change")
    tab.type("Until", "06:01")
    expect tab.texts(css(".verdict a")) == ["Next (Bo), 06:00–07:00"]
    tab.type("Until", "06:00")
    expect tab.is_visible("No other group of ours is on it, above it or below it.")
    tab.click("Save")
    expect booking(school.ann, id).plan == plan(school.pillar, "03:00-06:00")
  })
}

test "an instructor moves off a closed route, to a time when the new one is free"
    with scenarios, test_tabs {
  play(() => {
    school = open_school()
    id = book(school.ann, school.pillar, "09:00-12:00")
    _ = book(school.bo, school.base, "13:00-18:00", group: "Lunch")
    close_place(school.guide, school.pillar, "Cracked")
    tab = school.ann.open_tab("/bookings/{id}")
    expect tab.is_visible("Pillar is closed: Cracked")
    expect tab.is_visible(
      "This booking keeps its ground only until its end time, 12:00, unless it's moved or called off first."
    )

    tab.click("Change")
    expect tab.is_visible("While it's on a closed place, you can only give it an earlier end.")

    // The booking isn't in its own way.
    tab.type("Where", "Curtain")
    expect tab.is_visible("No other group of ours is on it, above it or below it.")

    tab.type("Until", "14:00")
    expect tab.is_visible("Your ice would reach them: Curtain → Base")
    tab.click("08:00–13:00")
    tab.click("Save")
    expect booking(school.ann, id).plan == plan(school.curtain, "08:00-13:00")
    expect not tab.is_visible("Pillar is closed: Cracked")
  })
}

// ## Changing a booking that stays on a closed place

test "the form tells a group that had begun that it can still extend" with scenarios, test_tabs {
  play(() => {
    school = open_school()
    id = book(school.ann, school.pillar, "03:00-05:00")
    tab = school.ann.open_tab("/bookings/{id}")
    tab.click("Change")
    close_place(school.guide, school.pillar, "Cracked")
    wait(3s)
    expect tab.is_visible("While it's on a closed place, you can only extend or shorten it.")
  })
}

// The booking starts at 09:00.
table Timing         | closed_at: Str | now: Str | has_begun: Bool | had_begun: Bool {
  yet_to_begin       | "08:00"        | "08:30"  | false           | false
  begun_since        | "08:59"        | "10:00"  | true            | false
  closed_as_it_began | "09:00"        | "10:00"  | true            | true
}

type Detail = day | start | group | size | nothing_else

fn edited(saved: Plan, end_hour: Int, detail: Detail) -> Plan {
  var wanted = Plan { ..saved, slot: Slot { ..saved.slot, until: at_minute(end_hour * 60) } }
  match detail {
    :day => wanted.slot.day = saved.slot.day.plus_days(1) else never
    :start => wanted.slot.from = at_minute(9 * 60 + 30)
    :group => wanted.group = "Others"
    :size => wanted.size = 3
    :nothing_else => {}
  }

  wanted
}

test "on a closed place, the preview and the server both allow just what the rules do"
    with scenarios, test_tabs {
  set_time_limit(120s)
  timing = each(Timing.yet_to_begin, :begun_since, :closed_as_it_began)
  play(() => {
    school = open_school()
    id = book(school.ann, school.pillar, "09:00-12:00")
    _ = book(school.bo, school.base, "14:00-15:00")
    skip_to(timing.closed_at)
    close_place(school.guide, school.pillar, "Cracked")
    skip_to(timing.now)
    tab = school.ann.open_tab("/bookings/{id}")
    for end_hour in [12, 15, 13, 11, 10, 14] {
      for detail in Detail.all {
        // The form doesn't offer these once the booking has begun.
        if timing.has_begun and detail is :day | :start { continue }

        saved = booking(school.ann, id).plan
        wanted = edited(saved, end_hour, detail)
        is_extension = wanted.slot.until > saved.slot.until and end_hour <= 14
        is_shortening =
          wanted.slot.until < saved.slot.until and clock(wanted.slot.until) > timing.now
        is_allowed =
          detail is :nothing_else and (is_shortening or (is_extension and timing.had_begun))

        tab.click("Change")
        fill_in(tab, wanted)
        expect tab.count(css(".verdict .{if is_allowed { "success" } else { "danger" }}")) == 1
        tab.click("Save")
        expect booking(school.ann, id).plan == if is_allowed { wanted } else { saved }
        if tab.is_visible("Leave it") { tab.click("Leave it") }
      }
    }
  })
}

fn fill_in(tab: BrowserTab, wanted: Plan) {
  if tab.is_enabled("Day") {
    tab.type("Day", "{wanted.slot.day}")
    tab.type("From", clock(wanted.slot.from))
  }

  tab.type("Until", clock(wanted.slot.until))
  tab.type("Group name", wanted.group)
  tab.type("How many", "{wanted.size}")
}
