// The board, through the page.
import test_tabs { BrowserTab, css, open_blank_tab }
import time { TimeOfDay }
import server/scenarios { wait }
import ../share/slots { Slot, at_minute, last_minute, minute_of, slot, tomorrow }
import ./links
import ./main { play }
import ./schedule
import ./school { open_school }
import ./steps { add_place, book, call_off, close_place, link_places, plan }
import ./users { head_guide, joined, sign_in_by_form }

fn tiles(tab: BrowserTab) -> List<Text> { tab.texts(css("button.tile")) }

fn choose(tab: BrowserTab, name: Str) { tab.click(css("button.tile strong", text: name)) }

test "with no places, the board says what's missing" with scenarios, test_tabs {
  play(() => {
    tab = joined("Ann").open_tab("/")
    expect tab.is_visible("The route book is empty") and tab.is_visible("Nobody is booked.")
  })
}

test "the wall shows who is out during the slot, and shades what's under them"
    with scenarios, test_tabs {
  play(() => {
    school = open_school()
    _ = book(school.ann, school.pillar, "09:00-12:00")
    _ = book(school.bo, school.base, "12:00-13:00", group: "Lunch")
    call_off(school.bo, book(school.bo, school.gully, "09:00-12:00"))
    tab = school.bo.open_tab("/")
    expect tiles(tab)
      == ["Pillar Intro (Ann)", "Curtain Under Intro", "Gully Free", "Base Under Intro"]
    expect tab.texts(css("button.exposed strong")) == ["Curtain", "Base"]
    expect tab.count(css("path.exposed")) == 2

    tab.type("From", "12:00")
    expect tab.is_visible("The end has to be later than the start.") and tiles(tab).is_empty()
    tab.type("Until", "14:00")
    expect tiles(tab)
      == ["Pillar Above Lunch", "Curtain Above Lunch", "Gully Above Lunch", "Base Lunch (Bo)"]
    choose(tab, "Pillar")
    expect tab.texts(css("button.shaded strong")) == ["Curtain", "Base"]
    expect tab.texts(css("button.blocking strong")) == ["Base"]
    tab.click("Goat Canyon")
    expect tiles(tab) == ["Slab Free"]
  })
}

test "if groups take turns in the slot, each place shows its own" with scenarios, test_tabs {
  play(() => {
    school = open_school()
    _ = book(school.bo, school.base, "09:00-10:00", group: "Lunch")
    _ = book(school.ann, school.pillar, "10:00-12:00")
    expect tiles(school.bo.open_tab("/"))
      == ["Pillar Intro (Ann)", "Curtain Under Intro", "Gully Above Lunch", "Base Lunch (Bo)"]
  })
}

test "the week counts each day's groups, and the board follows Alberta's clock"
    with scenarios, test_tabs {
  play(() => {
    school = open_school()
    for id in [copy school.pillar, copy school.slab] {
      _ = book(school.ann, id, "09:00-12:00", day: "2027-03-03")
    }

    wait(10h + 20m)
    tab = open_blank_tab()
    tab.set_time_zone("Asia/Tokyo")
    tab.visit("/")
    sign_in_by_form(tab, "bo", "a-password")
    expect (tab.value("From"), tab.value("Until")) == ("13:15", "16:15")
    expect tab.texts(css(".weekday"))[..4] == ["Today 1", "Tue 2", "Wed 3 2 out", "Thu 4"]
    tab.click(css(".weekday strong", text: "3"))
    expect tab.is_visible("Wednesday, March 3, 2027")
      and tab.is_visible("2 bookings, for 8 people.")
    tab.click("Next week")
    expect tab.is_visible("Wednesday, March 10, 2027") and tab.is_visible("Nobody is booked.")
  })
}

test "the timeline puts each booking at its hours, on every place that it holds"
    with scenarios, test_tabs {
  play(() => {
    school = open_school()
    _ = book(school.ann, school.curtain, "09:00-12:30")
    tab = school.bo.open_tab("/")
    expect tab.texts(css(".lane"))[1..]
      == ["Pillar Above Intro", "Curtain Intro (Ann)", "Gully", "Base Under Intro"]
    expect tab.attribute(css(".bar.occupied"), "style") == "left: 20%; width: 35%;"

    // The scale now runs from 04:00 to midnight.
    _ = book(school.bo, school.gully, "04:30-23:10")
    wait(3s)
    expect tab.attribute(css(".bar.over-group"), "style") == "left: 25%; width: 17.5%;"
  })
}

test "places with no links stand apart under a label, even once a link to one is refused"
    with scenarios, test_tabs {
  width = each(1280, 390)
  play(() => {
    (guide, ann, bo) = (head_guide(), joined("Ann"), joined("Bo"))
    (pillar, base) = (add_place(guide, "Pillar"), add_place(guide, "Base"))
    guide.send(Server.links.add(pillar, base))
    curtain = add_place(guide, "Curtain")
    _ = add_place(guide, "Lunch cave", kind: :waiting_area)
    _ = book(ann, curtain, "09:00-12:00", day: tomorrow)
    _ = book(bo, base, "10:00-11:00", day: tomorrow, group: "Teens")

    office = guide.open_tab("/places/{curtain}")
    office.type("Add a place below", "Base")
    office.click("Link below")
    expect office.texts(css(".neighbors-below .bookings a")) == ["Intro (Ann)", "Teens (Bo)"]
    expect office.is_visible("This link isn't saved.")
    expect office.texts(css(".apart .tile strong")) == ["Curtain", "Lunch cave"]

    tab = bo.open_tab("/?date={tomorrow}")
    tab.resize(width, 800)
    expect tab.texts(css(".wall .tile")) == ["Pillar Above Teens", "Base Teens (Bo)"]
    expect tab.has_text(css(".apart"), "No links recorded")
    expect tab.texts(css(".apart .tile")) == ["Curtain Intro (Ann)", "Lunch cave Free"]
    expect tab.texts(css(".lane button")) == ["Pillar", "Base", "Curtain", "Lunch cave"]
    choose(tab, "Curtain")
    expect tab.is_visible("They have Curtain then.")
    fill_in(tab, "Lunch cave")
    tab.click("Reserve Tue Mar 2, 09:00–12:00")
    expect tab.is_visible("Intro on Lunch cave")
  })
}

test "a crag with no links has nothing set apart, until one leads to another crag"
    with scenarios, test_tabs {
  play(() => {
    school = open_school()
    _ = add_place(school.guide, "Cave", crag: "Goat Canyon")
    tab = school.ann.open_tab("/?place={school.slab}")
    expect tab.texts(css(".wall .tile strong")) == ["Slab", "Cave"]
    expect not tab.is_visible("No links recorded")
    link_places(school.guide, school.slab, school.base)
    wait(3s)
    expect tab.texts(css(".wall .tile strong")) == ["Slab", "Base"]
    expect tab.texts(css(".apart .tile strong")) == ["Cave"]
  })
}

// ## Making a request

const reserve_morning = "Reserve Mon Mar 1, 09:00–12:00"

fn fill_in(tab: BrowserTab, name: Str) {
  choose(tab, name)
  tab.type("Group name", "Intro")
  tab.type("How many", "4")
}

test "a request shows who is in its way and why, and offers a time that works"
    with scenarios, test_tabs {
  play(() => {
    school = open_school()
    _ = book(school.bo, school.pillar, "07:00-09:30", group: "Leaders")
    _ = book(school.bo, school.curtain, "09:30-10:00", group: "Teens")
    _ = book(school.bo, school.base, "11:00-13:00", group: "Lunch")
    _ = book(school.bo, school.gully, "13:00-15:00", group: "Beside")
    tab = school.ann.open_tab("/")
    choose(tab, "Pillar")
    expect tab.is_visible("Your ice would reach them: Pillar → Curtain → Base")

    fill_in(tab, "Curtain")
    expect tab.is_visible("3 bookings are in the way.") and tab.is_disabled(reserve_morning)
    expect tab.texts(css(".verdict li")) == [
      "Leaders (Bo), 07:00–09:30 Their ice would reach you: Pillar → Curtain",
      "Teens (Bo), 09:30–10:00 They have Curtain then.",
      "Lunch (Bo), 11:00–13:00 Your ice would reach them: Curtain → Base",
    ]
    expect tab.texts(css(".alternatives button")) == ["10:00–11:00", "13:00–16:00"]

    tab.click("13:00–16:00")
    expect tab.is_visible("Also keeps clear: Base")
    tab.click("Reserve Mon Mar 1, 13:00–16:00")
    expect tab.is_visible("Intro on Curtain") and tab.is_visible("Mon Mar 1, 13:00–16:00")
  })
}

test "a screen from before a closure can't book the place" with scenarios, test_tabs {
  play(() => {
    school = open_school()
    tab = school.ann.open_tab("/")
    fill_in(tab, "Pillar")
    tab.set_network(:late_request(2s))
    tab.click(reserve_morning)
    close_place(school.guide, school.pillar, "Cracked")
    tab.set_network(:ok)
    wait(10s)
    expect tab.is_visible("Pillar is closed: Cracked") and tiles(tab)[0] == "Pillar Closed"
    expect tab.is_disabled(reserve_morning) and tab.value("Group name") == "Intro"
    expect school.ann.send(Server.schedule.upcoming()).is_empty()
  })
}

test "of two people who both see a line as free, the slower is told who has it"
    with scenarios, test_tabs {
  play(() => {
    school = open_school()
    (ann, bo) = (school.ann.open_tab("/"), school.bo.open_tab("/"))
    fill_in(ann, "Pillar")
    fill_in(bo, "Base")
    ann.set_network(:late_request(2s))
    ann.click(reserve_morning)
    bo.click(reserve_morning)
    wait(10s)
    expect ann.is_visible(
      "Another booking is in the way: Intro (Bo) on Base, Mon Mar 1, 09:00–12:00."
    )
    expect school.ann.send(Server.schedule.upcoming()).map(it => it.instructor) == ["Bo"]
  })
}

test "a place is reserved once, whatever the network does" with scenarios, test_tabs {
  play(() => {
    school = open_school()
    tab = school.ann.open_tab("/")
    fill_in(tab, "Pillar")
    tab.set_network(each(:lost_request(1), :lost_reply(1), :repeat(5s)))
    tab.click(reserve_morning)
    wait(45s)
    expect tab.is_visible("Intro on Pillar")
    expect school.ann.send(Server.schedule.upcoming()).map(it => it.plan)
      == [plan(school.pillar, "09:00-12:00")]
  })
}

test "a time that has passed can't be reserved" with scenarios, test_tabs {
  play(() => {
    tab = open_school().ann.open_tab("/")
    choose(tab, "Pillar")
    tab.type("From", "02:45")
    expect tab.is_visible("That start has already passed. Pick a later one.")
    tab.type("From", "02:46")
    expect tab.is_enabled("Reserve Mon Mar 1, 02:46–12:00")
    tab.type("Day", "2027-02-28")
    expect tab.is_visible("That time has already passed.")
  })
}

test "a time that's offered instead is never one that has passed" with scenarios, test_tabs {
  play(() => {
    school = open_school()
    _ = book(school.bo, school.base, "11:00-18:00")
    wait(7h + 10m)
    tab = school.ann.open_tab("/?place={school.pillar}")
    expect tab.texts(css(".alternatives button")) == ["10:10–11:00"]
  })
}

test "a place that's only free in the evening isn't said to be taken all day"
    with scenarios, test_tabs {
  play(() => {
    school = open_school()
    _ = book(school.bo, school.base, "07:00-18:00")
    tab = school.ann.open_tab("/?place={school.pillar}")
    expect tab.texts(css(".alternatives")) == ["It has no free half hour from 07:00 to 18:00."]
    expect book(school.ann, school.pillar, "18:00-21:00") succeeds
  })
}

test "if no other time is offered, there's no free half hour in the hours that are named"
    with scenarios, test_tabs {
  taken = each("07:00-18:00", "07:29-17:31", "04:00-20:00")
  wanted = each("from=09:00&until=12:00", "from=06:45&until=08:00", "from=17:00&until=17:45")
  play(() => {
    school = open_school()
    _ = book(school.bo, school.base, taken)
    tab = school.ann.open_tab("/?place={school.pillar}&{wanted}")
    if tab.count(css(".alternatives button")) > 0 { return }

    said = tab.texts(css(".alternatives")).join("").replace(".", "")
    named = said.words().list().filter_map(word => TimeOfDay.parse(word)).map(minute_of)
    for start in (named.first() else 0)..=(named.last() else last_minute) - 30 {
      half_hour = Slot { ..slot(taken), from: at_minute(start), until: at_minute(start + 30) }
      expect half_hour.overlaps(slot(taken))
    }
  })
}

// ## While another day is loading

test "the day that's being left can't be reserved by mistake" with scenarios, test_tabs {
  play(() => {
    school = open_school()
    tab = school.ann.open_tab("/")
    fill_in(tab, "Pillar")
    tab.set_network(:late_reply(3s), only: "2027-03-05")
    tab.type("Day", "2027-03-05")
    tab.press_in("Group name", "enter")
    wait(10s)
    expect school.ann.send(Server.schedule.upcoming()).is_empty()

    tab.click("Reserve Fri Mar 5, 09:00–12:00")
    expect school.ann.send(Server.schedule.upcoming()).map(it => it.plan)
      == [plan(school.pillar, "09:00-12:00", day: "2027-03-05")]
  })
}

test "picking a place doesn't go back to the day that's being left" with scenarios, test_tabs {
  play(() => {
    tab = open_school().ann.open_tab("/")
    wait(1s)
    tab.set_network(:late_reply(3s), only: "2027-03-05")
    tab.type("Day", "2027-03-05")
    choose(tab, "Pillar")
    wait(10s)
    expect tab.is_enabled("Reserve Fri Mar 5, 09:00–12:00")
  })
}

type MarchDay = Int where 1 <= it <= 3

type BoardStep =
  | type_day(MarchDay)
  | click_day(MarchDay)
  | choose_pillar
  | clear_choice
  | lose_signal
  | regain_signal

test "whatever the signal, the board only answers for the day that was last asked for" (
  steps: [BoardStep; 8],
) with scenarios, test_tabs {
  set_time_limit(120s)
  play(() => {
    school = open_school()
    _ = book(school.bo, school.pillar, "09:00-12:00", day: "2027-03-02")
    tab = school.ann.open_tab("/")
    var asked: MarchDay = 1
    for step in steps {
      take_step(tab, step)
      if step is :type_day(day) | :click_day(day) { asked = day }
      expect tab.value("Day") == "2027-03-0{asked}"
      expect tab.texts(css("#request .primary")).all(label => label.contains("Mar {asked},"))
      expect not tiles(tab).has(if asked == 2 { "Pillar Free" } else { "Pillar Intro (Bo)" })
      expect tab.count(css(if asked == 2 { ".verdict .success" } else { ".verdict .danger" })) == 0
    }

    take_step(tab, :regain_signal)
    expect tiles(tab).has(if asked == 2 { "Pillar Intro (Bo)" } else { "Pillar Free" })
  })
}

fn take_step(tab: BrowserTab, step: BoardStep) {
  match step {
    :type_day(day) => tab.type("Day", "2027-03-0{day}")
    :click_day(day) => tab.click(css(".weekday strong", text: "{day}"))
    :choose_pillar => choose(tab, "Pillar")
    :clear_choice => if tab.is_visible("Clear the choice") { tab.click("Clear the choice") }
    :lose_signal => tab.set_network(:offline, optional: true)
    :regain_signal => {
      tab.set_network(:ok)
      wait(40s)
    }
  }
}
