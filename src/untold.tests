// Which groups a head guide is shown as not told of a closure.
import test_tabs { BrowserTab, css }
import server/scenarios { checkpoint, wait }
import ../share/slots { today }
import ./closures
import ./main { play }
import ./people
import ./steps { book, book_outing, itinerary, new_stop, skip_to }
import ./users { id_of, invited, mails_to }
import ./valley { Valley, open_valley }

fn set_disabled(valley: Valley, name: Str, is_disabled: Bool) {
  valley.guide.send(Server.people.set_disabled(id_of(valley.guide, name), is_disabled))
}

// The groups in that part of the screen that are marked, such as "Intro (Dee)".
fn marked(tab: BrowserTab, part: Str) -> List<Text> {
  tab.texts(css("{part} .bookings li"))
    .filter(row => row.contains("Not told") and row.contains("Reach them another way."))
    .map(row => "{row.cut(')').0})")
}

test "a head guide sees that a disabled instructor's group isn't told, and an instructor doesn't"
    with scenarios, test_tabs {
  (disabled, group, emailed) = each(("Dee", "Intro (Dee)", "bo"), ("Bo", "Intro (Bo)", "dee"))
  play(() => {
    (valley, (dee, _)) = (open_valley(), invited("Dee"))
    _ = book(dee, valley.cave, "09:00-12:00")
    bos = itinerary(today, "12:30", [
      new_stop(valley.trail, "13:00"),
      new_stop(valley.cave, "14:00"),
    ])
    _ = book_outing(valley.bo, bos)
    skip_to("10:00")
    set_disabled(valley, disabled, true)
    (office, since) = (valley.guide.open_tab("/places/{valley.cave}"), checkpoint())
    expect marked(office, "#on-it").is_empty()
    office.click("Close to bookings")
    expect marked(office, "dialog") == [group]

    office.type("Reason", "Icicles")
    office.click("Close it")
    wait(30s)
    expect since.outgoing_calls("MAIL").size == 1
    expect mails_to(emailed, since).size == 1
    expect marked(office, "#on-it") == [group]
    ann = valley.ann.open_tab("/places/{valley.cave}")
    expect ann.count(css("#on-it li")) == 2 and not ann.screen().contains("told")
    expect valley.ann.send(Server.closures.untold(valley.cave)).is_empty()
  })
}

// Whether an account is disabled at each of these times.
data Standing { when_asked: Bool, when_closed: Bool, afterward: Bool }

test "no group goes without its email unless the head guide is shown that it does" (
  anns: Standing,
  bos: Standing,
) with scenarios, test_tabs {
  set_time_limit(120s)
  play(() => {
    valley = open_valley()
    _ = (valley.book_usual(), book(valley.bo, valley.cave, "14:00-15:00"))
    everyone = [("Ann", anns), ("Bo", bos)]
    for (name, it) in everyone { set_disabled(valley, name, it.when_asked) }
    (office, since) = (valley.guide.open_tab("/places/{valley.cave}"), checkpoint())
    office.click("Close to bookings")
    expect marked(office, "dialog")
      == everyone.filter(((_, it)) => it.when_asked).map(((name, _)) => "Intro ({name})")

    // The screen may be out of date, so what it says has to allow for that.
    expect office.screen().contains("told by email, unless their account is disabled.")
    office.type("Reason", "Icicles")
    for (name, it) in everyone { set_disabled(valley, name, it.when_closed) }
    wait(3s)
    office.click("Close it")
    wait(30s)
    for (name, it) in everyone { set_disabled(valley, name, it.afterward) }
    wait(30s)
    for (name, it) in everyone {
      is_emailed = not mails_to(name, since).is_empty()
      expect is_emailed == not it.when_closed
      expect marked(office, "#on-it").has("Intro ({name})") == (not is_emailed or it.afterward)
    }
  })
}
