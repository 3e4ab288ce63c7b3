import test_tabs { css }
import server/scenarios {
  Checkpoint, PeerResponse, checkpoint, kill, last_as_reply, move_clock, set_peer, start, wait,
}
import ../share/slots { slot, tomorrow }
import ./closures
import ./main { play }
import ./people
import ./school { open_school }
import ./steps { book, call_off, close_place, end_early, line_for, reopen_place, skip_to }
import ./users { invited, mails_to }
import ./valley { Valley, open_valley }

test "a closure is emailed to those booked on the place, unless they've left the school"
    with scenarios {
  play(() => {
    (school, (leaver, leaver_id)) = (open_school(), invited("cy"))
    anns = book(school.ann, school.pillar, "09:00-12:00")
    _ = book(school.bo, school.slab, "09:00-12:00")
    _ = book(leaver, school.pillar, "13:00-14:00")
    school.guide.send(Server.people.set_disabled(leaver_id, true))
    since = checkpoint()
    close_place(school.guide, school.pillar, "Cracked")
    wait(30s)
    expect since.outgoing_calls("MAIL").size == 1
    sent = last_as_reply(mails_to("ann", since))
    expect sent.contains("Pillar is closed: Cracked")
      and sent.contains("https://app.example/bookings/{anns}")
  })
}

test "a closure reaches each group on the place, even after a mail outage and a crash"
    with scenarios {
  play(() => {
    (school, (below, _)) = (open_school(), invited("cy"))
    _ = book(school.ann, school.pillar, "03:00-05:00")  // Her group is already on the ice.
    _ = book(school.bo, school.pillar, "09:00-12:00", day: "2027-12-20")
    _ = book(below, school.base, "09:00-12:00")
    set_peer("smtp", :down)
    close_place(school.guide, school.pillar, "Cracked")
    wait(30s)
    kill()

    since = checkpoint()
    set_peer("smtp", :ok)
    start([])
    wait(10m)
    expect since.outgoing_calls("MAIL").size == 2
    for name in ["ann", "bo"] {
      sent = last_as_reply(mails_to(name, since))
      expect sent.contains("Pillar is closed: Cracked")
    }
  })
}

test "a closure is still emailed if the mailbox was full at first" with scenarios {
  play(() => {
    school = open_school()
    _ = book(school.ann, school.pillar, "09:00-12:00")
    set_peer("smtp", :status(552))
    close_place(school.guide, school.pillar, "Cracked")
    wait(30s)

    since = checkpoint()
    set_peer("smtp", :ok)
    wait(15m)
    expect mails_to("ann", since).size == 1
  })
}

test "however mail fails, and for however long, a notice is sent while its booking is still to come"
    with scenarios {
  set_time_limit(120s)
  fault: PeerResponse = each(:down, :drop, :stall, :status(451), :status(550), :status(554))
  length = each(0h, 24h * 10)
  play(() => {
    school = open_school()
    _ = book(school.ann, school.pillar, "09:00-12:00", day: "2027-03-20")
    bos = book(school.bo, school.slab, "09:00-12:00", day: "2027-03-20")
    set_peer("smtp", fault)
    close_place(school.guide, school.pillar, "Cracked")
    call_off(school.guide, bos, "Too warm")
    wait(2m)
    move_clock(length)
    wait(15m)

    since = checkpoint()
    set_peer("smtp", :ok)
    wait(15m)
    expect since.outgoing_calls("MAIL").size == 2
    expect last_as_reply(mails_to("ann", since)).contains("Cracked")
    expect last_as_reply(mails_to("bo", since)).contains("Too warm")
  })
}

test "a notice isn't tried any more, three days after its booking was due to end" with scenarios {
  days_out = each(3, 4)
  play(() => {
    school = open_school()
    set_peer("smtp", :status(550))
    call_off(school.guide, book(school.bo, school.slab, "09:00-12:00"), "Too warm")
    wait(30s)
    move_clock(24h * days_out)
    wait(15m)

    since = checkpoint()
    set_peer("smtp", :ok)
    wait(15m)
    expect since.outgoing_calls("MAIL").size == if days_out == 3 { 1 } else { 0 }
  })
}

test "a cancellation is emailed only if someone else made it" with scenarios {
  play(() => {
    school = open_school()
    since = checkpoint()
    call_off(school.ann, book(school.ann, school.pillar, "09:00-12:00"))
    call_off(school.guide, book(school.bo, school.slab, "09:00-12:00"), "Too warm")
    wait(30s)
    expect since.outgoing_calls("MAIL").size == 1
    expect last_as_reply(mails_to("bo", since)).contains("Too warm")
  })
}

test "the board tells an instructor about their own upset plans, while they matter"
    with scenarios, test_tabs {
  play(() => {
    school = open_school()
    _ = book(school.ann, school.pillar, "09:00-12:00")
    _ = book(school.bo, school.pillar, "13:00-14:00")
    call_off(school.ann, book(school.ann, school.gully, "09:00-12:00"))
    call_off(school.guide, book(school.ann, school.slab, "03:01-03:02"), "Too warm")
    close_place(school.guide, school.pillar, "Cracked")
    tab = school.ann.open_tab("/")
    expect tab.texts(css(".upset > div")) == [
      "Head guide canceled your booking: Too warm You no longer have Slab for Intro on Mon Mar 1, 03:01–03:02.",
      "Pillar is closed: Cracked You have it for Intro on Mon Mar 1, 09:00–12:00.",
    ]

    reopen_place(school.guide, school.pillar)
    wait(130s)
    expect tab.count(css(".upset")) == 0
  })
}

test "a notice's button says that it leads to the booking" with scenarios, test_tabs {
  play(() => {
    school = open_school()
    id = book(school.ann, school.pillar, "09:00-12:00")
    close_place(school.guide, school.pillar, "Cracked")
    tab = school.ann.open_tab("/")
    tab.click("View booking")
    expect tab.address() == "/bookings/{id}"
  })
}

test "an instructor is told if the head guide ends their booking, until it was due to end"
    with scenarios {
  play(() => {
    school = open_school()
    (anns, bos) =
      (book(school.ann, school.pillar, "03:00-04:00"), book(school.bo, school.slab, "03:00-04:00"))
    since = checkpoint()
    end_early(school.guide, anns)
    end_early(school.bo, bos)
    wait(30m)
    told = "Head guide ended your booking at 03:01."
    expect since.outgoing_calls("MAIL").size == 1
    expect last_as_reply(mails_to("ann", since)).contains(told)
    expect school.ann.send(Server.notices.mine()).map(it => it.headline) == [told]
    expect school.bo.send(Server.notices.mine()).is_empty()
    wait(30m)
    expect school.ann.send(Server.notices.mine()).is_empty()
  })
}

test "an instructor whose booking is ended on a closed place isn't told that they still have it"
    with scenarios {
  play(() => {
    school = open_school()
    anns = book(school.ann, school.pillar, "03:00-05:00")
    close_place(school.guide, school.pillar, "Cracked")
    wait(5s)
    since = checkpoint()
    end_early(school.guide, anns)
    wait(5s)
    sent = last_as_reply(mails_to("ann", since))
    expect sent.contains("Head guide ended your booking at 03:01.")
  })
}

test "once a booking is called off, that's what its instructor is told, whatever else has happened"
    with scenarios {
  // The booking begins in two minutes, so these are before it, in its first minute and later on.
  (delay, closing) = (each(0s, 2m, 10m), each("never", "before", "after"))
  play(() => {
    school = open_school()
    anns = book(school.ann, school.pillar, "03:02-05:00")
    wait(delay)
    if closing == "before" { close_place(school.guide, school.pillar, "Cracked") }
    wait(5s)
    since = checkpoint()
    if delay == 0s {
      call_off(school.guide, anns, "Too warm")
    } else {
      end_early(school.guide, anns)
    }

    if closing == "after" { close_place(school.guide, school.pillar, "Cracked") }
    wait(5s)

    told = if delay == 0s { "Head guide canceled your" } else { "Head guide ended your" }
    expect last_as_reply(mails_to("ann", since)).contains(told)
    expect school.ann.send(Server.notices.mine()).map(it => it.headline.contains(told)) == [true]
  })
}

test "a notice is shown from 14 days before its booking" with scenarios {
  play(() => {
    school = open_school()
    sooner = book(school.ann, school.pillar, "09:00-12:00", day: "2027-03-14")
    _ = book(school.ann, school.pillar, "09:00-12:00", day: "2027-03-15")
    close_place(school.guide, school.pillar, "Cracked")
    expect school.ann.send(Server.notices.mine()).map(it => it.booking_id) == [sooner]
  })
}

test "a notice's 14 days count back from when its booking starts" with scenarios {
  play(() => {
    school = open_school()
    _ = book(school.ann, school.pillar, "02:00-17:00", day: "2027-03-15")
    close_place(school.guide, school.pillar, "Cracked")
    expect school.ann.send(Server.notices.mine()).size == 1
  })
}

test "a notice is shown just from 14 days before its booking until it was due to end"
    with scenarios {
  hours = each("09:00-09:01", "09:00-23:59")
  play(() => {
    school = open_school()
    _ = book(school.ann, school.pillar, hours, day: "2027-03-20")
    close_place(school.guide, school.pillar, "Cracked")
    span = school_time.span_of(slot(hours, "2027-03-20"))
    for edge in [span.starts - 24h * 14, span.starts, span.ends] {
      for at in [edge - 30s, edge + 30s] {
        move_clock(at - Clock.now())
        is_due = span.starts - 24h * 14 <= at < span.ends
        expect school.ann.send(Server.notices.mine()).size == if is_due { 1 } else { 0 }
      }
    }
  })
}

// ## Outings

fn told(valley: Valley) -> List<Text> {
  valley.ann.send(Server.notices.mine()).map(it => "{it.headline} | {it.detail}")
}

test "a closure gives one email and one notice for each outing, and lists all its stops"
    with scenarios {
  play(() => {
    valley = open_valley()
    id = valley.book_usual()
    skip_to("08:00")
    since = checkpoint()
    close_place(valley.guide, valley.trail, "Avalanche")
    wait(30s)
    expect since.outgoing_calls("MAIL").size == 1
    sent = last_as_reply(mails_to("ann", since))
    expect sent.contains("Trail is closed: Avalanche")
      and sent.contains("https://app.example/outings/{id}")
    expect told(valley) == [
      "Trail is closed: Avalanche | You have it for Intro on Mon Mar 1, 08:30–09:00 and 13:00–13:30.",
    ]
    expect valley.guide.send(Server.closures.affected(valley.trail)).on_it.map(line_for)
      == ["Trail 08:30–09:00", "Trail 13:00–13:30"]

    skip_to("10:00")
    close_place(valley.guide, valley.cave, "Flooded")
    wait(30s)
    expect since.outgoing_calls("MAIL").size == 2
    expect told(valley) == [
      "Cave is closed: Flooded | You have it for Intro on Mon Mar 1, 12:00–13:00.",
      "Trail is closed: Avalanche | You have it for Intro on Mon Mar 1, 13:00–13:30.",
    ]
  })
}

test "each day of a course is told of a closure by itself" with scenarios {
  play(() => {
    valley = open_valley()
    _ = (
      valley.book_usual(),
      valley.book_usual(tomorrow),
      book(valley.ann, valley.trail, "15:00-16:00"),
    )
    since = checkpoint()
    close_place(valley.guide, valley.trail, "Avalanche")
    wait(30s)
    expect since.outgoing_calls("MAIL").size == 3 and told(valley).size == 3
  })
}

test "a late email about a closure is sent just while the outing still has a stop there"
    with scenarios {
  since_then = each("first stop over", "first stop moved", "both moved", "canceled")
  play(() => {
    valley = open_valley()
    id = valley.book_usual()
    set_peer("smtp", :down)
    close_place(valley.guide, valley.trail, "Avalanche")
    wait(30s)
    match since_then {
      "first stop over" => skip_to("10:00")
      "canceled" => valley.cancel(valley.guide, id, "Too warm")
      else => valley.change(id, (edit it) => {
        it.stops[0].place_id = valley.cave
        if since_then == "both moved" { it.stops[3].place_id = valley.cave }
      })
    }

    kill()
    since = checkpoint()
    set_peer("smtp", :ok)
    start([])
    wait(15m)
    sent = since.outgoing_calls("MAIL")
    expect sent.size == if since_then == "both moved" { 0 } else { 1 }
    expect sent.is_empty()
      or last_as_reply(sent)
        .contains(if since_then == "canceled" { "Too warm" } else { "Avalanche" })
  })
}

test "calling off someone else's outing gives one email and one notice, until it was due to end"
    with scenarios {
  (time, headline) = each(
    ("08:00", "Head guide canceled your outing: Too warm"),
    ("10:20", "Head guide ended your outing at 10:20: Too warm"),
    ("13:10", "Head guide ended your outing at 13:10: Too warm"),
  )
  play(() => {
    valley = open_valley()
    id = valley.book_usual()
    skip_to(time)
    since = checkpoint()
    if time == "08:00" {
      valley.cancel(valley.guide, id, "Too warm")
    } else {
      valley.end(valley.guide, id, "Too warm")
    }

    close_place(valley.guide, valley.cave, "Flooded")
    wait(30s)
    expect since.outgoing_calls("MAIL").size == 1
    expect last_as_reply(mails_to("ann", since)).contains(headline)
    skip_to("13:29")
    expect valley.ann.send(Server.notices.mine()).map(it => it.headline) == [headline]
    skip_to("13:30")
    expect told(valley).is_empty()
  })
}

test "an instructor isn't told of what they did to their own outing" with scenarios {
  play(() => {
    valley = open_valley()
    (id, next) = (valley.book_usual(), valley.book_usual(tomorrow))
    since = checkpoint()
    valley.change(id, (edit it) => { _ = it.stops.remove(0) })
    valley.cancel(valley.ann, next)
    skip_to("10:20")
    valley.end(valley.ann, id)
    wait(30s)
    expect since.outgoing_calls("MAIL").is_empty() and told(valley).is_empty()
  })
}

test "a notice about an outing is shown from 14 days before the outing starts" with scenarios {
  play(() => {
    valley = open_valley()
    _ = valley.book_usual("2027-03-15")
    close_place(valley.guide, valley.cave, "Flooded")
    skip_to("08:29")
    expect told(valley).is_empty()
    skip_to("08:30")
    expect told(valley).size == 1
  })
}

// ## Word for word

fn email_to(name: Str, since: Checkpoint) -> Text { copy last_as_reply(mails_to(name, since)).body }

test "an ending's email says who ended what, and links to it" with scenarios {
  play(() => {
    valley = open_valley()
    (anns, bos) = (valley.book_usual(), book(valley.bo, valley.cave, "09:00-11:00", group: "Teens"))
    skip_to("10:20")
    since = checkpoint()
    valley.end(valley.guide, anns, "Storm")
    end_early(valley.guide, bos)
    wait(30s)
    expect email_to("Ann", since).lines().filter(it => not it.is_empty()) == [
      "Head guide ended your outing at 10:20: Storm",
      "Other groups may now be above or below Pillar. Any later stops are canceled.",
      "https://app.example/outings/{anns}",
    ]
    expect email_to("Bo", since).lines().filter(it => not it.is_empty()) == [
      "Head guide ended your booking at 10:20.",
      "Other groups may now be above or below Cave.",
      "https://app.example/bookings/{bos}",
    ]
  })
}

test "a canceled outing's email and notice say the same, about its whole day" with scenarios {
  play(() => {
    valley = open_valley()
    id = valley.book_usual()
    skip_to("08:00")
    since = checkpoint()
    valley.cancel(valley.guide, id, "Too warm")
    wait(30s)
    headline = "Head guide canceled your outing: Too warm"
    detail = "You no longer have any stop for Intro on Mon Mar 1, 08:30–13:30."
    expect told(valley) == ["{headline} | {detail}"]
    expect email_to("Ann", since).lines().filter(it => not it.is_empty())[..2] == [headline, detail]
    expect last_as_reply(since.outgoing_calls("MAIL")).header("subject")
      == "Your plans for Mon Mar 1, 08:30–13:30 have to change"
  })
}

// ## Emails that are left unsent

test "each kind of email that's waiting at a restart is sent once" with scenarios {
  play(() => {
    valley = open_valley()
    (todays, next) = (valley.book_usual(), valley.book_usual(tomorrow))
    bos = book(valley.bo, valley.cave, "14:00-15:00", group: "Teens")
    skip_to("08:00")
    set_peer("smtp", :down)
    valley.cancel(valley.guide, next, "Too warm")
    close_place(valley.guide, valley.cave, "Icicles")
    wait(30s)
    kill()

    since = checkpoint()
    set_peer("smtp", :ok)
    start([])
    wait(30m)
    expect since.outgoing_calls("MAIL").size == 3
    for (name, headline, page) in [
      ("Ann", "Head guide canceled your outing: Too warm", "/outings/{next}"),
      ("Ann", "Cave is closed: Icicles", "/outings/{todays}"),
      ("Bo", "Cave is closed: Icicles", "/bookings/{bos}"),
    ] {
      expect mails_to(name, since)
          .count(it => it.body.contains(headline) and it.body.contains(page))
        == 1
    }
  })
}

// README.md gives this as a limit.
test "after an outage, a booking that was closed and then ended gets the ending's email twice"
    with scenarios {
  play(() => {
    school = open_school()
    anns = book(school.ann, school.pillar, "09:00-12:00")
    skip_to("10:00")
    set_peer("smtp", :down)
    close_place(school.guide, school.pillar, "Cracked")
    end_early(school.guide, anns)
    wait(30s)

    since = checkpoint()
    set_peer("smtp", :ok)
    wait(15m)
    expect since.outgoing_calls("MAIL").map(it => it.body.contains("ended your booking at 10:00."))
      == [true, true]
  })
}
