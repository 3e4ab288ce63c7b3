import test_tabs { css }
import server/scenarios {
  PeerResponse, checkpoint, kill, last_as_reply, move_clock, set_peer, start, wait,
}
import ../share/slots { slot }
import ./main { play }
import ./people { invited }
import ./school { book, call_off, end_early, open_school }

test "a closure is emailed to those booked on the place, unless they've left the school"
    with scenarios {
  play(() => {
    (school, (leaver, leaver_id)) = (open_school(), invited("cy"))
    anns = book(school.ann, school.pillar, "09:00-12:00")
    _ = book(school.bo, school.slab, "09:00-12:00")
    _ = book(leaver, school.pillar, "13:00-14:00")
    school.guide.send(Server.people.set_disabled(leaver_id, true))
    since = checkpoint()
    school.close(school.pillar, "Cracked")
    wait(30s)
    expect since.outgoing_calls("MAIL").size == 1
    sent = last_as_reply(since.outgoing_calls("MAIL ann@example.com"))
    expect sent.contains("Pillar is closed: Cracked")
      and sent.contains("https://app.example/bookings/{anns}")
  })
}

test "a closure reaches each group on the place, even after a mail outage and a crash"
    with scenarios {
  play(() => {
    (school, (below, _)) = (open_school(), invited("cy"))
    _ = book(school.ann, school.pillar, "03:00-05:00")  // Her group is already on the ice.
    _ = book(school.bo, school.pillar, "09:00-12:00", day: "2027-12-20")
    _ = book(below, school.base, "09:00-12:00")
    set_peer("smtp", :down)
    school.close(school.pillar, "Cracked")
    wait(30s)
    kill()

    since = checkpoint()
    set_peer("smtp", :ok)
    start([])
    wait(10m)
    expect since.outgoing_calls("MAIL").size == 2
    for name in ["ann", "bo"] {
      sent = last_as_reply(since.outgoing_calls("MAIL {name}@example.com"))
      expect sent.contains("Pillar is closed: Cracked")
    }
  })
}

test "a closure is still emailed if the mailbox was full at first" with scenarios {
  play(() => {
    school = open_school()
    _ = book(school.ann, school.pillar, "09:00-12:00")
    set_peer("smtp", :status(552))
    school.close(school.pillar, "Cracked")
    wait(30s)

    since = checkpoint()
    set_peer("smtp", :ok)
    wait(15m)
    expect since.outgoing_calls("MAIL ann@example.com").size == 1
  })
}

test "however mail fails, and for however long, a notice is sent while its booking is still to come"
    with scenarios {
  set_time_limit(120s)
  fault: PeerResponse = each(:down, :drop, :stall, :status(451), :status(550), :status(554))
  length = each(0h, 24h * 10)
  play(() => {
    school = open_school()
    _ = book(school.ann, school.pillar, "09:00-12:00", day: "2027-03-20")
    bos = book(school.bo, school.slab, "09:00-12:00", day: "2027-03-20")
    set_peer("smtp", fault)
    school.close(school.pillar, "Cracked")
    call_off(school.guide, bos, "Too warm")
    wait(2m)
    move_clock(length)
    wait(15m)

    since = checkpoint()
    set_peer("smtp", :ok)
    wait(15m)
    expect since.outgoing_calls("MAIL").size == 2
    expect last_as_reply(since.outgoing_calls("MAIL ann@example.com")).contains("Cracked")
    expect last_as_reply(since.outgoing_calls("MAIL bo@example.com")).contains("Too warm")
  })
}

test "a notice isn't tried any more, three days after its booking was due to end" with scenarios {
  days_out = each(3, 4)
  play(() => {
    school = open_school()
    set_peer("smtp", :status(550))
    call_off(school.guide, book(school.bo, school.slab, "09:00-12:00"), "Too warm")
    wait(30s)
    move_clock(24h * days_out)
    wait(15m)

    since = checkpoint()
    set_peer("smtp", :ok)
    wait(15m)
    expect since.outgoing_calls("MAIL").size == if days_out == 3 { 1 } else { 0 }
  })
}

test "a cancellation is emailed only if someone else made it" with scenarios {
  play(() => {
    school = open_school()
    since = checkpoint()
    call_off(school.ann, book(school.ann, school.pillar, "09:00-12:00"))
    call_off(school.guide, book(school.bo, school.slab, "09:00-12:00"), "Too warm")
    wait(30s)
    expect since.outgoing_calls("MAIL").size == 1
    expect last_as_reply(since.outgoing_calls("MAIL bo@example.com")).contains("Too warm")
  })
}

test "the board tells an instructor about their own upset plans, while they matter"
    with scenarios, test_tabs {
  play(() => {
    school = open_school()
    _ = book(school.ann, school.pillar, "09:00-12:00")
    _ = book(school.bo, school.pillar, "13:00-14:00")
    call_off(school.ann, book(school.ann, school.gully, "09:00-12:00"))
    call_off(school.guide, book(school.ann, school.slab, "03:01-03:02"), "Too warm")
    school.close(school.pillar, "Cracked")
    tab = school.ann.open_tab("/")
    expect tab.texts(css(".upset > div")) == [
      "Head guide canceled your booking: Too warm You no longer have Slab for Intro on Mon Mar 1, 03:01–03:02.",
      "Pillar is closed: Cracked You have it for Intro on Mon Mar 1, 09:00–12:00.",
    ]

    school.reopen(school.pillar)
    wait(130s)
    expect tab.count(css(".upset")) == 0
  })
}

test "a notice's button says that it leads to the booking" with scenarios, test_tabs {
  play(() => {
    school = open_school()
    id = book(school.ann, school.pillar, "09:00-12:00")
    school.close(school.pillar, "Cracked")
    tab = school.ann.open_tab("/")
    tab.click("View booking")
    expect tab.address() == "/bookings/{id}"
  })
}

test "an instructor is told if the head guide ends their booking, until it was due to end"
    with scenarios {
  play(() => {
    school = open_school()
    (anns, bos) =
      (book(school.ann, school.pillar, "03:00-04:00"), book(school.bo, school.slab, "03:00-04:00"))
    since = checkpoint()
    end_early(school.guide, anns)
    end_early(school.bo, bos)
    wait(30m)
    told = "Head guide ended your booking at 03:01."
    expect since.outgoing_calls("MAIL").size == 1
    expect last_as_reply(since.outgoing_calls("MAIL ann@example.com")).contains(told)
    expect school.ann.send(Server.notices.mine()).map(it => it.headline) == [told]
    expect school.bo.send(Server.notices.mine()).is_empty()
    wait(30m)
    expect school.ann.send(Server.notices.mine()).is_empty()
  })
}

test "an instructor whose booking is ended on a closed place isn't told that they still have it"
    with scenarios {
  play(() => {
    school = open_school()
    anns = book(school.ann, school.pillar, "03:00-05:00")
    school.close(school.pillar, "Cracked")
    wait(5s)
    since = checkpoint()
    end_early(school.guide, anns)
    wait(5s)
    sent = last_as_reply(since.outgoing_calls("MAIL ann@example.com"))
    expect sent.contains("Head guide ended your booking at 03:01.")
  })
}

test "once a booking is called off, that's what its instructor is told, whatever else has happened"
    with scenarios {
  // The booking begins in two minutes, so these are before it, in its first minute and later on.
  (delay, closing) = (each(0s, 2m, 10m), each("never", "before", "after"))
  play(() => {
    school = open_school()
    anns = book(school.ann, school.pillar, "03:02-05:00")
    wait(delay)
    if closing == "before" { school.close(school.pillar, "Cracked") }
    wait(5s)
    since = checkpoint()
    if delay == 0s {
      call_off(school.guide, anns, "Too warm")
    } else {
      end_early(school.guide, anns)
    }

    if closing == "after" { school.close(school.pillar, "Cracked") }
    wait(5s)

    told = if delay == 0s { "Head guide canceled your" } else { "Head guide ended your" }
    expect last_as_reply(since.outgoing_calls("MAIL ann@example.com")).contains(told)
    expect school.ann.send(Server.notices.mine()).map(it => it.headline.contains(told)) == [true]
  })
}

test "a notice is shown from 14 days before its booking" with scenarios {
  play(() => {
    school = open_school()
    sooner = book(school.ann, school.pillar, "09:00-12:00", day: "2027-03-14")
    _ = book(school.ann, school.pillar, "09:00-12:00", day: "2027-03-15")
    school.close(school.pillar, "Cracked")
    expect school.ann.send(Server.notices.mine()).map(it => it.booking_id) == [sooner]
  })
}

test "a notice's 14 days count back from when its booking starts" with scenarios {
  play(() => {
    school = open_school()
    _ = book(school.ann, school.pillar, "02:00-17:00", day: "2027-03-15")
    school.close(school.pillar, "Cracked")
    expect school.ann.send(Server.notices.mine()).size == 1
  })
}

test "a notice is shown just from 14 days before its booking until it was due to end"
    with scenarios {
  hours = each("09:00-09:01", "09:00-23:59")
  play(() => {
    school = open_school()
    _ = book(school.ann, school.pillar, hours, day: "2027-03-20")
    school.close(school.pillar, "Cracked")
    span = school_time.span_of(slot(hours, "2027-03-20"))
    for edge in [span.starts - 24h * 14, span.starts, span.ends] {
      for at in [edge - 30s, edge + 30s] {
        move_clock(at - Clock.now())
        is_due = span.starts - 24h * 14 <= at < span.ends
        expect school.ann.send(Server.notices.mine()).size == if is_due { 1 } else { 0 }
      }
    }
  })
}
