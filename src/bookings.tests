import tasks
import server/scenarios { anonymous, kill, start, wait }
import ./main { play }
import ./schedule
import ./school { open_school }
import ./steps { book, booking, call_off, change, end_early, link_places, plan }

with scenarios

test "a group can't book on, above or below another, whichever booked first" {
  play(() => {
    school = open_school()
    line = [copy school.pillar, copy school.curtain, copy school.base]
    for i, first in line {
      day: Text = "2027-03-0{i + 2}"
      _ = book(school.ann, first, "09:00-12:00", day: day)
      for second in line {
        expect book(school.bo, second, "11:59-14:00", day: day) fails e
          and e.message.contains("in the way")
      }
    }
  })
}

test "a refusal names the booking that's in the way, even if it's the instructor's own" {
  play(() => {
    school = open_school()
    _ = book(school.ann, school.pillar, "09:00-12:00")
    _ = book(school.bo, school.gully, "10:00-13:00")
    expect book(school.ann, school.base, "10:00-11:00") fails e
      and e.message
        == "Another booking is in the way: Intro (Ann) on Pillar, Mon Mar 1, 09:00–12:00, and 1 more."
  })
}

test "groups can be side by side, back to back, or on different days" {
  play(() => {
    school = open_school()
    _ = book(school.ann, school.pillar, "09:00-12:00")
    expect book(school.bo, school.gully, "09:00-12:00") succeeds
    expect book(school.bo, school.base, "12:00-13:00") succeeds
    expect book(school.bo, school.base, "08:00-09:00") succeeds
    expect book(school.bo, school.base, "09:00-12:00", day: "2027-03-02") succeeds
  })
}

test "a booking needs an account, a place in the book, and a time in the coming year" {
  play(() => {
    school = open_school()
    expect book(anonymous(), school.slab, "09:00-12:00") fails e and e.kind is :signed_out
    expect book(school.ann, "nowhere", "09:00-12:00") fails e and e.kind is :not_found
    expect book(school.ann, school.slab, "02:50-03:00") fails e
      and e.message == "That time has already passed."
    expect book(school.ann, school.slab, "02:44-12:00") fails e
      and e.message.contains("start has already passed")
    expect book(school.ann, school.slab, "09:00-12:00", day: "2028-03-02") fails e
      and e.message.contains("a year away")
    expect book(school.ann, school.slab, "02:50-12:00") succeeds
    expect book(school.ann, school.slab, "09:00-12:00", day: "2028-02-29") succeeds
  })
}

test "a link that would put one group below another is refused until their overlap has passed" {
  play(() => {
    school = open_school()
    _ = book(school.ann, school.pillar, "03:00-05:00")
    _ = book(school.bo, school.slab, "03:00-03:30", group: "Teens")
    expect link_places(school.guide, school.base, school.slab) fails e
      and e.message.contains(
        "Teens (Bo) on Slab, Mon Mar 1, 03:00–03:30, below Intro (Ann) on Pillar"
      )
    wait(30m)
    link_places(school.guide, school.base, school.slab)
  })
}

test "when three people race for one fall line, exactly one gets it" {
  play(() => {
    school = open_school()
    racers = [
      (copy school.ann, copy school.pillar),
      (copy school.bo, copy school.base),
      (copy school.guide, copy school.curtain),
    ]
    simulate(only: [], () => {
      replies = tasks.map_index(
        racers.size,
        i => racers[i].0.post_call(Server.bookings.add(plan(racers[i].1, "09:00-12:00"))),
      )
      expect replies.count(reply => reply.status() == 200) == 1
    })

    expect school.ann.send(Server.schedule.upcoming()).size == 1
  })
}

test "a booking is saved once and still holds its ground, even if the server crashes" {
  play(() => {
    school = open_school()
    same_call = school.ann.with_header("idempotency-key", "first-booking")
    booking = Server.bookings.add(plan(school.pillar, "09:00-12:00"))
    _ = simulate(() => same_call.post_call(booking))
    _ = same_call.send(booking)
    kill()
    start([])
    expect school.bo.send(Server.schedule.upcoming()).size == 1
    expect book(school.bo, school.base, "10:00-11:00") fails e and e.message.contains("in the way")
  })
}

// ## Changing and calling off

test "a booking can move over its own time but not another's, and gives back what it leaves" {
  play(() => {
    school = open_school()
    anns = book(school.ann, school.pillar, "09:00-12:00")
    _ = book(school.bo, school.base, "13:00-14:00")
    change(school.ann, anns, plan(school.curtain, "10:00-13:00"))
    expect change(school.ann, anns, plan(school.pillar, "10:00-13:01")) fails e
      and e.message.contains("(Bo) on Base")
    expect booking(school.ann, anns).plan == plan(school.curtain, "10:00-13:00")
    expect book(school.bo, school.base, "09:00-10:00") succeeds
  })
}

test "only its instructor changes a booking, and the head guide needs a reason to cancel it" {
  play(() => {
    school = open_school()
    anns = book(school.ann, school.pillar, "09:00-12:00")
    for other in [copy school.bo, copy school.guide] {
      expect change(other, anns, plan(school.slab, "09:00-12:00")) fails e and e.kind is :forbidden
    }

    expect call_off(school.bo, anns, "I want it") fails e and e.kind is :forbidden
    expect call_off(school.guide, anns) fails e and e.message == "Tell the instructor why."
    call_off(school.guide, anns, "Too warm")
    expect book(school.bo, school.base, "09:00-12:00") succeeds
    expect change(school.ann, anns, plan(school.slab, "09:00-12:00")) fails e
      and e.message == "That booking has been canceled."
  })
}

test "an old screen can't cancel or overwrite a booking that has been moved" {
  play(() => {
    school = open_school()
    anns = book(school.ann, school.pillar, "09:00-12:00")
    seen = booking(school.guide, anns).plan
    change(school.ann, anns, plan(school.slab, "09:00-12:00"))
    expect school.guide.send(Server.bookings.cancel(anns, Seen.of(seen), "Too warm")) fails e
      and e.code == "changed_elsewhere"
    expect school.ann.send(Server.bookings.update(anns, Edit.of(seen, Plan {
      ..seen,
      size: 9,
    }))) fails e and e.code == "changed_elsewhere"
  })
}

test "an old screen can't end a booking that has been extended" {
  play(() => {
    school = open_school()
    anns = book(school.ann, school.pillar, "03:00-04:00")
    seen = Seen.of(booking(school.guide, anns).plan)
    change(school.ann, anns, plan(school.pillar, "03:00-05:00"))
    expect school.guide.send(Server.bookings.end_now(anns, seen)) fails e
      and e.code == "changed_elsewhere"
  })
}

test "a group that's on the ice can stay longer, but can't be moved or canceled" {
  play(() => {
    school = open_school()
    anns = book(school.ann, school.pillar, "03:10-04:00")
    expect end_early(school.ann, anns) fails e and e.message.contains("hasn't begun")
    wait(30m)
    expect call_off(school.ann, anns) fails e and e.message.contains("has begun")
    expect change(school.ann, anns, plan(school.slab, "03:10-04:00")) fails e
      and e.message.contains("has begun")
    expect change(school.ann, anns, plan(school.pillar, "03:45-04:00")) fails e
      and e.message.contains("has begun")
    expect change(school.ann, anns, plan(school.pillar, "03:10-03:20")) fails e
      and e.message == "That end has already passed."
    change(school.ann, anns, plan(school.pillar, "03:10-05:00"))
    expect book(school.bo, school.base, "04:30-06:00") fails e and e.message.contains("in the way")
  })
}

test "ending early frees the ground from that minute, and the booking is then fixed" {
  play(() => {
    school = open_school()
    anns = book(school.ann, school.pillar, "03:00-05:00")
    wait(20m)
    expect end_early(school.bo, anns) fails e and e.kind is :forbidden
    end_early(school.ann, anns)
    expect booking(school.ann, anns).plan == plan(school.pillar, "03:00-03:20")
    expect book(school.bo, school.base, "03:19-04:00") fails e and e.message.contains("in the way")
    expect book(school.bo, school.base, "03:20-04:00") succeeds
    expect change(school.ann, anns, plan(school.pillar, "03:00-05:00")) fails e
      and e.message == "That booking is already over."
  })
}
