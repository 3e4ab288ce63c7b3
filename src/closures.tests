import calls { Edit }
import tasks
import server/scenarios { kill, start, wait }
import ../share/places { Details }
import ../share/plans { Plan }
import ../share/slots { tomorrow }
import ./bookings
import ./main { play }
import ./school { open_school }
import ./steps { book, booking, call_off, change, close_place, plan, reopen_place, skip_to }

with scenarios

test "a closed place can't be booked until the head guide reopens it, even after a restart" {
  play(() => {
    school = open_school()
    expect school.ann.send(Server.closures.close(school.pillar, "Mine")) fails e
      and e.kind is :forbidden
    close_place(school.guide, school.pillar, "Cracked")
    expect school.ann.send(Server.closures.reopen(Seen.of(school.place(school.pillar)))) fails e
      and e.message == "Only the head guide can reopen a place."
    kill()
    start([])
    for user in [copy school.ann, copy school.guide] {
      expect book(user, school.pillar, "09:00-12:00") fails e
        and e.message == "Pillar is closed: Cracked"
    }

    reopen_place(school.guide, school.pillar)
    expect book(school.ann, school.pillar, "09:00-12:00") succeeds
  })
}

test "a booking on a closed place keeps its ground, and can move off it but not grow or come back" {
  play(() => {
    school = open_school()
    anns = book(school.ann, school.pillar, "09:00-12:00")
    close_place(school.guide, school.pillar, "Cracked")
    expect booking(school.ann, anns).closure_reason == "Cracked"
    expect book(school.bo, school.base, "09:00-12:00") fails e and e.message.contains("in the way")
    expect change(school.ann, anns, plan(school.pillar, "09:00-13:00")) fails e
      and e.message.contains("is closed")
    change(school.ann, anns, plan(school.slab, "09:00-12:00"))
    expect booking(school.ann, anns).closure_reason is none
    expect change(school.ann, anns, plan(school.pillar, "09:00-12:00")) fails e
      and e.message.contains("is closed")
  })
}

test "a group that's late on a closed route can extend, and so keeps its ground" {
  play(() => {
    school = open_school()
    anns = book(school.ann, school.pillar, "09:00-12:00")
    _ = book(school.bo, school.base, "14:00-15:00")
    skip_to("11:00")
    close_place(school.guide, school.pillar, "Cracked")
    skip_to("11:30")
    expect change(school.ann, anns, plan(school.pillar, "09:00-13:00")) succeeds
    expect book(school.bo, school.base, "12:00-13:00") fails e
      and e.message.contains("Intro (Ann) on Pillar, Mon Mar 1, 09:00–13:00")
    expect change(school.ann, anns, plan(school.pillar, "09:00-14:01")) fails e
      and e.message.contains("Intro (Bo) on Base, Mon Mar 1, 14:00–15:00")
    expect change(school.ann, anns, plan(school.pillar, "09:00-14:00")) succeeds
    expect school.place(school.pillar).closure?.reason == "Cracked"
    expect book(school.ann, school.pillar, "15:00-16:00") fails e
      and e.message == "Pillar is closed: Cracked"
  })
}

test "a booking can only be extended if it had begun at the place's present closure" {
  play(() => {
    school = open_school()
    anns = book(school.ann, school.pillar, "09:00-12:00")
    longer = plan(school.pillar, "09:00-13:00")
    skip_to("08:59")
    close_place(school.guide, school.pillar, "Wet")
    expect change(school.ann, anns, longer) fails e and e.message == "Pillar is closed: Wet"
    skip_to("09:30")
    expect change(school.ann, anns, longer) fails e and e.message == "Pillar is closed: Wet"
    skip_to("09:40")
    reopen_place(school.guide, school.pillar)
    skip_to("09:50")
    close_place(school.guide, school.pillar, "Cracked")
    expect change(school.ann, anns, longer) succeeds
  })
}

test "a booking on a closed place can be shortened, but keeps its day, start and group" {
  play(() => {
    school = open_school()
    anns = book(school.ann, school.pillar, "09:00-12:00", day: tomorrow)
    close_place(school.guide, school.pillar, "Cracked")
    shorter = plan(school.pillar, "09:00-10:00", day: tomorrow)
    expect change(school.ann, anns, shorter) succeeds
    expect book(school.bo, school.base, "10:00-11:00", day: tomorrow) succeeds
    for refused in [
      plan(school.pillar, "08:00-10:00", day: tomorrow),
      plan(school.pillar, "09:00-09:30"),
      Plan { ..shorter, size: 3 },
    ] {
      expect change(school.ann, anns, refused) fails e and e.message == "Pillar is closed: Cracked"
    }
  })
}

test "a booking that began after its place was closed can't take back what it gives up" {
  play(() => {
    school = open_school()
    anns = book(school.ann, school.pillar, "09:00-12:00")
    skip_to("08:00")
    close_place(school.guide, school.pillar, "Cracked")
    skip_to("09:30")
    expect change(school.ann, anns, plan(school.pillar, "09:00-10:00")) succeeds
    expect change(school.ann, anns, plan(school.pillar, "09:00-12:00")) fails e
      and e.message == "Pillar is closed: Cracked"
    expect change(school.ann, anns, plan(school.pillar, "09:00-09:29")) fails e
      and e.message == "That end has already passed."
  })
}

test "ice still falls through a closed place" {
  play(() => {
    school = open_school()
    close_place(school.guide, school.curtain, "Thin")
    _ = book(school.ann, school.pillar, "09:00-12:00")
    expect book(school.bo, school.base, "09:00-12:00") fails e and e.message.contains("in the way")
  })
}

test "closing or reopening a place leaves those below it as they were" {
  play(() => {
    school = open_school()
    close_place(school.guide, school.curtain, "Thin")
    close_place(school.guide, school.pillar, "Cracked")
    expect book(school.bo, school.base, "09:00-12:00") succeeds
    reopen_place(school.guide, school.pillar)
    expect school.place(school.curtain).closure?.reason == "Thin"
  })
}

test "an old screen can't lift a newer closure, and editing a place doesn't reopen it" {
  play(() => {
    school = open_school()
    details = school.place(school.pillar).details
    close_place(school.guide, school.pillar, "Wet")
    seen = Seen.of(school.place(school.pillar))
    reopen_place(school.guide, school.pillar)
    close_place(school.guide, school.pillar, "Cracked")
    expect school.guide.send(Server.closures.reopen(seen)) fails e and e.code == "changed_elsewhere"
    _ = school.guide.send(Server.route_book.update(school.pillar, Edit.of(details, Details {
      ..details,
      grade: "WI5",
    })))

    expect school.place(school.pillar).closure?.reason == "Cracked"
  })
}

test "a closure affects the live bookings on the place and below it, and no others" {
  play(() => {
    school = open_school()
    _ = book(school.ann, school.curtain, "03:00-03:10")
    call_off(school.ann, book(school.ann, school.curtain, "15:00-16:00"))
    later = book(school.bo, school.curtain, "09:00-10:00", day: "2027-03-20")
    on_the_ice = book(school.ann, school.curtain, "03:10-05:00")
    below = book(school.bo, school.base, "09:00-10:00")
    _ = book(school.bo, school.pillar, "10:00-11:00")
    _ = book(school.bo, school.gully, "10:00-11:00")
    wait(20m)
    found = school.guide.send(Server.closures.affected(school.curtain))
    expect found.on_it.map(it => it.id) == [on_the_ice, later]
    expect found.below_it.map(it => it.id) == [below]
  })
}

test "a closure's list goes all the way down, and a second closure doesn't replace the first" {
  play(() => {
    school = open_school()
    far_below = book(school.bo, school.base, "09:00-10:00", day: "2028-02-29")
    close_place(school.guide, school.pillar, "Cracked")
    expect close_place(school.guide, school.pillar, "Wet") fails e
      and e.message == "Pillar is closed: Cracked"
    found = school.guide.send(Server.closures.affected(school.pillar))
    expect found.on_it.is_empty()
    expect found.below_it.map(it => (it.id, it.instructor)) == [(far_below, "Bo")]
  })
}

test "if an extension on a closed place races a booking below it, exactly one is accepted" {
  play(() => {
    school = open_school()
    anns = book(school.ann, school.pillar, "03:00-12:00")
    close_place(school.guide, school.pillar, "Cracked")
    longer = Edit.of(plan(school.pillar, "03:00-12:00"), plan(school.pillar, "03:00-13:00"))
    simulate(only: [], () => {
      replies = tasks.map_index(2, i => {
        if i == 0 {
          return school.ann.post_call(Server.bookings.update(anns, longer))
        }

        school.bo.post_call(Server.bookings.add(plan(school.base, "12:00-13:00")))
      })

      expect replies.count(reply => reply.status() == 200) == 1
      expect replies.count(reply => reply.contains("Another booking is in the way")) == 1
    })
  })
}

test "a booking that races a closure is either refused or listed as affected" {
  play(() => {
    school = open_school()
    simulate(only: [], () => {
      replies = tasks.map_index(2, i => {
        if i == 0 {
          return school.ann.post_call(Server.bookings.add(plan(school.pillar, "09:00-12:00")))
        }

        school.guide.post_call(Server.closures.close(school.pillar, "Cracked"))
      })

      listed = school.guide.send(Server.closures.affected(school.pillar)).on_it
      expect school.place(school.pillar).closure is not none
      expect if replies[0].status() == 200 {
        listed.size == 1
      } else {
        listed.is_empty() and replies[0].contains("Pillar is closed")
      }
    })
  })
}
