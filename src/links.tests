import tasks
import server/scenarios
import ./bookings
import ./main { play }
import ./route_book
import ./school { open_school }
import ./steps { book, call_off, link_places, plan }

with scenarios

test "a link is recorded once, and can be removed" {
  play(() => {
    school = open_school()
    link = Link { upper: school.slab, lower: school.gully }
    for _ in 0..2 { school.guide.send(Server.links.add(link.upper, link.lower)) }
    expect school.ann.send(Server.route_book.contents()).links.count(it => it == link) == 1
    school.guide.send(Server.links.remove(link.upper, link.lower))
    left = school.ann.send(Server.route_book.contents()).links
    expect left.size == 3 and not left.has(link)
  })
}

test "a link can't make a loop, or lead out of the book" {
  play(() => {
    school = open_school()
    expect link_places(school.guide, school.base, school.pillar) fails e
      and e.message == "Pillar is above Base, so it can't lie below it too."
    expect link_places(school.guide, school.base, school.base) fails e
      and e.message == "Base can't lie below itself."
    expect link_places(school.guide, school.base, "nowhere") fails e and e.kind is :not_found
  })
}

test "a link isn't held up by groups that are back to back, side by side or canceled" {
  play(() => {
    school = open_school()
    _ = book(school.ann, school.slab, "09:00-12:00")
    _ = book(school.bo, school.base, "08:00-09:00")
    _ = book(school.bo, school.base, "12:00-13:00")
    call_off(school.bo, book(school.bo, school.base, "09:00-12:00"))
    _ = book(school.bo, school.pillar, "09:00-12:00")
    expect school.guide.send(Server.links.clashing(school.slab, school.gully)).is_empty()
    expect link_places(school.guide, school.slab, school.gully) succeeds
  })
}

test "when a link races a booking that it would expose, exactly one is saved" {
  play(() => {
    school = open_school()
    _ = book(school.ann, school.pillar, "09:00-12:00")
    racers = [
      school.guide.new_call(Server.links.add(school.base, school.slab)),
      school.bo.new_call(Server.bookings.add(plan(school.slab, "09:00-12:00"))),
    ]
    simulate(only: [], () => {
      statuses = tasks.map_index(2, i => racers[i].send().status())
      expect statuses.sorted() == [200, 400]
    })

    is_linked = school.ann.send(Server.route_book.contents()).links.size == 4
    expect school.ann.send(Server.schedule.upcoming()).size == if is_linked { 1 } else { 2 }
  })
}

test "an instructor can't add a link or remove one" {
  play(() => {
    school = open_school()
    link = Link { upper: school.pillar, lower: school.curtain }
    expect school.ann.send(Server.links.add(link.upper, link.lower)) fails e
      and e.kind is :forbidden
    expect school.ann.send(Server.links.remove(link.upper, link.lower)) fails e
      and e.kind is :forbidden
  })
}
