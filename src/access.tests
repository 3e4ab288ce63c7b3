import calls { Edit, Seen }
import server/access_test { Customer }
import server/scenarios { anonymous }
import server/two_worlds
import ../share/itineraries { Itinerary }
import ../share/slots { at, date, today, tomorrow }
import ./bookings
import ./main { play }
import ./outing_preview
import ./outings
import ./people
import ./reset
import ./schedule
import ./steps {
  add_place, book, book_outing, call_off, change, end_early, itinerary, new_stop, plan, skip_to,
}
import ./users { email_of, head_guide, invited, joined, mailed_code, signed_in }
import ./valley { open_valley }

// This finds each export by itself, and fails if an instructor can see or change what's another's,
// or use what's only for a head guide. What the whole school is meant to see is listed as shared.
test "each route keeps users apart" with scenarios {
  set_time_limit(5m)
  access_test.run(play, set_up_users, [
    :shared("/_calls/closures/affected"),
    :shared("/_calls/closures/untold"),  // An instructor's is always empty.
    :shared("/_calls/links/clashing"),
    :shared("/_calls/outing_preview/check"),
    :shared("/_calls/reset/*"),
    :shared("/_calls/route_book/contents"),
    :shared("/_calls/route_book/one"),
    :shared("/_calls/schedule/*"),
    // The places are the school's, so anyone may book any of them.
    :shared_input("POST /_calls/bookings/add", "place_id"),
    :shared_input("POST /_calls/bookings/update", "place_id"),
    :shared_input("POST /_calls/outings/add", "place_id"),
    :shared_input("POST /_calls/outings/update", "place_id"),
  ])
}

// The test above can't set up a try of this, which only works while its stop lasts.
test "a head guide who has been disabled can't end an outing" with scenarios {
  play(() => {
    (valley, (leaver, leaver_id)) = (open_valley(), invited("cy", :head_guide))
    id = valley.book_usual()
    skip_to("10:00")
    valley.guide.send(Server.people.set_disabled(leaver_id, true))
    expect valley.end(leaver, id, "Too warm") fails e and e.kind is :signed_out
  })
}

// The first test doesn't try a visitor on what's shared. This covers routes that are added later.
test "a visitor can only load the page, sign in and choose a password" with scenarios {
  play(() => {
    unguarded = scenarios.served_routes()
      .filter(((method, path)) => anonymous().call(method, path, "").status() != 401)
    expect unguarded.map(((_, path)) => path).sorted() == [
      "/*",
      "/_calls/account/sign_in",
      "/_calls/live",  // This only follows queries that its caller may run.
      "/_calls/reset/send_link",
      "/_calls/reset/set_password",
      "/assets/*",
      "/healthz",
    ]
  })
}

// This plays a scene twice, changing only an address, and fails if any route then sends an outsider
// something different.
test "only a head guide can tell what someone's email address is" with scenarios {
  set_time_limit(5m)
  two_worlds.run(play, worlds => {
    (guide, bo) = (head_guide(), joined("bo"))
    _ = worlds.secretly_either(
      owner: guide,
      outsiders: [bo, anonymous()],
      () => guide.post_call(Server.people.invite("Ann", email_of("ann"), :instructor)),
      () => guide.post_call(Server.people.invite("Ann", email_of("amy"), :instructor)),
    )
    use_bookings(bo, add_place(guide, "Pillar"))
    use_outings(bo, add_place(guide, "Cave"))
  })
}

// Signing in is left to the test above, since here Bo would repeat Ann's call, with her password.
test "an instructor's bookings don't give away their email address, even in a refusal"
    with scenarios {
  set_time_limit(5m)
  two_worlds.run(
    play,
    worlds => {
      (guide, bo) = (head_guide(), joined("bo"))
      pillar = add_place(guide, "Pillar")
      _ = worlds.secretly_either(
        owner: guide,
        outsiders: [copy bo],
        () => book_as_ann(guide, "ann", pillar),
        () => book_as_ann(guide, "amy", pillar),
      )
      anns = copy bo.send(Server.schedule.upcoming())[0].id
      expect book(bo, pillar, "17:00-18:00") fails e and e.message.contains("Intro (Ann)")
      overlapping = itinerary(today, "17:00", [new_stop(pillar, "18:00")])
      expect bo.post_call(Server.outing_preview.check(none, overlapping, [])).contains("Ann")
      expect change(bo, anns, plan(pillar, "17:00-19:00")) fails e and e.kind is :forbidden
      expect call_off(bo, anns) fails e and e.kind is :forbidden
      use_bookings(bo, pillar)
      use_outings(bo, add_place(guide, "Cave"))
    },
    except: ["POST /_calls/account/sign_in"],
  )
}

// Ann joins with an address that begins with `mailbox`, and makes a booking.
fn book_as_ann(guide: scenarios.TestClient, mailbox: Str, place_id: Str) -> scenarios.Reply {
  since = scenarios.checkpoint()
  guide.send(Server.people.invite("Ann", email_of(mailbox), :instructor))
  anonymous().send(Server.reset.set_password(mailed_code(mailbox, since), "a-password"))
  signed_in(mailbox).post_call(Server.bookings.add(plan(place_id, "17:00-18:00")))
}

// This is called for each of two instructors, on one server.
fn set_up_users(name: Str) -> Customer {
  (instructor, signed_out, guide) = (joined(name), joined("old-{name}"), head_guide())
  expect signed_out.post("/_calls/sign_out", "").status() == 204
  (leaver, leaver_id) = invited("left-{name}", :head_guide)
  route = add_place(guide, "Route for {name}")
  use_bookings(instructor, route)
  use_outings(instructor, add_place(guide, "Cave for {name}"))
  call_off(guide, book(instructor, route, "16:00-17:00"), "A notice for {name}")
  Customer {
    people: [instructor],
    staff: [copy guide],
    staff_only: [
      "/_calls/people/*",
      "/_calls/links/* except /_calls/links/clashing",
      "/_calls/closures/* except /_calls/closures/affected /_calls/closures/untold",
      "/_calls/route_book/* except /_calls/route_book/contents /_calls/route_book/one",
    ],
    refused: [(signed_out, "/_calls/account/me")],
    leavers: [(leaver, guide.new_call(Server.people.set_disabled(leaver_id, true)))],
  }
}

// The tests can't make up times that fit, so this shows them a call of each kind that works.
fn use_bookings(instructor: scenarios.TestClient, place_id: Str) {
  change(instructor, book(instructor, place_id, "09:00-12:00"), plan(place_id, "09:00-13:00"))
  call_off(instructor, book(instructor, place_id, "14:00-15:00"))
  end_early(instructor, book(instructor, place_id, "03:00-05:00"))
}

fn use_outings(instructor: scenarios.TestClient, place_id: Str) {
  wanted = itinerary(tomorrow, "09:00", [new_stop(place_id, "11:00"), new_stop(place_id, "12:00")])
  ids = instructor.send(Server.outings.add(wanted, [date("2027-03-03"), date("2027-03-04")]))
  saved = saved_as(instructor, ids[0])
  _ = instructor.send(Server.outing_preview.check(none, wanted, []))
  _ = instructor.send(Server.outings.update(ids[0], Edit.of(saved, Itinerary { ..saved, size: 5 })))
  instructor.send(Server.outings.cancel(ids[1], Seen.of(saved_as(instructor, ids[1])), none))

  begun = book_outing(instructor, Itinerary { ..wanted, day: date(today), from: at("03:00") })
  instructor.send(Server.outings.run_late(begun, saved_as(instructor, begun).stops[0].id, 10))
  instructor.send(Server.outings.move_on(begun, saved_as(instructor, begun).stops[0].id, place_id))
  shown = instructor.send(Server.schedule.outing(begun)).outing
  present = shown.present_stop() else never
  instructor.send(Server.outings.end_now(begun, present.id, Seen.of(shown.itinerary), none))
}

fn saved_as(viewer: scenarios.TestClient, id: Str) -> Itinerary {
  viewer.send(Server.schedule.outing(id)).outing.itinerary
}
