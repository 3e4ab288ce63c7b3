import test_tabs { css }
import server/saved_state
import server/scenarios { anonymous }
import ./main { play }
import ./roles { Role }
import ./school { open_school }
import ./steps { add_place, book, change, close_place, plan }
import ./users { head_guide, joined }

const pillar = Details { name: "Pillar", crag: "Raven Creek", grade: "WI4" }

test "the head guide adds a place, which an instructor sees and a visitor doesn't" with scenarios {
  play(() => {
    id = head_guide().send(Server.route_book.add(pillar))
    listed = joined("Ann").send(Server.route_book.contents()).places
    expect listed.map(place => (place.id, place.details)) == [(id, pillar)]
    expect anonymous().send(Server.route_book.contents()) fails e and e.kind is :signed_out
  })
}

test "an instructor can't add a place" with scenarios {
  play(() => {
    expect joined("Ann").send(Server.route_book.add(pillar)) fails e
      and e.message == "Only the head guide can add a place."
  })
}

test "two places can't share a name, however it's typed" with scenarios {
  play(() => {
    guide = head_guide()
    _ = guide.send(Server.route_book.add(pillar))
    expect guide.send(Server.route_book.add(Details {
      name: " PILLAR ",
      crag: "Elsewhere",
    })) fails e and e.message == "Pillar is already in the book, at Raven Creek."
  })
}

test "a crag that's typed differently is still one crag" with scenarios {
  play(() => {
    guide = head_guide()
    _ = guide.send(Server.route_book.add(pillar))
    _ = guide.send(Server.route_book.add(Details { name: "Gully", crag: "raven creek " }))
    expect guide.send(Server.route_book.contents()).crags() == ["Raven Creek"]
  })
}

test "a name that's pasted with a no-break space is the same name" with scenarios {
  play(() => {
    guide = head_guide()
    _ = guide.send(Server.route_book.add(Details { name: "Blue Curtain", crag: "Raven Creek" }))
    pasted = Details { name: "Blue\u{a0}Curtain", crag: "Raven\u{a0}Creek" }
    expect guide.send(Server.route_book.add(pasted)) fails e
      and e.message == "Blue Curtain is already in the book, at Raven Creek."
    _ = guide.send(Server.route_book.add(Details { ..pasted, name: "Gully" }))
    expect guide.send(Server.route_book.contents()).crags() == ["Raven Creek"]
  })
}

test "only an ordinary space between letters makes a new name" with scenarios {
  play(() => {
    guide = head_guide()
    _ = add_place(guide, "Cave")
    expect add_place(guide, "Ca\u{a0}ve") fails e
      and e.message == "Cave is already in the book, at Raven Creek."
    expect add_place(guide, "Ca ve") succeeds
  })
}

test "another apostrophe or a blank doesn't make a new place or a new crag" with scenarios {
  play(() => {
    guide = head_guide()
    for name in ["Professor's Gully", "Pillar"] { _ = add_place(guide, name, crag: "Bear's Hump") }
    for name in ["Professor’s Gully", "Professor‘s Gully", "Pillar\u{2800}"] {
      expect add_place(guide, name) fails e and e.message.contains("is already in the book")
    }

    _ = add_place(guide, "Cave", crag: "Bear’s Hump")
    expect guide.send(Server.route_book.contents()).crags() == ["Bear's Hump"]
  })
}

test "an edit can't take another place's name, or split a crag" with scenarios {
  play(() => {
    school = open_school()
    seen = school.place(school.slab).details
    renaming = Edit.of(seen, Details { ..seen, name: "pillar " })
    expect school.guide.send(Server.route_book.update(school.slab, renaming)) fails e
      and e.message == "Pillar is already in the book, at Raven Creek."

    moving = Edit.of(seen, Details { ..seen, name: "SLAB", crag: "raven  creek" })
    _ = school.guide.send(Server.route_book.update(school.slab, moving))
    expect school.place(school.slab).details == Details { name: "SLAB", crag: "Raven Creek" }
  })
}

test "respelling a crag reopens nothing, and an old screen can't undo it" with scenarios {
  play(() => {
    school = open_school()
    close_place(school.guide, school.base, "Cracked")
    (top, base) = (school.place(school.pillar).details, school.place(school.base).details)
    respelling = Edit.of(top, Details { ..top, crag: "RAVEN CREEK" })
    _ = school.guide.send(Server.route_book.update(school.pillar, respelling))

    regrading = Edit.of(base, Details { ..base, grade: "WI2" })
    expect school.guide.send(Server.route_book.update(school.base, regrading)) fails e
      and e.code == "changed_elsewhere"
    expect school.place(school.base).details == Details { ..base, crag: "RAVEN CREEK" }
    expect school.place(school.base).closure?.reason == "Cracked"
  })
}

test "only the head guide edits a place, and not over a newer edit" with scenarios {
  play(() => {
    school = open_school()
    seen = school.place(school.slab).details
    regrading =
      Server.route_book.update(school.slab, Edit.of(seen, Details { ..seen, grade: "WI2" }))
    expect school.ann.send(regrading) fails e and e.kind is :forbidden
    _ = school.guide.send(regrading)

    renaming = Edit.of(seen, Details { ..seen, name: "Apron" })
    expect school.guide.send(Server.route_book.update(school.slab, renaming)) fails e
      and e.code == "changed_elsewhere"
    expect school.place(school.slab).details == Details { ..seen, grade: "WI2" }
  })
}

test "only the head guide removes a place, and not one that ice falls through" with scenarios {
  play(() => {
    school = open_school()
    (slab, curtain) = (Seen.of(school.place(school.slab)), Seen.of(school.place(school.curtain)))
    expect school.ann.send(Server.route_book.remove(slab)) fails e and e.kind is :forbidden
    expect school.guide.send(Server.route_book.remove(curtain)) fails e
      and e.message.contains("Curtain is still linked")
    school.guide.send(Server.route_book.remove(slab))
    expect school.ann.send(Server.route_book.one(school.slab)) fails e and e.kind is :not_found
  })
}

test "an old screen can't remove a place that has been closed since" with scenarios {
  play(() => {
    school = open_school()
    seen = Seen.of(school.place(school.slab))
    close_place(school.guide, school.slab, "Cracked")
    expect school.guide.send(Server.route_book.remove(seen)) fails e
      and e.code == "changed_elsewhere"
  })
}

test "a place that has a booking on record can't be removed" with scenarios {
  play(() => {
    school = open_school()
    _ = book(school.ann, school.slab, "09:00-12:00")
    expect school.guide.send(Server.route_book.remove(Seen.of(school.place(school.slab)))) fails e
      and e.message == "Slab has bookings on record. Close it instead."
  })
}

test "a place whose bookings have all moved away can be removed" with scenarios {
  play(() => {
    school = open_school()
    id = book(school.ann, school.slab, "09:00-10:00")
    change(school.ann, id, plan(school.pillar, "09:00-10:00"))
    expect school.guide.send(Server.route_book.remove(Seen.of(school.place(school.slab)))) succeeds
  })
}

test "a place or a crag can't be given a name that's reversed, or that can't be seen"
    with scenarios {
  (odd, refusal) = each(("\u{202e}ralliP", "direction of text"), ("\u{2800}", "can be seen"))
  play(() => {
    school = open_school()
    seen = school.place(school.slab).details
    for typed in [Details { ..seen, name: odd }, Details { ..seen, name: "Apron", crag: odd }] {
      expect school.guide.send(Server.route_book.add(typed)) fails e and e.message.contains(refusal)
      expect school.guide.send(Server.route_book.update(school.slab, Edit.of(seen, typed))) fails e
        and e.message.contains(refusal)
    }
  })
}

// ## Names that an earlier release saved

fn old_book() -> State {
  var db = State {}
  for (id, name, crag) in [
    ("straight", "Professor's Gully", "Bear's Hump"),
    ("curly", "Professor’s Gully", "Bear’s Hump"),
    ("reversed", "\u{202e}ralliP", "\u{202e}garC"),
  ] {
    db.places.insert(id, state.Place { details: Details { name, crag } })
  }

  db
}

fn as_head_guide() -> Tx {
  saved_state.fake_tx("guide", Moment.epoch(), Role.head_guide.rank())
}

fn edited(edit db: State, id: Text, make_edit: fn(edit Details)) -> Details {
  saved = access.place(db, id).details
  var typed = copy saved, tx = as_head_guide()
  make_edit(edit typed)
  update(edit db, edit tx, id, Edit.of(saved, typed))
}

test "a place keeps its saved name and crag through an edit, and others can join that crag" {
  id = each("straight", "curly", "reversed")
  var db = old_book(), tx = as_head_guide()
  saved = access.place(db, id).details
  expect edited(edit db, id, (edit it) => { it.grade = "WI2" }) == Details { ..saved, grade: "WI2" }
  added = add(edit db, edit tx, Details { name: "Cave", crag: saved.crag })
  expect access.place(db, added).details.crag == saved.crag
  expect edited(edit db, id, (edit it) => { it.name = "Professor's Left" }).name
    == "Professor's Left"
}

test "two saved names that read the same can be respelled, but not as each other" {
  var db = old_book()
  expect edited(edit db, "curly", (edit it) => { it.name = "PROFESSOR’S GULLY" }) succeeds
  for name in ["Professor's Gully", "professor's  gully\u{200b}"] {
    expect edited(edit db, "curly", (edit it) => { it.name = name }) fails _
  }

  expect edited(edit db, "reversed", (edit it) => { it.name = "Professor‘s Gully" }) fails _
}

test "a crag that was split in two is joined by respelling either half" {
  var db = old_book()
  expect edited(edit db, "reversed", (edit it) => { it.crag = "bear’s hump" }).crag == "Bear’s Hump"
  _ = edited(edit db, "curly", (edit it) => { it.crag = "Bear's Hump" })
  expect crags(db).keys() == ["Bear's Hump"]
}

// ## Crags, against a plain model

type Crag = raven | goat
type Spelling = lower | title | spaced

table spelled(crag: Crag, spelling: Spelling) -> Str {
  :raven | :lower  => "raven creek"
  :raven | :title  => "Raven Creek"
  :raven | :spaced => "RAVEN\u{a0} CREEK"
  :goat  | :lower  => "goat canyon"
  :goat  | :title  => "Goat Canyon"
  :goat  | :spaced => " Goat  Canyon"
}

type PlaceNumber = Int where 0 <= it < 4

// This adds the place if it isn't in the book yet, and otherwise edits it.
data Entry { place: PlaceNumber, crag: Crag, spelling: Spelling, is_regraded: Bool }
data Modeled { id: Text, crag: Crag, grade: Text }

test "a crag has one spelling, which only an edit from within it changes" (entries: [Entry; 10])
    with scenarios {
  set_time_limit(120s)
  play(() => {
    guide = head_guide()
    var model = Map<PlaceNumber, Modeled>(), spellings = [Spelling.lower; 2]
    for step, entry in entries {
      Entry { place, crag, spelling, is_regraded } = entry
      earlier = copy model.get(place)
      if earlier?.crag == crag or not model.any((_, other) => other.crag == crag) {
        spellings[Int(crag)] = spelling
      }

      grade: Text = if is_regraded { "WI{step}" } else { earlier?.grade else "" }
      typed = Details { name: "Place {place}", crag: spelled(crag, spelling), grade }
      if earlier is some(known) {
        seen = guide.send(Server.route_book.one(known.id)).details
        saved = guide.send(Server.route_book.update(known.id, Edit.of(seen, typed)))
        expect saved.crag == spelled(crag, spellings[Int(crag)])
      }

      id = earlier?.id else guide.send(Server.route_book.add(typed))
      model[place] = Modeled { id, crag, grade }
      listed = guide.send(Server.route_book.contents()).places.map(it => it.details)
      expect listed == model.map((number, it) => Details {
        name: "Place {number}",
        crag: spelled(it.crag, spellings[Int(it.crag)]),
        grade: it.grade,
      })
    }
  })
}

// ## Through the page

test "the head guide adds a place by the form, which an instructor isn't offered"
    with scenarios, test_tabs {
  play(() => {
    tab = head_guide().open_tab("/places")
    tab.click("Add a place")
    tab.type("Name", "Base")
    tab.type("At crag", "Raven Creek")
    tab.type("Kind of place", "Waiting area")
    tab.click("Add to the book")

    ann = joined("Ann").open_tab("/places")
    expect ann.has_text(css("tbody"), "Base") and ann.has_text(css("tbody"), "Waiting area")
    expect not ann.is_visible("Add a place")
  })
}

test "the form says why a reversed crag is refused" with scenarios, test_tabs {
  play(() => {
    tab = head_guide().open_tab("/places")
    tab.click("Add a place")
    tab.type("Name", "Base")
    tab.type("At crag", "\u{202e}nevaR")
    tab.click("Add to the book")
    expect tab.screen().contains("changes the direction of text") and tab.address() == "/places"
  })
}

test "correcting a crag's capitals corrects them for all of its places" with scenarios, test_tabs {
  play(() => {
    guide = head_guide()
    pillar_id = add_place(guide, "Pillar", crag: "raven creek")
    _ = add_place(guide, "Base", crag: "raven creek")
    tab = guide.open_tab("/places/{pillar_id}")
    tab.click("More")
    tab.click("Edit details")
    tab.type("At crag", "Raven Creek")
    tab.click("Save")
    expect tab.is_visible("Route · Raven Creek")

    _ = add_place(guide, "Gully", crag: "RAVEN CREEK")
    listed = guide.send(Server.route_book.contents()).places
    expect listed.map(place => place.details.crag) == ["Raven Creek", "Raven Creek", "Raven Creek"]
    tab.visit("/")
    expect tab.texts(css("[role=tab]")) == ["Raven Creek"]
    expect tab.texts(css("button.tile strong")) == ["Pillar", "Base", "Gully"]
  })
}
