// Compares the server's searches and the page's with a slow, plain model, on generated schools.
import ../share/obstacles
import ../share/places { Details }
import ../share/slots { Slot, slot }
import ./schedule
import ./state { Cancellation, Place }

type PlaceNumber = Int where 0 <= it < 5
type Hour = Int where 10 <= it < 15
type Length = Int where 1 <= it <= 3

data Request { place: PlaceNumber, from: Hour, hours: Length, is_canceled: Bool }

fn Request.slot(self) -> Slot { slot("{@from}:00-{@from + @hours}:00") }

fn school_with(pairs: [(PlaceNumber, PlaceNumber)], requests: [Request]) -> State {
  var db = State {
    links: pairs.map(((upper, lower)) => Link { upper: "{upper}", lower: "{lower}" }),
  }

  for number in 0..5 {
    db.places.put("{number}", Place { details: Details { name: "Place", crag: "Crag" } })
  }

  for id, request in requests {
    db.bookings.put("{id}", Booking {
      instructor_id: "ann",
      place_id: "{request.place}",
      span: school_time.span_of(request.slot()),
      group: "Intro",
      size: 4,
      cancellation: if request.is_canceled {
        Cancellation { by_id: "ann", reason: none }
      } else {
        none
      },
    })
  }

  db
}

fn model_reaches(
  pairs: [(PlaceNumber, PlaceNumber)],
  top: PlaceNumber,
  bottom: PlaceNumber,
) -> Bool {
  var has_ice = [false; 5]
  has_ice[top] = true
  for _ in 0..5 {
    for (upper, lower) in pairs {
      if has_ice[upper] { has_ice[lower] = true }
    }
  }

  has_ice[bottom]
}

test "the page and the server both find just the bookings that the model does" (
  pairs: List<(PlaceNumber, PlaceNumber)>,
  booked: List<Request>,
  wanted: Request,
) {
  var expected = List<Text>()
  for id, other in booked {
    shares_an_hour =
      max(other.from, wanted.from) < min(other.from + other.hours, wanted.from + wanted.hours)
    is_in_line = model_reaches(pairs, other.place, wanted.place)
      or model_reaches(pairs, wanted.place, other.place)
    if shares_an_hour and is_in_line and not other.is_canceled { expected.push("{id}") }
  }

  (db, asked) = (school_with(pairs, booked), wanted.slot())
  by_server = in_the_way(db, "new", "{wanted.place}", school_time.span_of(asked))
  expect by_server.sorted() == expected.sorted()

  sent_to_page = schedule.day_of(db, asked.day, Moment.epoch()).bookings
  by_page = obstacles.in_the_way(db.links, sent_to_page, "{wanted.place}", asked)
  expect by_page.map(it => it.booking.id).sorted() == expected.sorted()
}
