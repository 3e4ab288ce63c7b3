import ../../share/fall_lines { links_of }
import ../../share/places { Details, Place }

test "a base is centered under its routes, and a short route stands just above it" {
  wall = arrange(
    ["pillar", "curtain", "gully", "base"],
    links_of("pillar>curtain curtain>base gully>base"),
  )
  expect wall.spots.values().map(spot => (spot.x, spot.row))
    == [(50, 0), (50, 1), (150, 1), (100, 2)]
}

test "a crag is drawn with what's above or below it elsewhere, but not with what's beside it" {
  crags = [("slab", "North"), ("hanger", "Rim"), ("road", "Valley"), ("gully", "South")]
  book = Book {
    places: crags.map(((id, crag)) => Place { id, details: Details { name: id, crag } }),
    links: links_of("hanger>slab slab>road gully>road"),
  }

  expect drawn_with(book, "North") == ["slab", "hanger", "road"]
}

type Number = Int where 0 <= it < 7

test "every link runs down a row at a time, and nothing overlaps a place" (
  pairs: List<(Number, Number)>,
) {
  links = Set.of(pairs)
    .keys()
    .filter(((a, b)) => a < b)
    .map(((a, b)) => Link { upper: "{a}", lower: "{b}" })
  wall = arrange(List.filled_by(7, i => Text("{i}")), links)
  expect wall.lines.map(line => line.link) == links
  for line in wall.lines {
    expect line.spots.first() == wall.spots.get(line.link.upper)
    expect line.spots.last() == wall.spots.get(line.link.lower)
    for i in 1..line.spots.size { expect line.spots[i].row == line.spots[i - 1].row + 1 }
    for lane in line.spots[1..line.spots.size - 1] { expect places_within(wall, lane, 60) == 0 }
  }

  for number in 0..7 {
    id: Text = "{number}"
    has_link = pairs.any(((a, b)) => a < b and (a == number or b == number))
    expect wall.apart.has(id) == (not has_link and not links.is_empty())
    expect wall.spots.has(id) != wall.apart.has(id)
  }

  for _, spot in wall.spots {
    expect 50 <= spot.x <= wall.width - 50 and places_within(wall, spot, 100) == 1
  }
}

fn places_within(wall: Arrangement, spot: Spot, distance: Int) -> Int {
  wall.spots.count((_, other) => other.row == spot.row and (other.x - spot.x).abs() < distance)
}
