// Reads links such as "a>b b>c".
pub fn links_of(text: Str) -> List<Link> {
  text.words().list().map(word => {
    (upper, lower) = word.cut('>')
    Link { upper, lower: lower else panic("a link needs a >") }
  })
}

test "ice goes all the way down, and never up or sideways" {
  links = links_of("curtain>base gully>base pillar>curtain base>trail")
  expect fall_zone(links, "pillar").keys() == ["pillar", "curtain", "base", "trail"]
  expect fall_zone(links, "gully").keys() == ["gully", "base", "trail"]
  expect fall_zone(links, "trail").keys() == ["trail"]
  expect fall_zone([], "pillar").keys() == ["pillar"]
}

test "the way down is the shortest one" {
  links = links_of("a>b b>c c>d a>c")
  expect way_down(links, "a", "d") is some(way) and way == ["a", "c", "d"]
  expect way_down(links, "a", "a") is some(same) and same == ["a"]
  expect way_down(links, "d", "a") is none
}

type Node = Int where 0 <= it < 6

test "there's a way down to just the places in the fall zone, even with loops" (
  pairs: List<(Node, Node)>,
  top: Node,
  bottom: Node,
) {
  links = pairs.map(((upper, lower)) => Link { upper: "{upper}", lower: "{lower}" })
  found = way_down(links, "{top}", "{bottom}")
  expect (found is not none) == fall_zone(links, "{top}").has("{bottom}")
  way = found else return
  expect way[0] == "{top}" and way[way.size - 1] == "{bottom}"
  for i in 1..way.size { expect links.has(Link { upper: way[i - 1], lower: way[i] }) }
}
