// Arranges a crag's places in rows, so that every link runs downward and none runs behind a place.
import graph
import ../../share/fall_lines { Link, directly_above, directly_below }
import ../../share/places { Book }

pub const place_width = 100
const lane_width = 20

// `x` is the middle of what's there, and row 0 is the top.
pub data Spot { x: Int, row: Int }

// A link, with the spot at which it crosses each row from its upper place to its lower one.
pub data Line { link: Link, spots: List<Spot> }

pub data Arrangement {
  width: Int,
  row_count: Int,
  spots: Map<Text, Spot>,
  lines: List<Line>,
  // If some places have links, those with none get no spot, where they'd seem to be under a route.
  apart: List<Text>,
}

// The places in reading order, which is also the order that the Tab key takes.
pub fn Arrangement.from_the_top(self) -> List<(Text, Spot)> {
  @spots.map((id, spot) => (id, spot)).sorted_by(((_, spot)) => (spot.row, spot.x))
}

// A place, or else a lane that keeps room in a row for a link to pass through.
data Node { row: Int, width: Int, x: Int = 0, above: List<Int> = [], below: List<Int> = [] }

// The crag's own places, and any at other crags that are above or below one of those.
pub fn drawn_with(book: Book, crag: Str) -> List<Text> {
  own = book.places.filter(place => place.details.crag == crag).map(place => place.id)
  lower = graph.reachable(own, id => directly_below(book.links, id))
  higher = graph.reachable(own, id => directly_above(book.links, id))
  book.places.map(place => place.id).filter(id => lower.has(id) or higher.has(id))
}

pub fn arrange(all_ids: [Text], all_links: [Link]) -> Arrangement {
  links = all_links.filter(link => all_ids.has(link.upper) and all_ids.has(link.lower))
  ids = all_ids.filter(id => links.is_empty() or links.any(it => it.upper == id or it.lower == id))
  ends = links.map(link => (ids.find(link.upper) else never, ids.find(link.lower) else never))
  heights = heights_of(ids.size, ends)
  row_count = (heights.max() else 0) + 1

  var nodes = heights.map(height => Node { row: row_count - 1 - height, width: place_width })
  var chains = List<List<Int>>()
  for (upper, lower) in ends { chains.push(connect(edit nodes, upper, lower)) }

  width = settle(edit nodes, row_count)
  spots = nodes.map(node => Spot { x: node.x, row: node.row })
  Arrangement {
    width,
    row_count,
    spots: Map.of(List.filled_by(ids.size, i => i), i => (ids[i], spots[i])),
    lines: List.filled_by(links.size, i => Line {
      link: links[i],
      spots: chains[i].map(at => spots[at]),
    }),
    apart: all_ids.filter(id => not ids.has(id)),
  }
}

// For each place, how many links there are on the longest way down from it.
fn heights_of(count: Size, ends: [(Int, Int)]) -> List<Int> {
  var heights = List.filled(count, 0)
  for _ in 0..count {
    for (upper, lower) in ends { heights[upper] = max(heights[upper], heights[lower] + 1) }
  }

  heights
}

// Joins two places by a lane in each row between them, and returns all of those from the top.
fn connect(edit nodes: List<Node>, upper: Int, lower: Int) -> List<Int> {
  var chain: List<Int> = [upper]
  for row in nodes[upper].row + 1..nodes[lower].row {
    chain.push(nodes.size)
    nodes.push(Node { row, width: lane_width })
  }

  chain.push(lower)
  for i in 1..chain.size {
    nodes[chain[i - 1]].below.push(chain[i])
    nodes[chain[i]].above.push(chain[i - 1])
  }

  chain
}

// Sweeps up and down the wall a few times, which untangles most links. Returns the wall's width.
fn settle(edit nodes: List<Node>, row_count: Int) -> Int {
  var rows = List.filled(row_count, List<Int>())
  for i, node in nodes { rows[node.row].push(i) }

  width = rows.map(row => row.sum(i => nodes[i].width)).max() else 0
  for edit node in nodes { node.x = width / 3 }

  for _ in 0..3 {
    for row in rows { line_up(edit nodes, row, width, node => node.above) }
    for row in reverse rows { line_up(edit nodes, row, width, node => node.below) }
  }

  width
}

// Moves each node in a row toward the middle of its neighbors. Those that would overlap are pushed
// apart to the right and to the left, and end up halfway between the two.
fn line_up(edit nodes: List<Node>, row: [Int], width: Int, neighbors: fn(Node) -> List<Int>) {
  for i in row {
    others = neighbors(nodes[i])
    if not others.is_empty() {
      nodes[i].x = others.sum(other => nodes[other].x) / others.size
    }
  }

  in_order = row.sorted_by(i => nodes[i].x)
  wanted = in_order.map(i => (nodes[i].x, nodes[i].width))
  from_left = pushed_apart(wanted, width)
  from_right =
    pushed_apart(wanted.reversed().map(((x, room)) => (width - x, room)), width).reversed()
  for at, i in in_order { nodes[i].x = (from_left[at] + width - from_right[at]) / 2 }
}

// Takes the middle that each node wants and the room that it needs, and gives the middle it gets.
fn pushed_apart(wanted: [(Int, Int)], width: Int) -> List<Int> {
  var middles = List<Int>(), used = 0, still_needed = wanted.sum(((_, room)) => room)
  for (x, room) in wanted {
    left = (x - room / 2).clamp(used, width - still_needed)
    middles.push(left + room / 2)
    used = left + room
    still_needed -= room
  }

  middles
}
