// Where falling ice can go. The head guide records only which place lies directly below which, and
// everything else is worked out from those links. Places are known by their ids.
import graph
import json { Json }

pub data Link { upper: Text, lower: Text }
pub Link is Json

pub fn directly_below(links: [Link], place: Str) -> List<Text> {
  claim every id: Text {
    result.has(id) == (any link in links { link.upper == place and link.lower == id })
  }

  links.filter(link => link.upper == place).map(link => link.lower)
}

pub fn directly_above(links: [Link], place: Str) -> List<Text> {
  links.filter(link => link.lower == place).map(link => link.upper)
}

// The ground that a group on `top` reserves: that place, and everything below it, all the way down.
pub fn fall_zone(links: [Link], top: Text) -> Set<Text> {
  claim every place: Text { result.has(place) == ice_reaches(links, top, place) }

  zone = graph.reachable([top], place => directly_below(links, place))
  prove every place: Text, steps: Steps {
    if falls_within(links, top, place, steps.count) { zone.has(place) }
  } by {
    nothing_is_missed(links, zone, top, place, steps.count)
  }

  prove every i in 0..zone.size { ice_reaches(links, top, zone.keys()[i]) } by {
    nothing_is_added(links, zone.keys(), top, i)
  }

  zone
}

// The shortest way down from `top` to `bottom`, including both, or none if ice can't get there.
pub fn way_down(links: [Link], top: Text, bottom: Text) -> List<Text>? {
  nearest_first = fall_zone(links, top).keys()
  var way: List<Text> = [bottom]
  while way[0] != top {
    above = directly_above(links, way[0])
    way.insert(0, try nearest_first.first_where(place => above.has(place)))
  }

  way
}

pub fn adding(links: [Link], added: Link) -> List<Link> {
  claim result == links + [added]

  // Only a link that leads back uphill can make a loop.
  claim if has_no_loop(links) and not ice_reaches(links, added.lower, added.upper) {
    has_no_loop(result)
  }

  more = links + [copy added]
  prove every top: Text, place: Text, steps: Steps {
    if falls_within(more, top, place, steps.count) { reaches_with(links, added, top, place) }
  } by {
    new_link_is_needed_once(links, added, top, place, steps.count)
  }

  prove every top: Text, middle: Text, place: Text, steps: Steps {
    if ice_reaches(links, top, middle) and falls_within(links, middle, place, steps.count) {
      ice_reaches(links, top, place)
    }
  } by {
    ice_falls_on(links, top, middle, place, steps.count)
  }

  prove every link in links { falls_within(links, link.upper, link.lower, 1) }
  more
}

pub fn without(links: [Link], removed: Link) -> List<Link> {
  // Removing a link never exposes anything.
  claim every top: Text, place: Text {
    if ice_reaches(result, top, place) { ice_reaches(links, top, place) }
  }

  kept = links.filter(link => link != removed)
  prove every top: Text, place: Text, steps: Steps {
    if falls_within(kept, top, place, steps.count) { falls_within(links, top, place, steps.count) }
  } by {
    more_links_reach_further(kept, links, top, place, steps.count)
  }

  kept
}

// ## What "below" means
// The rule about bookings is stated with these, so that it doesn't depend on the search above.

pub spec fn ice_reaches(links: [Link], top: Text, place: Text) -> Bool {
  any steps: Steps { falls_within(links, top, place, steps.count) }
}

// An `any` over Int would stop at 64 bits, but this can always grow by one more link.
spec data Steps { count: Int }

pub spec fn has_no_loop(links: [Link]) -> Bool {
  every link in links { not ice_reaches(links, link.lower, link.upper) }
}

// Whether `place` is `top`, or a chain of up to `steps` links leads down to it from there.
spec fn falls_within(links: [Link], top: Text, place: Text, steps: Int) -> Bool {
  decreases max(steps, 0)

  place == top
    or (steps > 0 and any link in links {
      link.lower == place and falls_within(links, top, link.upper, steps - 1)
    })
}

// Ice can't leave a zone that has the lower end of each link that starts in it.
proof fn nothing_is_missed(links: [Link], zone: Set<Text>, top: Text, place: Text, steps: Int) {
  require zone.has(top) and every link in links {
    if zone.has(link.upper) { zone.has(link.lower) }
  }

  claim if falls_within(links, top, place, steps) { zone.has(place) }
  decreases max(steps, 0)

  if steps > 0 {
    prove every link in links {
      if falls_within(links, top, link.upper, steps - 1) { zone.has(link.upper) }
    } by {
      nothing_is_missed(links, zone, top, link.upper, steps - 1)
    }
  }
}

// Ice reaches each place that's found, since it's directly below one that was found before it.
proof fn nothing_is_added(links: [Link], found: [Text], top: Text, at: Int) {
  require 0 <= at < found.size
  require every i in 0..found.size {
    found[i] == top or any j in 0..i {
      any link in links { link.upper == found[j] and link.lower == found[i] }
    }
  }

  claim every steps: Int {
    if steps >= at { falls_within(links, top, found[at], steps) }
  }

  prove every j in 0..at {
    every steps: Int {
      if steps >= j { falls_within(links, top, found[j], steps) }
    }
  } by {
    nothing_is_added(links, found, top, j)
  }
}

proof fn more_links_reach_further(few: [Link], more: [Link], top: Text, place: Text, steps: Int) {
  require every link in few { more.has(link) }
  claim if falls_within(few, top, place, steps) { falls_within(more, top, place, steps) }
  decreases max(steps, 0)

  if steps > 0 {
    prove every link in few {
      if falls_within(few, top, link.upper, steps - 1) {
        falls_within(more, top, link.upper, steps - 1)
      }
    } by {
      more_links_reach_further(few, more, top, link.upper, steps - 1)
    }
  }
}

proof fn ice_falls_on(links: [Link], top: Text, middle: Text, place: Text, steps: Int) {
  claim if ice_reaches(links, top, middle) and falls_within(links, middle, place, steps) {
    ice_reaches(links, top, place)
  }

  decreases max(steps, 0)

  if steps > 0 and ice_reaches(links, top, middle) {
    prove every link in links {
      if falls_within(links, middle, link.upper, steps - 1) { ice_reaches(links, top, link.lower) }
    } by {
      ice_falls_on(links, top, middle, link.upper, steps - 1)
      ice_follows_link(links, top, link)
    }
  }
}

proof fn ice_follows_link(links: [Link], top: Text, link: Link) {
  require links.has(link)
  claim if ice_reaches(links, top, link.upper) { ice_reaches(links, top, link.lower) }

  prove every steps: Steps {
    if falls_within(links, top, link.upper, steps.count) { ice_reaches(links, top, link.lower) }
  } by {
    reaches_by(links, top, link.lower, Steps { count: max(steps.count, 0) + 1 })
  }
}

proof fn reaches_by(links: [Link], top: Text, place: Text, steps: Steps) {
  claim if falls_within(links, top, place, steps.count) { ice_reaches(links, top, place) }
}

// Whether ice gets there by `links` alone, or by falling down `added` once.
spec fn reaches_with(links: [Link], added: Link, top: Text, place: Text) -> Bool {
  ice_reaches(links, top, place)
    or (ice_reaches(links, top, added.upper) and ice_reaches(links, added.lower, place))
}

proof fn new_link_is_needed_once(links: [Link], added: Link, top: Text, place: Text, steps: Int) {
  claim if falls_within(links + [added], top, place, steps) {
    reaches_with(links, added, top, place)
  }

  decreases max(steps, 0)

  prove falls_within(links, place, place, 0)

  if steps > 0 {
    proof new_link_is_needed_once(links, added, top, added.upper, steps - 1)
    prove every link in links {
      if falls_within(links + [added], top, link.upper, steps - 1) {
        reaches_with(links, added, top, link.lower)
      }
    } by {
      new_link_is_needed_once(links, added, top, link.upper, steps - 1)
      ice_follows_link(links, top, link)
      ice_follows_link(links, added.lower, link)
    }
  }
}
