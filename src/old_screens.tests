// Helps a scene leave a question about Ann's outing open while other things happen.
import test_tabs { BrowserTab, css }
import server/scenarios { move_clock, wait }
import ../share/itineraries { Outing }
import ../share/slots { at_minute, clock, minute_of }
import ./schedule
import ./steps { book, close_place }
import ./valley { Valley }

// When the question is opened. Some of these are in a stop's first minute.
pub table Opening | time: Str {
  walking_in      | "08:45"
  on_pillar       | "11:45"
  reached_cave    | "12:00"
  in_cave         | "12:45"
  walking_out     | "13:15"
}

pub type Quarters = Int where 1 <= it <= 4

pub type Spot = pillar | gully | trail | cave

// Ann makes her changes on another screen.
pub type Event =
  | pass(Quarters)
  | run_late
  | move_on
  | change_next_place(Spot)
  | shorten_next
  | drop_next
  | bo_books(Spot, Quarters)
  | close(Spot)

// An event that the server refuses changes nothing, which is as good a case as any.
pub fn happen(valley: Valley, id: Str, events: [Event?]) {
  for event in events.filter_map(it => it) {
    try_event(valley, id, event) catch _ {}
  }
}

fn try_event(valley: Valley, id: Str, event: Event) {
  stops = valley.outing(id).stops
  present = stops.find_where(it => it.phase is :under_way) else return
  next = min(present + 1, stops.size - 1)
  places = [copy valley.pillar, copy valley.gully, copy valley.trail, copy valley.cave]
  match event {
    :pass(quarters) => move_clock(15m * quarters)
    :run_late => valley.run_late(id, present, 15)
    :move_on => valley.move_on(id, present)
    :change_next_place(spot) =>
      valley.change(id, (edit it) => { it.stops[next].place_id = places[Int(spot)] })
    :shorten_next => valley.change(id, (edit it) => {
      it.stops[next].until = at_minute(minute_of(it.stops[next].until) - 5)
    })
    :drop_next => if next > present {
      valley.change(id, (edit it) => { _ = it.stops.remove(next) })
    }
    :bo_books(spot, quarters) => {
      from = valley.bo.send(Server.schedule.day(none)).time_now
      until = at_minute(minute_of(from) + 15 * quarters)
      _ = book(valley.bo, places[Int(spot)], "{clock(from)}-{clock(until)}", group: "Teens")
    }
    :close(spot) => close_place(valley.guide, places[Int(spot)], "Cracked")
  }
}

// Lets the events happen while a question is open, and returns the outing as they leave it.
pub fn leave_open(
  valley: Valley,
  id: Str,
  tab: BrowserTab,
  events: [Event?],
  has_signal: Bool,
) -> Outing {
  if not has_signal { tab.set_network(:offline, optional: true) }
  happen(valley, id, events)
  wait(3s)
  valley.outing(id)
}

pub fn says_why_not(tab: BrowserTab) -> Bool { tab.count(css("dialog [role=alert]")) == 1 }

// Gives the answer with no signal, which then returns.
pub fn confirm_and_reconnect(tab: BrowserTab) {
  tab.click("Everyone is off")
  wait(3s)
  tab.set_network(:ok)
  wait(15s)
}
