// Compares outings with a slow, plain model of the rules in NOTES.md, on generated days.
import calls { Edit }
import server/scenarios
import ../share/itineraries { Itinerary, Stop }
import ../share/plans { Plan }
import ../share/slots { Slot, at_minute, clock, date, minute_of, today }
import ./bookings
import ./main { play }
import ./outing_preview
import ./outings
import ./schedule
import ./steps { close_place, skip_to }
import ./valley { Valley, open_valley }

type Spot = pillar | gully | trail | cave
type Quarters = Int where 1 <= it <= 4
type Position = Int where 0 <= it < 4

type Tweak =
  | later(Quarters)
  | earlier(Quarters)
  | end_later(Position, Quarters)
  | end_earlier(Position, Quarters)
  | move(Position, Spot)
  | drop(Position)
  | insert(Position, Spot)
  | append(Spot, Quarters)
  | grow

type Step =
  | pass(Quarters)
  | close(Spot)
  | bo_books(Spot, Position, Quarters)
  | change(Tweak, Tweak?)
  | run_late(Quarters)
  | move_on(Position?, Spot?)  // from the present stop to the next place, unless others are named

// Times are minutes of today. The model gives a stop an id of its own until it has been saved.
data Leg { id: Text, spot: Spot, from: Int, until: Int }
data Day { legs: List<Leg>, size: Int }

data Model { now: Int, anns: Day, bos: List<Leg> = [], closed_at: Map<Spot, Int> = Map() }

fn are_in_line(one: Spot, other: Spot) -> Bool {
  one == other or (one != :cave and other != :cave and (one == :trail or other == :trail))
}

fn clashes(leg: Leg, others: [Leg]) -> Bool {
  others.any(
    it => are_in_line(it.spot, leg.spot) and max(it.from, leg.from) < min(it.until, leg.until)
  )
}

fn Model.allows_leg(self, leg: Leg) -> Bool {
  saved = @anns.legs.first_where(it => it.id == leg.id)
  if leg.until <= leg.from or clashes(leg, @bos) { return false }
  if saved == leg { return true }

  stays_put = saved?.spot == leg.spot and saved?.from == leg.from
  if saved is some(earlier) and earlier.from <= @now {
    if earlier.until <= @now or not stays_put { return false }
  } else if leg.from <= @now - 15 {
    return false  // The server's clock is a moment past the model's.
  }

  closed_at = @closed_at.get(leg.spot) else return leg.until > @now
  leg.until > @now and stays_put and (leg.until < (saved?.until else 0) or leg.from <= closed_at)
}

fn Model.allows(self, wanted: Day) -> Bool {
  saved = @anns.legs
  if saved[saved.size - 1].until <= @now { return false }
  for i, leg in saved {
    if leg.from <= @now and wanted.legs.get(i)?.id != leg.id { return false }
  }

  is_on_closed_place = wanted.legs.any(it => @closed_at.has(it.spot))
  if wanted.size != @anns.size and (saved[0].from <= @now or is_on_closed_place) { return false }
  wanted.legs.all(leg => @allows_leg(leg))
}

fn shifted(day: Day, minutes: Int) -> Day {
  Day {
    ..day,
    legs: day.legs.map(it => Leg { ..it, from: it.from + minutes, until: it.until + minutes }),
  }
}

fn Model.other_starts(self, wanted: Day) -> List<Int> {
  (from, until) = (wanted.legs[0].from, wanted.legs[wanted.legs.size - 1].until)
  (opens, closes) = (max(min(7 * 60, from), @now), max(18 * 60, until))
  var found = List<Int>()
  for direction in [-15, 15] {
    for steps in 1..96 {
      shift = direction * steps
      if opens <= from + shift and until + shift <= closes and @allows(shifted(wanted, shift)) {
        found.push(from + shift)
        break
      }
    }
  }

  found
}

fn tweaked(take day: Day, tweak: Tweak, new_id: Text) -> Day {
  var legs = copy day.legs
  (start, end) = (legs[0].from, legs[legs.size - 1].until)
  match tweak {
    :later(quarters) => return shifted(day, 15 * quarters)
    :earlier(quarters) => return shifted(day, -15 * quarters)
    :grow => return Day { ..day, size: day.size + 1 }
    :end_later(i, quarters) => legs[i % legs.size].until += 15 * quarters
    :end_earlier(i, quarters) => legs[i % legs.size].until -= 15 * quarters
    :move(i, spot) => legs[i % legs.size].spot = spot
    :drop(i) => if legs.size > 1 { _ = legs.remove(i % legs.size) }
    :insert(i, spot) => if legs.size < 8 {
      next = copy legs[i % legs.size]
      legs.insert(i % legs.size, Leg { ..next, id: new_id, spot, until: next.from + 15 })
    }
    :append(spot, quarters) => if legs.size < 8 {
      legs.push(Leg { id: new_id, spot, from: end, until: end + 15 * quarters })
    }
  }

  for i in 0..legs.size {
    legs[i].from = if i == 0 { start } else { legs[i - 1].until }
  }

  Day { ..day, legs }
}

fn id_of(valley: Valley, spot: Spot) -> Text {
  match spot {
    :pillar => valley.pillar
    :gully => valley.gully
    :trail => valley.trail
    :cave => valley.cave
  }
}

fn as_itinerary(valley: Valley, day: Day) -> Itinerary {
  stops = day.legs.map(it => Stop {
    id: it.id,
    place_id: id_of(valley, it.spot),
    until: at_minute(it.until),
  })

  Itinerary {
    day: date(today),
    from: at_minute(day.legs[0].from),
    stops,
    group: "Intro",
    size: day.size,
  }
}

fn as_saved(valley: Valley, id: Str) -> Day {
  outing = valley.outing(id)
  legs = outing.stops.map(it => Leg {
    id: it.id,
    spot: Spot.from_name(it.place_name.lower_ascii()) else never,
    from: minute_of(it.plan.slot.from),
    until: minute_of(it.plan.slot.until),
  })

  Day { legs, size: outing.itinerary.size }
}

fn try_change(valley: Valley, id: Text, edit model: Model, wanted: Day) {
  (is_allowed, itinerary) = (model.allows(wanted), as_itinerary(valley, wanted))
  preview = valley.ann.send(Server.outing_preview.check(id, itinerary, []))
  expect (preview is :clear) == is_allowed
  if preview is :blocked(_, starts) { expect starts.map(minute_of) == model.other_starts(wanted) }

  change = Edit.of(as_itinerary(valley, model.anns), itinerary)
  expect valley.ann.post_call(Server.outings.update(id, change)).status()
    == if is_allowed { 200 } else { 400 }
  if not is_allowed { return }

  saved = as_saved(valley, id)
  model.anns = wanted
  for i, edit leg in model.anns.legs {
    if leg.id.starts_with("new") { leg.id = saved.legs[i].id }
  }
}

fn try_running_late(valley: Valley, id: Text, edit model: Model, minutes: Int) {
  present = model.anns.legs.find_where(it => it.from <= model.now < it.until) else return
  var wanted = copy model.anns
  wanted.legs[present].until += minutes
  for edit leg in wanted.legs[present + 1..] {
    (leg.from, leg.until) = (leg.from + minutes, leg.until + minutes)
  }

  is_allowed = model.allows(wanted) and wanted.legs.all(it => it.until < 24 * 60)
  reply = valley.ann.post_call(Server.outings.run_late(id, wanted.legs[present].id, minutes))
  expect reply.status() == if is_allowed { 200 } else { 400 }
  if is_allowed { model.anns = wanted }
}

fn try_moving_on(valley: Valley, id: Text, edit model: Model, named: Position?, to: Spot?) {
  legs = copy model.anns.legs
  i = (named else legs.find_where(it => it.from <= model.now < it.until) else 0) % legs.size
  spot = to else legs[(i + 1) % legs.size].spot
  warned_of = valley.ann.send(Server.schedule.outing(id)).in_way_of_moving_on
  status =
    valley.ann.post_call(Server.outings.move_on(id, legs[i].id, id_of(valley, spot))).status()
  if i == legs.size - 1 or model.now < legs[i].from or legs[i].until <= model.now {
    expect status == 400
    return
  }

  minute = if model.now == legs[i].from { model.now + 1 } else { model.now }
  gained = Leg { ..legs[i + 1], from: minute, until: legs[i + 1].from }
  expect warned_of.size == model.bos.count(it => clashes(gained, [copy it]))
  is_free = gained.from == gained.until
    or not (model.closed_at.has(gained.spot) or clashes(gained, model.bos))
  is_allowed = is_free and spot == gained.spot
  expect status == if is_allowed { 200 } else { 400 }
  if is_allowed {
    model.anns.legs[i].until = minute
    model.anns.legs[i + 1].from = minute
  }
}

fn try_bos(valley: Valley, edit model: Model, leg: Leg) {
  slot = Slot { day: date(today), from: at_minute(leg.from), until: at_minute(leg.until) }
  plan = Plan { place_id: id_of(valley, leg.spot), slot, group: "Teens", size: 4 }
  is_allowed = not model.closed_at.has(leg.spot) and not clashes(leg, model.bos + model.anns.legs)
  expect valley.bo.post_call(Server.bookings.add(plan)).status()
    == if is_allowed { 200 } else { 400 }
  if is_allowed { model.bos.push(leg) }
}

type StartHour = Int where 7 <= it <= 12

test "changes, previews and offered starts are just what the model allows" (
  hour: StartHour,
  steps: [Step; 16],
) with scenarios {
  set_time_limit(120s)
  play(() => {
    valley = open_valley()
    id = valley.book_usual()
    var model = Model { now: hour * 60, anns: as_saved(valley, id) }
    skip_to(clock(at_minute(model.now)))
    for step in steps {
      match step {
        :pass(quarters) => {
          model.now = min(model.now + 15 * quarters, 18 * 60)
          if model.now < 18 * 60 { skip_to(clock(at_minute(model.now))) } else { return }
        }
        :close(spot) => if not model.closed_at.has(spot) {
          close_place(valley.guide, id_of(valley, spot), "Cracked")
          model.closed_at[spot] = model.now
        }
        :bo_books(spot, hours_ahead, quarters) => {
          from = model.now + 90 * hours_ahead
          try_bos(valley, edit model, Leg { id: "", spot, from, until: from + 15 * quarters })
        }
        :change(first, second) => {
          var wanted = tweaked(copy model.anns, first, "new")
          if second is some(tweak) { wanted = tweaked(wanted, tweak, "newer") }
          is_in_the_day = wanted.legs.all(it => it.from >= 0 and 0 <= it.until < 24 * 60)
          if is_in_the_day { try_change(valley, id, edit model, wanted) }
        }
        :run_late(quarters) => try_running_late(valley, id, edit model, 15 * quarters)
        :move_on(named, to) => try_moving_on(valley, id, edit model, named, to)
      }

      expect as_saved(valley, id) == model.anns
    }
  })
}
