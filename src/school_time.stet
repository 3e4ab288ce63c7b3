// Converts between Alberta's clocks, which people go by, and the instants that are saved.
import calls
import time { Date, TimeOfDay }
import tzdata
import zone { LocalTime }
import ../share/slots { Slot, clock }

pub const longest_day = 25h  // when the clocks go back

// A span includes its start but not its end, so one group can follow straight after another.
pub data Span { starts: Moment, ends: Moment } where starts < ends <= starts + longest_day

// What's left of the span at `now`, if anything.
pub fn Span.rest(self, now: Moment) -> Span? {
  if @ends <= now { return none }
  Span { starts: max(@starts, now), ends: @ends }
}

const alberta = tzdata.load("America/Edmonton") else panic("tzdata has this zone")

pub fn local(at: Moment) -> LocalTime { alberta.to_local(at) }

pub fn whole_day(day: Date) -> Span {
  starts = alberta.start_of_day(day)
  Span {
    starts,
    ends: day.plus_days(1).map(next => alberta.start_of_day(next)) else (starts + 24h),
  }
}

pub fn start_of_minute(at: Moment) -> Moment { at - Duration.from_ms(at.ms().floor_mod(60_000)) }

pub fn slot_of(span: Span) -> Slot {
  start = local(span.starts)
  Slot { day: start.date, from: start.time, until: local(span.ends).time }
}

// If the clocks show a time twice, this takes the longer span, which reserves more.
pub fn span_of(slot: Slot) -> Span { span_from(earliest_and_latest(slot.day, slot.from).0, slot) }

// This starts at the instant when a slot that lasts until `slot.from` would end.
pub fn span_following(slot: Slot) -> Span {
  span_from(earliest_and_latest(slot.day, slot.from).1, slot)
}

fn span_from(start: Moment, slot: Slot) -> Span {
  starts = start_of_minute(start)
  ends = start_of_minute(earliest_and_latest(slot.day, slot.until).1)
  if slot.until <= slot.from or ends <= starts {
    fail calls.invalid("The end has to be later than the start.")
  }

  Span { starts, ends }
}

fn earliest_and_latest(day: Date, at: TimeOfDay) -> (Moment, Moment) {
  match alberta.to_moment(LocalTime { date: day, time: at }) {
    :unique(only) => (only, only)
    :ambiguous(first, second) => (first, second)
    :skipped(..) => fail calls.invalid("The clocks skip {clock(at)} that day. Pick another time.")
  }
}
