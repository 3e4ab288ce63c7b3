// Times as the school's own clocks show them. The page only ever deals in these, so a phone that's
// set to another zone shows the same times as everyone else's.
import time { Date, TimeOfDay }

pub data Slot { day: Date, from: TimeOfDay, until: TimeOfDay }

pub fn Slot.overlaps(self, other: Slot) -> Bool {
  @day == other.day and @from < other.until and other.from < @until
}

pub fn Slot.minutes(self) -> Int { minute_of(@until) - minute_of(@from) }

pub const last_minute = 24 * 60 - 1

pub fn minute_of(at: TimeOfDay) -> Int { at.hour * 60 + at.minute }

pub fn at_minute(minute: Int) -> TimeOfDay { TimeOfDay.from_ms_since_midnight(minute * 60_000) }

pub fn clock(at: TimeOfDay) -> Text { "{at.hour.zero_pad(2)}:{at.minute.zero_pad(2)}" }

pub fn Slot.hours(self) -> Text { "{clock(@from)}–{clock(@until)}" }

pub fn Slot.label(self) -> Text { "{day_label(@day)}, {@hours()}" }

const weekdays: [Str; 7] = ["Mon", "Tue", "Wed", "Thu", "Fri", "Sat", "Sun"]

pub fn weekday_label(day: Date) -> Str { weekdays[day.weekday() - 1] }

pub fn day_label(day: Date) -> Text {
  "{weekday_label(day)} {time.month_names[day.month - 1].first_bytes(3)} {day.day}"
}

expect day_label(Date { year: 2027, month: 1, day: 10 }) == "Sun Jan 10"
expect day_label(Date { year: 2027, month: 12, day: 6 }) == "Mon Dec 6"
