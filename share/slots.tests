// Scenes start at about 03:00 in Alberta, on this day.
pub const today = "2027-03-01"
pub const tomorrow = "2027-03-02"

pub fn at(text: Str) -> TimeOfDay { TimeOfDay.parse(text) else panic("not a time") }

pub fn date(day: Str) -> Date { Date.parse(day) else panic("not a date") }

// Reads hours such as "09:00-12:00".
pub fn slot(hours: Str, day: Str = today) -> Slot {
  (from, until) = hours.cut('-')
  Slot { day: date(day), from: at(from), until: at(until else "") }
}
