// Scenes start at about 03:00 in Alberta, on this day.
pub const today = "2027-03-01"

// Reads hours such as "09:00-12:00".
pub fn slot(hours: Str, day: Str = today) -> Slot {
  (from, until) = hours.cut('-')
  Slot {
    day: Date.parse(day) else panic("not a date"),
    from: TimeOfDay.parse(from) else panic("not a time"),
    until: TimeOfDay.parse(until else "") else panic("not a time"),
  }
}
