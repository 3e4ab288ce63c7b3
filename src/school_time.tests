import ../share/slots { at_minute, last_minute, slot }

fn in_utc(span: Span) -> Text { "{time.format(span.starts)} {time.format(span.ends)}" }

test "an evening in Alberta is the next day in UTC, and reads back as it was given" {
  evening = slot("16:30-20:00", "2026-01-10")
  expect in_utc(span_of(evening)) == "2026-01-10T23:30:00.000Z 2026-01-11T03:00:00.000Z"
  expect slot_of(span_of(evening)) == evening
}

test "a time that the clocks skip is refused, and one that they repeat counts both times" {
  expect span_of(slot("02:30-06:00", "2025-03-09")) fails e and e.message.contains("skip 02:30")
  expect in_utc(span_of(slot("01:15-01:45", "2025-11-02")))
    == "2025-11-02T07:15:00.000Z 2025-11-02T08:45:00.000Z"
}

test "a slot has to end at least a minute after it starts" {
  expect span_of(slot(each("12:00-09:00", "09:00-09:00", "09:00:10-09:00:50"))) fails e
    and e.message == "The end has to be later than the start."
}

test "the first and last days of the calendar don't crash it" {
  whole_day = slot("00:00-23:59", each("0000-01-01", "9999-12-31"))
  expect span_of(whole_day) succeeds
}

type Minute = Int where 0 <= it <= last_minute

test "a slot reads back as it was given, on days when the clocks change too" (
  from: Minute,
  until: Minute,
) {
  date = each("2025-03-09", "2025-11-02", "2027-01-08")
  asked = Slot { ..slot("09:00-12:00", date), from: at_minute(from), until: at_minute(until) }
  is_skipped = date == "2025-03-09" and (asked.from.hour == 2 or asked.until.hour == 2)
  if until <= from or is_skipped {
    expect span_of(asked) fails e and e.kind is :invalid
  } else {
    expect slot_of(span_of(asked)) == asked
  }
}

test "one stop follows another with no overlap, even at a time that the clocks repeat" {
  expect span_following(slot("01:30-03:00", "2025-11-02")).starts
    == span_of(slot("00:30-01:30", "2025-11-02")).ends
}
