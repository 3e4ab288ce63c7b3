import ./slots { slot }

fn offered(wanted: Str, taken: [Str]) -> List<Text> {
  alternatives(slot(wanted), taken.map(hours => slot(hours)), slot("07:00-18:00"))
    .map(it => it.hours())
}

test "an alternative keeps the length that was wanted, where its gap has room" {
  expect offered("09:00-12:00", ["08:30-11:30"]) == ["07:00–08:30", "11:30–14:30"]
  expect offered("09:00-12:00", ["11:00-18:00"]) == ["08:00–11:00"]
}

test "bookings may be unsorted, nested or after dark, and a sliver isn't offered" {
  expect offered("09:00-12:00", ["20:00-22:00", "09:00-10:00", "07:29-16:00"]) == ["16:00–18:00"]
  expect offered("09:00-12:00", ["06:00-19:00"]).is_empty()
}
