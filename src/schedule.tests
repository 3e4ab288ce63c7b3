import server/scenarios { anonymous, wait }
import ./main { play }
import ./school { open_school }
import ./steps { book, call_off }

with scenarios

test "a day runs from midnight to midnight in Alberta, and leaves out what was canceled" {
  play(() => {
    school = open_school()
    late = book(school.ann, school.slab, "22:00-23:59")
    _ = book(school.ann, school.slab, "00:00-01:00", day: "2027-03-02")
    call_off(school.bo, book(school.bo, school.gully, "09:00-12:00"))
    wait(18h)  // It's now March 2 in UTC.
    shown_day = school.bo.send(Server.schedule.day(none))
    expect "{shown_day.date}" == "2027-03-01" and shown_day.bookings.map(it => it.id) == [late]
    expect shown_day.week.map(it => it.group_count) == [1, 1, 0, 0, 0, 0, 0]
  })
}

test "any date can be looked at, but not by a visitor" {
  play(() => {
    school = open_school()
    for text in ["0000-01-01", "9999-12-31", "2025-11-02", "1906-08-31"] {
      expect school.ann.send(Server.schedule.day(Date.parse(text))).bookings.is_empty()
    }

    expect anonymous().send(Server.schedule.day(none)) fails e and e.kind is :signed_out
  })
}
