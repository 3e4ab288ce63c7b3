// The notices on an instructor's board. notice_mail.stet sends the same ones by email.
import server/backend { Now, User }
import ./notice_wording { Booked, Notice }
import ./schedule
import ./school_time { longest_day }
import ./state { State }

const days_shown = 14

// The notices about the user's own bookings. Each lasts until its booking was meant to end.
export query mine(user: User, db: State, now: Now) -> List<Notice> {
  latest_start = now + 24h * days_shown
  nearby = db.bookings_ending_between(now - longest_day, latest_start + longest_day)
  own = nearby.filter(id => {
    saved = db.bookings.get(id) else return false
    if saved.instructor_id != user.id { return false }
    (starts, ends) = db.time_planned(saved)
    starts <= latest_start and now < ends
  })

  schedule.listed(db, own, now).filter_map(booking => {
    booked = if booking.outing_id is some(outing_id) {
      Booked.outing(schedule.shown_outing(db, outing_id, now))
    } else {
      Booked.single(booking)
    }

    // Several stops can lead to one notice, so it's only listed for the one that it names.
    notice = try booked.notice(booking.plan.place_id)
    if notice.booking_id == booking.id { notice } else { none }
  })
}
