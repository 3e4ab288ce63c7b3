// Tells an instructor, on the board and by email, when the head guide has upset their plans.
import error
import smtp
import server/backend { Now, Tx, User }
import server/jobs
import server/mail
import ../share/plans { Booking }
import ../share/slots { clock }
import ./mail_settings
import ./schedule
import ./school_time { longest_day }
import ./state { database, State }

pub data Notice { key booking_id: Text, headline: Text, detail: Text }

fn notice_for(booking: Booking) -> Notice? {
  what = "{booking.plan.group} on {booking.plan.slot.label()}"

  // This comes first, since a booking that's ended in its first minute is live until that's over.
  if booking.ended_by is some(name) {
    return Notice {
      booking_id: booking.id,
      headline: "{name} ended your booking at {clock(booking.plan.slot.until)}.",
      detail: "Other groups may now be above or below {booking.place_name}.",
    }
  }

  if booking.closure_reason is some(reason) {
    headline = "{booking.place_name} is closed: {reason}"
    return Notice { booking_id: booking.id, headline, detail: "You have it for {what}." }
  }

  cancellation = try booking.cancellation
  if cancellation.by_id == booking.instructor_id { return none }
  Notice {
    booking_id: booking.id,
    headline: "{cancellation.by_name} canceled your booking: {cancellation.reason else ""}",
    detail: "You no longer have {booking.place_name} for {what}.",
  }
}

const days_shown = 14

// The notices about the user's own bookings. Each lasts until its booking was meant to end.
export query mine(user: User, db: State, now: Now) -> List<Notice> {
  latest_start = now + 24h * days_shown
  nearby = db.bookings_ending_between(now - longest_day, latest_start + longest_day)
  own = nearby.filter(id => {
    db.bookings.get(id) is some(saved)
      and saved.instructor_id == user.id
      and saved.span.starts <= latest_start
      and now < saved.planned_end()
  })

  schedule.listed(db, own, now).filter_map(notice_for)
}

// Each job holds a booking's id.
data Mails {}
Mails is jobs.Queue { name = "booking-notices" }

// Call this in the change that upsets the booking, so that a crash can't lose the email.
pub fn queue_mail(edit tx: Tx, instructor_id: Str, booking_id: Text) {
  if instructor_id != tx.user_id { Mails {}.add(edit tx, instructor_id, booking_id) }
}

// Sends the queued emails until the server stops. A full mailbox or a spent quota can look like a
// final refusal, so the queue never gives up by itself, and `send_mail` says when it's too late.
pub fn send_mails() {
  options = jobs.Options { give_up: :not_ever }
  Mails {}.run_calls(database, :one_peer, job => send_mail(job.value), options: options)
}

// This counts from when the booking was meant to end.
const latest_try = 72h

// This reads the booking afresh at each try, so a late email doesn't report a closure that's over.
fn send_mail(booking_id: Str) {
  (db, now) = (database.state(), Clock.now())
  saved = db.bookings.get(booking_id) else panic("a booking is never deleted")
  if now > saved.planned_end() + latest_try { fail jobs.give_up(error.other("too late to matter")) }

  booking = schedule.shown(db, booking_id, now) catch _ { panic("its place is in the book") }
  notice = notice_for(booking) else return
  instructor = database.members().get(booking.instructor_id) else return
  if instructor.disabled { return }

  address = smtp.Address.parse_international(instructor.name)
    else fail jobs.give_up(error.other("bad address"))
  mailer = mail_settings.mailer()
  link: Href = "{mail_settings.site_url()}/bookings/{booking_id}"
  message = smtp.Mail {
    sender: smtp.Mailbox { name: "", address: mailer.sender },
    to: [smtp.Mailbox { name: "", address }],
    subject: "Your plans for {booking.plan.slot.label()} have to change",
    text: "{notice.headline}\n\n{notice.detail}\n\n{link}\n",
  }

  jobs.require_sent(mail.try_send_smtp(mailer.relay, "", message))
}
