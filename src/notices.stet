// Tells an instructor, on the board and by email, when the head guide has upset their plans.
import error
import json { Json }
import smtp
import server/backend { Now, Tx, User }
import server/jobs
import server/mail
import server/members
import ../share/itineraries { Outing }
import ../share/plans { Booking }
import ../share/slots { Slot, clock, day_label }
import ./mail_settings
import ./schedule
import ./school_time { longest_day }
import ./state { database, State }

// A notice about an outing has the id of just one of the stops that it's about.
pub data Notice { key booking_id: Text, outing_id: Text? = none, headline: Text, detail: Text }

fn notice_for(booking: Booking) -> Notice? {
  what = "{booking.plan.group} on {booking.plan.slot.label()}"

  // This comes first, since a booking that's ended in its first minute is live until that's over.
  if booking.ended_by is some(name) {
    return Notice {
      booking_id: booking.id,
      headline: "{name} ended your booking at {clock(booking.plan.slot.until)}.",
      detail: "Other groups may now be above or below {booking.place_name}.",
    }
  }

  if booking.closure_reason is some(reason) {
    headline = "{booking.place_name} is closed: {reason}"
    return Notice { booking_id: booking.id, headline, detail: "You have it for {what}." }
  }

  cancellation = try booking.cancellation
  if cancellation.by_id == booking.instructor_id { return none }
  Notice {
    booking_id: booking.id,
    headline: "{cancellation.by_name} canceled your booking: {cancellation.reason else ""}",
    detail: "You no longer have {booking.place_name} for {what}.",
  }
}

// The notice that this place's closure gives the outing, or with no place, that calling it off
// does. Once someone else has called it off, that's all that its instructor is told.
fn outing_notice(outing: Outing, closed_place_id: Text?) -> Notice? {
  called_off = call_off_notice(outing)
  place_id = closed_place_id else return called_off
  if called_off is not none { return none }

  stops = outing.stops.filter(it => it.plan.place_id == place_id and it.closure_reason is not none)
  first = try stops.first()
  hours = stops.map(it => it.plan.slot.hours()).join(" and ")
  Notice {
    booking_id: first.id,
    outing_id: outing.id,
    headline: "{first.place_name} is closed: {try first.closure_reason}",
    detail: "You have it for {first.plan.group} on {day_label(first.plan.slot.day)}, {hours}.",
  }
}

fn call_off_notice(outing: Outing) -> Notice? {
  if outing.stops.first_where(it => it.ended_by is not none) is some(stop) {
    at = clock(stop.plan.slot.until)
    return Notice {
      booking_id: stop.id,
      outing_id: outing.id,
      headline: "{try stop.ended_by} ended your outing at {at}: {stop.end_reason else ""}",
      detail: "Other groups may now be above or below {stop.place_name}. Any later stops are canceled.",
    }
  }

  cancellation = try outing.stops[0].cancellation
  if cancellation.by_id == outing.instructor_id { return none }
  Notice {
    booking_id: outing.stops[0].id,
    outing_id: outing.id,
    headline: "{cancellation.by_name} canceled your outing: {cancellation.reason else ""}",
    detail: "You no longer have any stop for {outing.itinerary.group} on {outing.itinerary.slot().label()}.",
  }
}

const days_shown = 14

// The notices about the user's own bookings. Each lasts until its booking was meant to end.
export query mine(user: User, db: State, now: Now) -> List<Notice> {
  latest_start = now + 24h * days_shown
  nearby = db.bookings_ending_between(now - longest_day, latest_start + longest_day)
  own = nearby.filter(id => {
    saved = db.bookings.get(id) else return false
    if saved.instructor_id != user.id { return false }
    (starts, ends) = time_planned(db, saved)
    starts <= latest_start and now < ends
  })

  schedule.listed(db, own, now).filter_map(booking => {
    outing_id = booking.outing_id else return notice_for(booking)
    outing = schedule.shown_outing(db, outing_id, now)
    notice = try (outing_notice(outing, none) else outing_notice(outing, booking.plan.place_id))
    if notice.booking_id == booking.id { notice } else { none }
  })
}

// When the booking starts and was meant to end, or for a stop, when its outing does.
fn time_planned(db: State, saved: state.Booking) -> (Moment, Moment) {
  outing_id = saved.outing_id else return (saved.span.starts, saved.planned_end())
  ids = (db.outings.get(outing_id) else panic("an outing is never deleted")).stop_ids
  (db.stop(ids[0]).span.starts, db.stop(ids[ids.size - 1]).planned_end())
}

// Each job holds a booking's id.
data Mails {}
Mails is jobs.Queue { name = "booking-notices" }

// Call this in the change that upsets the booking, so that a crash can't lose the email.
pub fn queue_mail(edit tx: Tx, instructor_id: Str, booking_id: Text) {
  if instructor_id != tx.user_id { Mails {}.add(edit tx, instructor_id, booking_id) }
}

// A closure's job names the place and not a stop, since it matters until the last stop there is
// over.
data OutingMail { outing_id: Text, closed_place_id: Text? }
OutingMail is Json { is_saved = true }

data OutingMails {}

OutingMails is jobs.Queue {
  name = "outing-notices"
  Value = OutingMail
}

// `closed_place_id` is none if the outing has been called off.
pub fn queue_outing_mail(edit tx: Tx, instructor_id: Str, outing_id: Text, closed_place_id: Text?) {
  if instructor_id == tx.user_id { return }
  OutingMails {}.add(edit tx, instructor_id, OutingMail { outing_id, closed_place_id })
}

// Queues one email for each of these bookings on a closed place, but only one for each outing.
pub fn queue_closure_mails(edit tx: Tx, affected: [Booking]) {
  for booking in plans.one_for_each_group(affected) {
    if booking.outing_id is some(outing_id) {
      queue_outing_mail(edit tx, booking.instructor_id, outing_id, booking.plan.place_id)
    } else {
      queue_mail(edit tx, booking.instructor_id, booking.id)
    }
  }
}

// The ids of these bookings' instructors whose accounts are disabled, and so get no email.
pub fn unreachable_ids(accounts: members.Members, affected: [Booking]) -> List<Text> {
  Set.of(affected.map(it => it.instructor_id)).keys().filter(id => recipient(accounts, id) is none)
}

fn recipient(accounts: members.Members, id: Str) -> members.Member? {
  account = try accounts.get(id)
  if account.disabled { none } else { account }
}

// A full mailbox or a spent quota can look like a final refusal, so a queue never gives up by
// itself, and `check_in_time` says when it's too late.
const retrying = jobs.Options { give_up: :not_ever }

// Each of these sends its queue's emails until the server stops.
pub fn send_mails() {
  Mails {}.run_calls(database, :one_peer, job => send_mail(job.value), options: retrying)
}

pub fn send_outing_mails() {
  OutingMails {}.run_calls(
    database,
    :one_peer,
    job => send_outing_mail(job.value),
    options: retrying,
  )
}

// This counts from when the booking was meant to end.
const latest_try = 72h

fn check_in_time(db: State, booking_id: Str, now: Moment) {
  saved = db.bookings.get(booking_id) else panic("a booking is never deleted")
  if now > time_planned(db, saved).1 + latest_try {
    fail jobs.give_up(error.other("too late to matter"))
  }
}

// This reads the booking afresh at each try, so a late email doesn't report a closure that's over.
fn send_mail(booking_id: Str) {
  (db, now) = (database.state(), Clock.now())
  check_in_time(db, booking_id, now)
  booking = schedule.shown(db, booking_id, now) catch _ { panic("its place is in the book") }
  notice = notice_for(booking) else return
  send(notice, booking.instructor_id, booking.plan.slot)
}

fn send_outing_mail(job: OutingMail) {
  (db, now) = (database.state(), Clock.now())
  outing = schedule.shown_outing(db, job.outing_id, now) catch _ {
    panic("an outing is never deleted")
  }

  check_in_time(db, outing.stops[0].id, now)
  notice = outing_notice(outing, job.closed_place_id) else return
  send(notice, outing.instructor_id, outing.itinerary.slot())
}

fn send(notice: Notice, instructor_id: Str, slot: Slot) {
  instructor = recipient(database.members(), instructor_id) else return
  address = smtp.Address.parse_international(instructor.name)
    else fail jobs.give_up(error.other("bad address"))
  mailer = mail_settings.mailer()
  link = "{mail_settings.site_url()}{plans.page_of(notice.booking_id, notice.outing_id)}"
  message = smtp.Mail {
    sender: smtp.Mailbox { name: "", address: mailer.sender },
    to: [smtp.Mailbox { name: "", address }],
    subject: "Your plans for {slot.label()} have to change",
    text: "{notice.headline}\n\n{notice.detail}\n\n{link}\n",
  }

  jobs.require_sent(mail.try_send_smtp(mailer.relay, "", message))
}
