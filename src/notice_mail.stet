// Emails an instructor when someone else has upset their plans.
import error
import json { Json }
import smtp
import server/backend { Tx }
import server/jobs
import server/mail
import server/members
import ../share/plans { Booking }
import ./mail_settings
import ./notice_wording { Booked, Notice }
import ./schedule
import ./state { database, State }

// What an email is about. Its words are only chosen as it's sent, so a late one doesn't report a
// closure that's over.
pub type Topic =
  | single_booking(id: Text)  // whatever has become of it by then
  | outing_called_off(id: Text)
  | outing_on_closed_place(id: Text, place_id: Text)  // until its last stop there is over

// ## Queues

// Call this in the change that upsets the plans, so that a crash can't lose the email.
pub fn queue(edit tx: Tx, instructor_id: Str, take topic: Topic) {
  if instructor_id == tx.user_id { return }
  match topic {
    :single_booking(id) => BookingMails {}.add(edit tx, instructor_id, id)
    :outing_called_off(id) => OutingMails {}.add(edit tx, instructor_id, OutingMail {
      outing_id: id,
      closed_place_id: none,
    })
    :outing_on_closed_place(id, place_id) => OutingMails {}.add(edit tx, instructor_id, OutingMail {
      outing_id: id,
      closed_place_id: place_id,
    })
  }
}

// Queues one email for each of these bookings on a closed place, but only one for each outing.
pub fn queue_for_closure(edit tx: Tx, affected: [Booking]) {
  for booking in plans.one_for_each_group(affected) {
    topic: Topic = if booking.outing_id is some(outing_id) {
      :outing_on_closed_place(outing_id, booking.plan.place_id)
    } else {
      :single_booking(booking.id)
    }

    queue(edit tx, booking.instructor_id, topic)
  }
}

// These are how a Topic is saved. An earlier release may have left emails in either queue, so their
// names and what their jobs hold can't change.
data BookingMails {}
BookingMails is jobs.Queue { name = "booking-notices" }

data OutingMails {}

OutingMails is jobs.Queue {
  name = "outing-notices"
  Value = OutingMail
}

data OutingMail { outing_id: Text, closed_place_id: Text? }
OutingMail is Json { is_saved = true }

fn OutingMail.topic(self) -> Topic {
  place_id = @closed_place_id else return :outing_called_off(@outing_id)
  :outing_on_closed_place(@outing_id, place_id)
}

// A full mailbox or a spent quota can look like a final refusal, so a queue never gives up by
// itself, and `check_in_time` says when it's too late.
const retrying = jobs.Options { give_up: :not_ever }

// Each of these sends its queue's emails until the server stops.
pub fn run_booking_queue() {
  BookingMails {}.run_calls(
    database,
    :one_peer,
    job => send(:single_booking(job.value)),
    options: retrying,
  )
}

pub fn run_outing_queue() {
  OutingMails {}.run_calls(database, :one_peer, job => send(job.value.topic()), options: retrying)
}

// ## Sending

fn send(topic: Topic) {
  (db, now) = (database.state(), Clock.now())
  booked = look_up(db, topic, now) catch _ { panic("plans are never deleted, or their places") }
  first = booked.stops[0]
  check_in_time(db, first.id, now)
  notice = match topic {
    :single_booking(_) => booked.notice(first.plan.place_id)
    :outing_called_off(_) => booked.call_off_notice()
    :outing_on_closed_place(_, place_id) => booked.closure_notice(place_id)
  }

  if notice is some(news) { deliver(first.instructor_id, booked.email_subject(), news) }
}

fn look_up(db: State, topic: Topic, now: Moment) -> Booked {
  match topic {
    :single_booking(id) => Booked.single(schedule.shown(db, id, now))
    :outing_called_off(id) | :outing_on_closed_place(id, _) =>
      Booked.outing(schedule.shown_outing(db, id, now))
  }
}

// This counts from when the booking was meant to end.
const latest_try = 72h

fn check_in_time(db: State, booking_id: Str, now: Moment) {
  saved = db.bookings.get(booking_id) else panic("a booking is never deleted")
  if now > db.time_planned(saved).1 + latest_try {
    fail jobs.give_up(error.other("too late to matter"))
  }
}

fn deliver(instructor_id: Str, take subject: Text, notice: Notice) {
  instructor = recipient(database.members(), instructor_id) else return
  address = smtp.Address.parse_international(instructor.name)
    else fail jobs.give_up(error.other("bad address"))
  mailer = mail_settings.mailer()
  message = smtp.Mail {
    sender: smtp.Mailbox { name: "", address: mailer.sender },
    to: [smtp.Mailbox { name: "", address }],
    subject,
    text: notice.email_text(mail_settings.site_url()),
  }

  jobs.require_sent(mail.try_send_smtp(mailer.relay, "", message))
}

// The ids of these bookings' instructors whose accounts are disabled, and so get no email.
pub fn unreachable_ids(accounts: members.Members, affected: [Booking]) -> List<Text> {
  Set.of(affected.map(it => it.instructor_id)).keys().filter(id => recipient(accounts, id) is none)
}

fn recipient(accounts: members.Members, id: Str) -> members.Member? {
  account = try accounts.get(id)
  if account.disabled { none } else { account }
}
