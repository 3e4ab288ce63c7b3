# Notes

## Open questions
- **Should there be a gap between groups?** There's none now: a booking that ends at 12:00 doesn't
  overlap one that starts at 12:00. The ground is released when a booking ends, even if its group is
  late, so an instructor has to extend it.
- **May two groups share a waiting area or a path?** Not now. Every place holds one group at a time.
- **Should closing a route cancel its bookings?** It doesn't. A group may already be on the route, so
  they stay, are marked, and keep their ground until someone moves, cancels or ends them. They
  can't be extended, even for a group that's late coming down.
- **What if a new link puts one booked group below another?** The link is refused, and the head guide
  is shown the bookings, and can cancel one. Until then the hazard isn't in the book.

## Rules that always hold
1. Two groups are never booked at overlapping times with one below the other, directly or through
   other places, whichever booked first. That holds when a booking is changed or a link is added too.
   A booking's minutes that have passed count as well, by the links that the book has when it takes them.
2. Two groups are never booked on the same place at overlapping times.
3. Nobody books a closed place, or gets more time on one, however old their screen is.
4. Only a head guide adds, edits, links, removes, closes or reopens a place. Changing a place or a
   booking never adds or drops a link.
5. Nobody books in someone else's name. Only its instructor changes a booking, though a head guide
   can also cancel or end it.
6. A booking is never deleted, or changed once it's canceled or over. Once it has begun, its place and
   its start are fixed, and it can't be canceled. It can be extended, shortened or ended, though its
   end is never moved to a minute or more ago.
7. Every booking and link is of a place that's in the book, and no place lies below itself.
8. A visitor sees nothing. Instructors see the whole route book and all the school's bookings. Only a
   head guide sees email addresses, invites people, gives roles or disables an account.

## Other rules
- A place is a route, a waiting area or a path. All three can be booked, linked and closed.
- Ice falls through a place whether it's empty, booked or closed, and from one crag to another.
- Two groups may climb side by side above the same ground, as long as nobody is booked on it.
- An instructor's own groups stand in each other's way like any others.
- Times are Alberta's, whatever the device's zone. A booking starts and ends on the same day.
- A booking can start up to 15 minutes ago, and up to 366 days ahead.
- A booking that's ended in its first minute lasts out that minute, and can still be extended in it.
- Time that has already passed doesn't hold up a new link, or a change to a booking that has begun.
- A head guide has to give a reason to close a place, or to cancel someone else's booking.
- An instructor is emailed when someone else closes their place, or cancels or ends their booking. The
  board tells them too, from 14 days before the booking until it was due to end.
- An email that can't be sent is tried again until three days after its booking was due to end. One
  about a closure is dropped sooner if the place reopens, or the booking moves or is over.
- Closing a place leaves those below it open. The head guide is shown their bookings too.
- A disabled instructor's bookings keep their ground until a head guide cancels them.
- A place can only be removed if it has no links and has never been booked.
- No two places have the same name. Names of places and of crags are compared without case, extra
  spaces, the kind of space, or characters that don't show.
