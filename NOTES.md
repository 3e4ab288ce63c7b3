# Notes

There are no open questions.

## Rules that always hold
1. Two groups are never booked at overlapping times on the same place, or with one below the other,
   directly or through other places. That holds whichever booked first, and when a booking is changed or
   a link is added. Minutes that have passed count too, by the links that the book has when a booking
   takes them.
2. Nobody gets time on a closed place, however old their screen is, except to extend a booking that had
   begun when the place's present closure was made.
3. Only a head guide adds, edits, links, removes, closes or reopens a place. Changing a place or a
   booking never adds or drops a link.
4. Every booking and link is of a place that's in the book, and no place lies below itself.
5. Nobody books on someone else's account. Only its instructor changes a booking or an outing, though a
   head guide can also cancel or end it.
6. A booking is never deleted, or changed once it's canceled or over. Once it has begun, its place and
   its start are fixed, it can't be canceled, and its end is never moved to a minute or more ago.
7. Each stop of an outing is a booking, and every rule about a booking holds for it. It stays in its
   outing, and is never changed, canceled or ended as a separate booking.
8. From an outing's start to its end, its group is booked at exactly one place at every moment. Moving
   on never changes that start or end, or the order of its places.
9. An outing is booked, changed or called off whole or not at all, even in a race or a crash. So are all
   the days of one request.
10. "End now" and "Move on" only ever do what their question said, however old the screen is. Like
    "Running late", each is refused once the stop that it asked about isn't the present one. "Move on" is
    also refused once the next place isn't the one that it named.
11. A visitor sees nothing. Instructors see the whole route book and all the school's bookings. Only a
    head guide sees email addresses, invites people, gives roles or disables an account, even another
    head guide's.
12. Disabling or demoting a head guide withdraws, for good, every unused invitation whose latest link they
    sent. Nobody joins by one of those.
13. No rename or invitation gives someone another account's name, whether that account is active, invited
    or disabled. A head guide who is added at start-up is "Head guide", even if someone else is.
14. A head guide is never told that a group will be emailed when its instructor's account is disabled.

## Other rules

### Places
- Routes, waiting areas and paths can all be booked, linked and closed, and each holds one group at a time.
- Ice falls through a place whether it's empty, booked or closed, and from one crag to another.
- Where a crag has links, even to another crag, its places that have none are drawn apart from the wall.
- A refused link lists the bookings in its way, and says that it isn't saved and has to be added again.
- A place can only be removed if it has no links and no booking is on record there, even one that's
  canceled or over.

### Bookings
- Times are Alberta's, whatever the device's zone. A booking starts and ends on the same day. It can start
  up to 15 minutes ago, and up to 366 days ahead.
- Groups can be back to back with no gap, or side by side above ground that nobody has booked. An
  instructor's own groups stand in each other's way like any others.
- Time that has already passed doesn't hold up a new link, or a change to a booking that has begun.
- A booking that's ended or left in its first minute lasts out that minute.
- A head guide has to give a reason to close a place, to cancel someone else's booking, or to cancel or
  end their outing.
- A booking keeps its ground when its place is closed or its instructor is disabled, until it's over,
  moved or called off.
- While a booking or a stop stays on a closed place, only its end can change: earlier at any time, or
  later as rule 2 allows, going by when that stop began. That also fixes an outing's name and size. A save
  that alters nothing there is refused for a single booking, but an untouched stop is accepted.
- Searching Bookings finds the rows that have every word typed, in what they show or in their date as
  2027-03-10. A word can be part of another, so "Mar 1" finds March 10 too.

### Outings
- An outing has a name, a size, a start and one to eight stops. Each stop has a place, which may come up
  again, and an end. One request books it on up to seven different days, which are separate from then on.
- The form shows every stop that can't be had, with its day, the reason and any booking in the way. It
  offers the nearest earlier and later start at which the whole request would be accepted, in 15-minute
  steps. Like "Free instead", it searches from 07:00 to 18:00, stretched to include what was asked for,
  and not before now.
- One save can change times and places, and add or drop stops that haven't begun. The outing's old stops
  are never in its way, and a dropped one stays on record as canceled. Its day, start, name and size are
  fixed once it begins.
- "Running late" takes 1 to 180 minutes. It extends the present stop and moves all later ones by that
  much, but not past midnight.
- "Move on" ends the present stop at the present minute, and starts the next then, unless that was
  canceled. The next keeps its end, even one that was changed on another screen. It isn't shown as an
  ending, and nobody is told.
- If the next place is closed, or anyone is in the way of its extra time, the question says so and offers
  no move. A move that would gain no time, as from a stop of one minute, is accepted and changes nothing,
  even then.
- An outing can be canceled before it begins, which cancels every stop. After that it can only be ended.
- Stops are listed one by one wherever it matters who is where, and lead to their outing's page. Elsewhere
  an outing counts as one booking, with its people once. Its row under Bookings is found by any of its
  places, and moves to "Last 90 days" when its last stop is over.

### Notices and emails
- An instructor gets an email and a notice on the board when someone else closes their place, or cancels
  or ends their plans. An outing gets one for each closed place, and not one for each stop.
- A notice is shown from 14 days before the booking or outing until it was due to end. An email that can't
  be sent is tried again until three days after that. Either is dropped sooner if it's about a closure, and
  the place reopens or the group has no time left there.
- A disabled account gets no email, even once it's enabled. Head guides see its groups marked "Not told"
  in the question about closing a place, and on the closed place's page. A group is marked if its account
  is disabled now, or was at the closure.

### Invitations
- Before a head guide is disabled or demoted, People lists any invitations that will be withdrawn, and
  asks. One that they send meanwhile is withdrawn too, but not one from before senders were recorded.
- A link that an invitee asks for by "Forgot your password?" counts as their inviter's.

### Names
- No two places have the same name. Names of places, crags and people are compared without case, extra
  spaces, the kind of apostrophe, or any other blank or control character. An ordinary space between
  letters makes a name different, as in "Li Na" and "Lina", and so does a look-alike letter from another
  alphabet. "Head guide" is a name like any other.
- A new name is refused if it has nothing to see, or a character that sets the direction of text: U+202A,
  U+202B, U+202D, U+202E, or U+2066 to U+2068.
- A place that's added to a crag, or moved to it, takes the spelling that's there. An edit that respells a
  place's own crag respells it for all of that crag's places. A wholly new name takes an edit of each one.
- A saved name can be kept, even if it would now be refused. People or places whose names already count as
  the same can respell them, though two places can't take each other's spelling. Two such crags stay apart,
  and take new places, until one is respelled, which joins them.
