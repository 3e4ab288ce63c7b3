# Notes

## Rules that always hold
1. Two groups are never booked at overlapping times with one below the other, directly or through
   other places, whichever booked first. That holds when a booking is changed or a link is added too.
   A booking's minutes that have passed count as well, by the links that the book has when it takes them.
2. Two groups are never booked on the same place at overlapping times.
3. Nobody gets time on a closed place, however old their screen is, except to extend a booking that
   had begun when the place's present closure was made. Rule 1 holds for that extension too.
4. Only a head guide adds, edits, links, removes, closes or reopens a place. Changing a place or a
   booking never adds or drops a link.
5. Nobody books on someone else's account. Only its instructor changes a booking, though a head guide
   can also cancel or end it.
6. A booking is never deleted, or changed once it's canceled or over. Once it has begun, its place and
   its start are fixed, and it can't be canceled. It can be ended, shortened, or extended as rule 3
   allows, though its end is never moved to a minute or more ago.
7. Every booking and link is of a place that's in the book, and no place lies below itself.
8. A visitor sees nothing. Instructors see the whole route book and all the school's bookings. Only a
   head guide sees email addresses, invites people, gives roles or disables an account.
9. Nobody joins by an invitation that was withdrawn with its sender. Disabling or demoting a head guide
   withdraws every unused invitation whose latest link they sent, and restoring them doesn't revive it.
10. No rename or invitation gives someone another account's name, whether that account is active,
    invited or disabled. People who already share a name keep it, and may respell it. A head guide who
    is added at start-up is "Head guide", even if someone else is.
11. Each stop of an outing is a booking, and every rule about a booking holds for it. It stays in its
    outing, and is never changed, canceled or ended as a separate booking.
12. An outing is booked, changed or called off whole or not at all, even in a race or a crash. So are
    all the days of one request.
13. From an outing's start to its end, its group is booked at exactly one place at every moment.
14. Moving on never changes an outing's start, its end or the order of its places.
15. "End now" and "Move on" only ever do what their question said, however old the screen is.
16. A head guide is never told that a group will be emailed when its instructor's account is disabled.

## Other rules
- A place is a route, a waiting area or a path. All three can be booked, linked and closed.
- Ice falls through a place whether it's empty, booked or closed, and from one crag to another.
- Every place holds one group at a time, even a waiting area or a path.
- There's no gap between groups: a booking that ends at 12:00 doesn't overlap one that starts at 12:00.
  The ground is released then even if the group is late, so its instructor has to extend it in time.
- Two groups may climb side by side above the same ground, as long as nobody is booked on it.
- Where a crag has links, its places that have none are drawn apart from the wall, under "No links
  recorded". A link to another crag counts.
- An instructor's own groups stand in each other's way like any others.
- Times are Alberta's, whatever the device's zone. A booking starts and ends on the same day.
- A booking can start up to 15 minutes ago, and up to 366 days ahead.
- A booking that's ended in its first minute lasts out that minute, and can still be extended in it.
- Time that has already passed doesn't hold up a new link, or a change to a booking that has begun.
- A link that would put one booked group below another is refused, and those bookings are listed. The
  list says that the link isn't saved, that groups can still book as if it weren't there, and that it
  has to be added again once they're dealt with.
- A head guide has to give a reason to close a place, or to cancel someone else's booking.
- An instructor is emailed when someone else closes their place, or cancels or ends their booking. The
  board tells them too, from 14 days before the booking until it was due to end.
- A disabled account gets no email, and isn't sent what it missed once it's enabled. The question about
  closing a place, and the closed place's page, mark its groups as "Not told", for head guides only, and
  say to reach them another way. A group is marked if its account is disabled now, or was at the closure.
- An email that can't be sent is tried again until three days after its booking was due to end. One
  about a closure is dropped sooner if the place reopens, or the booking moves or is over.
- A closure cancels nothing. The place's bookings are marked, and keep their ground until their end
  time, unless someone moves, cancels or ends them first.
- While a booking stays on a closed place, only its end can change. Its instructor can always make that
  earlier, begun or not. A save that changes nothing is refused as closed.
- Closing a place leaves those below it open. The head guide is shown their bookings too, but their
  instructors get no email or notice.
- A disabled instructor's bookings keep their ground until a head guide cancels them.
- Before a head guide is disabled or demoted, People lists the invitations that will be withdrawn, if
  there are any, and asks. One that they send while it's asking is withdrawn too.
- An invitation that's been accepted outlasts its sender, and so does one from before senders were
  recorded. A link that an invitee asks for by "Forgot your password?" counts as their inviter's.
- A place can only be removed if it has no links and no booking is on record there, even one that's
  canceled or over. One whose bookings have all moved away can be removed.
- No two places have the same name. Names of places, crags and people are compared without case,
  extra spaces or the kind of apostrophe. An ordinary space between letters makes a name different, as
  in "Li Na" and "Lina". No other blank or control character does, wherever it is.
- A new name is refused if it has nothing to see, or a character that sets the direction of text: U+202A,
  U+202B, U+202D, U+202E, or U+2066 to U+2068.
- Names that are already saved stay, even if they'd now be refused or count as the same. Two such places
  can be edited and respelled, though not to each other's spelling. Two such crags stay apart, and take new
  places, until one is respelled, which joins them.
- "Head guide" is a name like any other, so an instructor can take it once nobody has it.
- An edit that respells a place's own crag, so that it still compares as the same, respells it for all
  of that crag's places, whatever else the edit changes. A place that's added to a crag, or moved to
  it, takes the spelling that's there.
- A crag gets a wholly new name only by editing each of its places.
- Searching Bookings finds the rows that have every word typed, in what they show or in their date as
  2027-03-10. A word can be part of another, so "Mar 1" finds March 10 too.

### Outings
- An outing is one group's day: a name, a size, a start and one to eight stops. Each stop has a place
  and an end, and starts when the one before it ends. A place may come up again.
- One request books it on up to seven different days. Afterward, each day's outing stands alone.
- The form shows every stop that can't be had, with its day, the reason and any booking in the way. It
  then offers the nearest earlier and later start at which the whole request would be accepted, in
  15-minute steps from the start asked for. The whole outing has to fit in the hours that "Free instead"
  searches: 07:00 to 18:00, stretched to include what was asked for, and not before now.
- Only its instructor changes an outing. One save can change times and places, and add or drop stops. Its
  own old stops are never in its way. A dropped stop stays on record as canceled.
- Its day, start, name and size can change only before it begins. After that, finished stops are fixed,
  and the present one keeps its place and its start, and can't be dropped or given an end that has passed.
- A stop on a closed place can be left untouched, dropped or moved elsewhere. Otherwise only its end can
  change, as for a booking. It's that stop, and not the outing, that must have begun before the closure
  for it to be extended. The outing's name and size can't change while a stop stays on a closed place.
- "Running late" names the present stop, and takes 1 to 180 minutes. It extends that stop and moves all
  later ones by that much. It's refused whole if any stop can't have its new time, if the outing would run
  past midnight, or if the named stop isn't the present one.
- "Move on" is for the outing's instructor, while a stop is under way and another follows that isn't
  canceled. It's refused if the stop that it asked about is no longer the present one, or the next place
  is no longer the one that its button named. That stop ends at the present minute, or in its first minute
  at the end of that. The next starts then and keeps its end, even one that was changed on another screen,
  as the question says. The outing isn't shown as ended, and nobody is told.
- Moving on is refused whole if the next place is closed, or anyone is in the way of its extra time, as
  rules 1 to 3 require. The question then gives the closure's reason and the bookings in the way, and
  offers no move. A group can always move off a closed place to one that it can have.
- Moving on from a stop that lasts just one minute is accepted and changes nothing, even if the next place
  is closed, though the question doesn't offer it then. So is a second press in a stop's first minute.
- Canceling an outing before it begins cancels every stop. Ending one that has begun ends the present
  stop, as "End now" does, and cancels the later ones. A head guide has to give a reason to do either to
  someone else's. One that's ended in a stop's first minute can still be changed in that minute.
- "End now" asks about the stop that was present when it was pressed. The answer is refused if that's no
  longer the present stop, even if the group is on the same place again, and for a head guide too.
- A closure, cancellation or ending gives the instructor one email and one notice for each outing, so two
  closed places give two. A notice is shown from 14 days before the outing until it was due to end. One
  about a closure, and its email, last only while the outing has a stop there that isn't over.
- Stops are listed one by one wherever it matters who is where, and lead to their outing's page. The board,
  its week and a closure's summary count an outing as one booking, with its people once.
- An outing is one row under Bookings, which moves to "Last 90 days" when its last stop is over.
  Filtering by a place finds the outings that stop there.
