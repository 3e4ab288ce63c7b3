# Nobody Climbing Below

An ice climbing school's route book, which reserves the ground beneath each party too. The head guide lists routes, waiting areas and paths, and records which lies directly below which. An instructor picks a time and a place on the board, sees everything that its ice can reach and whose booking is in the way, and reserves it. They can also book an outing, which is a group's whole day of up to eight stops, on up to seven days at once, and on the day say that it's running late or moving on early. The head guide can close a place and see whose plans that affects. It knows only the school's own bookings, and only the links that were entered. NOTES.md has the rules and the open questions.

    ADMIN_EMAIL=you@example.com ADMIN_PASSWORD=… stet run --watch    # then open http://127.0.0.1:8081
    stet prove
    stet test --scripts

That account is the first head guide. Add places under Route book, and invite instructors under People. `stet run` prints the emails that it would send. Any head guide can demote or disable another. The tests and `--watch` need Node 22.15 or later. test/play.sh fails without Chromium, and test/season.py needs Python 3.9.

Start reading at src/ground.stet, which states the main rules, and src/state.stet, which has the data and the other rules. An outing's stops are saved as bookings, by src/stops.stet, and src/continuity.stet has the rule that they join up. src/ is the server, site/ is the page, and both use share/.

## What's proved
Each stop of an outing counts as a booking here, and a single booking is one that isn't a stop. NOTES.md has the limits on a booking's time.

### Rules that no change can break
These hold for every kind of change, including any that's added later. The server also checks them at every write.

- Two groups are never booked on one place at the same time.
- From the latest change onward, no group is booked below another at the same time, through any chain of links.
- No change books a group above or below another in time that has passed either. The record can only show one below another if a link was added after that time.
- Nobody gets time on a closed place, except by a later end for a booking that had begun when it was closed.
- Only a head guide adds, edits, links, removes, closes or reopens a place.
- Changing a place or a booking never adds or drops a link.
- Every booking and link is of a place that's in the book, and no place lies below itself.
- Nobody books on someone else's account. Only its instructor changes a booking, though a head guide can cancel it or cut it short.
- A booking is never deleted, or changed once it's canceled or over.
- A booking that has begun keeps its place and its start, and isn't canceled. Its end is never moved to a minute or more ago.
- Only its instructor gives an outing its stops, and an outing is never deleted. A stop never becomes a single booking or another outing's stop, and a single booking never becomes a stop.
- Nobody is given a name that another account has. People who already share a name can keep it, and an account with no name yet, such as one that's added at start-up, can call itself "Head guide". Which spellings count as one name is only tested. Letters of other alphabets that look alike stay different, so "Ann" with a Cyrillic А is accepted beside Ann. That limit holds for places and crags too.

### A rule that's checked at every write
From an outing's start to its end, its group is booked at exactly one place at every instant.

It's proved that the check refuses any change that would break this, and that moving on keeps the rule. That the check lets good changes through is only tested.

### What each action does
These are proved of the actions as they are today. A request that's accepted still has to pass the checks at each write. They're proved to let a good single booking, link or closure through, except for two that are only tested: the one above, and the one on who may set a name.

**Who is in the way**
- The ground that a place reserves is that place and everything that its links lead down to, and nothing else.
- The server finds exactly the bookings that are in a request's way: those that overlap it in time, are on, above or below its place, and weren't canceled.

**Single bookings**
- A request is accepted if its place is open, its time is within the limits and nobody is in its way. Otherwise it's refused.
- The same goes for an instructor's change to their own booking, until that's canceled or over. But a change is refused if it's from an old screen, or moves the place or start of a booking that has begun.
- While a booking stays on a closed place, only its end can change. That can be earlier, or later if the booking had begun when the place was closed.
- A request or a change is saved as it was asked for. Making, changing, canceling or ending one booking touches no other.

**Outings.** These say what happens when a request is accepted. That a valid one is accepted is only tested.
- Booking an outing saves every stop on every day as it was asked for, and changes no other booking. Each stop is on an open place, within the limits, and has nobody in its way.
- A change is never from an old screen, and saves every stop as it was asked for. A stop that's new or altered follows the rules for a booking. One that's left out hadn't begun, and is canceled.
- "Running late" is only for the present stop. It moves each of the outing's starts and ends that's still to come by just those minutes, and touches no other booking.
- "Move on" is only for the present stop, when another follows that isn't canceled and is on the place that the request names. It ends that stop, starts the next at the same moment, and changes nothing else in any booking. The outing keeps its start, its end and the order of its places.
- "End now" is refused unless the stop that it names is the present one.
- Canceling or ending an outing ends any stop that's under way, cancels those still to come, and touches no other booking. Doing so to someone else's takes a reason.
- Moving on or ending puts the present stop's end less than a minute ago, or in its first minute, no later than the end of that. That it's a whole minute is only tested.

**Links and closures**
- A head guide's new link between two places is refused only if it would make a loop, or leave one booked group below another from now on. It then lists exactly those groups' bookings, or none for a loop.
- Adding or removing a link leaves the other links alone.
- A head guide can close any open place, and the closure is dated that instant. The plans listed as affected are exactly the bookings on it and below it that aren't canceled or over.
- Closing or reopening a place changes no other place, and reopening lifts only the closure that the screen showed. Editing a place leaves every closure as it was.

**Names**
- A person's name is refused only if another account has it and doesn't already share theirs, or if it's new and fails the check for names that are all blanks or that set the direction of text. What that check finds is only tested. That a rename or an invitation is otherwise accepted is only tested.

### Where the proofs stop
- They're about what's booked, and not where people are. A late group's ground is released at its end time.
- They rely on Stet's store and libraries, which say who the caller is, what time it is, and whether an edit is from an old screen. It's the store that saves a change whole or not at all, in a race or a crash.
- They're about calls that return or are refused. One that panics saves nothing.
- They deal in instants and ids. Alberta's clock times, and the names, wording and order in a reply, are only tested.
- They take the server's clock never to run backward. Say that a new link shows that one group was below another yesterday, and the clock is then set back to that time. Both groups are live again, one below the other, and changes to other links are refused until that time has passed.
- They follow this release's changes, from an empty book. Rows that another release saved are checked at the start for a shared place, a missing place, a loop or an outing whose stops don't join up, but not for one group below another.

## What's only tested
- Turning Alberta's clock times into instants, and back.
- That a valid request to cancel, end, reopen, or add, edit or remove a place is accepted.
- That a valid request to book, change or call off an outing, to run late or to move on is accepted. Changes, running late and moving on are compared with a plain model, on generated steps.
- An outing's limits: seven different days, not running past midnight, a day, start, name and size that are fixed once it has begun, and being canceled only before that and ended only after. Also that a stop isn't canceled or ended as a separate booking.
- What "End now" and "Move on" ask, and that the request is for the stop and the place in the question. Both are tried on generated old screens, with a signal and without. Who is shown as in the way of moving on is compared with the plain model.
- Which stops the outing form marks, and which starts it offers. For one day, the model checks its verdict and its starts too.
- That no place is given another's name or one that's all blanks or sets the direction of text, that a crag isn't split by its spelling, that names which an earlier release saved can be kept, and that canceling someone else's booking takes a reason.
- Signing in, and who may see what. A visitor is tried on every route. Two scenes are played twice with different email addresses, to see that an instructor can't tell them apart, and package.stet limits which files may look up an account.
- That only a head guide sets someone else's name. This is also checked at every write.
- That a head guide's unused invitations are withdrawn when they're disabled or demoted. This is compared with a plain model on generated steps, and raced against inviting and accepting.
- The notices and emails, with one for each outing, including through a mail outage or a relay that refuses them. Also that moving on gives none.
- Which groups a head guide is shown as not told of a closure, and that an instructor isn't. The marks are compared with the emails that are sent, as accounts are disabled and enabled.
- Other old screens, races, lost replies and crashes.
- Everything on the page. Its own search for who is in the way is compared with the server's and with a plain model, on generated schools. The board is tried on generated steps with the signal coming and going.

## Stet's parts that aren't used
- The wall isn't an extra/tree_view, since a place can lie below several others. It scrolls sideways and isn't in an extra/zoomable, which would start by shrinking a wide crag until its names couldn't be read on a phone.
- The timeline is a drawing to scale, and not a table of cells, so it isn't an extra/data_table.
- The Place filter under Bookings isn't the data table's own, which matches a row by one value, and so would miss an outing that's at several places.
- An outing's stops aren't in an extra/sortable list. Their order comes from their times, which a drag would have to rewrite.
- The outing form has no `drafts.Autosave`, which would keep plans on the device through a sign-out. Its links open in a new tab instead, but a reload starts it afresh.
- Links are picked with the combobox's SearchableSelect and not its MultiSelect, where Backspace removes a chip. Each link can be refused by itself, and removing one has to be confirmed.

## Putting it online
Stet's pages are experimental, and `stet doc KNOWN.pages` lists their known bugs.

For a hosting service, run `stet release --verify --target x86_64-linux-gnu` and then `stet deploy docker`, which adds a Dockerfile and out/backup. Ship everything in out/, and give it these settings. `stet doc DEPLOY BACKUPS` has the rest.
- HOST=0.0.0.0 serves other machines, and PORT is 8080 by default. HOSTS lists the names that people call it by, separated by commas, such as notes.example.com or a router's nas.lan or nas.fritz.box. The server refuses any other, apart from an address or a local name such as localhost.
- STET_BEHIND_PROXY=https says that a proxy in front of it handles TLS. With no proxy, as on a local network, set it to `none`. Passwords and cookies then travel unencrypted.
- DATA is the folder that it saves in, which has to be on a disk that lasts. After the first start, set DATA_THERE=1, so that it won't start empty if that disk is missing. Back it up with `out/backup --from FOLDER --to NEW_FOLDER`, and never with cp.
- ADMIN_EMAIL and ADMIN_PASSWORD add a head guide. Use an address that's yours, since its mail can reset the password. If no head guide can sign in, a new address adds another.
- SMTP is the mail relay's HOST:PORT, and SMTP_LOGIN is user:password@HOST if it needs a login. MAIL_FROM is the sender's address, and SITE_URL is where a mail's links lead. Nobody can be invited without mail, so to try the built server, set SMTP=log, which prints it.
