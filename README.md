# Nobody Climbing Below

This is a route book for an ice climbing school in Alberta. Falling ice reaches the routes and paths beneath a party, so booking a route here reserves all the ground below it too.

The head guide lists the routes, waiting areas and paths, and records which lies directly below which. An instructor picks a place and a time, sees whose booking is in the way, and reserves it if none is. An instructor can also book an *outing*, which is a group's whole day as a series of *stops*. The head guide can close a place, and see whose plans that affects.

## Try it

Start the server from this folder. The two settings make the first head guide's account.

    ADMIN_EMAIL=guide@example.com ADMIN_PASSWORD=try-this-at-home stet run

Once it prints `ready 8080`, open http://127.0.0.1:8080 and sign in with that address and password.

1. Under **Route book**, press **Add a place**. Enter the name `Trail` and the crag `Raven Creek`, and press **Add to the book**.
2. Add `Pillar` at `Raven Creek` in the same way. Its page opens.
3. Under **Directly below**, choose `Trail` and press **Link**. Trail is now shaded, as exposed to Pillar's ice.
4. Go to the **Board**, press the arrow for the next week, and pick Pillar on the wall. Enter the group name `Intro` and `4` people, and press **Reserve**. Intro now has Pillar from 09:00 to 12:00 that day.
5. Go back to the **Board**, press the same arrow, and pick Trail. This request is refused, so **Reserve** is disabled and the board says why:

       1 booking is in the way.
       Intro (Head guide), 09:00–12:00
       Their ice would reach you: Pillar → Trail

To add instructors, invite them under **People**. `stet run` prints each email instead of sending it. It saves the book in the folder data/, so delete that to start afresh.

## What it guarantees

These are proved for every kind of change, including any that's added later, and the server checks them again at every write.

- Two groups are never booked on one place at the same time.
- No group is ever booked below another at the same time, through any chain of links, whichever booked first. A new link can only reveal that one was below another in the past.
- Nobody gets time on a closed place, however old their screen is, except to extend a booking that had begun when it was closed.
- Only a head guide changes the route book, or closes or reopens a place.
- Only its instructor changes a booking, though a head guide can cancel it or cut it short.

## Limits that a school should know

**A group that's booked below a closed place isn't told, and new requests there are accepted.** To keep people out from under a closed route, the head guide has to close each place below it too.

- The app knows only the school's own bookings, and only the links that were entered. It doesn't know where anyone really is.
- A late group loses its ground at its end time, so its instructor has to extend the booking before then. On a closed place, it can't get that ground back. "Running late" is refused whole if a later stop can't move.
- Ending an outing cancels its later stops, including its way out. In the first minute of a booking or a stop, an instructor can undo a head guide's "End now" by extending it.
- A link is refused if it would put one booked group below another. It protects nobody until the head guide has dealt with those bookings and added it again.
- A request to remove a link can arrive late, as from a phone with no signal. It then removes the link even if someone has put it back meanwhile.
- After a mail outage, a booking that was closed and then ended gets the ending's email twice.
- A phone cuts long names short, and the board is slow with about 200 places on one crag.

## What else is proved

Each stop of an outing counts as a booking here. NOTES.md gives the rules in full.

- **The record.** No change deletes a booking, alters one that's canceled or over, or moves the place or start of one that has begun. Nobody books on another's account, and a stop stays in its outing.
- **The route book.** Every booking and link is of a listed place, and no place lies below itself. Changing a place or a booking never adds or drops a link.
- **Who is in the way.** The server finds exactly the bookings that overlap a request in time, are on, above or below its place, and weren't canceled.
- **Single bookings.** A request or a change is accepted exactly when it follows the rules on time, closures and ownership, isn't from an old screen, and has nobody in its way. It's saved as it was asked for, and touches no other booking.
- **Outings.** If a request is accepted, every stop is saved as it was asked for, and each new or altered stop follows the rules for a booking. "Running late", "Move on" and "End now" are only accepted for the present stop that they name, and change only that outing's stops.
- **Links and closures.** A head guide's link between two places is refused only for a loop, or for bookings that it would expose, and exactly those are listed. A closure lists exactly the bookings on the place and below it that aren't canceled or over. Reopening lifts only the closure that the screen showed.
- **People's names.** Only a head guide sets someone else's name. Nobody is given a name that another account has, though people who already share one can keep it, and an account with no name yet can call itself "Head guide", as happens at start-up.

One rule is checked at every write instead: from an outing's start to its end, its group is booked at exactly one place. It's proved that this check refuses any change that would break the rule. That it lets good changes through, even single bookings, is only tested.

The proofs are about calls that return or are refused, and one that panics saves nothing. They rely on Stet's store and libraries to say who is calling, what time it is and whether a screen is old, and to save a change whole or not at all. They also take the server's clock never to run backward. If it's set back to a time when a newer link shows one group below another, changes to links are refused until that time has passed. Data from another release is checked at start-up for a shared place, a missing place, a loop or a broken outing, but not for one group below another.

## What's only tested

- Alberta's clock times are turned into instants and back correctly, and replies have the right names, wording and order.
- A valid request is accepted when it's about an outing, or when it cancels, ends, reopens, renames, or adds, edits or removes a place. Changes to outings are compared with a plain model on generated days.
- An outing keeps to its own limits, such as seven days at a time and not running past midnight. Canceling someone else's single booking takes a reason.
- The right spellings count as one name, illegible names are refused, and no two places get the same name.
- Signing in and invitations work, a visitor sees nothing, and only a head guide sees email addresses.
- Notices and emails reach the right people, even after an outage or a crash, and the head guide is shown who wasn't told.
- Races, lost replies and crashes do no harm.
- The page shows and asks the right things, with a signal or without. Its own search for who is in the way is compared with the server's.

## Working on it

    stet prove
    stet test --scripts

The tests need Node 22.15 or later, Chromium and Python 3.9. Add `--watch` to `stet run` to have the page reload as you edit, at http://127.0.0.1:8081.

The server is in src/, the page is in site/, and both use share/. Start with src/ground.stet, which says what it means to be below someone. src/state.stet has what's saved, and src/rules.stet has the rules that every change has to pass. src/booking_checks.stet decides what a booking may become, and src/stops.stet applies that to an outing's stops. AGENTS.md has the conventions.

## Stet's parts that aren't used
- The wall isn't an extra/tree_view, since a place can lie below several others. It scrolls sideways and isn't in an extra/zoomable, which would start by shrinking a wide crag until its names couldn't be read on a phone.
- The timeline is a drawing to scale, and not a table of cells, so it isn't an extra/data_table.
- The Place filter under Bookings isn't the data table's own, which matches a row by one value, and so would miss an outing that's at several places.
- An outing's stops aren't in an extra/sortable list. Their order comes from their times, which a drag would have to rewrite.
- The outing form has no `drafts.Autosave`, which would keep plans on the device through a sign-out. Its links open in a new tab instead, but a reload starts it afresh.
- Links are picked with the combobox's SearchableSelect and not its MultiSelect, where Backspace removes a chip. Each link can be refused by itself, and removing one has to be confirmed.

## Putting it online
Stet's pages are experimental, and `stet doc KNOWN.pages` lists their known bugs.

For a hosting service, run `stet release --verify --target x86_64-linux-gnu` and then `stet deploy docker`, which adds a Dockerfile and out/backup. Ship everything in out/, and give it these settings. `stet doc DEPLOY BACKUPS` has the rest.
- HOST=0.0.0.0 serves other machines, and PORT is 8080 by default. HOSTS lists the names that people call it by, separated by commas, such as notes.example.com or a router's nas.lan or nas.fritz.box. The server refuses any other, apart from an address or a local name such as localhost.
- STET_BEHIND_PROXY=https says that a proxy in front of it handles TLS. With no proxy, as on a local network, set it to `none`. Passwords and cookies then travel unencrypted.
- DATA is the folder that it saves in, which has to be on a disk that lasts. After the first start, set DATA_THERE=1, so that it won't start empty if that disk is missing. Back it up with `out/backup --from FOLDER --to NEW_FOLDER`, and never with cp.
- ADMIN_EMAIL and ADMIN_PASSWORD add a head guide. Use a password of your own, and an address that's yours, since its mail can reset the password. If no head guide can sign in, a new address adds another.
- SMTP is the mail relay's HOST:PORT, and SMTP_LOGIN is user:password@HOST if it needs a login. MAIL_FROM is the sender's address, and SITE_URL is where a mail's links lead. Nobody can be invited without mail, so to try the built server, set SMTP=log, which prints it.
