# Reviews

## 2027-01-08, of 1876200 (after "Moving on early")
I found three small bugs. I found no way to book one group below another, to book a closed place, to
change someone else's plans or to lose data. The examples use the school in src/valley.tests, where Ann's
usual outing is Trail 08:30–09:00, Pillar until 12:00, Cave until 13:00 and Trail until 13:30.

### What I tried
- **The built server, with a real mail relay:** a visitor and an instructor on calls that aren't theirs;
  40 races of two moves, running late and a rival booking; `kill -9`, and a repeated request across it;
  two head guides disabling each other; other ADMIN_EMAILs; odd names, addresses and reasons; and one
  good address behind 40 emails that the relay refuses.
- **Size:** 200 places on one crag, with 316 links, and 7,616 stops. The slowest call that I timed was
  adding a link, at 1.1 s. I didn't draw the page at that size.
- **The page, in scenes:** moving on and running late with no signal, lost replies and second presses;
  dialogs left open as a stop ends or another screen changes it; the last minutes before midnight; odd
  dates in the address; and random steps. I looked at the board, and at "Move on" on a phone.

### Bugs, worst first
1. **A name with a blank character on the end counts as a different name.**
   - Input: under Your account, Bo saves the name "Ann" followed by U+2800, the braille blank. Or the
     head guide adds a place called "Pillar" followed by it. It has to be pasted in.
   - Right: both are refused, as "Ann" with a zero-width space is. NOTES.md says that nobody gets another's
     name (rule 10), that no two places share one, and that names are compared without "characters that
     don't show".
   - Seen: both are saved. The board lists Bo's group as "Intro (Ann )", and draws two tiles that read
     "Pillar", one booked and one "Free". "Ann" followed by U+0001 is accepted too, and so is U+202E,
     which reverses the text after it, followed by "nnA".
2. **A place that has been booked can be removed, once the booking has moved.**
   - Input: Ann books Cave 09:00–10:00, and changes the booking to Pillar. The head guide opens Cave, and
     chooses "Remove from the book".
   - Right: it's refused, since NOTES.md says that a place can only be removed if it "has never been
     booked". If only the bookings on record are meant, it's that line that's wrong.
   - Seen: Cave is removed. No booking is harmed.
3. **A closure's email that was held up goes out as a second copy of another email.**
   - Input: Ann has a single booking on Pillar, 09:00–12:00. At 10:00, with the relay down, the head guide
     closes Pillar and then ends her booking. The relay comes back.
   - Right: one email, about the ending. NOTES.md says that one about a closure is dropped if the booking
     is over, and the same steps on an outing do send one.
   - Seen: two identical emails, "Head guide ended your booking at 10:00."

### For the owner to decide
NOTES.md allows each of these. I tried them, and they could hurt someone.

1. **Should "Move on" be refused if the next place has changed?** This is NOTES.md's open question. Ann's
   phone has no signal while she changes Cave to Gully on another screen. The phone says "This gives you
   Cave from now until 13:00", and she confirms. When the signal returns, that's accepted, and gives her
   Gully. Anyone can book Cave, where the phone told her to go.
2. **Should a late group keep its ground even if a later stop can't move?** On Pillar at 11:20, 15 minutes
   late is refused whole if Bo has Gully from 13:30, or if Trail is closed. Pillar is then released at
   12:00, unless she uses Change in time. If the closed Trail is her very next stop, Change won't extend
   Pillar either, until she drops or moves her way out. From 12:00, Pillar can't be extended at all.
3. **Should a group be able to move on to a closed place that it has booked?** If Cave is closed, "Move on
   to Cave" is refused, though she still gets Cave at 12:00. A group that goes there early anyway has no
   ground reserved.
4. **Should ending an outing keep its way out?** The head guide ends Ann's at 10:00, on Pillar. Her walk
   out is canceled, and Bo can book Gully from 10:00, above the Trail that she has yet to walk. The
   question does warn of this.
5. **Should an instructor be able to undo a head guide's "End now"?** He ends her outing in Cave's first
   minute, for "Storm". In that minute she's 60 minutes late, which is accepted. She's on the ice until
   13:01 with no way out booked, and her notice and his reason are gone from the screens.
6. **Should a refused link hold up new bookings?** Pillar above Cave is refused, since both are booked at
   09:00. Ann and Bo can then book both for 13:00 too, and get no warning.
7. **Should names that only look alike count as the same?** "Professor's Gully" and "Professor’s Gully",
   with the curly apostrophe that phones type, are two places, and the same difference splits a crag in
   two. "Ann" with a Cyrillic А is accepted beside Ann.

### What README.md calls proved
It said that the checks at each write are proved not to refuse a sound booking. That leaves out the check
that an outing's stops join up. In a scratch copy, I made that check refuse every single booking, and
`stet prove` still passed. I found no fault in the check as it's committed.

## 2027-01-08, of 8cf3adb (a second look at the same code)
I found two more small bugs. Neither books one group below another or loses data. I looked where the
review above didn't, and its findings still stand, since the code hasn't changed. The examples use the
same school and outing.

### What I tried
- **The built page, in Chromium:** typing dates and times key by key; the link picker; searching
  Bookings; Back after booking and after signing out; following an email's link; devices in far-off
  zones; long names and wide crags on a phone; the board and the outing form with no signal; a Change
  form left open through another screen's change; being demoted or disabled with a screen open; and
  inviting an address that has an account.
- **Upgrades:** data saved by 248141b and by 3238ccf, each killed with an email unsent. The bookings,
  places and sessions came through, and the email was sent.
- **The data folder:** a journal that's cut in half, has a bit flipped or is missing stops the server
  with a clear message. So does a second server on the same folder. A link to the folder works.
- **About 5,900 generated outings,** with odd days, seconds and places, of which 123 were accepted. The
  form's check always agreed with the save, and no call gave a 500.
- **Drawing a large crag:** with 101 places and 8 outings, changing the board's time takes 0.7 s. With
  201 places and 17 outings, in a book of 339, it takes 6.6 s, and the board takes 5.5 s to load.
- **Not tried:** backup and restore. `stet deploy docker` needs one of Stet's extra tools, which I didn't
  have, so there was no out/backup.

### Bugs, worst first
1. **The head guide is told that a group will be emailed about a closure, and it isn't.**
   - Input: Dee's group is on Cave, and her account is disabled, say because her phone was lost. The head
     guide opens Cave, chooses "Close to bookings", and confirms.
   - Right: she's emailed, since NOTES.md says that an instructor is when someone else closes their place,
     and makes no exception. A test shows that skipping her is deliberate. If that stays, the head guide
     mustn't be told otherwise, and NOTES.md needs the exception.
   - Seen: the question lists "Intro (Dee)" as "On the ice", and says "Those booked on it are told by
     email." No email is sent, she can't sign in to see the notice, and Cave's page doesn't say so.
2. **Searching Bookings for a day, as the table shows it, finds nothing.**
   - Input: Ann has Gully on 2027-02-10, 09:00–12:00, and its row reads "Wed Feb 10, 09:00–12:00". She
     types "Feb 10" in Search.
   - Right: that row is found. An empty table says that she has nothing booked that day.
   - Seen: no rows, and none for "Wed" or "12:00" either. "09:00" finds it, and so does "2027-02-10",
     which isn't on the screen.

### For the owner to decide
Nothing rules these out. I tried them, and they could hurt someone.

1. **Should a group below a closed route be told?** The head guide closes Pillar as "About to collapse".
   Ann, who has Trail, gets no email or notice. Her booking's wall marks Pillar "Closed · Overhead", with
   no reason. A new request for Trail gets the green "No other group of ours…", and the outing form, which
   has no wall, says "Every stop can be had." The head guide is told only that the places below stay open.
2. **Should "End now" stay about the stop that it asked about,** as "Move on" and "Running late" do? At
   13:08, Ann's phone has had no signal for ten minutes, and asks "Is everyone off Cave?" She confirms.
   When the signal returns, that ends Trail, which they're walking, and Bo can book Gully above them. With
   a signal, a question that's open at 13:00 changes from Cave to Trail, and is accepted with no warning.
3. **Should a group that's overdue on a closed route be able to get its ground back?** Ann has Pillar until
   12:00, and it's closed at 11:00. At 11:59 she could extend. At 12:01 her booking is over and can't be
   changed, and a new one is refused as closed. Bo can book Trail, below her.
4. **Should a late request to remove a link be refused if the link has been added again?** One head guide
   confirms removing Pillar's link to Trail with no signal. Another removes it, and puts it back. The
   signal returns 20 seconds later, and the link is gone again, with no word to the second. After 200
   seconds the page had given up, and the link stayed.
5. **Should a phone's wall show whole names, and start at the place in question?** At 390 pixels, "Weeping
   Wall Upper Tier Left-Hand", "…Right-Hand" and "…Central Pillar" all read "Weeping Wall Upper Ti…" until
   one is picked, and the timeline shows still less. With eight routes above one base, the page of a booking
   on the eighth shows the first three and no shading, until the wall is scrolled sideways.

README.md's case of a clock that's set back happens as it says. The refused change to a link shows only as
"Something went wrong."
