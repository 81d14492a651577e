# Reviews

## 2027-01-09, after "Mark the rest clear"
Two bugs, both on the marking screen when the signal drops. I found none in the server.

The steps use `noted_rehearsal()` from src/company.tests, and were run as scenes in `stet eval`, with
pictures from Chromium at 390 by 800.

### Bug 1: with one dropped tap, the watcher isn't told which, and her "blocked" can end up as "clear"
- **Input.** Ann opens Balcony, loses her signal, and taps "Blocked" on Feast. The signal comes back a
  minute later. She then presses "Mark the rest clear", and confirms the whole play.
- **Right answer.** A notice that names the tap, so that she can give it again. NOTES.md says that a
  verdict which can't reach the server "is dropped, and its watcher is told which".
- **What it did.** The notice was only "The server can't be reached. Please try again." It names no
  moment or verdict, and doesn't say that one was lost. Feast went back to "Not marked", like the
  moments that she had skipped because they were fine. The question counted it among "4 moments", and
  the director then saw "Balcony Clear × 1" for Feast, where its only watcher had tapped "Blocked".
- With 2, 3, 6 or 14 dropped taps, each was named, as in "Blocked: Feast: The server can't be reached."

### Bug 2 (smaller): a notice on the marking screen is white, and hides "On stage now"
- **Input.** The director puts Vow on stage. Ann, on a phone, has a tap dropped as above. For the worst
  of it, add 14 moments, and have a "Blocked" dropped on each.
- **Right answer.** NOTES.md says "The marking screen is always dark", and the bar is how a watcher in a
  dark house learns which moment is on stage. So the notice should be dark, and leave the bar in view.
- **What it did.** The notice was a near-white panel, even with the phone in dark mode. One notice
  covered all of the bar's words, and was still there after the signal had come back. With 14, the white
  panel filled the lower half of the screen. Each has its own "Dismiss".

### For the owner to decide
These follow README.md and NOTES.md, but could hurt. I tried each but the last, which README.md names.
1. **Should "Mark the rest clear" skip a moment whose tap of trouble was dropped?** It does only if the
   tap was still being saved when the question was asked. Naming the tap (bug 1) would leave this open,
   and a reload clears the notice.
2. **Should it include a restaged moment that this browser hasn't shown before?** Vow is restaged, and Cy
   then opens Left for the first time and marks the rest. The question doesn't mention the restaging, and
   the director is told that Left is "Fixed". A watcher who opens the app only after the run may have
   seen only the earlier staging, and no longer has to look at that moment's card to mark it.
3. **Should its question name the rehearsal?** Ann marks Feast blocked, the director starts rehearsal 2
   a little late, and Ann marks the rest. Her screen had gone blank, so Feast gets her "clear", and sheet
   2 says "No trouble was reported in what was watched." The overview still has the trouble.
4. **Should a note that someone hasn't seen stop its deletion?** A note that's written while a director
   is confirming its moment's removal goes with the moment. And "Take back", on a phone that hasn't yet
   heard of a note from the watcher's other phone, deletes that note without the usual question.
5. **Is it all right that a lone watcher isn't anonymous?** Any watcher can read a section's counts on
   each sheet, and so tell what someone who sat there alone reported.

### What else I tried, and found right
- **The built server.** A visitor, someone waiting and another watcher, on ten calls and three screens
  that the server draws. A repeated call, and its key reused by someone else. Huge and negative rehearsal
  and staging numbers. Twenty races of ten taps, two "Mark the rest clear" and a restaging. A kill and a
  restart. Removing plays of up to 1,500 moments with the longest text. With its saved log cut in half,
  it starts, and its own log warns that the copy may not have finished.
- **The page.** A live sheet of 40 notes against a fresh one, through changes, restagings and a removal.
  A half-typed note through a new rehearsal, a restaging, a move and a removal. A late taking back, a
  reload during a save, and a phone locked overnight. Two directors editing, moving and removing at once.
  Odd seat counts and section names. The longest text on a phone and in print, and HTML in a note.
- I didn't try a real mail relay, a backup, an upgrade, or any browser but Chromium.

## 2027-01-09, a second look, where the first didn't
Three bugs, all on the page, of which the last two are small. I found none in the server. The program
hasn't changed since the review above, so its two bugs and five questions are still open.

The steps use the plays in src/company.tests. I ran them as scenes, or in Chromium against the built server.

### Bug 3: when a page is closed with several taps unsent, the watcher is told of only "your last change"
- **Input.** In `rehearsal()`, Ann opens Left and loses her signal. She taps "Blocked" on Storm and then on
  Vow. Within 30 seconds the tab is closed or reloaded. Later, with a signal, she opens Left again.
- **Right answer.** She's told that both were lost, and which they were. NOTES.md says that a verdict which
  can't reach the server "is dropped, and its watcher is told which".
- **What it did.** Both were lost, and the only notice was "Your last change wasn't saved before you
  left." That names neither, and reads as if Storm had been saved. "Mark the rest clear" then counted both
  among "5 moments", and saved "clear" for each.
- The page did ask her to keep it open, but a phone can discard a tab without asking. This isn't bug 1:
  had the page stayed open, these two taps would each have been named.
- A tap that's made just after a session ends is lost unnamed too. Once she has signed in again, the notice
  is "You're signed in now. Please try again."

### Bug 4 (small): of two equal runs, the overview can show the later
- **Input.** In `rehearsal()`, Ann marks Storm and Secret blocked from Left, and Feast and Pardon blocked
  from Balcony. She opens the overview.
- **Right answer.** "Left loses 1–2". NOTES.md says "Of two equal runs, the earlier is shown", with no
  exception for runs in different sections.
- **What it did.** "Longest run missed" said "Balcony loses 4–5". Balcony has more seats, and the owner may
  prefer that. If so, it's NOTES.md that's wrong.

### Bug 5 (small): a sheet says that a signer wasn't watched, if their name in its address has a capital
- **Input.** In `noted_rehearsal()`, the director narrows sheet 1 to Ariel, and then changes the end of its
  address from `?signer=ariel` to `?signer=Miranda`, as she might to send Miranda a link.
- **Right answer.** Vow, blocked from Left and too dim from Balcony. NOTES.md says that signers' names match
  as sections' names do, which is whatever their capitals.
- **What it did.** It said "Only what Miranda signs" and "Nothing that Miranda signs was watched in this
  rehearsal." Choosing a signer from the list works.

### For the owner to decide
These follow NOTES.md, but could mislead. I tried each.

6. **Should a moment with two signers be on each one's sheet?** With "Ariel and Miranda" signing Pardon and
   "Caliban, Ariel" signing Secret, each pair counts as another person. Both moments were lost, yet Ariel's
   sheet said "Only what Ariel signs. No trouble was reported in what was watched."
7. **Should "Was lost in" follow a section's new name?** Left loses Secret, which is restaged. The director
   then finds that she had left and right backward, and swaps the two names. Secret's screen says "Was lost
   in Left", just under a comparison in which Left was "Clear" and Right was "Too dim".
8. **Should a staging that nobody watched say so?** Restage Vow twice in a row, and "Stagings" says "No
   trouble was reported" of staging 2, as it would if everyone had seen it clearly. A sheet is careful to
   tell those apart.

### What else I tried, and found right
- **Upgrades.** Data from builds of 051a92f and d1c798b opened with the same counts, marks and note. A page
  that was left open asked to be reloaded. The earlier builds then refused the converted data, and left it whole.
- **Accounts, with mail over SMTP to a small local relay.** Joining, with a reload before the code. Joining
  when already invited, or in other capitals. Withdrawn and disabled people's links. A director inviting
  someone again to demote them. Two admins demoting each other at once. A director's open sheet loses its
  names and notes when she's demoted.
- **A local network.** Signing in and marking over plain HTTP, at a name in HOSTS.
- **Marking.** Outages of 10 to 28 seconds, a refused tap ahead of good ones, and signing out with a tap
  unsent. Double taps, and the screen before its script has loaded. "On stage now" leads to its card, and
  lapses on a page that's left open. The "Marked 20 moments clear" message covers it for about four seconds.
- **Directing.** Forms and a drag while verdicts arrive, a restaging during another's, and an added moment
  whose reply is lost. A list of 72 reports, long names at 390 wide, another time zone, and wrong addresses.
- **Size.** With 150 moments, 20 sections and 1,200 reports, six of the play's screens each took under two
  seconds of the browser's time to open, and at most a quarter of a second to follow a new verdict.
- I couldn't try a backup, since this copy of Stet lacks the tool that `stet deploy docker` needs. I didn't
  try a relay with TLS or a login, or any browser but Chromium.
