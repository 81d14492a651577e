# Reviews

## 2027-01-09, after "Mark the rest clear"
Two bugs, both on the marking screen when the signal drops. I found none in the server.

The steps use `noted_rehearsal()` from src/company.tests, and were run as scenes in `stet eval`, with
pictures from Chromium at 390 by 800.

### Bug 1: with one dropped tap, the watcher isn't told which, and her "blocked" can end up as "clear"
- **Input.** Ann opens Balcony, loses her signal, and taps "Blocked" on Feast. The signal comes back a
  minute later. She then presses "Mark the rest clear", and confirms the whole play.
- **Right answer.** A notice that names the tap, so that she can give it again. NOTES.md says that a
  verdict which can't reach the server "is dropped, and its watcher is told which".
- **What it did.** The notice was only "The server can't be reached. Please try again." It names no
  moment or verdict, and doesn't say that one was lost. Feast went back to "Not marked", like the
  moments that she had skipped because they were fine. The question counted it among "4 moments", and
  the director then saw "Balcony Clear × 1" for Feast, where its only watcher had tapped "Blocked".
- With 2, 3, 6 or 14 dropped taps, each was named, as in "Blocked: Feast: The server can't be reached."

### Bug 2 (smaller): a notice on the marking screen is white, and hides "On stage now"
- **Input.** The director puts Vow on stage. Ann, on a phone, has a tap dropped as above. For the worst
  of it, add 14 moments, and have a "Blocked" dropped on each.
- **Right answer.** NOTES.md says "The marking screen is always dark", and the bar is how a watcher in a
  dark house learns which moment is on stage. So the notice should be dark, and leave the bar in view.
- **What it did.** The notice was a near-white panel, even with the phone in dark mode. One notice
  covered all of the bar's words, and was still there after the signal had come back. With 14, the white
  panel filled the lower half of the screen. Each has its own "Dismiss".

### For the owner to decide
These follow README.md and NOTES.md, but could hurt. I tried each but the last, which README.md names.
1. **Should "Mark the rest clear" skip a moment whose tap of trouble was dropped?** It does only if the
   tap was still being saved when the question was asked. Naming the tap (bug 1) would leave this open,
   and a reload clears the notice.
2. **Should it include a restaged moment that this browser hasn't shown before?** Vow is restaged, and Cy
   then opens Left for the first time and marks the rest. The question doesn't mention the restaging, and
   the director is told that Left is "Fixed". A watcher who opens the app only after the run may have
   seen only the earlier staging, and no longer has to look at that moment's card to mark it.
3. **Should its question name the rehearsal?** Ann marks Feast blocked, the director starts rehearsal 2
   a little late, and Ann marks the rest. Her screen had gone blank, so Feast gets her "clear", and sheet
   2 says "No trouble was reported in what was watched." The overview still has the trouble.
4. **Should a note that someone hasn't seen stop its deletion?** A note that's written while a director
   is confirming its moment's removal goes with the moment. And "Take back", on a phone that hasn't yet
   heard of a note from the watcher's other phone, deletes that note without the usual question.
5. **Is it all right that a lone watcher isn't anonymous?** Any watcher can read a section's counts on
   each sheet, and so tell what someone who sat there alone reported.

### What else I tried, and found right
- **The built server.** A visitor, someone waiting and another watcher, on ten calls and three screens
  that the server draws. A repeated call, and its key reused by someone else. Huge and negative rehearsal
  and staging numbers. Twenty races of ten taps, two "Mark the rest clear" and a restaging. A kill and a
  restart. Removing plays of up to 1,500 moments with the longest text. With its saved log cut in half,
  it starts, and its own log warns that the copy may not have finished.
- **The page.** A live sheet of 40 notes against a fresh one, through changes, restagings and a removal.
  A half-typed note through a new rehearsal, a restaging, a move and a removal. A late taking back, a
  reload during a save, and a phone locked overnight. Two directors editing, moving and removing at once.
  Odd seat counts and section names. The longest text on a phone and in print, and HTML in a note.
- I didn't try a real mail relay, a backup, an upgrade, or any browser but Chromium.
