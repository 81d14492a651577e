# Notes

## Rules that must always hold

### Who may see and do what
One server is for one company. Nobody sees or does more than their row says.

| Person | Sees | Does |
|-|-|-|
| A visitor | Only the sign-in form | Joins, with a code that's mailed to them |
| Someone who is waiting | Only their own name | Waits for a director to let them in |
| A watcher | Every play, its diagrams, its sheets and its counts, and their own reports | Gives, changes and takes back their own verdicts and notes |
| A director | That, and who reported what, with their notes | That, and sets up plays, starts rehearsals, restages moments, and lets in, invites and disables watchers |
| An admin | What a director sees | That, and gives out roles |

1. A watcher is never told who gave another's verdict, what another's note says, or anyone else's email
   address.
2. Nobody reports in someone else's name, or changes someone else's report. Not even a director can
   remove one, except by restaging or removing its moment, by moving or removing its section, or by
   removing its play.

### What the reports add up to
3. A section is clear for a moment only when someone watched from there, and nobody there reported
   trouble, in any rehearsal. One that nobody has watched from is never shown as clear, or as lost.
4. The longest run that's shown for a section is really missed, and no longer one is.
5. A sheet shows just what was reported in its rehearsal. A signer's sheet has all of that trouble in
   every moment that they sign.

### When the play changes
6. A verdict only ever counts for the staging and the place in the house that it was given for. A verdict,
   a note or a taking back from the marking screen is refused if its moment has been restaged, its section
   moved or its rehearsal closed, however late it arrives.
7. A staging changes only by a restaging, and an earlier one never comes back. A restaging clears all of
   that moment's verdicts, from every rehearsal, and no other moment's.
8. Those reports stay on their sheets as history, with their notes. History never makes a section clear,
   lost or watched for the current staging, and nobody can edit it or take it back.
9. A play is always in one rehearsal, numbered from 1, and a closed one never reopens. Starting one
   changes no section's result, and a verdict from one never replaces or hides a verdict from another.
10. No two sections of a play have the same name, or overlap in the diagram.
11. Editing a section never clears another section's reports, or any that the director wasn't warned of.
12. Removing a play, a section or a moment leaves nothing of it behind, not even history, and never takes
    setup that its director hasn't seen.
13. "Mark the rest clear" marks only the chosen moments, from the watcher's own section. It never changes
    or removes a verdict or a note, covers over a tap of trouble that this browser lost, or marks a moment
    whose new staging the watcher still has to answer for. Confirming it is never that answer.

## Other rules that a user would notice

### The house and the story
- A house has four tiers and five places across, and a section covers one or more neighboring places
  in one tier. Its left and right are the audience's. A signer's are the actor's, as in "stage left".
- A name stays inside its own wedge of the diagram. One that's too long is shrunk, and then cut short.
  The diagram on a moment's screen can be enlarged, and then has every name in full.
- Two names of sections, signers or people are the same if they differ only in capitals, spacing or
  invisible characters. A release doesn't start if two saved sections' names differ only in capitals or
  in the space around them. It does start with a pair such as "Rear  left" and "Rear left", and an edit of
  either asks for another name.
- In a play with no sections, a moment says "No sections yet". In one with no moments, a section says
  "No moments yet."
- The sample play is offered while there are no plays. Its verdicts are in the name of whoever loads it.

### Directing
- Any change to a section's tier or to either of its ends is a move, which deletes that section's reports
  from every rehearsal, history included. A new name or number of seats keeps them.
- Changing where a signer stands is a restaging. Rewording or reordering a moment keeps its verdicts.
- A director is first told how many reports a move or a removal would delete, history included, or how
  many verdicts a restaging would clear, and can cancel. A move that would delete none isn't asked about.
- A move or a removal is stopped once if that number has changed since, but not for a changed verdict or
  note. A removal is also stopped if someone has added to or edited what it would delete, as by starting
  a rehearsal. An edit that's cancelled, stopped or refused changes nothing.
- If two directors restage the same staging, or close the same rehearsal, the second is refused.
- Rehearsal 1 begins when its play is added. Starting another closes it. A rehearsal's label is optional,
  and has up to 60 characters.
- "On stage now" ends with its rehearsal, or three hours after the director last called a moment.
- In a play from before there were rehearsals, all that was reported or restaged until then is in
  rehearsal 1, whose beginning isn't known. Those restagings have no comparison.

### Marking
- A watcher has one verdict and note for each moment and section in each rehearsal. Until that's closed,
  they may change it, even from trouble to "clear". A note stays when its verdict is changed, and goes
  when that's taken back.
- They can take back their own verdict from a closed rehearsal, after confirming, in "What you reported"
  or "Who reported what". It leaves that sheet too. Those lists have only the current staging's reports.
- The marking screen names the current rehearsal, and shows only its watcher's own marks in it. It's always
  dark, and so are its notices and messages. They sit above "On stage now", take a quarter of the screen
  at most, and scroll if there are more.
- A watcher who has had a moment on their marking screen has to say that they've watched its new staging
  before they mark it. After a move, they're shown the new place, and have to say that they're sitting
  there before they mark anything. Their browser remembers both until they sign out, through a reload, a
  change of seat or a new rehearsal.
- A browser's first visit asks about any restaging in the current rehearsal, even if the watcher has
  marked that staging elsewhere. The card shows their verdict once they've answered.
- A late call is told one reason. A move comes first, even if the section has been moved back. Then comes a
  restaging, and then a closed rehearsal, but "Mark the rest clear" has those two the other way round.

### "Mark the rest clear"
- It follows the last moment on the marking screen, while the watcher has something unmarked from that
  section in this rehearsal. A tap that's still being saved counts as a mark.
- It asks which moments they watched, from one to another, both included, and starts as the whole play.
  It says how many it would mark, and can't be confirmed if that's none or the first comes after the last.
- It's about the play as it stood when it was asked. A moment that's then added, moved into the chosen
  stretch, marked, taken back or removed isn't marked. A move withdraws the question.
- It names the moments that rule 13 leaves out. Trouble that's lost or in doubt keeps its moment out, even
  once dismissed, until a verdict of theirs is saved there, or until a restaging, a move or a new
  rehearsal. A taking back doesn't end that, and nor does a later tap that's lost too.
- Each of the rest gets an ordinary "clear", whatever anyone else has said, and the screen says how many.
  They're saved together or not at all, so all are refused if one is late.

### Without a signal
- A tap that can't reach the server within 30 seconds is dropped. So is "Mark the rest clear", with one
  notice, and its question stays open.
- Each tap that's dropped, refused or left unsent is named, with its moment, verdict, section and
  rehearsal. That shows on every screen, to its own watcher, until they dismiss it or tap there again
  and that's saved. A different verdict from another phone leaves it named.
- A tap that got no reply is checked with the server, and isn't named if it was saved. Otherwise it "may
  not have been saved" for 12 seconds, since it could still arrive, and then it "wasn't saved". It keeps
  the first wording if its section has been moved, its moment removed, or its verdict changed elsewhere.

### Reading the results
- One report of trouble is enough for a moment to need restaging. On the overview, that list comes before
  the sections' strips, and the moments that lose the most seats come first in it.
- If a section has several kinds of trouble, the diagram shows the one that was reported most. In a
  tie, blocked comes before too dim, and that before turned away.
- A run is counted in moments that were reported lost, one after another, so an unwatched moment ends it.
  Where the unwatched ones could make it longer, the app also says how long it could be. Of a section's
  two equal runs the earlier is shown, and of different sections' the overview shows the one with more seats.
- A restaged moment's screen compares each section's result on the previous staging with its result now,
  and the seats that each staging lost, by today's numbers of seats. A section is "Fixed" just when it
  lost the previous staging and is clear now. "Was lost in" has the sections' names as they were at the
  restaging, and never counts as a verdict.
- A sheet counts a sightline once, on however many stagings it was watched, out of all that the play has
  now. It lists only trouble, by moment in story order, then by staging, oldest first, then by section in
  house order. It uses today's titles, signers and names.
- A sheet can be narrowed to one signer, to "too dim", or both, and prints that way. It offers each signer
  once, in the order that they first sign, and spelled as they are there. If no moment has the signer in
  its address, it says so.
- A sheet with no reports says that nothing was watched, and never that there was no trouble. So does one
  that's narrowed to a signer whose moments weren't watched.

### People
- People may share a name, and nobody can change theirs. "Who reported what" and a sheet then show a
  director each one's email address, even if the other has reported nothing, or is disabled.
- A watcher who is disabled can't sign in. Their verdicts still count, since they did watch.
