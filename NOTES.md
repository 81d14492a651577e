# Notes

## Open questions
- Should a first visit ask about a restaging that the watcher has already marked, as on another phone or
  before signing out? For now it does, and that card shows their verdict once they've answered.

## Rules that must always hold

### Who may see and do what
One server is for one company.

| Person | Sees | Does |
|-|-|-|
| A visitor | Only the sign-in form | Joins, with a code that's mailed to them |
| Someone who is waiting | Only their own name | Waits for a director to let them in |
| A watcher | Every play, its diagrams, its sheets and its counts, and their own reports | Gives, changes and takes back their own verdicts and notes |
| A director | That, and who reported what, with their notes | That, and sets up plays, starts rehearsals, restages moments, and lets in, invites and disables watchers |
| An admin | What a director sees | That, and gives out roles |

### The rules
1. A section is clear for a moment only when someone watched from there, and nobody there reported
   trouble. One report of trouble outweighs any number of clear ones.
2. A section that nobody has watched from is never shown as clear, or as lost.
3. Restaging a moment clears all of its verdicts, from every rehearsal, and none of any other moment's.
   Those reports stay on their sheets as history, with their notes.
4. A report on an earlier staging is refused, however late it arrives.
5. A moment's staging can't change without a restaging, and an earlier staging never comes back.
6. Nobody reports in someone else's name, or changes someone else's report. Not even a director can
   remove one, except by restaging or removing its moment, by moving or removing its section, or by
   removing its play.
7. Only a director changes a play, its sections or its moments, or starts a rehearsal.
8. Nobody sees a play or reports on it until they've been let in.
9. A watcher isn't told who gave any verdict but their own. Only directors, admins and its writer can read
   a note. A watcher is never sent anyone else's email address.
10. The longest run that's shown for a section is really missed, and no longer one is.
11. No two sections of a play have the same name, or overlap in the diagram.
12. Nothing is left behind when a play, a section or a moment is removed, not even history.
13. A verdict only ever counts for the place in the house that it was given from.
14. Editing a section never clears another section's reports, or any that the director wasn't warned of.
15. A play is always in one rehearsal, numbered from 1, and one that has been closed never reopens.
16. Starting a rehearsal changes no section's result, and a verdict given in one rehearsal never replaces
    or hides one from another.
17. A verdict or a note that was made for a closed rehearsal is refused, however late it arrives.
18. History never makes a section clear, lost or watched for the current staging. Nobody can edit it or
    take it back.
19. A sheet shows just what was reported in its rehearsal, and never gives a watcher another's name or note.
20. "Mark the rest clear" never changes or removes a verdict or a note that anyone has already given.
21. It marks nothing outside the chosen moments, and nothing from another section.
22. It never covers over a tap of trouble that this browser lost, or marks a moment whose new staging the
    watcher still has to answer for. Confirming it never counts as having watched a new staging.
23. A signer's sheet has all of that rehearsal's trouble in every moment that they sign.
24. A removal never takes setup that its director hasn't seen.

## Other rules that a user would notice
- A house has four tiers and five places across, and a section covers one or more neighboring places
  in one tier. Its left and right are the audience's. A signer's are the actor's, as in "stage left".
- A name stays inside its own wedge of the diagram. One that's too long is shrunk, and then cut short.
  The diagram on a moment's screen can be enlarged, and then has every name in full.
- Two names for a section are the same if they differ only in capitals, spacing or invisible characters.
  A release doesn't start if two saved names differ only in capitals or in the space around them. It
  does start with a pair that the first release allowed, such as "Rear  left" and "Rear left", and an
  edit of either asks for another name.
- Any change to a section's tier or to either of its ends is a move, even widening or narrowing it. A
  move deletes that section's verdicts and notes for every moment, from every rehearsal, history
  included. It restages nothing, and earlier stagings keep their "Was lost in". Changing only its name or
  its number of seats keeps its reports.
- If a move would clear reports, the director is first told how many, and can cancel. It's stopped once
  if that number has changed since. A changed verdict or note doesn't stop it. An edit that's
  cancelled, stopped or refused changes nothing.
- The warning before a move or a removal counts the reports of every rehearsal, history included. The one
  before a restaging counts only the verdicts on the current staging.
- A verdict, a note or a taking back that was made for a section's earlier place is refused, however
  late it arrives, even if the section has been moved back. The watcher is told why.
- A watcher who had a section's marking screen before it was moved is shown its new place, and has to
  say once that they're sitting there before they mark anything. Their browser remembers that as it
  does a restaging.
- A run counts only moments that were reported lost, one after another, so an unwatched moment ends it.
  Where the unwatched ones could make it longer, the app also says how long it could be.
- A run is counted in moments, and not in minutes. Of a section's two equal runs, the earlier is shown.
  Of equal runs in different sections, the overview shows the one with more seats.
- A watcher has one verdict and note for each moment and section in each rehearsal. Until that's closed,
  they may change it, even from trouble to "clear". The marking screen names the current rehearsal, and
  shows only its marks.
- "Mark the rest clear" follows the last moment on the marking screen, while the watcher has something
  unmarked from that section in this rehearsal. A tap that's still being saved counts as a mark.
- It asks which moments they watched, from one to another, both included, and starts as the whole play.
  It says how many it would mark, and can't be confirmed if that's none or the first comes after the last.
- Confirming gives each of those an ordinary "clear", whatever anyone else has said, and the screen says
  how many were marked. One that they've marked meanwhile, or that has been removed, is skipped.
- That question is about the play as it stood when it was asked. A moment that's then added, moved into
  the chosen stretch or taken back isn't marked. If the section is moved, the question is withdrawn, and
  the button waits until the watcher says that they're sitting there.
- A restaged moment is left out of the rest and of their count, and is named, until the watcher says that
  they've watched its new staging.
- So is a moment with a tap of trouble from that section that's lost or in doubt, even once its notice is
  dismissed. That ends when a verdict of theirs is saved there, or with a restaging, a move or a new
  rehearsal. A taking back doesn't end it, and nor does a later tap that's lost too.
- The rest are saved together or not at all. They're all refused, with the reason, if the rehearsal has
  closed, the section has been moved, or one of them is restaged before they arrive.
- Verdicts from all rehearsals count together, so trouble in one outweighs "clear" in a later one.
- Starting a rehearsal closes the current one and ends "On stage now". Its label is optional, and has up
  to 60 characters. If two directors close the same rehearsal, the second is refused.
- Rehearsal 1 begins when its play is added. For a play from before there were rehearsals, that time isn't
  known, and all of its reports and restagings until then are in rehearsal 1.
- A watcher can take back their own verdict from a closed rehearsal, after confirming, in "What you
  reported" or "Who reported what". It leaves that sheet too. A late "Take back" from the marking screen
  is refused, as a late verdict is. Those two lists have only the current staging's reports.
- A sheet counts a sightline once, on however many stagings it was watched, out of those that the play has
  now. It lists trouble by moment in story order, then by staging, oldest first, then by section in house
  order. It uses today's titles, signers and names.
- A sheet lists only trouble, so a note on a "clear" stays off it.
- A sheet can be narrowed to one signer, to "too dim", or both, and prints that way. Signers' names match
  as sections' names do, in its address too. Narrowing doesn't change its count of sightlines.
- A sheet offers each signer once, in the order that they first sign, and spelled as they are there. A
  moment still shows its signers as the director typed them. If no moment has the signer in the address,
  the sheet says so.
- A sheet with no reports says that nothing was watched, and never that there was no trouble. So does one
  that's narrowed to a signer whose moments weren't watched.
- A restaged moment's screen compares each section's result on the previous staging with its result now,
  and the seats that each staging lost, by today's numbers of seats. A section is "Fixed" just when it
  lost the previous staging and is clear now. A restaging from before there were rehearsals has no
  comparison.
- On the overview, "Needs restaging" comes before the sections' strips, on a screen of any width.
- One report of trouble from one section is enough for a moment to need restaging. The moments that
  lose the most seats are listed first.
- Rewording or reordering a moment keeps its verdicts. Changing where its signer stands is a restaging.
- A restaging keeps the names of the sections that had lost the moment, as "Was lost in". That never
  counts as a verdict.
- If a moment is restaged after a watcher has had it on their marking screen, they have to say that
  they've watched the new staging before they can mark it. Their browser remembers that until they
  sign out, through a reload or a change of seat.
- A browser's first visit asks that too, of a moment that was restaged in the current rehearsal. The
  question then stays until it's answered, even into later rehearsals.
- If two directors restage the same staging, the second is refused.
- A removal is stopped once if someone else has added to or edited what it would delete, or its number
  of reports has changed, since the director saw it. So a new rehearsal stops its play's removal. A
  changed verdict or note doesn't stop it.
- If a section has several kinds of trouble, the diagram shows the one that was reported most. In a
  tie, blocked comes before too dim, and that before turned away.
- A note stays when its verdict is changed or becomes history, and goes when that's taken back or deleted.
- People may share a name, and nobody can change theirs. Where two accounts have names that read the
  same, as sections' names do, "Who reported what" and a sheet show a director each one's email address.
  That's so even if the other has reported nothing, or is disabled.
- A watcher who is disabled can't sign in. Their verdicts still count, since they did watch.
- Every watcher sees each section's counts as they change, and on each sheet, though a lone watcher's
  verdict can then be guessed.
- In a play with no sections, a moment says "No sections yet". In one with no moments, a section says
  "No moments yet."
- A verdict or a taking back that can't reach the server within 30 seconds is dropped. "Mark the rest
  clear" is dropped in the same way, with one notice, and its question stays open.
- Each tap that's dropped, refused or left unsent is named, with its moment, verdict, section and
  rehearsal. That shows on every screen, to its own watcher, until they dismiss it or tap there again
  and that's saved. A different verdict from another phone leaves it named.
- A tap that got no reply is checked with the server, and isn't named if it was saved. Otherwise it "may
  not have been saved" for 12 seconds, since it could still arrive, and then it "wasn't saved". It keeps
  the first wording if its section has been moved, its moment removed, or its verdict changed elsewhere.
- The marking screen is always dark, and doesn't show other people's verdicts. Its notices and messages
  are dark too, and sit above "On stage now". Together they take a quarter of the screen at most, and
  scroll if there are more. A form's own error stays in that form.
- "On stage now" lapses three hours after the director last called a moment.
- The sample play is offered while there are no plays. Its verdicts are in the name of whoever loads it.
