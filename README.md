# Could You See the Signing

Rehearsal feedback for a Deaf theater company. A director lists a play's key signed moments and its
seating sections. Watchers pick a section, and mark each moment as clear, blocked, too dim or turned
away. The app draws a seating diagram for every moment, follows each section through the play, and
shows what needs restaging, the longest run that a section misses, and where nobody has watched yet.
During a run-through, the director can show every watcher which moment is on stage. A watcher can
mark only the trouble as they watch, and then mark the rest of what they watched clear in one go.

A play is rehearsed many times, and the verdicts of all its rehearsals count together. Each rehearsal
has a sheet of the trouble that was reported in it, which can be narrowed and printed. A restaged
moment's reports stay on their sheets as history, and its screen shows whether the restaging helped.
Several people can sign a moment. A comma, "&" or the word "and" separates their names, and the moment
is then on each one's sheet.

[NOTES.md](NOTES.md) has the rules, and who may see and do what.

Restaging a moment, or moving a section, clears its verdicts. A watcher who had it on their marking screen
then has to say that they've watched the new staging, or are sitting in the new place. A browser's first
visit also asks about any restaging in the current rehearsal. It doesn't ask about one from before this
rehearsal began, or about a move. The app can't know what a watcher remembers, so they could then still
mark from an earlier staging, or from the old seats.

A tap that's lost, as for lack of a signal, is named until it's dismissed, even after a reload, a closed
tab or signing in again. If it was trouble, "Mark the rest clear" leaves that moment out. **Only the
browser that lost a tap can know of it,** so marking the rest on another phone, or after clearing the
browser's data, can still give that moment "clear". A browser that can't store anything remembers only
while the page is open. Lost taps stay in its storage after a sign-out, though no other account is shown
them. If a tap is saved with no reply, and is taken back on another phone before this browser has
checked, it looks just like a lost one, and is named as that.

## Starting it
It's written in Stet, and `stet run --watch` and the tests need Node 22.15 or later.

    ADMIN_EMAIL=you@example.com ADMIN_PASSWORD=choose-one stet run --watch

Open http://127.0.0.1:8081, sign in with those, and add a play or load the sample. Others join with
a mailed code, which `stet run` prints, and then wait for you to let them in at People. You can make
someone a director there too. The server also starts with no settings, but nobody can be let in
until there's an admin. Any admin can demote or disable another.

## What's proved, and what's only tested
`stet prove` shows these for every input. It takes Stet's store and sign-in on trust, and says nothing
of a call that panics. The server's rules are about the reports that reached it.

**What the server sends**
- Anyone who has been let in gets every play, and nobody else gets one, or any report.
- A play comes with each of its sections once, from front to back, and each of its moments once, in
  the order of the story.
- For each moment and section, it has the number of saved reports that gave each verdict, from every
  rehearsal and never from history. The section is clear just when someone reported from there and
  nobody reported trouble, and lost just when someone did report trouble.
- A watcher gets each of their own reports in the current rehearsal, from the section that they ask about.
  Asked about one tap, the server gives their own saved verdict on that staging in that rehearsal.
- Anyone who has been let in gets the sheet of each rehearsal that a play has had. For each moment,
  staging and section, it has the number of that rehearsal's reports that gave each verdict, history
  included, and no other rehearsal's. They come in the order of the story, then of the stagings, and
  then of the house.
- The reports that a sheet lists by name are all of trouble in that rehearsal, and a watcher gets only
  their own. That they're as they were saved, with none left out and each under the right count, is only
  tested.
- A restaged moment comes with each section's counts for its previous staging.

**What the page works out from that**
- A moment's diagram picks the shade for "clear" or "unwatched" just when the section is that.
  Otherwise it picks the shade for the trouble that was reported most.
- A moment needs restaging just when a section loses it. The list of those has each one once, with the
  most lost seats first, and each count of seats is the sum of the right sections. A moment is clear
  everywhere only when every section is clear.
- Every moment in a section's longest run was lost, no run is longer, and of two equal runs it's the
  earlier. The run that it "could be" is the longest stretch with no clear moment. The overview's run
  is the longest of any section's.
- "Where nobody has watched yet" has just the sections with an unwatched moment, the neediest first,
  and just their unwatched moments. The share that has been watched is 100% only when none is left.
- A section is "Fixed" just when its earlier counts say lost and its current ones say clear. Matching
  the earlier counts to their sections is only tested.
- A narrowed sheet has just the moments that have that signer among theirs, and that kind of trouble.
  Splitting what the director typed into signers is only tested, and so is whether two names count as
  the same.
- "Mark the rest clear" picks just the moments in the chosen stretch that were unmarked when it asked,
  and still are. It leaves out any restaged one that the watcher still has to say they've watched, and
  any with a tap of trouble in the browser's list of unsaved taps. Finding the unmarked and the restaged
  ones is only tested, and so is sending what it picked for the right section and rehearsal.
- A tap of trouble counts in that list until it's noted as saved, the watcher has a verdict there, or
  its rehearsal has closed. Dismissing it doesn't end that. Putting each tap in the list, storing it,
  telling a saved tap from a lost one, and naming the lost ones are only tested.
- A first visit takes a restaging as watched just when the server's clock put it before the current
  rehearsal began. That the card then asks is only tested.

The diagram of a whole play on the first screen, the "To restage" filter, and a sheet's count of
sightlines are only tested.

**What each change does**
- A verdict is accepted just when its watcher has been let in, and it names the current rehearsal, the
  moment's current staging and the section's current *placing*, a number that goes up at each move.
  It's saved as it was given, and changes no other report, not even its watcher's from another
  rehearsal. That the page names the rehearsal and the staging which the watcher saw, and the placing
  that they sat in, is only tested.
- Marking the rest clear never changes or removes anyone's saved verdict or note. It adds the caller's
  own "clear" to just the moments that it names and they hadn't marked from that section in that
  rehearsal, and says how many that is. It skips a moment that has been removed. It's accepted on a
  verdict's terms, and if any moment fails those, nothing is marked.
- A note is accepted on a verdict's terms, if its writer has a verdict there and the note hasn't changed
  since they saw it. A note never changes a verdict, and a changed verdict keeps its note.
- A later taking back is accepted on a verdict's terms, except that it has to name a closed rehearsal. It
  removes the caller's own report and changes nothing else. That the page asks first is only tested.
- A director's start of a rehearsal is accepted just when it names the current one. It closes that one,
  ends "On stage now", and changes no report, section or moment.
- A director's restaging is accepted just when it names the current staging. It replaces that staging,
  turns all of that moment's reports into history just as they were, and changes nothing else.
- A new moment goes last, and a moved one goes just where it was put. The others keep their order, and
  all keep their verdicts. So does a moment that's reworded.
- A section that only gets a new name or number of seats keeps every report. Any other edit is a move,
  which deletes all of that section's reports and history, raises its placing, and changes no other row.
  A move is refused unless it would delete just as many as the page says that the director was warned of,
  and a refused edit changes nothing. That the page gives that warning is only tested, and so is that an
  edit saves the name, the seats and the place that the director typed.
- Removing a play, a section or a moment removes all that belongs to it, and nothing else. It's refused if
  it would take a section, a moment, a staging or a rehearsal that's new or edited since the director's
  page last had it. For a play that goes by a digest of its setup, so it takes on trust that SHA-256
  doesn't give two setups the same one. That a new report stops it is only tested, and so is that a good
  removal or rewording is accepted.
- A section that a director adds or edits is refused if another has its name or its place. Whether two
  names count as the same is only tested. The rule is also checked on every save, and the sample play
  has only that check. A release's start checks the saved names too, for those that differ only in
  capitals or in the space around them.

**What no mutation can do,** including any that's added later
- Leave a report on any staging but the current one, or history on any but an earlier one, or leave a
  row whose play, section or moment has gone. Rows that another release saved are checked for that when
  the server starts, and not proved.
- Reopen, relabel or skip a rehearsal, or make or edit a report in any but the current one.
- Change a staging without raising its number and turning that moment's reports into history.
- Make history in any other way, edit it, or remove it while its moment and its section's place remain.
- Move a section without raising its placing and deleting its reports and history, or change its placing
  without moving it. A release that moves saved sections as it upgrades them isn't checked for that.
- Let someone make or change another person's report. One can remove another's only by restaging or
  removing its moment, by moving or removing its section, or by removing its play.
- Change a play, a section or a moment for anyone but a director, or a report for someone who is waiting.

**What a watcher can't learn**
- The eight calls about reports give a watcher the same reply, or the same refusal, whatever anyone
  else has reported, history included. The four that give counts, for plays, sheets and earlier
  stagings, don't reveal who gave a verdict, when in its rehearsal they gave it, or what its note says.
- Only one function can open a saved note, and only for the note's owner or a director.

Those proofs cover the twelve calls in src/privacy.stet, and the other routes are only tested for leaks.
They don't cover timing. Nor can they stop a guess: the counts are live, so a watcher who sees someone
sitting alone in a section can tell what that person reported. A sheet lets them tell afterward, too.

That only a director can set someone else's name is checked on every save, and isn't proved.

The rest is only tested, by `stet test`. That includes accounts and roles, sending the replies as JSON, the
names, addresses and notes in a director's list of reports, that no watcher is sent another's address, the
order of moments that lose as many seats, and how the page words and draws what it has worked out. That a
name stays inside its wedge, the layout on a phone, the notices' size and color, and a sheet's printout are
tried in Chromium alone. A plain model is compared with the server while rehearsals are started, and
moments and sections are added, moved, marked one by one or together, restaged and removed. Two more are
compared with the marking screen, while taps are lost and while a watcher changes phones. The tests also
try late, lost and simultaneous calls, in a few orders each, restarts, and data from an earlier release.
`stet test --scripts` adds the built server, with 27,000 reports in 30 rehearsals, 2,000 moments marked in
one go, the removal of 3,000, and its start on saved names.

## The code
- share/ has what the verdicts add up to, as plain functions. Start with verdicts.stet and runs.stet.
- src/ is the server. state.stet has what's saved, rules.stet says how it may change, and access.stet
  says who sees it. boards.stet adds up the current stagings, and sightings.stet the sheets and the
  earlier stagings. Their _claims files and privacy.stet are only for proofs. The scenes in the .tests
  files share the play in company.tests.
- site/src/ is the page, with a file for each screen. fan.stet and diagram.stet draw the seating.
  taps.stet has the rules for unsaved taps, and lost_taps.stet sends, keeps and names them.
- After changing a saved type, run `stet accept`, and commit what it writes.

The page uses Stet's look, data_table, sortable, zoomable, dialog, menus, toasts, tooltips and icons. It
leaves out tabs, since each of a play's screens needs an address that can be linked to. A sheet isn't a
data_table, since it nests moments, stagings, sections and notes in one fixed order. "Mark the rest
clear" uses plain selects and not combobox, since a watcher picks from the story in order, on a phone
where typing would bring up a keyboard. Lost taps aren't toasts, since those would cover the question
about the rest, and each would need dismissing.

## Putting it online
Stet's pages are experimental, and `stet doc KNOWN.pages` lists their known bugs.

For a hosting service, run `stet release --verify --target x86_64-linux-gnu` and then `stet deploy docker`, which adds a Dockerfile and out/backup. Ship everything in out/, and give it these settings. `stet doc DEPLOY BACKUPS` has the rest.
- HOST=0.0.0.0 serves other machines, and PORT is 8080 by default. HOSTS lists the names that people call it by, separated by commas, such as notes.example.com or a router's nas.lan or nas.fritz.box. The server refuses any other, apart from an address or a local name such as localhost.
- STET_BEHIND_PROXY=https says that a proxy in front of it handles TLS. With no proxy, as on a local network, set it to `none`. Passwords and cookies then travel unencrypted.
- DATA is the folder that it saves in, which has to be on a disk that lasts. After the first start, set DATA_THERE=1, so that it won't start empty if that disk is missing. Back it up with `out/backup --from FOLDER --to NEW_FOLDER`, and never with cp.
- Back up before an upgrade. This release opens earlier data, and converts its reports as it starts, so going back to one from before rehearsals takes that backup. A page that was open during that upgrade has to be reloaded before it can mark anything.
- ADMIN_EMAIL and ADMIN_PASSWORD add an admin. Use an address that's yours, since its mail can reset the password. If no admin can sign in, a new address adds another.
- SMTP is the mail relay's HOST:PORT, and SMTP_LOGIN is user:password@HOST if it needs a login. MAIL_FROM is the sender's address, and SITE_URL is where a mail's links lead.
