# Could You See the Signing

This web app tells a Deaf theater company which seats lose which signed moments, and which moments need
restaging. A director lists a play's key signed moments and its seating sections. At a rehearsal, each
watcher sits in a section, and marks each moment as clear, blocked, too dim or turned away. The app draws
a seating diagram for every moment, and shows what needs restaging, the longest run of the story that a
section misses, and where nobody has watched yet.

The verdicts of all a play's rehearsals count together, and each rehearsal has a printable sheet of the
trouble that was reported in it. Restaging a moment clears its verdicts, and its screen then shows whether
that helped. During a run-through, the director can show every watcher which moment is on stage.

[NOTES.md](NOTES.md) has the rules, and says who may see and do what.

## A first rehearsal
You need Stet, and Node 22.15 or later. Start the app from this folder, and leave it running.

    ADMIN_EMAIL=you@example.com ADMIN_PASSWORD=choose-one stet run --watch

1. **Sign in.** Open http://127.0.0.1:8081, and sign in with that address and password. You're the admin,
   who can do all that a director can.
2. **Add a play.** Press "New play", give it the title `The Tempest`, and press "Add play".
3. **Add two sections.** Press "Add a section", enter the name `Left` and `10` seats, and press "Add
   section". Add `Right` in the same way, with `20` seats, but first set "From" and "Across to" to "Right".
4. **Add three moments.** Press "Add a moment", give it the title `Storm`, and press "Add moment". Then add
   `Vow` and `Feast`.
5. **Join as a watcher.** Open the same address in a private window, and press "Create an account". Enter
   `ann@example.com`, the name `Ann` and the password `ann-watches`, and press "Join". No mail is sent
   here, so copy the code that the terminal prints, and press "Join" again. Ann's window says "Nearly in".
6. **Let her in.** In your own window, open "People", and press "Let in".
7. **Mark the moments.** In Ann's window, open "The Tempest" and then "Watch", and press "Sit here" beside
   Left. Tap "Blocked" on Vow. Press "Mark the rest clear", and then "Mark clear". Her screen says "3 of 3
   marked".
8. **Read what needs restaging.** In your window, open "Plays" and then "The Tempest". Vow is listed under
   "Needs restaging", with "10 seats: Left". Right is listed under "Where nobody has watched yet".
9. **Restage it.** Open Vow and press "Restage". Choose "Downstage center", and press "Restage and clear".
   Vow is now unwatched from both sections.
10. **See whether that helped.** In Ann's window, press "I've watched the new staging", and tap "Clear" on
    Vow. Your window now says that Left is "Fixed".

If several people sign a moment, separate their names with a comma, "&" or "and", and it will be on each
one's sheet. At "People", an admin can make someone a director, and can demote or disable another admin.
The app also starts with no settings, but nobody can be let in until there's an admin.

## What's proved, and what's only tested
`stet prove` shows these for every input.
- **Privacy.** Only someone who has been let in gets a play or a report. The twelve calls about those never
  tell a watcher who gave another's verdict, or what another's note says.
- **Counts.** A moment counts just the saved reports on its current staging, its comparison those on the
  staging before, and a sheet those of its own rehearsal. A section is clear just when someone watched from
  there and nobody reported trouble.
- **Findings.** The page gets these right from the counts: a moment's shades, the moments to restage and
  their seats, the longest runs, where nobody has watched, which sections are "Fixed", and a narrowed sheet.
- **Marking.** A watcher's verdict is accepted just when it names the current staging, place and rehearsal.
  It's saved as it was given. A verdict, a note or a taking back changes no report but its sender's.
- **The rest.** "Mark the rest clear" adds only its watcher's "clear", to chosen moments that they hadn't
  marked. It leaves out any that the page has down as restaged and unwatched, or as unsaved trouble.
- **Directing.** A restaging turns just that moment's reports into history. A move deletes just that
  section's, and only as many as the director's page agreed to. A removal takes all that belongs to it and
  nothing else, and no setup that the page hadn't seen. Other edits and new rehearsals keep every report.
- **Any change, even one that's added later.** Only a director changes a play. Nobody writes another's
  report, edits history, reopens a rehearsal, or leaves behind a row whose play, section or moment has gone.

The proofs trust Stet's store and sign-in, and that SHA-256 gives no two plays' setups the same digest. They
say nothing of timing, of a call that panics, or of rows that another release saved, which are checked as
the server starts. Two rules are also checked on every save, and aren't proved for every change: sections
never share a name or a place, and only a director sets someone else's name.

Everything else is only tested, by `stet test`. That includes these jobs, which the proofs above rely on.
- The page has to send the staging, place and rehearsal that the watcher saw, find the unmarked and restaged
  moments, match earlier counts to their sections, and ask before it deletes reports.
- It has to store each tap, tell a saved one from a lost one, and name those that are lost.
- It has to word and draw what it has found. The first screen's diagrams, the "To restage" filter and a
  sheet's count of sightlines have no proof. Layout, colors and printing are tried in Chromium alone.
- The server has to handle accounts and roles, keep email addresses from watchers, leak nothing by its other
  routes, and list the right names and notes for a director. It has to save a section as it was typed, accept
  a good removal or rewording, and stop a removal when a new report has come.
- Both have to split a moment's signers, and tell whether two names are the same.

The tests compare the server and the marking screen with plain models. They also try late, lost and
simultaneous calls, restarts, earlier releases' data and the example above. `stet test --scripts` adds the
built server, with 27,000 reports in 30 rehearsals and plays of up to 3,000 moments.

## Limits
- The app can't know what a watcher remembers. A browser's first visit doesn't ask about a move, or about
  a restaging from before this rehearsal, so its watcher could mark from the old seats or an old staging.
- Only the browser that lost a tap can know of it. So marking the rest on another phone, or after clearing
  the browser's data, can still give that moment "clear". A browser that can't store anything remembers
  only while the page is open.
- Lost taps stay in a browser's storage after a sign-out, though no other account is shown them.
- If a tap is saved with no reply, and is taken back on another phone before this browser has checked, it
  looks just like a lost one, and is named as that.
- Every watcher sees each section's counts, as they change and on each sheet. So a watcher who sees someone
  sitting alone in a section can tell what that person reported.

## Putting it online
Stet's pages are experimental, and `stet doc KNOWN.pages` lists their known bugs.

For a hosting service, run `stet release --verify --target x86_64-linux-gnu` and then `stet deploy docker`, which adds a Dockerfile and out/backup. Ship everything in out/, and give it these settings. `stet doc DEPLOY BACKUPS` has the rest.
- HOST=0.0.0.0 serves other machines, and PORT is 8080 by default. HOSTS lists the names that people call it by, separated by commas, such as notes.example.com or a router's nas.lan or nas.fritz.box. The server refuses any other, apart from an address or a local name such as localhost.
- STET_BEHIND_PROXY=https says that a proxy in front of it handles TLS. With no proxy, as on a local network, set it to `none`. Passwords and cookies then travel unencrypted.
- DATA is the folder that it saves in, which has to be on a disk that lasts. After the first start, set DATA_THERE=1, so that it won't start empty if that disk is missing. Back it up with `out/backup --from FOLDER --to NEW_FOLDER`, and never with cp.
- Back up before an upgrade. This release opens earlier data, and converts its reports as it starts, so going back to one from before rehearsals takes that backup. A page that was open during that upgrade has to be reloaded before it can mark anything.
- ADMIN_EMAIL and ADMIN_PASSWORD add an admin. Use an address that's yours, since its mail can reset the password. If no admin can sign in, a new address adds another.
- SMTP is the mail relay's HOST:PORT, and SMTP_LOGIN is user:password@HOST if it needs a login. MAIL_FROM is the sender's address, and SITE_URL is where a mail's links lead.

## The code
- share/ has what the verdicts add up to, as plain functions. Start with verdicts.stet and runs.stet.
- src/ is the server. state.stet has what's saved, rules.stet says how it may change, and access.stet says
  who sees it. late_calls.stet refuses a report that the play has overtaken. boards.stet adds up the current
  stagings, and sightings.stet the sheets and the earlier stagings. Their _claims files and privacy.stet
  are only for proofs.
- site/src/ is the page, with a file for each screen. fan.stet and diagram.stet draw the seating.
  unsaved_taps.stet tells a tap's life, and site/floating.css shares out the room for notices.
- The scenes in src/*.tests share the plays in company.tests and the helpers in screens.tests. The scripts
  in test/ share built_server.py.
- After changing a saved type, run `stet accept`, and commit what it writes.

The page uses Stet's look, data_table, sortable, zoomable, dialog, menus, toasts, tooltips and icons. It
leaves out tabs, since each of a play's screens needs an address that can be linked to. A sheet isn't a
data_table, since it nests moments, stagings, sections and notes in one fixed order. "Mark the rest
clear" uses plain selects and not combobox, since a watcher picks from the story in order, on a phone
where typing would bring up a keyboard. Lost taps aren't toasts, since those would cover the question
about the rest, and each would need dismissing.
