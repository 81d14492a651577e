# Could You See the Signing

Rehearsal feedback for a Deaf theater company. A director lists a play's key signed moments and its
seating sections. Watchers pick a section, and mark each moment as clear, blocked, too dim or turned
away. The app draws a seating diagram for every moment, follows each section through the play, and
shows what needs restaging, the longest run that a section misses, and where nobody has watched yet.
During a run-through, the director can show every watcher which moment is on stage.

[NOTES.md](NOTES.md) has the rules, and who may see and do what.

## Starting it
It's written in Stet, and `stet run --watch` and the tests need Node 22.15 or later.

    ADMIN_EMAIL=you@example.com ADMIN_PASSWORD=choose-one stet run --watch

Open http://127.0.0.1:8081, sign in with those, and add a play or load the sample. Others join with
a mailed code, which `stet run` prints, and then wait for you to let them in at People. You can make
someone a director there too. The server also starts with no settings, but nobody can be let in
until there's an admin. Any admin can demote or disable another.

## What's proved, and what's only tested
`stet prove` shows these for every input. It takes Stet's store and sign-in on trust.
- Going by the saved reports, a section is clear for a moment just when someone reported from there
  and nobody reported trouble, and lost just when someone did report trouble.
- A moment needs restaging just when a section loses it, and the list of those has each one once. It's
  clear everywhere only when every section is clear.
- Every moment in a section's longest run was lost, and no run of lost moments is longer.
- A verdict is only accepted if the staging that it names is the current one, and it's then saved as
  it was given.
- No mutation saves a report on any staging but the current one, or changes a staging without
  raising its number and clearing that moment's reports.
- No mutation lets someone make or change another person's report. One can remove another's only by
  restaging or removing its moment, or by removing its section.
- Only a director's mutations change a play, a section or a moment, and only someone who has been let
  in changes a report.
- Removing a play removes its sections and moments, and removing one of those removes its reports.
- Only one function can open a saved note, and only for the note's owner or a director.

That no two sections share a name or a place is checked on every save, and isn't proved.

The rest is only tested, by `stet test`. That includes putting each tally under the right moment and
section, accepting every good report, the order of lists, counts of seats, how long a run "could be", all
that the page draws, and that no reply shows a play to an outsider, or a note or its writer to another
watcher. The tests also try late, lost and simultaneous calls, and restarts. `stet test --scripts`
adds the built server, with 2,000 verdicts.

## The code
- share/ has what the verdicts add up to, as plain functions. Start with verdicts.stet and runs.stet.
- src/ is the server. state.stet has what's saved, rules.stet says how it may change, and access.stet
  says who sees it. The scenes in the .tests files share the play in company.tests.
- site/src/ is the page, with a file for each screen. fan.stet and diagram.stet draw the seating.
- After changing a saved type, run `stet accept`, and commit what it writes.

The page uses Stet's look, data_table, sortable, dialog, menus, toasts, tooltips and icons. It leaves
out tabs, since each of a play's screens needs an address that can be linked to. It leaves out
zoomable, since a diagram has at most 20 sections, and a tap on one has to choose it.

## Putting it online
Stet's pages are experimental, and `stet doc KNOWN.pages` lists their known bugs.

For a hosting service, run `stet release --verify --target x86_64-linux-gnu` and then `stet deploy docker`, which adds a Dockerfile and out/backup. Ship everything in out/, and give it these settings. `stet doc DEPLOY BACKUPS` has the rest.
- HOST=0.0.0.0 serves other machines, and PORT is 8080 by default. HOSTS lists the names that people call it by, separated by commas, such as notes.example.com or a router's nas.lan or nas.fritz.box. The server refuses any other, apart from an address or a local name such as localhost.
- STET_BEHIND_PROXY=https says that a proxy in front of it handles TLS. With no proxy, as on a local network, set it to `none`. Passwords and cookies then travel unencrypted.
- DATA is the folder that it saves in, which has to be on a disk that lasts. After the first start, set DATA_THERE=1, so that it won't start empty if that disk is missing. Back it up with `out/backup --from FOLDER --to NEW_FOLDER`, and never with cp.
- ADMIN_EMAIL and ADMIN_PASSWORD add an admin. Use an address that's yours, since its mail can reset the password. If no admin can sign in, a new address adds another.
- SMTP is the mail relay's HOST:PORT, and SMTP_LOGIN is user:password@HOST if it needs a login. MAIL_FROM is the sender's address, and SITE_URL is where a mail's links lead.
