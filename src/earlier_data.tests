// Scenes in which the server starts on rows that an earlier release saved.
import test_tabs { css }
import server/members
import server/private_rows { Private }
import server/saved_state
import server/scenarios { kill, run_command, start_build }
import server/store
import ../share/house { SectionDetails, SectionName, Side }
import ../share/play { PlayDetails }
import ../share/rehearsal { Rehearsal }
import ../share/staging { MomentDetails, Staging }
import ../share/verdicts { Tally }
import ./account { signed_in }
import ./company { Show, moment_called, section_at, tempest }
import ./main
import ./roles { Role }
import ./screens { compared }
import ./state { Call, Note, Report, UserName }

with scenarios, test_tabs

// What a release saved before there were rehearsals, and before sections had a placing. It has no
// rules, so it can save any names.
data Play { details: PlayDetails, call: Call? = none }
data Section { details: SectionDetails }
data PastStaging { staging: Staging, lost_in: List<Text> }

data SignedMoment {
  position: Int,
  details: MomentDetails,
  staging: Staging,
  earlier: List<PastStaging> = [],
}

type State {
  names: store.Table<Text, UserName> = store.Table(),
  plays: store.Table<Text, Play> = store.Table(),
  sections: store.Table<(Text, Text), Section> = store.Table(),
  moments: store.Table<(Text, Text), SignedMoment> = store.Table(),
  reports: store.Table<(Text, Text, Text, Text), Report> = store.Table(),
}

State is store.Tables

State is saved_state.Stored {
  keeps_members = true
  keeps_jobs = true

  fn rules(_before: State, _after: State, edit _tx: saved_state.Tx) {}
}

const names: List<SectionName> = ["Rear left", "Rear  left"]

// Saves a play in which Vow has been restaged, and the admin has lost it from both of those
// sections.
fn save_earlier() -> u8 {
  earlier = saved_state.Database<State>.new()
  with saved_state.Store = earlier.open(state.store_options) catch e { panic("{e}") } {
    members.add_admin_from_env_with(
      "ADMIN_EMAIL",
      "ADMIN_PASSWORD",
      earlier,
      Role.admin.rank(),
      (draft, admin) => add_rows(edit draft.state, admin.id),
    ) catch e {
      panic("{e}")
    }
  }

  0
}

fn add_rows(edit db: State, watcher_id: Str) {
  db.plays.insert("play", Play { details: tempest })
  first = Staging { spot: :center, since: Moment.epoch() }
  db.moments.insert(("play", "vow"), SignedMoment {
    position: 1,
    details: moment_called("Vow"),
    staging: Staging { ..first, number: 2 },
    earlier: [PastStaging { staging: first, lost_in: ["Pit"] }],
  })

  for index, name in names {
    details = section_at(name, 10, :rear, Side.all[index])
    db.sections.insert(("play", "{index}"), Section { details })
    note = Private(watcher_id, Note { text: "The mast" })
    report = Report { verdict: :blocked, staging: 2, at: Moment.epoch(), note }
    db.reports.insert(("play", "vow", "{index}", watcher_id), report)
  }
}

fn after_upgrade(scene: fn(Show)) {
  settings: [Str] = ["ADMIN_EMAIL=admin@example.com", "ADMIN_PASSWORD=a-password"]
  scenarios.run(
    main.main,
    autostart: false,
    settings: settings,
    other_programs: _ => save_earlier(),
    () => {
      expect run_command(settings.join(" "), program: "earlier").exit_code == 0
      start_build(1, [])
      scene(Show { dee: signed_in("admin"), id: "play" })
    },
  )
}

test "data from before placings opens with its reports, even with names that read the same" {
  after_upgrade(show => {
    for name in names { expect show.tally("Vow", name) == Tally { blocked: 1 } }
    show.start_rehearsal()
    show.mark(show.dee, "Vow", "Rear left", :clear)

    show.edit_section("Rear  left", section_at("Box", 10, :balcony, :left))
    expect show.tally("Vow", "Rear left") == Tally { clear: 1, blocked: 1 }
    expect show.tally("Vow", "Box") == Tally {}
  })
}

test "data from before rehearsals opens in the first, with its marks lit and its notes" {
  after_upgrade(show => {
    if each(false, true) {
      kill()
      start_build(1, [])
    }

    expect show.board().rehearsal == Rehearsal { number: 1, label: "", since: none }
    tab = show.open(show.dee, :marking("Rear left"))
    tab.click("I've watched the new staging")  // Vow was restaged after its play was added.
    expect tab.texts(css(".verdicts [aria-pressed=true], .note")) == ["Blocked", "The mast"]
    tab.click("Too dim: Vow")
    expect show.tally("Vow", "Rear left") == Tally { too_dim: 1 }

    tab.visit(show.address(:rehearsals))
    expect tab.texts(css(".rehearsals li > div")) == ["Rehearsal 1"]
    tab.visit(show.address(:moment("Vow")))
    expect tab.is_visible("Was lost in Pit") and tab.count(css(".comparison")) == 0

    show.restage("Vow")
    tab.reload()
    expect compared(tab) == ["Rear left, Too dim, Unwatched", "Rear left, Blocked, Unwatched"]
    expect tab.is_visible("Was lost in Pit")
  })
}
