// A scene in which the server starts on rows that an earlier release saved.
import server/rules
import server/saved_state
import server/scenarios { run_command, start_build }
import server/store
import ../share/house { SectionDetails, SectionName, Side }
import ../share/play { PlayDetails }
import ../share/staging { Staging }
import ../share/verdicts { Tally }
import ./account { signed_in }
import ./company { Show, moment_called, section_at, tempest }
import ./main
import ./state { Call, Report, ReportKey, SignedMoment, UserName }

with scenarios

// What a release saved before sections had a placing. It has no rules, so it can save any names.
data Play { details: PlayDetails, call: Call? = none }
data Section { details: SectionDetails }

type State {
  names: store.Table<Text, UserName> = store.Table(),
  plays: store.Table<Text, Play> = store.Table(),
  sections: store.Table<(Text, Text), Section> = store.Table(),
  moments: store.Table<(Text, Text), SignedMoment> = store.Table(),
  reports: store.Table<ReportKey, Report> = store.Table(),
}

State is store.Tables

State is saved_state.Stored {
  keeps_members = true
  keeps_jobs = true

  fn rules(_before: State, _after: State, edit _tx: saved_state.Tx) {}
}

const names: List<SectionName> = ["Rear left", "Rear  left"]

// Saves a play in which Ann lost Vow from both of those sections.
fn save_earlier() -> u8 {
  earlier = saved_state.Database<State>.new()
  with saved_state.Store = earlier.open(state.store_options) catch e { panic("{e}") } {
    earlier.change(rules.no_caller(), (db, _) => add_rows(edit db)) catch e { panic("{e}") }
  }

  0
}

fn add_rows(edit db: State) {
  db.plays.insert("play", Play { details: tempest })
  staging = Staging { spot: :center, since: Moment.epoch() }
  db.moments.insert(("play", "vow"), SignedMoment {
    position: 1,
    details: moment_called("Vow"),
    staging,
  })

  for index, name in names {
    details = section_at(name, 10, :rear, Side.all[index])
    db.sections.insert(("play", "{index}"), Section { details })
    report = Report { verdict: :blocked, staging: 1, at: Moment.epoch() }
    db.reports.insert(("play", "vow", "{index}", "ann"), report)
  }
}

test "data from before placings opens with its reports, even with names that read the same" {
  settings: [Str] = ["ADMIN_EMAIL=admin@example.com", "ADMIN_PASSWORD=a-password"]
  scenarios.run(
    main.main,
    autostart: false,
    settings: settings,
    other_programs: _ => save_earlier(),
    () => {
      expect run_command("", program: "earlier").exit_code == 0
      start_build(1, [])
      show = Show { dee: signed_in("admin"), id: "play" }
      for name in names { expect show.tally("Vow", name) == Tally { blocked: 1 } }
      show.mark(show.dee, "Vow", "Rear left", :clear)

      show.edit_section("Rear  left", section_at("Box", 10, :balcony, :left))
      expect show.tally("Vow", "Rear left") == Tally { clear: 1, blocked: 1 }
      expect show.tally("Vow", "Box") == Tally {}
    },
  )
}
