// Starts the built server on pairs of sections' names that another release saved. This can't be a
// scene, since a simulated start doesn't test the saved rows.
import exec { any_argument }
import settings
import server/rules
import server/saved_state
import server/store
import ../share/house { SectionDetails, SectionName, Side }
import ../share/play { PlayDetails }

// This release has no rules, so it can save any names.
data Play { details: PlayDetails }
data Section { details: SectionDetails }

type State {
  plays: store.Table<Text, Play> = store.Table(),
  sections: store.Table<(Text, Text), Section> = store.Table(),
}

State is store.Tables

State is saved_state.Stored {
  fn rules(_before: State, _after: State, edit _tx: saved_state.Tx) {}
}

// A start has to refuse just the pairs that the first release wouldn't have saved.
table Pair        | one: SectionName | other: SectionName    | is_refused: Bool {
  exact           | "Left"           | "Left"                | true
  capitals        | "Left"           | "LEFT"                | true
  padded          | "Left"           | "\u{FEFF} Left\u{A0}" | true
  separate_accent | "Café"           | "CAFE\u{301}"         | true
  two_spaces      | "Rear left"      | "Rear  left"          | false
  invisible       | "Left"           | "Le\u{200B}ft"        | false
  no_accent       | "Café"           | "Cafe"                | false
}

fn Pair.save(self, folder: Path) {
  earlier = saved_state.Database<State>.new()
  with saved_state.Store = earlier.open_in(folder) {
    earlier.change(rules.no_caller(), (db, _) => {
      db.plays.insert("play", Play { details: PlayDetails { title: "Hamlet", venue: "" } })
      for (name, side) in [(@one, Side.left), (@other, Side.right)] {
        details = SectionDetails { name, seats: 10, tier: :rear, from: side, to: side }
        db.sections.insert(("play", side.name), Section { details })
      }
    })
  }
}

type Ready {}

// Returns the server's log if it refused to start. Its only other output says that it's ready.
fn refusal(program: Path, folder: Path) -> Text? {
  command: Command = "env DATA={any_argument(folder)} {any_argument(program)}"
  ended = exec.run_streaming(command, exec.Start { error: :pipe }, timeout: 60s, _ => {
    fail Ready {}
  }) catch Ready(_) {
    return none
  }

  ended.error.utf8_lossy()
}

fn main() -> u8 {
  program = settings.path("PROGRAM") else panic("stet test sets PROGRAM")
  for pair in Pair.all {
    folder: Path = "saved/{pair.name}"
    pair.save(folder)
    log = refusal(program, folder)
    is_right = match log {
      some(text) => pair.is_refused and text.contains("no two sections have the same name")
      none => not pair.is_refused
    }

    if not is_right {
      Console.print("{pair.name}: {log else "it started"}")
      return 1
    }
  }

  0
}
