// Compares the server with a plain model of the brief, over any mix of verdicts and restagings.
import server/scenarios
import ../share/verdicts { Outcome, Verdict }
import ./company { rehearsal }
import ./main { play }
import ./people { watcher }
import ./reports

type Choice = Int where 0 <= it <= 1

// A late watcher reports on the staging before the current one.
data Mark { watcher: Choice, moment: Choice, section: Choice, verdict: Verdict?, is_late: Bool }
type Step = mark(Mark) | restage(Choice)
type Steps = List<Step> where it.size <= 16

const titles: [Str] = ["Storm", "Vow"]
const section_names: [Str] = ["Left", "Balcony"]

// This looks back through the steps for each watcher's last word since the last restaging.
fn expected_outcome(steps: [Step], moment: Int, section: Int) -> Outcome {
  var last_words = Map<Int, Verdict?>()
  for step in steps.reversed() {
    match step {
      :restage(restaged) if restaged == moment => break
      :mark(mark) if mark.moment == moment and mark.section == section and not mark.is_late => {
        if not last_words.has(mark.watcher) { last_words[mark.watcher] = mark.verdict }
      }
      else => {}
    }
  }

  given = last_words.values().filter(word => word is not none)
  if given.is_empty() { return :unwatched }
  if given.all(word => word == :clear) { :clear } else { :lost }
}

test "each section's outcome is what the brief says, whatever has happened" (steps: Steps)
    with scenarios {
  set_time_limit(5m)
  play(() => {
    show = rehearsal()
    watchers = [copy show.dee, watcher("ann")]
    for step in steps {
      match step {
        :restage(moment) => show.restage(titles[moment])
        :mark(mark) => {
          at = show.viewpoint(titles[mark.moment], section_names[mark.section])
          staging =
            show.moment(titles[mark.moment]).staging.number - (if mark.is_late { 1 } else { 0 })
          marking = Server.reports.mark(at, staging, mark.verdict)
          expect (watchers[mark.watcher].send(marking) fails _) == mark.is_late
        }
      }
    }

    for moment, title in titles {
      for section, name in section_names {
        expect show.tally(title, name).outcome() == expected_outcome(steps, moment, section)
      }
    }
  })
}
