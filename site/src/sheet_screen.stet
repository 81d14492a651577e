// One rehearsal's sheet: how much was watched then, and the trouble that was reported.
import ../../share/sheet { Sheet, SheetMoment }
import ../../share/verdicts { Sighting }
import ../../src/plays
import ../../src/rehearsals
import ../../src/reports { SignedReport }
import ./play_header { PlayHeader }
import ./rehearsals_screen { Began }
import ./reports_table { WatcherName }
import ./shell { Shell }
import ./tones { VerdictChip }

view SheetScreen(id: Text, number: Int) at "/plays/{id}/rehearsals/{number}" in Shell {
  live board = await Server.plays.one(id)
  live found = await Server.rehearsals.sheet(id, number)
  live signed = await Server.reports.on_sheet(id, number)
  live coverage = @found.coverage()
  live troubled =
    @found.moments.filter(it => it.sightings.any(seen => seen.tally.outcome() == :lost))

  <PlayHeader board={@board} current={:rehearsals}/>
  <title>"{@found.rehearsal.name()} · {@board.details.title}"</title>
  <section class="stack sheet">
    <hgroup>
      <h2>{@found.rehearsal.name()}</h2>
      <p class="watched">"{@coverage.watched} of {@coverage.sightlines} sightlines watched"</p>
      <Began rehearsal={@found.rehearsal}/>
    </hgroup>
    if @coverage.watched == 0 {
      <p class="empty">"Nothing was watched in this rehearsal."</p>
    } else if @troubled.is_empty() {
      <p class="empty">"No trouble was reported in what was watched."</p>
    }
    for moment in @troubled {
      <MomentTrouble
        play_id={id}
        sheet={@found}
        moment={moment}
        signed={@signed.filter(report => report.moment_id == moment.id)}
        is_for_director={@board.may_direct}
      />
    }
  </section>
}

view MomentTrouble(
  play_id: Text,
  sheet: Sheet,
  moment: SheetMoment,
  signed: List<SignedReport>,
  is_for_director: Bool,
) {
  <article>
    <div class="moment-heading">
      <span class="moment-number">{moment.number}</span>
      <hgroup>
        <h3><a href="/plays/{play_id}/moments/{moment.id}">{moment.details.title}</a></h3>
        <p>{moment.details.byline()}</p>
      </hgroup>
    </div>
    for staging in 1..=moment.staging {
      lost = moment.sightings.filter(it => it.staging == staging and it.tally.outcome() == :lost)
      if lost.is_empty() { continue }
      <div class="staging">
        if moment.staging > 1 {
          <h4 class="row">
            <span>"Staging {staging}"</span>
            if staging < moment.staging { <span class="badge">"Restaged since"</span> }
          </h4>
        }
        <ul>
          for sighting in lost key sighting.section_id {
            <SectionTrouble
              name={sheet.section_name(sighting.section_id)}
              sighting={sighting}
              signed={signed.filter(
                it => it.staging == staging and it.section_id == sighting.section_id
              )}
              is_for_director={is_for_director}
            />
          }
        </ul>
      </div>
    }
  </article>
}

// The server sends a watcher only their own reports.
view SectionTrouble(
  name: Text,
  sighting: Sighting,
  signed: List<SignedReport>,
  is_for_director: Bool,
) {
  <li>
    <strong>{name}</strong>
    <span class="chips">
      for trouble in sighting.tally.troubles() {
        <VerdictChip verdict={trouble} count={sighting.tally.count(trouble)}/>
      }
    </span>
    for report in signed {
      <p class="signed">
        <WatcherName report={report} is_for_director={is_for_director}/>
        ": {report.verdict.label.lower_ascii()}"
        if not report.note.is_blank() { ". " <q>{report.note}</q> }
      </p>
    }
  </li>
}
