// One rehearsal's sheet: how much was watched then, and the trouble that was reported.
import icons { Icon }
import ../../share/board { Board }
import ../../share/names
import ../../share/sheet { Narrowing, Sheet, SheetMoment }
import ../../share/verdicts { Tally, Verdict }
import ../../src/plays
import ../../src/rehearsals
import ../../src/reports { SignedReport }
import ./moment_heading { MomentHeading }
import ./play_header { PlayHeader }
import ./rehearsals_screen { Began }
import ./reports_table { WatcherName }
import ./shell { Shell }
import ./tones { VerdictChip }

view SheetScreen(
  id: Text,
  number: Int,
  edit signer: Text = "",
  edit lighting: Bool = false,
) at "/plays/{id}/rehearsals/{number}" in Shell {
  live board = await Server.plays.one(id)
  live found = await Server.rehearsals.sheet(id, number)
  live signed = await Server.reports.on_sheet(id, number)
  live coverage = @found.coverage()
  live signer_key = names.as_it_reads(@signer)
  live narrowing = Narrowing { signer_key: @signer_key, is_for_lighting: @lighting }
  live troubled = @found.troubled(@narrowing)
  live signers = @found.signers()

  // The address may name someone who signs nothing, or has since been reworded away.
  live chosen = @signers.first_where(it => it.id == @signer_key)
  live signer_name = @chosen?.name else @signer

  <PlayHeader board={@board} current={:rehearsals}/>
  <title>"{@found.rehearsal.name()} · {@board.details.title}"</title>
  <section class="stack sheet">
    <hgroup>
      <h2>{@found.rehearsal.name()}</h2>
      <p class="watched">
        "{@coverage.watched.with_commas()} of {@coverage.sightlines.with_commas()} sightlines watched"
      </p>
      <Began rehearsal={@found.rehearsal}/>
    </hgroup>
    <div class="row controls">
      <select aria-label="Signer" value={@signer_key} on.change={@signer = value}>
        <option value="">"Every signer"</option>
        for choice in @signers { <option value={choice.id}>{choice.name}</option> }
        if @chosen is none and not @signer_key.is_empty() {
          <option value={@signer_key}>{@signer}</option>
        }
      </select>
      <label><input type="checkbox" checked={edit @lighting}/> "Only “too dim”"</label>
      <button class="end" on.click={Window.print()}><Icon name={icons.printer}/>"Print"</button>
    </div>

    // A printout has no controls, so this is all that says what it leaves out.
    if not @signer_key.is_empty() or @lighting {
      <p class="narrowed">
        if not @signer_key.is_empty() { "Only what {@signer_name} signs. " }
        if @lighting { "Only “too dim”, for lighting." }
      </p>
    }
    if @troubled.is_empty() {
      <p class="empty">{why_empty(@found, @narrowing, @signer_name)}</p>
    }
    for moment in @troubled {
      <MomentTrouble
        board={@board}
        sheet={@found}
        moment={moment}
        narrowing={@narrowing}
        signed={@signed.filter(
          it => it.moment_id == moment.id and @narrowing.has_verdict(it.verdict)
        )}
      />
    }
  </section>
}

// Silence is never taken for a clear view.
fn why_empty(sheet: Sheet, narrowing: Narrowing, signer_name: Str) -> Text {
  if not narrowing.signer_key.is_empty() and not sheet.moments.any(it => narrowing.has_moment(it)) {
    return "No moment has that signer."
  }

  watched = sheet.moments.filter(moment => not moment.sightings.is_empty())
  if watched.is_empty() { return "Nothing was watched in this rehearsal." }
  if not watched.any(moment => narrowing.has_moment(moment)) {
    return "Nothing that {signer_name} signs was watched in this rehearsal."
  }

  if narrowing.is_for_lighting { return "Nothing that was watched was reported as too dim." }
  "No trouble was reported in what was watched."
}

view MomentTrouble(
  board: Board,
  sheet: Sheet,
  moment: SheetMoment,
  narrowing: Narrowing,
  signed: List<SignedReport>,
) {
  <article>
    <MomentHeading number={moment.number} details={moment.details}>
      view title(text) {
        <h3><a href="/plays/{board.id}/moments/{moment.id}">{text}</a></h3>
      }
    </MomentHeading>
    for staging in 1..=moment.staging {
      lost = moment.sightings.filter(
        it => it.staging == staging and not narrowing.troubles(it).is_empty()
      )
      if lost.is_empty() { continue }
      <div class="staging">
        if moment.staging > 1 {
          <h4 class="row">
            <span>"Staging {staging}"</span>
            if staging < moment.staging { <span class="badge">"Restaged since"</span> }
          </h4>
        }
        <ul>
          for sighting in lost key sighting.section_id {
            <SectionTrouble
              name={sheet.section_name(sighting.section_id)}
              tally={sighting.tally}
              troubles={narrowing.troubles(sighting)}
              signed={signed.filter(
                it => it.staging == staging and it.section_id == sighting.section_id
              )}
              is_for_director={board.may_direct}
            />
          }
        </ul>
      </div>
    }
  </article>
}

// The server sends a watcher only their own reports.
view SectionTrouble(
  name: Text,
  tally: Tally,
  troubles: List<Verdict>,
  signed: List<SignedReport>,
  is_for_director: Bool,
) {
  <li>
    <strong>{name}</strong>
    <span class="chips">
      for trouble in troubles {
        <VerdictChip verdict={trouble} count={tally.count(trouble)}/>
      }
    </span>
    for report in signed {
      <p class="signed">
        <WatcherName report={report} is_for_director={is_for_director}/>
        ": {report.verdict.label.lower_ascii()}"
        if not report.note.is_blank() { ". " <q>{report.note}</q> }
      </p>
    }
  </li>
}
