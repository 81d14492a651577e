// Gathers a play's rows into what the company sees of it. access.stet decides who that is.
import ../share/board { Board, Section, SignedMoment }
import ../share/verdicts { Tally }
import ./state { State }

// A call that nobody ended shouldn't still be showing at the next rehearsal.
const call_lasts = 3h

pub fn build(db: State, play_id: Str, now: Moment, may_direct: Bool) -> Board {
  play = db.play(play_id)
  sections = sections_of(db, play_id)
  moments = moments_of(db, play_id, sections)
  on_stage_id = if play.call is some(call) and now - call.at < call_lasts {
    some(call.moment_id)
  } else {
    none
  }

  Board { id: play_id, details: play.details, sections, moments, on_stage_id, may_direct }
}

pub fn sections_of(db: State, play_id: Str) -> List<Section> {
  rows = db.sections.all().under(play_id).to_list()
  sections = rows.map(((key, saved)) => Section { id: key.1, details: saved.details })
  sections.sorted_by(section => (Int(section.details.tier), Int(section.details.from)))
}

fn moments_of(db: State, play_id: Str, sections: [Section]) -> List<SignedMoment> {
  var moments = List<SignedMoment>()
  for index, row in db.moments_in_order(play_id) {
    (id, saved) = row
    moments.push(SignedMoment {
      id,
      number: index + 1,
      details: saved.details,
      staging: saved.staging,
      earlier: saved.earlier,
      tallies: Map.of(sections, section => (section.id, tally_of(db, play_id, id, section.id))),
    })
  }

  moments
}

pub fn tally_of(db: State, play_id: Str, moment_id: Str, section_id: Str) -> Tally {
  // Tally's claims say this of a list of verdicts. These say it of the reports that are saved.
  spec has_report = any watcher: Text {
    db.reports.row((play_id, moment_id, section_id, watcher)) is not none
  }

  spec has_trouble = any watcher: Text {
    db.reports.row((play_id, moment_id, section_id, watcher)) is some(report)
      and report.verdict != :clear
  }

  claim (result.outcome() == :clear) == (has_report and not has_trouble)
  claim (result.outcome() == :lost) == has_trouble

  keys = db.reports.keys_in(:under((play_id, moment_id, section_id)))
  verdicts = keys.map(key => db.reports.get(key)?.verdict else panic("its key was just listed"))
  prove every key in keys { key == (play_id, moment_id, section_id, key.3) }
  prove has_report == not keys.is_empty()
  prove has_trouble == verdicts.any(it => it != :clear)
  Tally(verdicts)
}
