// Gathers a play's rows into what the company sees of it. access.stet decides who that is,
// and board_claims.stet says what it has to be.
part board_claims

import ../share/board { Board, Section, SignedMoment }
import ../share/verdicts { Tally, Verdict }
import ./state { State }

// A call that nobody ended shouldn't still be showing at the next rehearsal.
const call_lasts = 3h

pub fn build(db: State, play_id: Str, now: Moment, may_direct: Bool) -> Board {
  claim succeeds == (db.plays.row(play_id) is not none)
  claim if succeeds {
    result.id == play_id and is_faithful(db, now, may_direct, result)
  }

  play = db.play(play_id)
  sections = sections_of(db, play_id)
  moments = moments_of(db, play_id, sections)
  on_stage_id = if play.call is some(call) and now - call.at < call_lasts {
    some(call.moment_id)
  } else {
    none
  }

  Board {
    id: play_id,
    details: play.details,
    rehearsal: play.rehearsal,
    closed: play.closed,
    sections,
    moments,
    on_stage_id,
    may_direct,
  }
}

pub fn sections_of(db: State, play_id: Str) -> List<Section> {
  claim are_the_sections(db, play_id, result)

  rows = db.sections.all().under(play_id).to_list()
  sections = rows.map(((key, saved)) => Section {
    id: key.1,
    details: saved.details,
    placing: saved.placing,
    history_count: db.history_count_from(play_id, key.1),
  })

  sections.sorted_by(
    section => (Int(section.details.tier), Int(section.details.from), section.id[..])
  )
}

fn moments_of(db: State, play_id: Str, sections: [Section]) -> List<SignedMoment> {
  proved require sections.all_distinct(section => section.id)
  claim are_the_moments(db, play_id, result)
  claim every moment in result { has_its_tallies(db, play_id, moment, sections) }

  var moments = List<SignedMoment>()
  for index, row in db.moments_in_order(play_id) {
    (id, saved) = row
    moments.push(SignedMoment {
      id,
      number: index + 1,
      details: saved.details,
      staging: saved.staging,
      earlier: saved.earlier,
      tallies: tallies_of(db, play_id, id, sections),
      history_count: db.history.count_under((play_id, id)),
    })
  }

  moments
}

fn tallies_of(db: State, play_id: Str, moment_id: Str, sections: [Section]) -> Map<Text, Tally> {
  proved require sections.all_distinct(section => section.id)
  claim every section in sections {
    result.get(section.id) is some(tally)
      and is_the_tally(db, play_id, moment_id, section.id, tally)
  }

  claim result.keys() == sections.map(section => section.id)

  var tallies = Map<Text, Tally>()
  for section in sections {
    tallies[section.id] = tally_of(db, play_id, moment_id, section.id)
  }

  tallies
}

pub fn tally_of(db: State, play_id: Str, moment_id: Str, section_id: Str) -> Tally {
  claim is_the_tally(db, play_id, moment_id, section_id, result)

  keys = db.reports.keys_in(:under((play_id, moment_id, section_id)))
  verdicts = keys.map(key => db.reports.get(key)?.verdict else panic("its key was just listed"))
  prove every key in keys { key == (play_id, moment_id, section_id, key.3, key.4) }
  spec rows = db.reports.entries()
    .filter(row => row.0.0 == play_id and row.0.1 == moment_id and row.0.2 == section_id)
  proof same_members_sorted(keys, rows.map(row => row.0), (a, b) => a < b)
  prove verdicts == rows.map(row => row.1.verdict)
  prove every by: (Int, Text) {
    key = (play_id, moment_id, section_id, by.0, by.1)
    keys.has(key) == (db.reports.row(key) is not none)
  }

  prove every key in keys {
    reported(db, play_id, moment_id, section_id, (key.3, key.4)) is not none
  }

  prove was_watched(db, play_id, moment_id, section_id) == not keys.is_empty()
  prove had_trouble(db, play_id, moment_id, section_id) == verdicts.any(it => it != :clear)
  Tally(verdicts)
}
