// Gathers a play's rows into what the company sees of it. access.stet decides who that is.
import ../share/board { Board, Section, SignedMoment }
import ./state { State }

pub fn build(db: State, play_id: Str, may_direct: Bool) -> Board {
  Board {
    id: play_id,
    details: db.play(play_id).details,
    sections: sections_of(db, play_id),
    moments: moments_of(db, play_id),
    may_direct,
  }
}

fn sections_of(db: State, play_id: Str) -> List<Section> {
  rows = db.sections.all().under(play_id).to_list()
  sections = rows.map(((key, saved)) => Section { id: key.1, details: saved.details })
  sections.sorted_by(section => (Int(section.details.tier), Int(section.details.from)))
}

fn moments_of(db: State, play_id: Str) -> List<SignedMoment> {
  var moments = List<SignedMoment>()
  for index, row in db.moments_in_order(play_id) {
    (id, saved) = row
    moments.push(SignedMoment {
      id,
      number: index + 1,
      details: saved.details,
      staging: saved.staging,
    })
  }

  moments
}
