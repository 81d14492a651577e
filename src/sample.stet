// A play that's partway through rehearsal, for a director who wants to look around first.
import server/backend { Staff, Tx }
import ../share/house { SeatCount, SectionDetails, SectionName, Side, Tier }
import ../share/play { PlayDetails, Remark, Title }
import ../share/rehearsal { Rehearsal }
import ../share/staging { Label, MomentDetails, Spot, Staging }
import ../share/verdicts { Verdict }
import ../share/viewpoints { Sitting }
import ./late_calls
import ./state { Play, Report, ReportKey, Section, SignedMoment, State }

const seating = [
  section("Front left", 24, :front, :left, :left),
  section("Front center", 36, :front, :center, :center),
  section("Front right", 24, :front, :right, :right),
  section("Middle left", 30, :middle, :left, :left),
  section("Middle center", 44, :middle, :center, :center),
  section("Middle right", 30, :middle, :right, :right),
  section("Balcony", 62, :balcony, :left, :right),
]

// `marks` has a letter for each section above, which `verdict_for` reads.
table Beat | marks: Str | spot: Spot   | scene: Label | signer: Label | title: Title         | cue: Remark {
  wreck    | "ccccccc"  | :up_center   | "Act 1"      | "Boatswain"   | "The ship splits"    | "The call to abandon ship."
  past     | "ccccccc"  | :down_center | "Act 1"      | "Prospero"    | "Twelve years since" | "Miranda's name sign."
  plea     | "ccbcc?c"  | :up_left     | "Act 1"      | "Ariel"       | "Ariel's plea"       | "FREE is cut short."
  island   | "ccctc?c"  | :down_right  | "Act 1"      | "Caliban"     | "This island's mine" | "He maps it on the floor."
  plot     | "bccbcdd"  | :up_right    | "Act 2"      | "Antonio"     | "The plot"           | "Signed small, in a cloak."
  warning  | "tcccc?d"  | :right       | "Act 2"      | "Ariel"       | "Gonzalo wakes"      | "Signed into his hands."
  proposal | "bctccc?"  | :down_left   | "Act 3"      | "Miranda"     | "Miranda proposes"   | "They share MARRY."
  noises   | "bcccccd"  | :center      | "Act 3"      | "Caliban"     | "Full of noises"     | "Sound, felt by the feet."
  revels   | "ccccccc"  | :down_center | "Act 4"      | "Prospero"    | "Our revels end"     | "Each sign dissolves."
  mercy    | "cc?cc??"  | :left        | "Act 5"      | "Prospero"    | "The rarer action"   | "It's all in his face."
  release  | "cc?cd??"  | :up_center   | "Act 5"      | "Ariel"       | "Ariel goes free"    | "FREE is finished at last."
  epilogue | "?c?????"  | :down_center | "Epilogue"   | "Prospero"    | "Set me free"        | "He asks for our hands."
}

export mutation add(_: Staff, edit db: State, edit tx: Tx) -> Text {
  play_id = tx.new_id()
  details = PlayDetails { title: "The Tempest", venue: "A sample, with made-up verdicts" }
  db.plays.insert(play_id, Play { details, rehearsal: Rehearsal { since: tx.now } })

  for seats in seating {
    db.sections.insert((play_id, tx.new_id()), Section { details: seats })
  }

  for beat in Beat.all {
    db.moments.insert((play_id, tx.new_id()), beat.staged(tx.now))
  }

  add_verdicts(edit db, tx, play_id)
  play_id
}

// Nobody may report in another's name, so these are the director's own. Ids sort in the order that
// they were made, so the saved rows line up with the tables above.
fn add_verdicts(edit db: State, tx: Tx, play_id: Str) {
  section_keys = db.sections.keys_in(:under(play_id))
  for row, moment_key in db.moments.keys_in(:under(play_id)) {
    for column, section_key in section_keys {
      verdict = verdict_for(Beat.all[row].marks[column]) else continue
      sitting = Sitting { play_id, section_id: section_key.1, placing: 1, rehearsal: 1 }
      at = sitting.viewpoint(moment_key.1)
      late_calls.check_mark(db, at, 1)
      key: ReportKey = (at.play_id, at.moment_id, at.section_id, at.rehearsal, tx.user_id)
      db.reports.put(key, Report { verdict, staging: 1, at: tx.now })
    }
  }
}

fn Beat.staged(self, since: Moment) -> SignedMoment {
  SignedMoment {
    position: Int(self),
    details: MomentDetails { title: @title, scene: @scene, signer: @signer, cue: @cue },
    staging: Staging { spot: @spot, since },
  }
}

table verdict_for(mark: u8) -> Verdict? {
  'c'  => :clear
  'b'  => :blocked
  'd'  => :too_dim
  't'  => :turned_away
  else => none
}

fn section(
  name: SectionName,
  seats: SeatCount,
  tier: Tier,
  from: Side,
  to: Side,
) -> SectionDetails {
  require Int(from) <= Int(to)

  SectionDetails { name, seats, tier, from, to }
}
