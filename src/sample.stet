// A play that's partway through rehearsal, for a director who wants to look around first.
import server/backend { Staff, Tx }
import ../share/house { SeatCount, SectionDetails, SectionName, Side, Tier }
import ../share/play { PlayDetails, Remark, Title }
import ../share/staging { Label, MomentDetails, Spot, Staging }
import ../share/verdicts { Verdict }
import ./state { Play, Report, Section, SignedMoment, State }

const seating = [
  section("Front left", 24, :front, :left, :left),
  section("Front center", 36, :front, :center, :center),
  section("Front right", 24, :front, :right, :right),
  section("Middle left", 30, :middle, :left, :left),
  section("Middle center", 44, :middle, :center, :center),
  section("Middle right", 30, :middle, :right, :right),
  section("Balcony", 62, :balcony, :left, :right),
]

// `marks` has a letter for each section above, which `verdict_for` reads.
table Beat | marks: Str | spot: Spot   | scene: Label | signer: Label | title: Title         | cue: Remark {
  wreck    | "ccccccc"  | :up_center   | "Act 1"      | "Boatswain"   | "The ship splits"    | "The call to abandon ship."
  past     | "ccccccc"  | :down_center | "Act 1"      | "Prospero"    | "Twelve years since" | "Miranda's name sign."
  plea     | "ccbcc?c"  | :up_left     | "Act 1"      | "Ariel"       | "Ariel's plea"       | "FREE is cut short."
  island   | "ccctc?c"  | :down_right  | "Act 1"      | "Caliban"     | "This island's mine" | "He maps it on the floor."
  plot     | "bccbcdd"  | :up_right    | "Act 2"      | "Antonio"     | "The plot"           | "Signed small, in a cloak."
  warning  | "tcccc?d"  | :right       | "Act 2"      | "Ariel"       | "Gonzalo wakes"      | "Signed into his hands."
  proposal | "bctccc?"  | :down_left   | "Act 3"      | "Miranda"     | "Miranda proposes"   | "They share MARRY."
  noises   | "bcccccd"  | :center      | "Act 3"      | "Caliban"     | "Full of noises"     | "Sound, felt by the feet."
  revels   | "ccccccc"  | :down_center | "Act 4"      | "Prospero"    | "Our revels end"     | "Each sign dissolves."
  mercy    | "cc?cc??"  | :left        | "Act 5"      | "Prospero"    | "The rarer action"   | "It's all in his face."
  release  | "cc?cd??"  | :up_center   | "Act 5"      | "Ariel"       | "Ariel goes free"    | "FREE is finished at last."
  epilogue | "?c?????"  | :down_center | "Epilogue"   | "Prospero"    | "Set me free"        | "He asks for our hands."
}

// Nobody may report in another's name, so the sample's verdicts are the director's own.
export mutation add(staff: Staff, edit db: State, edit tx: Tx) -> Text {
  play_id = tx.new_id()
  db.plays.insert(play_id, Play {
    details: PlayDetails { title: "The Tempest", venue: "A sample, with made-up verdicts" },
  })

  var section_ids = List<Text>()
  for details in seating {
    id = tx.new_id()
    db.sections.insert((play_id, id), Section { details })
    section_ids.push(id)
  }

  for position, beat in Beat.all {
    id = tx.new_id()
    details = MomentDetails {
      title: beat.title,
      scene: beat.scene,
      signer: beat.signer,
      cue: beat.cue,
    }

    staging = Staging { spot: beat.spot, since: tx.now }
    db.moments.insert((play_id, id), SignedMoment { position, details, staging })
    for index, section_id in section_ids {
      verdict = verdict_for(beat.marks[index]) else continue
      db.reports.put((play_id, id, section_id, staff.id), Report {
        verdict,
        staging: 1,
        at: tx.now,
      })
    }
  }

  play_id
}

table verdict_for(mark: u8) -> Verdict? {
  'c'  => :clear
  'b'  => :blocked
  'd'  => :too_dim
  't'  => :turned_away
  else => none
}

fn section(
  name: SectionName,
  seats: SeatCount,
  tier: Tier,
  from: Side,
  to: Side,
) -> SectionDetails {
  require Int(from) <= Int(to)

  SectionDetails { name, seats, tier, from, to }
}
