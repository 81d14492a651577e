// Scenes that read back a rehearsal's sheet. company.tests lays out the first one's verdicts.
import calls
import test_tabs { BrowserTab, css, wait }
import server/scenarios { TestClient, kill, start }
import ../share/house { SectionName, Side, Tier }
import ../share/staging { Label }
import ../share/viewpoints { Viewpoint }
import ./account { signed_in }
import ./company { Show, anns_note, noted_play }
import ./main { play }
import ./moments
import ./people { director, invited }
import ./plays
import ./reports
import ./run_through
import ./screens { counts }
import ./sections

with scenarios, test_tabs

fn signed(tab: BrowserTab) -> List<Text> { tab.texts(css(".sheet .signed")) }

const secret = "Secret | Left | Too dim × 1"
const vow = "Vow | Left | Blocked × 1 | Balcony | Too dim × 1"
const pardon = "Pardon | Left | Blocked × 1 | Too dim × 1 | Right | Turned away × 1"
const nothing = "0 of 15 sightlines watched | Nothing was watched in this rehearsal."
const anns_line = "ann: blocked. {anns_note}"

test "each sheet has its own rehearsal's trouble, and follows it live" {
  play(() => {
    (show, ann) = (noted_play(), signed_in("ann"))
    show.start_rehearsal("Tech run")
    first = show.open(show.dee, :rehearsals)
    first.click("Rehearsal 1")
    expect counts(first) == "11 of 15 sightlines watched | {secret} | {vow} | {pardon}"
    expect first.texts(css(".sheet article hgroup p"))
      == ["Act 1 · Ariel", "Act 1 · Miranda", "Act 1 · Ariel"]
    second = show.open(show.dee, :sheet(2))
    expect second.is_visible("Rehearsal 2: Tech run") and counts(second) == nothing
    expect not second.screen().lower_ascii().contains("trouble")

    show.mark(ann, "Secret", "Left", :clear)
    wait(5s)
    untroubled = "1 of 15 sightlines watched | No trouble was reported in what was watched."
    expect counts(second) == untroubled
    expect counts(first) == "11 of 15 sightlines watched | {secret} | {vow} | {pardon}"

    at = Viewpoint { ..show.viewpoint("Secret", "Left"), rehearsal: 1 }
    ann.send(Server.reports.take_back(at, 1))
    wait(5s)
    expect counts(first) == "10 of 15 sightlines watched | {vow} | {pardon}"
    expect counts(second) == untroubled

    second.visit(show.address(:sheet(each(0, 3))))
    expect second.is_visible("This play has had no such rehearsal.")
  })
}

test "a verdict or a note that's too late for its rehearsal is on neither sheet" {
  play(() => {
    (show, ann) = (noted_play(), signed_in("ann"))
    at = show.viewpoint("Vow", "Left")
    show.start_rehearsal()
    expect ann.send(Server.reports.mark(at, 1, :clear)) fails _
    expect ann.send(Server.reports.set_note(at, 1, calls.Edit.of(anns_note, "No"))) fails _
    expect signed(show.open(ann, :sheet(1))).has(anns_line)
    expect counts(show.open(ann, :sheet(2))) == nothing
  })
}

test "a restaged moment's reports stay on their sheets, by staging, even through a restart" {
  play(() => {
    (show, ann, bo) = (noted_play(), signed_in("ann"), signed_in("bo"))
    at = show.viewpoint("Vow", "Left")
    show.start_rehearsal()
    show.mark(bo, "Vow", "Balcony", :blocked)
    show.restage("Vow")
    expect ann.send(Server.reports.take_back(at, 1)) fails e and e.message.contains("been restaged")
    ann.send(Server.reports.take_back(at, 2))  // She has no such report on this staging.
    show.mark(ann, "Vow", "Left", :clear)
    show.mark(bo, "Vow", "Right", :turned_away)
    show.mark(bo, "Vow", "Balcony", :too_dim)
    if each(false, true) {
      kill()
      start([])
    }

    past = "Vow | Staging 1 | Restaged since"
    first = show.open(show.dee, :sheet(1))
    expect counts(first)
      == "11 of 15 sightlines watched | {secret} | {past} | Left | Blocked × 1 | Balcony | Too dim × 1 | {pardon}"
    expect signed(first).has(anns_line)
    second = show.open(show.dee, :sheet(2))
    expect counts(second)
      == "3 of 15 sightlines watched | {past} | Balcony | Blocked × 1 | Staging 2 | Right | Turned away × 1 | Balcony | Too dim × 1"
    expect signed(second) == ["bo: blocked", "bo: turned away", "bo: too dim"]
  })
}

test "a move or a removal takes its reports off every sheet" {
  play(() => {
    (show, ann) = (noted_play(), signed_in("ann"))
    show.restage("Vow")
    show.start_rehearsal()
    show.mark(ann, "Storm", "Left", :clear)
    show.move_section("Left", :middle)
    (first, rest) = (show.open(ann, :sheet(1)), "Pardon | Right | Turned away × 1")
    expect counts(first)
      == "7 of 15 sightlines watched | Vow | Staging 1 | Restaged since | Balcony | Too dim × 1 | {rest}"
    expect counts(show.open(ann, :sheet(2))) == nothing

    show.remove_moment("Vow")
    wait(5s)
    expect counts(first) == "6 of 12 sightlines watched | {rest}"
  })
}

test "a watcher's sheet has the director's counts, and nobody else's name or note" {
  play(() => {
    show = noted_play()
    (zelda, zeldas_id) = invited("zelda")
    show.mark(zelda, "Vow", "Left", :blocked)
    (desk, anns, bos) = (
      show.open(show.dee, :sheet(1)),
      show.open(signed_in("ann"), :sheet(1)),
      show.open(signed_in("bo"), :sheet(1)),
    )

    for is_restaged in [false, true] {
      if is_restaged { show.restage("Vow") }
      wait(5s)
      expect counts(bos) == counts(desk) and counts(bos).contains("Left | Blocked × 2")
      expect counts(bos).contains("Restaged since") == is_restaged
      expect signed(desk) == [
        "ann: too dim",
        anns_line, "zelda: blocked", "bo: too dim",
        "ann: blocked", "bo: too dim", "bo: turned away",
      ]

      expect signed(anns) == ["ann: too dim", anns_line, "ann: blocked"]
      expect signed(bos) == ["bo: too dim", "bo: too dim", "bo: turned away"]
      for hidden in [`"ann"`, anns_note, "zelda", zeldas_id] {
        expect not bos.received_text().contains(hidden)
      }
    }
  })
}

test "a director's sheet tells namesakes apart, and a watcher's has no address" {
  play(() => {
    show = company.unwatched_play()
    sams = [invited("sam1", called: "Sam").0, invited("sam2", called: "sam").0]
    for sam in sams { show.mark(sam, "Vow", "Left", :blocked) }
    show.restage("Vow")
    expect signed(show.open(show.dee, :sheet(1)))
      == ["Sam sam1@example.com: blocked", "sam sam2@example.com: blocked"]
    tab = show.open(sams[0], :sheet(1))
    expect signed(tab) == ["Sam: blocked"] and not tab.received_text().contains("sam2")
  })
}

const dim_only = "Only “too dim”"
const whole = "11 of 15 sightlines watched"

test "a sheet is narrowed to a signer however their name is typed, or to what's too dim" {
  play(() => {
    show = noted_play()
    tab = show.open(show.dee, :sheet(1))
    tab.type("Signer", "Miranda")
    expect counts(tab) == "{whole} | {vow}"

    show.set_signer("Pardon", each("MIRANDA", " Mir\u{200B}anda\u{A0}"))
    show.set_signer("Feast", " ")
    tab.reload()
    expect tab.texts(css(".sheet option")) == ["Every signer", "Ariel", "Miranda"]
    expect counts(tab) == "{whole} | {vow} | {pardon}"

    tab.click(dim_only)
    dim = "Vow | Balcony | Too dim × 1 | Pardon | Left | Too dim × 1"
    expect counts(tab) == "{whole} | {dim}"
    tab.type("Signer", "Every signer")
    expect counts(tab) == "{whole} | {secret} | {dim}"
    expect signed(tab) == ["ann: too dim", "bo: too dim", "bo: too dim"]
  })
}

test "a moment that several people sign is on each one's sheet" {
  play(() => {
    show = noted_play()
    show.set_signer("Secret", "Caliban, Ariel")
    show.set_signer("Feast", "Ferdinand & ariel")
    show.set_signer("Pardon", "Ariel and Miranda")
    tab = show.open(show.dee, :sheet(1))
    expect tab.texts(css(".sheet option"))
      == ["Every signer", "Ariel", "Caliban", "Miranda", "Ferdinand"]

    tab.type("Signer", "Ariel")
    expect counts(tab) == "{whole} | {secret} | {pardon}"
    expect tab.texts(css(".sheet article hgroup p"))
      == ["Act 1 · Caliban, Ariel", "Act 1 · Ariel and Miranda"]
    tab.type("Signer", "Caliban")
    expect counts(tab) == "{whole} | {secret}"
    tab.type("Signer", "Ferdinand")
    expect counts(tab) == "{whole} | No trouble was reported in what was watched."
    tab.type("Signer", "Miranda")
    expect counts(tab) == "{whole} | {vow} | {pardon}"
    tab.click(dim_only)
    expect counts(tab) == "{whole} | Vow | Balcony | Too dim × 1 | Pardon | Left | Too dim × 1"
  })
}

test "a signer in a sheet's address matches as other names do, or else the sheet says that none does" {
  play(() => {
    show = noted_play()
    address = show.address(:sheet(1))
    tab = show.dee.open_tab("{address}?signer={each("Miranda", "MIRANDA", "%20Mir%E2%80%8Banda")}")
    expect counts(tab) == "{whole} | {vow}" and tab.is_visible("Only what Miranda signs.")
    expect tab.value("Signer") == "miranda" and tab.count(css(".sheet option")) == 3

    tab.visit("{address}?signer=Prospero")
    expect counts(tab) == "{whole} | No moment has that signer."
    expect tab.is_visible("Only what Prospero signs.")
    show.start_rehearsal()
    tab.visit("{show.address(:sheet(2))}?signer=Prospero")
    expect counts(tab) == "0 of 15 sightlines watched | No moment has that signer."

    tab.visit("{address}?signer=%20")
    expect counts(tab) == "{whole} | {secret} | {vow} | {pardon}"
    expect tab.value("Signer") == "" and tab.count(css(".narrowed")) == 0
  })
}

// These have "and" at their start, at their end and inside them, and one has two words.
table Actor | spellings: [Str; 3] {
  andy      | ["Andy", "ANDY", " an\u{200B}dy"]
  ferdinand | ["Ferdinand", "ferdinand", "Ferdinand\u{A0}"]
  miranda   | ["Miranda Lee", "miranda  lee", "MIRANDA\u{A0}Lee"]
}

const joints: [Str] = [",", ", ", "&", " & ", " and ", " AND ", ", and ", "\u{A0}And\u{A0}"]

type Spelling = Int where 0 <= it < 3
type Joint = Int where 0 <= it < 8
data Credit { first: (Actor, Spelling), joint: Joint, second: (Actor, Spelling), is_solo: Bool }

test "a signer's sheet has the trouble in just the moments that they sign, however that's typed" (
  credits: [Credit; 3],
  in_address: Spelling,
) {
  set_time_limit(3m)
  play(() => {
    show = noted_play()
    lost = [("Secret", secret), ("Vow", vow), ("Pardon", pardon)]
    var expected = Map<Actor, Text>()
    for i, credit in credits {
      cast = [credit.first, credit.second][..if credit.is_solo { 1 } else { 2 }].list()
      typed = cast.map(((actor, spelling)) => actor.spellings[spelling]).join(joints[credit.joint])
      show.set_signer(lost[i].0, Label(typed))
      for actor in Actor.all {
        if cast.any(it => it.0 == actor) {
          expected.get_or_insert(actor, whole).add(" | {lost[i].1}")
        }
      }
    }

    // "Every signer" and Ariel are offered too.
    tab = show.open(show.dee, :sheet(1))
    expect tab.count(css(".sheet option")) == expected.size + 2
    for actor in Actor.all {
      name = actor.spellings[in_address].percent_encode()
      tab.visit("{show.address(:sheet(1))}?signer={name}")
      expect counts(tab) == (expected.get(actor) else "{whole} | No moment has that signer.")
    }
  })
}

test "a narrowed sheet with nothing on it says whether anything was watched" {
  play(() => {
    show = noted_play()
    show.start_rehearsal()
    tab = show.open(show.dee, :sheet(2))
    tab.type("Signer", "Miranda")
    expect counts(tab) == nothing

    show.mark(show.dee, "Storm", "Left", :blocked)
    wait(5s)
    expect tab.is_visible("Nothing that Miranda signs was watched in this rehearsal.")
    show.set_signer("Vow", "Ferdinand")
    wait(5s)
    expect tab.value("Signer") == "miranda" and tab.count(css(".sheet article")) == 0

    tab.type("Signer", "Ariel")
    tab.click(dim_only)
    expect tab.is_visible("Nothing that was watched was reported as too dim.")
  })
}

test "a sheet prints as it's narrowed, with no menus" {
  play(() => {
    show = noted_play()
    show.dee.send(Server.run_through.call(show.id, show.moment("Storm").id))
    tab = show.open(show.dee, :sheet(1))
    tab.type("Signer", "Miranda")
    tab.set_printing(true)
    expect counts(tab) == "{whole} | {vow}" and tab.is_visible("Only what Miranda signs.")
    expect tab.is_visible("The Tempest") and tab.is_visible(anns_note)
    expect tab.texts(css("nav, select, input, button, .on-stage-bar")) == []
  })
}

// test/full_house.py does this for 30 rehearsals, without the page.
test "a sheet for 20 sections and 150 moments has all of its 900 troubles" {
  set_time_limit(5m)
  play(() => {
    dee = director()
    show = Show { dee, id: dee.send(Server.plays.add(company.tempest)) }
    var section_ids = List<Text>()
    for tier in Tier.all {
      for side in Side.all {
        details = company.section_at(SectionName("{tier.label} {side.label}"), 10, tier, side)
        section_ids.push(dee.send(Server.sections.add(show.id, details)))
      }
    }

    for _ in 0..150 {
      moment_id = dee.send(Server.moments.add(show.id, company.moment_called("Vow"), :center))
      for section_id in section_ids[..6] {
        at = Viewpoint { play_id: show.id, moment_id, section_id, placing: 1, rehearsal: 1 }
        dee.send(Server.reports.mark(at, 1, :blocked))
      }
    }

    tab = show.open(dee, :sheet(1))
    expect tab.texts(css(".watched")) == ["900 of 3,000 sightlines watched"]
    expect tab.count(css(".sheet .verdict")) == 900 and tab.count(css(".sheet .signed")) == 900
  })
}
