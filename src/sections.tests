import tasks
import server/scenarios
import ./company { section_at, unwatched_play }
import ./main { play }
import ./people { director }

with scenarios

test "sections are listed from front to back, and then from left to right" {
  play(() => {
    expect unwatched_play().board().sections.map(it => Text(it.details.name))
      == ["Left", "Right", "Balcony"]
  })
}

test "a section can't take another's name or place, but may keep its own" {
  play(() => {
    show = unwatched_play()
    expect show.dee.send(Server.sections.add(show.id, section_at(" LEFT", 5, :rear, :left))) fails e
      and e.message == "There's already a section called Left."
    expect show.dee.send(
      Server.sections.add(show.id, section_at("Box", 5, :balcony, :center))
    ) fails e and e.message.starts_with("That overlaps Balcony.")

    left = show.section("Left")
    expect show.edit_section("Left", SectionDetails { ..left.details, to: :right }) fails e
      and e.message.starts_with("That overlaps Right.")
    show.edit_section("Left", SectionDetails { ..left.details, to: :center })
    expect show.section("Left").details.to == :center
  })
}

test "a second space doesn't make a new name" {
  play(() => {
    show = unwatched_play()
    _ = show.dee.send(Server.sections.add(show.id, section_at("Rear left", 5, :rear, :left)))
    expect show.dee.send(
      Server.sections.add(show.id, section_at("Rear  left", 5, :rear, :right))
    ) fails e and e.message == "There's already a section called Rear left."
  })
}

test "of two directors who fill the same place at once, one is refused" {
  play(() => {
    show = unwatched_play()
    directors = [copy show.dee, director("eve")]
    simulate(only: [], () => {
      _ = tasks.map_index(2, i => {
        details = section_at(if i == 0 { "Pit" } else { "Stalls" }, 5, :front, :center)
        directors[i].post_call(Server.sections.add(show.id, details))
      })
    })

    expect show.board().sections.size == 4
  })
}

test "a section isn't removed if it has changed since the director saw it" {
  play(() => {
    show = unwatched_play()
    seen = show.section("Left")
    renaming = Edit.of(seen.details, SectionDetails { ..seen.details, name: "Aisle" })
    _ = show.dee.send(Server.sections.update(show.id, seen.id, Seen.of(0), renaming))
    removal = SectionRemoval { id: seen.id, details: seen.details, report_count: 0 }
    expect show.dee.send(Server.sections.remove(show.id, Seen.of(removal))) fails e
      and e.message.contains("changed since you saw it")
    show.remove_section("Aisle")
    expect show.board().sections.size == 2
    expect show.dee.send(Server.sections.update(show.id, seen.id, Seen.of(0), renaming)) fails e
      and e.message == "That section has been removed."
  })
}
