// Scenes that read back what a play's verdicts add up to. company.tests lays those verdicts out.
import test_tabs { css }
import server/scenarios
import ./company { unwatched_play, watched_play }
import ./main { play }
import ./moments
import ./people { director }
import ./plays
import ./sample

with scenarios, test_tabs

test "the overview says what to restage, who misses the most, and what's unwatched" {
  play(() => {
    show = watched_play()
    tab = show.dee.open_tab("/")
    expect tab.texts(css(".cards .badge")) == ["3 to restage", "73% watched"]
    expect tab.texts(css(".diagram .caption")) == ["Loses 3", "Loses 1", "Loses 1"]
    tab.click("The Tempest")
    expect tab.texts(css(".headlines dd")) == [
      "3 moments", "1 of 5 clear everywhere",
      "2 moments", "Left loses 2–3",
      "73%", "11 of 15 sightlines",
    ]

    expect tab.texts(css(".to-restage a")) == ["Vow", "Pardon", "Secret"]
    expect tab.texts(css(".to-restage small"))
      == ["50 seats: Left, Balcony", "30 seats: Left, Right", "10 seats: Left"]
    expect tab.texts(css(".to-watch strong")) == ["Balcony", "Left", "Right"]
    expect tab.texts(css(".to-watch small"))
      == ["Unwatched: moments 4–5", "Unwatched: moment 4", "Unwatched: moment 3"]
  })
}

test "each section's row shows its moments, its longest run and its counts" {
  play(() => {
    show = watched_play()
    tab = show.open(show.dee, :overview)
    left = "tbody tr:has([href$='{show.section("Left").id}'])"
    expect tab.texts(css("{left} .tone-clear")) == ["1"]
      and tab.texts(css("{left} .tone-too_dim")) == ["2"]
    expect tab.texts(css("{left} .tone-blocked")) == ["3", "5"]
      and tab.texts(css("{left} .tone-unwatched")) == ["4"]
    expect tab.texts(css(".in-run")) == ["2", "3", "5", "3"]
    expect tab.texts(css(".run-length")) == ["2 could be 4", "1", "1 could be 3"]
    expect tab.texts(css("tbody td:nth-child(4)")) == ["3", "1", "1"]
    expect tab.texts(css("tbody td:nth-child(5)")) == ["1", "1", "2"]
  })
}

test "a run follows the order of the story, and a restaging breaks it" {
  play(() => {
    show = watched_play()
    show.dee.send(Server.moments.move(show.id, show.moment("Feast").id, none))
    tab = show.open(show.dee, :overview)
    expect tab.is_visible("Left loses 2–4")
    show.restage("Vow")
    tab.reload()
    expect tab.texts(css(".run-length")).first() == "1 could be 4"
    expect tab.texts(css(".to-restage a")) == ["Pardon", "Secret"]
  })
}

test "a play that nobody has watched isn't called clear" {
  play(() => {
    show = unwatched_play()
    tab = show.open(show.dee, :overview)
    expect tab.texts(css(".headlines dd"))
      == ["0 moments", "0 of 5 clear everywhere", "None so far", "0%", "0 of 15 sightlines"]
    expect tab.count(css(".strip .tone-unwatched")) == 15
  })
}

test "a new play's screens say what it needs" {
  play(() => {
    dee = director()
    id = dee.send(Server.plays.add(company.tempest))
    tab = dee.open_tab("/plays/{id}")
    for page in ["Moments", "Watch", "Overview"] {
      tab.click(page)
      expect tab.is_visible("Set it up")
    }
  })
}

test "a section's screen follows it through the story" {
  play(() => {
    show = watched_play()
    tab = show.open(show.dee, :overview)
    tab.click("Left")
    expect tab.texts(css(".summary p")) == [
      "1 clear, 3 lost and 1 unwatched.",
      "The longest run that it misses is 2 moments, from “Secret” to “Vow”.",
      "If what's unwatched is lost too, it misses 4 moments at a stretch (2–5).",
    ]

    expect tab.texts(css(".in-run a")) == ["Secret", "Vow"]
    expect tab.texts(css(".story .verdict"))
      == ["Clear × 1", "Too dim × 1", "Blocked × 1", "Unwatched", "Blocked × 1", "Too dim × 1"]

    tab.click("Right: 20 seats")
    expect tab.texts(css(".tone-chosen .name")) == ["Right"]
    expect tab.texts(css(".summary p")) == [
      "3 clear, 1 lost and 1 unwatched.",
      "The longest run that it misses is 1 moment, “Pardon”.",
    ]
  })
}

test "a play's card only calls a section clear once it's clear for every moment" {
  play(() => {
    show = unwatched_play()
    for title in ["Storm", "Secret", "Vow", "Feast", "Pardon"] {
      show.mark(show.dee, title, "Left", :clear)
    }

    show.mark(show.dee, "Vow", "Right", :clear)
    tab = show.dee.open_tab("/")
    expect tab.texts(css(".diagram .caption")) == ["All clear", "4 unwatched", "5 unwatched"]
    expect tab.texts(css(".diagram .tone-clear .name")) == ["Left"]
  })
}

test "on a phone, what needs restaging comes before the strips, with room for its titles" {
  play(() => {
    dee = director()
    tab = dee.open_tab("/plays/{dee.send(Server.sample.add())}")
    tab.resize(390, 800)
    first_strip = tab.bounding_boxes(css(".strip"))[0]
    titles = tab.bounding_boxes(css(".to-restage a"))
    expect titles.size == 7 and titles[0].y < 800.0 and titles.all(it => it.y < first_strip.y)

    // Each title is on one line, and nothing else is beside it.
    expect titles.all(it => it.height < 30.0)
    expect tab.bounding_boxes(css(".to-restage li > div")).all(it => it.width > 300.0)
    expect not tab.overflows_horizontally(css("html"))
  })
}
