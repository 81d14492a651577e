// Scenes that read back whether a restaging helped.
import test_tabs { BrowserTab, css, wait }
import server/scenarios { kill, start }
import ./account { signed_in }
import ./company { Show, noted_play }
import ./main { play }
import ./screens { compared, counts }

with scenarios, test_tabs

fn seats_lost(tab: BrowserTab) -> List<Text> { tab.texts(css(".comparison dt + dd")) }

test "a section is fixed once it's clear on the new staging, if it lost the one before" {
  play(() => {
    (show, ann, bo) = (noted_play(), signed_in("ann"), signed_in("bo"))
    tab = show.open(signed_in("bo"), :moment("Vow"))
    expect tab.count(css(".comparison")) == 0
    show.start_rehearsal()
    show.mark(bo, "Vow", "Balcony", :blocked)
    show.restage("Vow")
    wait(5s)
    expect compared(tab)
      == ["Left, Blocked, Unwatched", "Right, Unwatched, Unwatched", "Balcony, Blocked, Unwatched"]

    show.mark(ann, "Vow", "Left", :clear)
    show.mark(bo, "Vow", "Right", :turned_away)
    show.mark(bo, "Vow", "Balcony", :too_dim)
    if each(false, true) {
      kill()
      start([])
      tab.reload()
    }

    wait(5s)
    expect compared(tab) == [
      "Left, Blocked, Clear, Fixed",
      "Right, Unwatched, Turned away",
      "Balcony, Blocked, Too dim",
    ]
    expect seats_lost(tab) == ["50", "60"]

    // Only the staging just before the current one is compared.
    show.restage("Vow")
    for name in ["Left", "Right"] { show.mark(ann, "Vow", name, :clear) }
    wait(5s)
    expect compared(tab)
      == ["Left, Clear, Clear", "Right, Turned away, Clear, Fixed", "Balcony, Too dim, Unwatched"]
    expect tab.texts(css(".comparison dd"))
      == ["60", "Staging 2, 0 unwatched", "0", "Staging 3, 40 unwatched"]
  })
}

test "a moved section's previous result is unwatched, so it can't be fixed" {
  play(() => {
    show = noted_play()
    show.restage("Vow")
    show.move_section("Left", :middle)
    show.mark(signed_in("ann"), "Vow", "Left", :clear)
    tab = show.open(signed_in("bo"), :moment("Vow"))
    expect compared(tab)
      == ["Right, Unwatched, Unwatched", "Left, Unwatched, Clear", "Balcony, Too dim, Unwatched"]
    expect seats_lost(tab) == ["40", "0"] and tab.is_visible("Was lost in Left, Balcony")
  })
}

test "on a phone, both results are in view beside a long name" {
  play(() => {
    show = noted_play()
    show.edit_section("Right", company.section_at("Rear mezzanine far right", 20, :front, :right))
    for _ in 0..2 {
      show.restage("Vow")
      show.mark(show.dee, "Vow", "Rear mezzanine far right", :turned_away)
    }

    tab = show.open(signed_in("bo"), :moment("Vow"))
    tab.resize(390, 800)
    expect tab.bounding_boxes(css(".comparison .verdict")).all(it => it.x + it.width <= 390.0)
  })
}

test "a comparison counts the earlier staging in every rehearsal, and a sheet only in its own" {
  play(() => {
    (show, ann, bo) = (noted_play(), signed_in("ann"), signed_in("bo"))
    show.start_rehearsal()
    show.mark(ann, "Vow", "Right", :turned_away)
    show.restage("Vow")
    show.mark(bo, "Vow", "Right", :clear)
    show.mark(bo, "Vow", "Left", :too_dim)

    tab = show.open(bo, :moment("Vow"))
    expect tab.texts(css(".comparison dd"))
      == ["70", "Staging 1, 0 unwatched", "10", "Staging 2, 40 unwatched"]
    expect compared(tab) == [
      "Left, Blocked, Too dim",
      "Right, Turned away, Clear, Fixed",
      "Balcony, Too dim, Unwatched",
    ]

    expect counts(show.open(bo, :sheet(2)))
      == "2 of 15 sightlines watched | Vow | Staging 1 | Restaged since | Right | Turned away × 1 | Staging 2 | Left | Too dim × 1"
  })
}
