// Compares what a watcher is asked with a plain model, while she comes and goes on several phones.
// The model goes by the order of events, and uses no clock and none of the app's code.
import test_tabs { css, in_row, wait }
import server/scenarios
import ./account { signed_in }
import ./company { noted_play, unwatched_play }
import ./main { play }
import ./people { watcher }
import ./screens { asks_about, has_marked, held_back, marks, rest_button }

with scenarios, test_tabs

type News = nothing | restaging | new_rehearsal
type Phone = own | spare | borrowed

// After the news, she opens her section on a phone, answers or not, and marks the rest.
data Visit { news: [News; 2], phone: Phone, would_answer: Bool }

fn compare(visits: [Visit]) {
  (show, cy) = (unwatched_play(), watcher("cy"))
  var is_restaged_tonight = false

  // For each phone that she has used, whether it's still owed an answer about Vow.
  var owed = Map<Phone, Bool>()
  for visit in visits {
    for news in visit.news {
      match news {
        :nothing => {}
        :restaging => {
          show.restage("Vow")
          is_restaged_tonight = true
          for phone in owed.keys() { owed[phone] = true }
        }
        :new_rehearsal => {
          show.start_rehearsal()
          is_restaged_tonight = false
        }
      }
    }

    is_asked = owed.get(visit.phone) else is_restaged_tonight
    tab = cy.open_tab(show.address(:marking("Left")), browser: visit.phone.name)
    answer = "I've watched the new staging"
    expect tab.count(css("button", text: answer)) == Int(is_asked)
    if is_asked and visit.would_answer { tab.click(in_row("Vow", answer)) }
    is_owed = is_asked and not visit.would_answer
    owed[visit.phone] = is_owed

    tab.click(rest_button)
    expect tab.texts(css("dialog .alert")).any(it => it.ends_with("3. Vow")) == is_owed
    if not tab.is_disabled("Mark clear") { tab.click("Mark clear") }
    expect show.tally("Vow", "Left").clear == Int(not is_owed)
    show.mark(cy, "Vow", "Left", none)
    tab.close()
  }
}

test "the rest never marks a staging that its watcher still has to answer for" (
  visits: [Visit; 5],
) {
  set_time_limit(5m)
  play(() => compare(visits))
}

// Generated visits seldom line up like this.
test "a question that isn't answered outlasts its rehearsal, but only on the phone that asked it" {
  play(() => compare([
    Visit { news: [:new_rehearsal, :restaging], phone: :own, would_answer: false },
    Visit { news: [:nothing, :nothing], phone: :own, would_answer: false },
    Visit { news: [:nothing, :new_rehearsal], phone: :own, would_answer: false },
    Visit { news: [:restaging, :new_rehearsal], phone: :spare, would_answer: false },
    Visit { news: [:nothing, :nothing], phone: :own, would_answer: true },
  ]))
}

test "a first visit asks about a restaging that its watcher has already marked on another phone" {
  play(() => {
    (show, ann) = (noted_play(), signed_in("ann"))
    show.restage("Vow")
    show.mark(ann, "Vow", "Left", :too_dim)
    tab = ann.open_tab(show.address(:marking("Left")), browser: "spare")
    expect has_marked(tab, "4 of 5") and held_back(tab) == ["Vow"]
    tab.click(rest_button)
    expect asks_about(tab, "1 moment") and tab.count(css("dialog .alert")) == 0
    tab.click("Cancel")
    tab.click("I've watched the new staging")
    expect marks(tab).has("Vow Too dim")
  })
}
