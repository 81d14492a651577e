// Scenes about the reports that a restaging keeps, and what deletes them.
import test_tabs { css }
import server/scenarios { stored_rows }
import ../share/verdicts { Tally }
import ./account { signed_in }
import ./company { Show, noted_play }
import ./main { play }

with scenarios, test_tabs

test "a restaging clears the verdicts of every rehearsal, and its history counts for nothing" {
  play(() => {
    show = noted_play()
    show.start_rehearsal()
    show.mark(signed_in("bo"), "Vow", "Balcony", :blocked)
    tab = show.open(show.dee, :moment("Vow"))
    tab.click("Restage")
    expect tab.has_text(css("dialog .alert"), "This clears its 4 verdicts")
    tab.click("Restage and clear")
    expect tab.texts(css(".diagram .caption")) == ["Unwatched", "Unwatched", "Unwatched"]
    expect tab.count(css(".reports")) == 0 and stored_rows("history").size == 4

    // A second restaging has no verdicts to clear.
    tab.click("Restage")
    expect tab.has_text(css("dialog .alert"), "This clears its 0 verdicts")
    tab.visit(show.address(:overview))
    expect tab.is_visible("9 of 15 sightlines")
  })
}

// Left has 5 reports and 2 in history, and Vow has only its 3 in history.
fn with_history() -> Show {
  show = noted_play()
  show.restage("Vow")
  show.start_rehearsal()
  show.mark(signed_in("ann"), "Storm", "Left", :clear)
  show
}

table Removal | button: Str        | warned: Int | history_left: Int {
  section     | "Remove Left"      | 7           | 1
  moment      | "Remove Vow"       | 3           | 0
  other       | "Remove Storm"     | 4           | 3
  whole_play  | "Remove this play" | 14          | 0
}

test "a removal deletes as many reports as it warns of, from every rehearsal and from history" {
  play(() => {
    (show, removal) = (with_history(), each(Removal.all))
    tab = show.open(show.dee, :setup)
    tab.click(removal.button)
    expect tab.is_visible("Its {removal.warned} reports will be deleted too.")
    tab.click("Remove")
    expect stored_rows("history").size == removal.history_left
    expect stored_rows("history").size + stored_rows("reports").size == 14 - removal.warned
  })
}

test "a move deletes its section's reports from every rehearsal and from history" {
  play(() => {
    show = with_history()
    tab = show.open(show.dee, :setup)
    tab.click("Edit Left")
    tab.type("Tier", "Middle")
    tab.click("Save")
    expect tab.has_text(css("dialog.confirm"), "Its 7 reports will be deleted")
    tab.click("Move and clear")
    expect stored_rows("history").size == 1 and show.tally("Storm", "Left") == Tally {}

    show.mark(signed_in("ann"), "Vow", "Left", :clear)
    tab.visit(show.address(:moment("Vow")))
    expect tab.is_visible("Was lost in Left, Balcony")
    tab.click("Set up")
    tab.click("Remove Vow")
    expect tab.is_visible("Its 2 reports will be deleted too.")
  })
}
