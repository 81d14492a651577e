// Scenes in which a director moves a section that has been watched from.
import test_tabs { css }
import server/scenarios
import ../share/house { SectionDetails }
import ./company { rehearsal }
import ./main { play }
import ./people { watcher }

with scenarios, test_tabs

test "seats that nobody has sat in aren't shown as clear" {
  play(() => {
    show = rehearsal()
    show.remove_section("Balcony")
    show.mark(watcher("ann"), "Vow", "Left", :clear)
    balcony = SectionDetails {
      name: "Balcony",
      seats: 300,
      tier: :balcony,
      from: :left,
      to: :right,
    }

    show.edit_section("Left", balcony)
    tab = show.dee.open_tab("/plays/{show.id}/moments/{show.moment("Vow").id}")
    expect tab.texts(css(".diagram .caption")) == ["Unwatched", "Unwatched"]
    expect tab.texts(css(".seat-counts dd")) == ["0", "0", "320"]
  })
}
