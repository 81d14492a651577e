// Scenes in which two people's names read the same.
import test_tabs { BrowserTab, css }
import server/scenarios { TestClient }
import ./company { Rehearsal, rehearsal }
import ./main { play }
import ./people { invited }

with scenarios, test_tabs

fn vow_screen(show: Rehearsal, person: TestClient) -> BrowserTab {
  person.open_tab("/plays/{show.id}/moments/{show.moment("Vow").id}")
}

fn watchers_listed(tab: BrowserTab) -> List<Text> {
  tab.texts(css(".reports td:nth-child(2)")).sorted()
}

test "a director can tell two Sams apart, and no watcher is sent another's address" {
  play(() => {
    show = rehearsal()
    accounts = [("sam1", "Sam"), ("sam2", "sam"), ("ann", "Ann")]
    people = accounts.map(((login, name)) => invited(login, called: name).0)
    for person in people { show.mark(person, "Vow", "Left", :clear) }
    expect watchers_listed(vow_screen(show, show.dee))
      == ["Ann", "Sam sam1@example.com", "sam sam2@example.com"]

    for index, (login, name) in accounts {
      tab = vow_screen(show, people[index])
      expect watchers_listed(tab) == [Text(name)]
      expect not tab.received_text().replace("{login}@example.com", "").contains("@example.com")
    }
  })
}
