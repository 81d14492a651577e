// Scenes in which two people's names read the same.
import test_tabs { BrowserTab, css, wait }
import server/scenarios { TestClient }
import ./account { signed_in }
import ./company { Show, unwatched_play }
import ./main { play }
import ./people { invited }
import ./roles { Role }

with scenarios, test_tabs

fn watchers_listed(tab: BrowserTab) -> List<Text> {
  tab.texts(css(".reports td:nth-child(2)")).sorted()
}

test "a director can tell two Sams apart, and no watcher is sent another's address" {
  play(() => {
    show = unwatched_play()
    accounts = [("sam1", "Sam"), ("sam2", "sam"), ("ann", "Ann")]
    people = accounts.map(((login, name)) => invited(login, called: name).0)
    for person in people { show.mark(person, "Vow", "Left", :clear) }
    expect watchers_listed(show.open(show.dee, :moment("Vow")))
      == ["Ann", "Sam sam1@example.com", "sam sam2@example.com"]

    for index, (login, name) in accounts {
      tab = show.open(people[index], :moment("Vow"))
      expect watchers_listed(tab) == [Text(name)]
      expect not tab.received_text().replace("{login}@example.com", "").contains("@example.com")
    }
  })
}

// Another account's name, and whether a reader would take it for Zoë Lee.
table Spelling    | text: Str         | reads_the_same: Bool {
  exact           | "Zoë Lee"         | true
  capitals        | "ZOË LEE"         | true
  spaced          | " Zoë \u{A0}Lee"  | true
  invisible       | "Zo\u{200B}ë Lee" | true
  separate_accent | "Zoe\u{308} Lee"  | true
  no_accent       | "Zoe Lee"         | false
  joined_up       | "ZoëLee"          | false
}

test "an address is shown just when another account's name reads the same, whoever has it" {
  set_time_limit(3m)
  play(() => {
    (show, spelling) = (unwatched_play(), each(Spelling.all))
    show.mark(invited("zoe", called: "Zoë Lee").0, "Vow", "Left", :blocked)
    tab = show.open(show.dee, :moment("Vow"))
    expect watchers_listed(tab) == ["Zoë Lee"]

    // The other hasn't reported anything, but the director could still ask them by mistake.
    (_, id) = invited("other", each(Role.watcher, :director), called: spelling.text)
    expected = if spelling.reads_the_same { "Zoë Lee zoe@example.com" } else { "Zoë Lee" }
    for is_disabled in [false, true] {
      signed_in("admin").send(Server.people.set_disabled(id, is_disabled))
      wait(5s)
      expect watchers_listed(tab) == [Text(expected)]
    }
  })
}
