import test_tabs { css }
import server/scenarios { anonymous, kill, start }
import ./account { joined, signed_in }
import ./main { play }

with scenarios

const tempest = PlayDetails { title: "The Tempest", venue: "Main house" }

test "a director adds plays, and the newest is listed first" with test_tabs {
  play(() => {
    tab = signed_in("admin").open_tab("/")
    expect tab.has_text(css(".empty"), "There are no plays yet.")
    for title in ["Antigone", "Medea"] {
      tab.visit("/")
      tab.click("New play")
      tab.type("Title", title)
      tab.click("Add play")
    }

    tab.visit("/")
    expect tab.texts(css(".cards h2")) == ["Medea", "Antigone"]
  })
}

test "a watcher can't add a play, and a visitor can't list them" with test_tabs {
  play(() => {
    ann = joined("ann")
    expect not ann.open_tab("/").is_visible("New play")
    expect ann.send(Server.plays.add(tempest)) fails e and e.kind is :forbidden
    expect anonymous().send(Server.plays.list()) fails e and e.kind is :signed_out
  })
}

test "a play is added once, even if it's sent again after the server is killed" {
  play(() => {
    director = signed_in("admin")
    same_call = director.with_header("idempotency-key", "k1")
    id = same_call.send(Server.plays.add(tempest))
    kill()
    start([])
    expect same_call.send(Server.plays.add(tempest)) == id
    expect director.send(Server.plays.list()).size == 1
  })
}
