import test_tabs { css }
import server/scenarios { anonymous, kill, start }
import ./account { joined }
import ./company { tempest }
import ./main { play }
import ./people { director, watcher }

with scenarios

test "a director adds plays, and the newest is listed first" with test_tabs {
  play(() => {
    tab = director().open_tab("/")
    expect tab.has_text(css(".empty"), "There are no plays yet.")
    for title in ["Antigone", "Medea"] {
      tab.visit("/")
      tab.click("New play")
      tab.type("Title", title)
      tab.click("Add play")
    }

    tab.visit("/")
    expect tab.texts(css(".cards h2")) == ["Medea", "Antigone"]
  })
}

test "a watcher can't add a play, and outsiders can't list them" with test_tabs {
  play(() => {
    ann = watcher("ann")
    expect not ann.open_tab("/").is_visible("New play")
    expect ann.send(Server.plays.add(tempest)) fails e and e.kind is :forbidden
    expect joined("new").send(Server.plays.list()) fails e and e.kind is :forbidden
    expect anonymous().send(Server.plays.list()) fails e and e.kind is :signed_out
  })
}

test "a play is added once, even if it's sent again after the server is killed" {
  play(() => {
    dee = director()
    same_call = dee.with_header("idempotency-key", "k1")
    id = same_call.send(Server.plays.add(tempest))
    kill()
    start([])
    expect same_call.send(Server.plays.add(tempest)) == id
    expect dee.send(Server.plays.list()).size == 1
  })
}
