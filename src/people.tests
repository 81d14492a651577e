import test_tabs { css, open_tab }
import server/scenarios { TestClient, anonymous, becomes_true, checkpoint }
import ./account { join_by_form, joined, mailed_code, signed_in }
import ./main { play }
import ./people
import ./reset
import ./roles { Role }

// Returns someone whom the admin has invited, and their account's id.
pub fn invited(name: Str, role: Role = :watcher, called: Str? = none) -> (TestClient, Text) {
  (admin, since) = (signed_in("admin"), checkpoint())
  admin.send(Server.people.invite(called else name, "{name}@example.com", role))
  anonymous().send(Server.reset.set_password(mailed_code(name, since), "a-password"))
  (signed_in(name), id_of(admin, name))
}

pub fn watcher(name: Str) -> TestClient { invited(name).0 }

pub fn director(name: Str = "dee") -> TestClient { invited(name, :director).0 }

pub fn id_of(staff: TestClient, name: Str) -> Text {
  everyone = staff.send(Server.people.list())
  copy (everyone.first_where(it => it.email == "{name}@example.com") else panic("not listed")).id
}

test "an admin invites a director, demotes them, and disables them" with scenarios, test_tabs {
  play(() => {
    (office, since) = (signed_in("admin").open_tab("/account"), checkpoint())
    office.click("People")
    office.click("Invite someone")
    office.type("Their name", "ann")
    office.type("Their email", "ann@example.com")
    office.type("Their role", "director")
    office.click("Invite")
    anonymous().send(Server.reset.set_password(mailed_code("ann", since), "a-password"))

    ann = signed_in("ann")
    expect ann.send(Server.people.list()).size == 2
    office.click("Change ann@example.com")
    office.click("Make watcher")
    expect ann.send(Server.people.list()) fails e and e.kind is :forbidden
    office.click("Change ann@example.com")
    office.click("Disable")
    expect ann.send(Server.people.list()) fails e and e.kind is :signed_out
  })
}

test "a director can't give a role, or change their equals or an admin" with scenarios {
  play(() => {
    ((ann, _), _) = (invited("ann", :director), invited("bo", :director))
    inviting = Server.people.invite("cy", "cy@example.com", :director)
    expect ann.send(inviting) fails e and e.kind is :forbidden
    for person in ann.send(Server.people.list()) {
      expect ann.send(Server.people.set_disabled(person.id, true)) fails e and e.kind is :forbidden
    }
  })
}

test "an admin can disable another, even the first, but not themselves" with scenarios {
  play(() => {
    ((ann, ann_id), first) = (invited("ann", :admin), signed_in("admin"))
    ann.send(Server.people.set_disabled(id_of(ann, "admin"), true))
    expect first.send(Server.people.list()) fails e and e.kind is :signed_out
    expect ann.send(Server.people.set_disabled(ann_id, true)) fails e and e.kind is :forbidden
  })
}

test "a newcomer waits, and sees the plays once a director lets them in" with scenarios, test_tabs {
  play(() => {
    newcomer = open_tab("/")
    join_by_form(newcomer, "ann")
    expect newcomer.has_text(css("main"), "Ask a director to let you in")

    office = director().open_tab("/")
    office.click("People 1 waiting")
    office.click("Let in ann@example.com")
    expect office.count(css("nav .badge")) == 0
    expect becomes_true(30s, () => newcomer.has_text(css("main"), "There are no plays yet."))
  })
}

test "only a director lets someone in, and doing it late demotes nobody" with scenarios {
  play(() => {
    (ann, bo, admin) = (joined("ann"), watcher("bo"), signed_in("admin"))
    letting_in = Server.people.let_in(id_of(admin, "ann"))
    expect ann.send(letting_in) fails e and e.kind is :forbidden
    expect bo.send(letting_in) fails e and e.kind is :forbidden
    admin.send(Server.people.set_role(id_of(admin, "ann"), :director))
    admin.send(letting_in)
    expect ann.send(Server.account.me()).is_director
  })
}
