// Follows "A first rehearsal" in README.md, step by step. Change the two together.
import test_tabs { css, in_row, open_tab, wait }
import server/scenarios
import ./account { join_by_form, sign_in_by_form }
import ./main { play }
import ./screens { compared, has_marked, rest_button }

with scenarios, test_tabs

test "a new company sets up a play, lets a watcher in, and restages what she couldn't see" {
  set_time_limit(2m)
  play(() => {
    desk = open_tab("/")
    sign_in_by_form(desk, "admin", "a-password")
    desk.click("New play")
    desk.type("Title", "The Tempest")
    desk.click("Add play")
    for (name, seats) in [("Left", "10"), ("Right", "20")] {
      desk.click("Add a section")
      desk.type("Name", name)
      desk.type("Seats", seats)
      if name == "Right" {
        for field in ["From", "Across to"] { desk.type(field, "Right") }
      }

      desk.click("Add section")
    }

    for title in ["Storm", "Vow", "Feast"] {
      desk.click("Add a moment")
      desk.type("Title", title)
      desk.click("Add moment")
    }

    phone = open_tab("/", browser: "private")
    join_by_form(phone, "ann")
    expect phone.is_visible("Nearly in")
    wait(5s)
    desk.click("People 1 waiting")
    desk.click("Let in ann@example.com")
    wait(30s)

    for label in ["The Tempest", "Watch", "Sit here, in Left", "Blocked: Vow", rest_button] {
      phone.click(label)
    }

    phone.click("Mark clear")
    expect has_marked(phone, "3 of 3")

    for label in ["Plays", "The Tempest"] { desk.click(label) }
    expect desk.texts(css(".to-restage :is(a, small)")) == ["Vow", "10 seats: Left"]
    expect desk.texts(css(".to-watch strong")) == ["Right"]
    desk.click(css(".to-restage a"))
    for label in ["Restage", "Downstage center", "Restage and clear"] { desk.click(label) }
    expect desk.is_visible("2 sections unwatched")

    wait(5s)
    phone.click(in_row("Vow", "I've watched the new staging"))
    phone.click("Clear: Vow")
    wait(5s)
    expect compared(desk) == ["Left, Blocked, Clear, Fixed", "Right, Unwatched, Unwatched"]
  })
}
