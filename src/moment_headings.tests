// Scenes that read a moment's heading on each screen that has one.
import calls
import test_tabs { css }
import server/scenarios
import ../share/staging { MomentDetails }
import ./company { noted_play }
import ./main { play }
import ./moments
import ./screens { seated }

with scenarios, test_tabs

test "a moment with no scene or signer has no stray dot in its heading, and is on no signer's sheet" {
  play(() => {
    show = noted_play()
    secret = show.moment("Secret")
    bare = MomentDetails { title: "Secret", scene: "", signer: "", cue: "Signed small." }
    _ = show.dee.send(
      Server.moments.update(show.id, secret.id, calls.Edit.of(secret.details, bare))
    )

    parts = ":is(.moment-number, h2, h3, .badge, p)"
    list = show.open(show.dee, :moments)
    expect list.texts(css("li:nth-child(2) .moment-heading")) == ["2 Secret"]
    expect list.texts(css("li:nth-child(3) .moment-heading {parts}"))
      == ["3", "Vow", "Act 1 · Miranda"]

    card = "#moment-{secret.id}"
    expect seated(show, "Left").texts(css("{card} > :is(.moment-heading, p)"))
      == ["2 Secret", "Signed small."]
    expect show.open(show.dee, :moment("Secret")).texts(css(".moment-heading {parts}"))
      == ["2", "Secret", "Needs restaging: 10 seats", "Center stage", "Signed small."]
    expect show.open(show.dee, :moment("Vow")).texts(css(".moment-heading p"))
      == ["Act 1 · Miranda · Center stage"]

    sheet = show.open(show.dee, :sheet(1))
    expect sheet.texts(css(".moment-heading")).first() == "2 Secret"
    sheet.type("Signer", "Ariel")
    expect sheet.texts(css(".moment-heading h3")) == ["Pardon"]
  })
}
