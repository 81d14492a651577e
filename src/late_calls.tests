// Scenes in which the play changes while a watcher's call is on its way.
import calls { Edit }
import test_tabs { css, wait }
import server/scenarios { stored_rows }
import ./account { signed_in }
import ./company { anns_note, noted_play }
import ./main { play }
import ./reports
import ./screens { rest_button, seated }

with scenarios, test_tabs

test "a tap is told of a restaging, the rest of a closed rehearsal, and both of a move first" {
  play(() => {
    (show, is_moved) = (noted_play(), each(false, true))
    (anns, bos) = (seated(show, "Left"), show.open(signed_in("bo"), :marking("Left")))
    bos.click(rest_button)
    for tab in [copy anns, copy bos] { tab.set_network(:offline) }
    anns.click("Blocked: Feast")
    bos.click("Mark clear")
    show.restage("Feast")
    show.start_rehearsal()
    if is_moved { show.move_section("Left", :rear) }

    before = (stored_rows("reports"), stored_rows("history"))
    for tab in [copy anns, copy bos] { tab.set_network(:ok) }
    wait(15s)
    (to_ann, to_bo) = if is_moved {
      ("“Left” has been moved", "“Left” has been moved")
    } else {
      ("“Feast” has been restaged", "Rehearsal 1 has been closed")
    }

    expect anns.has_text(css(".lost-taps"), "{to_ann}, so that wasn't saved.")
    expect bos.screen().contains("{to_bo}, so nothing was marked.")
    expect (stored_rows("reports"), stored_rows("history")) == before
  })
}

type Asking = verdict | note | rest | taking_back

// What each call about Vow from Left is told, or none if it's accepted.
table reason(asking: Asking, is_moved: Bool, is_restaged: Bool, is_closed: Bool) -> Str? {
  :verdict or :note | true  | _     | _     => "“Left” has been moved, so that wasn't saved. Watch “Vow” from where the section is now, and mark it again."
  :verdict or :note | false | true  | _     => "“Vow” has been restaged, so that wasn't saved. Watch the new staging, and mark it again."
  :verdict or :note | false | false | true  => "Rehearsal 1 has been closed, so that wasn't saved. Mark “Vow” again once you've watched it in rehearsal 2."
  :rest             | true  | _     | _     => "“Left” has been moved, so nothing was marked. Watch again from where the section is now."
  :rest             | false | _     | true  => "Rehearsal 1 has been closed, so nothing was marked. Mark the rest again once you've watched them in rehearsal 2."
  :rest             | false | true  | false => "“Vow” has been restaged, so nothing was marked. You can still mark the others."
  :taking_back      | true  | _     | _     => "“Left” has been moved, so that report has already gone."
  :taking_back      | false | true  | _     => "“Vow” has been restaged, so that report can't be taken back."
  :taking_back      | false | false | false => "That rehearsal hasn't been closed. Take it back where you marked it."
  _                 | _     | _     | _     => none
}

fn refusal_of(call: fn() fails calls.CallError) -> Text? {
  call() catch e { return Text(e.message) }
  none
}

test "each call is told its one reason, after any mix of changes" {
  set_time_limit(3m)
  play(() => {
    (show, ann) = (noted_play(), signed_in("ann"))
    (at, sitting, stagings) = (show.viewpoint("Vow", "Left"), show.sitting("Left"), show.stagings())
    (is_moved, is_restaged, is_closed) = (each(false, true), each(false, true), each(false, true))
    if is_moved { show.move_section("Left", :rear) }
    if is_restaged { show.restage("Vow") }
    if is_closed { show.start_rehearsal() }

    for asking in Asking.all {
      told = refusal_of(() => match asking {
        :verdict => ann.send(Server.reports.mark(at, 1, :too_dim))
        :note => _ = ann.send(Server.reports.set_note(at, 1, Edit.of(anns_note, "No")))
        :rest => _ = ann.send(Server.reports.mark_rest_clear(sitting, stagings))
        :taking_back => ann.send(Server.reports.take_back(at, 1))
      })

      expect told == reason(asking, is_moved, is_restaged, is_closed)
    }
  })
}

test "a removed section is named before a removed moment, and either before a move" {
  play(() => {
    (show, ann) = (noted_play(), signed_in("ann"))
    at = show.viewpoint("Vow", "Left")
    show.move_section("Left", :rear)
    show.remove_moment("Vow")
    for gone in ["moment", "section"] {
      if gone == "section" { show.remove_section("Left") }
      for call in [Server.reports.mark(at, 1, :clear), Server.reports.take_back(at, 1)] {
        expect ann.send(call) fails e and e.message == "That {gone} has been removed."
      }
    }
  })
}
