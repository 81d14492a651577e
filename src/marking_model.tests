// Compares the marking screen with a plain model of what its watcher meant, while her taps are
// saved and lost in every way that they can be. The model uses none of the app's code.
import test_tabs { BrowserTab, css, in_row, wait }
import server/scenarios
import ../share/verdicts { Verdict }
import ./company { Show, unwatched_play }
import ./main { play }
import ./people { watcher }
import ./reports
import ./screens { lose, named, rest_button, seated }

with scenarios, test_tabs

// With only two of the five, steps often name the same one.
table Scene | title: Str | label: Str {
  vow       | "Vow"      | "3. Vow"
  feast     | "Feast"    | "4. Feast"
}

// An unheard tap is saved, but the page is reloaded before the reply. A cut-off one is still unsent
// when its tab is closed.
table Luck | is_saved: Bool {
  saved    | true
  unheard  | true
  dropped  | false
  cut_off  | false
}

type Step =
  | tap(Scene, Verdict, Luck)
  | take_back(Scene)
  | mark_rest
  | dismiss
  | reload
  | restage(Scene)
  | move
  | next_rehearsal

// Scenes are only generated a few times, so this makes sure that half of the steps are taps.
data Round { scene: Scene, verdict: Verdict, luck: Luck, then: Step }

type Evening {
  show: Show,
  tab: BrowserTab,
  marks: Map<Scene, Verdict> = Map(),
  lost_troubles: Set<Scene> = Set(),
}

fn Evening.take_step(edit self, step: Step) {
  match step {
    :tap(scene, verdict, luck) => @tap(scene, verdict, luck)
    :take_back(scene) => {
      if @marks.swap_remove(scene) is not none { @tab.click("Take back {scene.title}") }
    }
    :mark_rest => @mark_rest()
    :dismiss => if not named(@tab).is_empty() { @tab.click("Dismiss the unsaved taps") }
    :reload => @tab.reload()
    :restage(scene) => {
      @show.restage(scene.title)
      wait(2s)
      @tab.click(in_row(scene.title, "I've watched the new staging"))
      @start_over([scene])
    }
    :move => {
      @show.move_section(
        "Left",
        if @show.section("Left").details.tier == :front { :rear } else { :front },
      )
      wait(2s)
      @tab.click("I'm sitting there")
      @start_over(Scene.all)
    }
    :next_rehearsal => {
      @show.start_rehearsal()
      @start_over(Scene.all)
    }
  }

  wait(2s)
}

fn Evening.start_over(edit self, scenes: [Scene]) {
  @marks.retain((scene, _) => not scenes.has(scene))
  for scene in scenes { _ = @lost_troubles.swap_remove(scene) }
}

fn Evening.tap(edit self, scene: Scene, verdict: Verdict, luck: Luck) {
  // Nothing would be lost.
  if @marks.get(scene) == verdict { return }

  label = "{verdict.label}: {scene.title}"
  match luck {
    :saved => @tab.click(label)
    :unheard => {
      @tab.set_network(:lost_reply(1))
      @tab.click(label)
      @tab.reload()
    }
    :dropped => lose(@tab, [label])
    :cut_off => {
      @tab.set_network(:offline)
      @tab.click(label)
      @tab.close()
      @tab = seated(@show, "Left")
      @tab.set_network(:ok)
    }
  }

  wait(15s)
  if luck.is_saved {
    expect not named(@tab).any(it => it.contains(scene.title))
    @marks[scene] = verdict
    _ = @lost_troubles.swap_remove(scene)
  } else {
    expect named(@tab).has("“{verdict.label}” on {scene.title} wasn't saved.")
    if verdict != :clear { @lost_troubles.add(scene) }
  }
}

fn Evening.mark_rest(edit self) {
  unmarked = Scene.all.filter(scene => not @marks.has(scene))
  if unmarked.is_empty() { return }

  @tab.click(rest_button)
  named_as_left_out = @tab.texts(css("dialog .alert")).join(" ")
  for scene in unmarked {
    expect named_as_left_out.contains(scene.label) == @lost_troubles.has(scene)
    if not @lost_troubles.has(scene) { @marks[scene] = :clear }
  }

  @tab.click(if @tab.is_disabled("Mark clear") { "Cancel" } else { "Mark clear" })
}

fn compare(steps: [Step]) {
  (show, ann) = (unwatched_play(), watcher("ann"))
  var evening = Evening { show, tab: seated(show, "Left") }
  for step in steps + [:mark_rest] {
    evening.take_step(step)
    saved = ann.send(Server.reports.mine(show.id, show.section("Left").id))
    for scene in Scene.all {
      id = show.moment(scene.title).id
      expect saved.first_where(it => it.moment_id == id)?.verdict == evening.marks.get(scene)
    }
  }
}

test "each lost tap is named, no saved one is, and the rest never covers lost trouble" (
  rounds: [Round; 5],
) {
  set_time_limit(10m)
  play(() => compare(rounds.flat_map(it => [Step.tap(it.scene, it.verdict, it.luck), it.then])))
}

// Generated steps seldom line up like this.
test "lost trouble stays out of the rest until just those things that end it" {
  set_time_limit(5m)
  lost = Step.tap(:feast, :blocked, each(Luck.dropped, :cut_off))
  stories: List<List<Step>> = [
    [lost, :dismiss, :reload, :restage(:vow)],
    [lost, :tap(:feast, :clear, :dropped)],
    [:mark_rest, lost, :take_back(:feast)],
    [lost, :tap(:feast, :too_dim, :unheard), :take_back(:feast)],
    [lost, :restage(:feast)],
    [lost, :move],
    [lost, :next_rehearsal],
  ]

  play(() => compare(stories[each(0..stories.size)]))
}
