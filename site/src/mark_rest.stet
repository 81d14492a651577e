// Lets a watcher who has marked only the trouble give "clear" to the other moments they watched.
import widgets/dialog
import widgets/toasts
import ../../share/board { SignedMoment }
import ../../share/viewpoints { Sitting, Viewpoint }
import ../../src/reports
import ./layout { DialogButtons }
import ./tap_sender
import ./unsaved_taps { UnsavedTaps }
import ./wording { moment_count }

// The screen as it was when the button was pressed. This doesn't follow the board. If it did, a
// watcher could confirm for a rehearsal, a place or a moment that they weren't asked about.
data Question { sitting: Sitting, story: List<SignedMoment>, unmarked: List<SignedMoment> }

// The number of the staging that a watcher has seen, by the moment's id.
type Watched = Map<Text, Int>

// `first` and `last` are moments' numbers. A moment drops out if it has since been marked, restaged
// or removed, or if it has a tap of trouble that isn't known to be saved.
fn Question.to_mark(
  self,
  first: Int,
  last: Int,
  unmarked_now: [SignedMoment],
  watched: Watched,
  unsaved: UnsavedTaps,
) -> Watched {
  // Nothing is marked outside the chosen moments, or on a staging that the watcher hasn't seen.
  claim every id, staging in result {
    watched.get(id) == staging
      and any asked in @unmarked { asked.id == id and first <= asked.number <= last }
  }

  claim if first > last { result.is_empty() }

  // No tap of trouble that this browser has lost is covered over, until it's been marked again.
  claim every tap in unsaved.all {
    if tap.verdict is some(verdict) and verdict != :clear and not tap.is_marked_elsewhere {
      Viewpoint { play_id, moment_id, section_id, placing, rehearsal } = tap.at
      @sitting != Sitting { play_id, section_id, placing, rehearsal }
        or result.get(moment_id) != tap.staging
    }
  }

  // Each of those that was unmarked is marked just when it still is, its staging has been seen, and
  // it has no such tap.
  claim every asked in @unmarked {
    if first <= asked.number <= last {
      result.has(asked.id) == any now in unmarked_now {
        now.id == asked.id
          and watched.get(now.id) == now.staging.number
          and not unsaved.has_trouble(@sitting.viewpoint(now.id), now.staging.number)
      }
    }
  }

  watched.filter((id, staging) => {
    @unmarked.any(it => it.id == id and first <= it.number <= last)
      and unmarked_now.any(it => it.id == id and it.staging.number == staging)
      and not unsaved.has_trouble(@sitting.viewpoint(id), staging)
  })
}

pub view MarkRest(
  sitting: Sitting,
  story: List<SignedMoment>,
  unmarked: List<SignedMoment>,
  watched: Watched,
) {
  var question: Question? = none

  if not unmarked.is_empty() {
    <button class="mark-rest" on.click={@question = Question { sitting, story, unmarked }}>
      "Mark the rest clear"
    </button>
  }
  if @question is some(question) {
    <RestDialog
      question={question}
      unmarked={unmarked}
      watched={watched}
      on.close={@question = none}
    />
  }
}

view RestDialog(question: Question, unmarked: List<SignedMoment>, watched: Watched, on.close) {
  var first = 1
  var last = question.story.size
  live to_mark = question.to_mark(@first, @last, unmarked, watched, tap_sender.unsaved)
  live restaged = unmarked.filter(it => watched.get(it.id) != it.staging.number)
  live troubled = unmarked.filter(
    it => tap_sender.unsaved.has_trouble(question.sitting.viewpoint(it.id), it.staging.number)
  )
  live chosen = question.story.filter(it => @first <= it.number <= @last)

  <dialog.Dialog aria-label="The rest of the moments" on.close={on.close()}>
    <form
      data-never-store=""
      on.submit={
        count = await Server.reports.mark_rest_clear(question.sitting, @to_mark)
        toasts.show("Marked {moment_count(count)} clear.", kind: :success)
        await on.close()
      }
    >
      <h2>"Which moments did you watch?"</h2>
      <MomentField label="From" story={question.story} number={edit @first}/>
      <MomentField label="To" story={question.story} number={edit @last}/>
      <p role="status">
        if @first > @last {
          "The first moment comes after the last."
        } else if @to_mark.is_empty() {
          "There's nothing to mark in those moments."
        } else {
          "{moment_count(@to_mark.size)} that you haven't marked will be marked clear."
        }
      </p>
      <LeftOut
        why="Left out until you say that you've watched the new staging"
        moments={@restaged}
        chosen={@chosen}
      />
      <LeftOut
        why="Left out, since you tapped trouble that hasn't been saved"
        moments={@troubled}
        chosen={@chosen}
      />
      <DialogButtons accept="Mark clear" is_disabled={@to_mark.is_empty()} on.cancel={on.close()}/>
    </form>
  </dialog.Dialog>
}

view LeftOut(why: Str, moments: List<SignedMoment>, chosen: List<SignedMoment>) {
  live names = chosen.filter(moment => moments.any(it => it.id == moment.id)).map(name_of)

  if not @names.is_empty() { <p class="alert warning">"{why}: {@names.join(", ")}"</p> }
}

view MomentField(label: Str, story: List<SignedMoment>, edit number: Int) {
  <label>
    {label}
    <select value={edit @number}>
      for moment in story { <option value={moment.number}>{name_of(moment)}</option> }
    </select>
  </label>
}

// Two moments may have the same title.
fn name_of(moment: SignedMoment) -> Text { "{moment.number}. {moment.details.title}" }
