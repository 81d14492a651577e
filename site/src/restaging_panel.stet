// Restaging a moment, and the stagings that it has had.
import calls
import icons { Icon }
import widgets/dialog
import widgets/relative_time { RelativeTime }
import widgets/toasts
import ../../share/board { SignedMoment }
import ../../share/staging { Staging }
import ../../src/restaging
import ./layout { DialogButtons }
import ./moment_forms { SpotPicker }

pub view RestageButton(play_id: Text, moment: SignedMoment) {
  live decision = calls.deciding_on(moment.staging.number)
  var is_open = false

  <button class="primary" on.click={@is_open = true}>
    <Icon name={icons.refresh_cw}/>"Restage"
  </button>
  if @is_open {
    <dialog.Dialog aria-label="Restaging" on.close={@is_open = false}>
      <form
        on.submit={
          await Server.restaging.restage(play_id, moment.id, @decision.seen, form)
          @is_open = false
          toasts.show("Restaged. It needs watching again from every section.", kind: :success)
        }
      >
        <h2>"Restage “{moment.details.title}”"</h2>
        <label>
          "What has changed"
          <textarea name="change" autofocus></textarea>
          <small>"Watchers will see this."</small>
        </label>
        <SpotPicker first={moment.staging.spot}/>
        <p class="alert warning">
          "This clears its {moment.verdict_count().with_noun("verdict", "verdicts")}, from every rehearsal. The sheets keep them as history. Any more that come in for staging {moment.staging.number} will be refused."
        </p>
        <DialogButtons accept="Restage and clear" on.cancel={@is_open = false}/>
      </form>
    </dialog.Dialog>
  }
}

pub view StagingHistory(moment: SignedMoment) {
  <section class="stack stagings">
    <h2>"Stagings"</h2>
    <ol class="list">
      <StagingRow staging={moment.staging}><span class="badge primary">"Current"</span></StagingRow>
      for past in moment.earlier.reversed() key past.staging.number {
        <StagingRow staging={past.staging}>
          <span class="muted">
            if past.lost_in.is_empty() {
              "No trouble was reported"
            } else {
              "Was lost in {past.lost_in.join(", ")}"
            }
          </span>
        </StagingRow>
      }
    </ol>
  </section>
}

view StagingRow(staging: Staging, children: view()) {
  <li>
    <div>
      <strong>"Staging {staging.number}: {staging.spot.label}"</strong>
      if not staging.change.is_blank() { <p>{staging.change}</p> }
      <small><RelativeTime at={staging.since} is_past/></small>
    </div>
    children()
  </li>
}
