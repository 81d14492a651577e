// The forms that add a signed moment and reword one.
import editing { Draft }
import widgets/dialog
import ../../share/board { Board, SignedMoment }
import ../../share/staging { MomentDetails, Spot }
import ../../src/moments
import ./layout { DialogButtons, Field }

pub view NewMoment(board: Board, on.close) {
  // Moments are mostly listed a scene at a time.
  var draft = Draft<MomentDetails>.blank()
    .preset((edit new) => { new.scene.set(board.moments.last()?.details.scene else "") })

  <dialog.Dialog aria-label="New moment" on.close={on.close()}>
    <form
      edits={edit @draft}
      key={board.id}
      on.submit={
        _ = await Server.moments.add(board.id, form)
        on.close()
      }
    >
      <h2>"New moment"</h2>
      <MomentFields moment={edit @draft}/>
      <SpotPicker first={:center}/>
      <DialogButtons accept="Add moment" on.cancel={on.close()}/>
    </form>
  </dialog.Dialog>
}

pub view EditMoment(play_id: Text, moment: SignedMoment, on.close) {
  var draft = Draft.of(moment.details)

  <dialog.Dialog aria-label="Edit moment" on.close={on.close()}>
    <form
      edits={edit @draft}
      key={moment.id}
      on.submit={
        await Server.moments.update(play_id, moment.id, form)
        on.close()
      }
    >
      <h2>"Edit moment"</h2>
      <MomentFields moment={edit @draft}/>
      <p class="muted">
        "Its verdicts stay. If something has changed on stage, restage it instead."
      </p>
      <DialogButtons accept="Save" on.cancel={on.close()}/>
    </form>
  </dialog.Dialog>
}

view MomentFields(edit moment: Draft<MomentDetails>) {
  <Field label="Title" value={edit @moment.title} required autofocus/>
  <div class="fields">
    <Field label="Scene" value={edit @moment.scene}/>
    <Field label="Who signs" value={edit @moment.signer}/>
  </div>
  <label>"What to look for" <textarea value={edit @moment.cue}></textarea></label>
}

// A plan of the stage, the same way up as the diagrams. It gives its form a field called `spot`.
pub view SpotPicker(first: Spot) {
  <fieldset>
    <legend>"Where the signer stands"</legend>
    <div class="spots">
      for spot in Spot.all {
        <label>
          <input
            type="radio"
            class="sr-only"
            name="spot"
            value={spot.name}
            checked={spot == first}
          />
          {spot.label}
        </label>
      }
    </div>
    <small class="audience">"Audience"</small>
  </fieldset>
}
