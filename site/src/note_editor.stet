// A watcher's note to the directors, about one of their verdicts.
import editing { Draft }
import ../../share/play { Remark }
import ../../share/viewpoints { Viewpoint }
import ../../src/reports
import ./layout { DialogButtons }

pub view NoteEditor(at: Viewpoint, staging: Int, note: Remark, on.close) {
  var draft = Draft.of(note)

  <form
    edits={edit @draft}
    key={"{at.section_id} {at.placing} {at.moment_id} {staging} {at.rehearsal}"}
    on.submit={
      await Server.reports.set_note(at, staging, form)
      on.close()
    }
  >
    <label>
      "What did you see?"
      <textarea value={edit @draft} autofocus></textarea>
      <small>"Only you and the directors can read this."</small>
    </label>
    <DialogButtons accept="Save note" on.cancel={on.close()}/>
  </form>
}
