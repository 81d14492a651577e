// What all the screens share, whether or not anyone is signed in.
import icons { Icon }
import router
import widgets/dialog
import widgets/toasts
import widgets/tooltips
import ./sign_in { SignInAgain }

pub view Layout(children: view()) {
  // In a dark house, a bright screen would dazzle its watcher and distract the signers.
  live is_marking = router.segments() is ["plays", _, "watch", _]

  <title>"Could You See the Signing"</title>
  if Server.session_ended { <SignInAgain/> }

  // An invisible screen keeps its typing and its scroll position.
  <div class.signed-out={Server.session_ended} class.dark={@is_marking}>
    children()
    <dialog.ConfirmDialog/>
    <toasts.ToastList/>
    <tooltips.Tooltips/>
  </div>

  // The last title wins, and the screen's may be private.
  if Server.session_ended { <title>"Sign in again"</title> }
}

// Goes around a single form that needs no account.
pub view Narrow(children: view()) in Layout { <main class="flow narrow">children()</main> }

// An input and its label. If what's typed is refused, Stet puts the reason after the label, inside
// the div.
pub view Field(label: Str, ...input) {<div><label>{label} <input .../></label></div>}

pub view DialogButtons(accept: Str, on.cancel) {
  <footer>
    <button type="button" on.click={on.cancel()}>"Cancel"</button>
    <button class="primary">{accept}</button>
  </footer>
}

// Edit and Remove, for a section or a moment. Remove asks first.
pub view RowButtons(name: Str, report_count: Int, on.edit, on.remove) {
  <div class="row actions">
    <button class="ghost icon" aria-label="Edit {name}" data-tip="Edit" on.click={on.edit()}>
      <Icon name={icons.pencil}/>
    </button>
    <button
      class="ghost icon"
      aria-label="Remove {name}"
      data-tip="Remove"
      on.click={if await confirm_removal(name, report_count) { await on.remove() }}
    >
      <Icon name={icons.trash_2}/>
    </button>
  </div>
}

pub fn confirm_removal(name: Str, report_count: Int) -> Bool {
  detail = if report_count == 0 {
    "It has no reports."
  } else {
    "Its {report_count.with_noun("report", "reports")} will be deleted too."
  }

  await dialog.confirm("Remove “{name}”?", detail: detail, accept: "Remove", is_destructive: true)
}
