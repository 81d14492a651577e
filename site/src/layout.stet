// What all the screens share, whether or not anyone is signed in.
import router
import widgets/dialog
import widgets/toasts
import widgets/tooltips
import ./lost_taps_notice { LostTapsNotice }
import ./sign_in { SignInAgain }

pub view Layout(children: view()) {
  // In a dark house, a bright screen would dazzle its watcher and distract the signers.
  live is_marking = router.segments() is ["plays", _, "watch", _]

  <title>"Could You See the Signing"</title>
  if Server.session_ended { <SignInAgain/> }

  // An invisible screen keeps its typing and its scroll position.
  <div class.signed-out={Server.session_ended} class.dark={@is_marking}>
    children()
    <LostTapsNotice/>
    <dialog.ConfirmDialog/>
    <toasts.ToastList/>
    <tooltips.Tooltips/>
  </div>

  // The last title wins, and the screen's may be private.
  if Server.session_ended { <title>"Sign in again"</title> }
}

// Goes around a single form that needs no account.
pub view Narrow(children: view()) in Layout { <main class="flow narrow">children()</main> }

// An input and its label. If what's typed is refused, Stet puts the reason after the label, inside
// the div.
pub view Field(label: Str, ...input) {<div><label>{label} <input .../></label></div>}

pub view DialogButtons(accept: Str, is_disabled: Bool = false, on.cancel) {
  <footer>
    <button type="button" on.click={on.cancel()}>"Cancel"</button>
    <button class="primary" disabled={is_disabled}>{accept}</button>
  </footer>
}
