// Names each tap that's lost or in doubt, on every screen.
import ./tap_sender { Inquiries }

// The server can't see a browser's storage, and a first screen that it drew from a wrong guess
// wouldn't show until the script had come. So this waits for the script.
pub view LostTapsNotice() {
  var has_script = false

  task start { @has_script = true }

  if @has_script {
    <Inquiries/>
    <TapList/>
  }
}

view TapList() {
  live named = tap_sender.unsaved.all.filter(
    tap => not tap.is_dismissed and tap_sender.is_lost_or_in_doubt(tap)
  )

  if not @named.is_empty() {
    <div class="lost-taps" role="alert">
      <ul>
        for tap in @named {
          <li>
            <strong>
              "“{tap.verdict?.label else "Take back"}” on {tap.title} "
              if tap.fate is :lost(_) { "wasn't saved." } else { "may not have been saved." }
            </strong>
            <small>
              " {tap.notice_detail}"
              if tap.fate is :lost(reason) and not reason.is_empty() { " {reason}" }
            </small>
          </li>
        }
      </ul>
      <button
        class="small"
        aria-label="Dismiss the unsaved taps"
        on.click={tap_sender.dismiss(@named.map(it => copy it.id))}
      >
        if @named.size == 1 { "Dismiss" } else { "Dismiss all\u{A0}{@named.size}" }
      </button>
    </div>
  }
}
