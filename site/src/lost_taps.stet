// Sends a watcher's taps, and names each one that's lost. A tap is written down before it's sent,
// since a phone may close the page at any time.
import storage
import tab
import ../../share/viewpoints { Sitting }
import ../../src/reports { OwnReport }
import ./taps { Fate, Tap, Taps }

// `:unsent` outlasts a sign-out and a crash. If the browser refuses, marking still works.
live kept = storage.slot("taps", Taps {}, area: :unsent, shows_notice: false)

pub live taps = @kept.value

// The ids of the taps that this page is waiting on.
var sending = Set<Text>()

// The ids of the other unanswered taps that the server was found not to have.
var doubted = Set<Text>()

pub action send(tap: Tap) {
  overlap if running

  @sending.add(tap.id)
  on_exit(() => _ = @sending.swap_remove(tap.id))
  @kept.change(it => it.add(tap))
  await Server.reports.mark(tap.at, tap.staging, tap.verdict) catch error {
    match error.kind {
      :uncertain | :failed => {}  // Inquiry asks about these.
      :unreachable | :signed_out => note_fate(tap, :lost(""))
      :invalid | :not_found | :forbidden => note_fate(tap, :lost(error.message))
    }

    return
  }

  note_saved(tap)
}

fn note_saved(tap: Tap) { @kept.change(it => it.note_saved(tap.id)) }

fn note_fate(tap: Tap, fate: Fate) { @kept.change(it => it.note_fate(tap.id, fate)) }

pub fn catch_up(sitting: Sitting, mine: List<OwnReport>) {
  @kept.change(it => it.catch_up(sitting, mine))
}

// The server can't see a browser's storage, and a first screen that it drew from a wrong guess
// wouldn't show until the script had come. So this waits for the script.
pub view LostTaps() {
  var has_script = false

  task start { @has_script = true }

  if @has_script { <TapList/> }
}

view TapList() {
  live named = @taps.all.filter(tap => {
    not tap.is_dismissed and (tap.fate is not :unanswered or @doubted.has(tap.id))
  })

  fn dismiss() {
    ids = @named.map(it => copy it.id)
    @kept.change(it => it.dismiss(ids))
  }

  for tap in @taps.all if tap.fate is :unanswered and not @sending.has(tap.id) {
    <Inquiry tap={tap}/>
  }
  if not @named.is_empty() {
    <div class="lost-taps" role="alert">
      <ul>
        for tap in @named {
          <li>
            <strong>
              "“{tap.verdict?.label else "Take back"}” on {tap.title} "
              if tap.fate is :lost(_) { "wasn't saved." } else { "may not have been saved." }
            </strong>
            <small>
              " {tap.place}"
              if tap.fate is :lost(reason) and not reason.is_empty() { " {reason}" }
            </small>
          </li>
        }
      </ul>
      <button class="small" aria-label="Dismiss the unsaved taps" on.click={dismiss()}>
        if @named.size == 1 { "Dismiss" } else { "Dismiss all\u{A0}{@named.size}" }
      </button>
    </div>
  }
}

// Asks the server about a tap that no reply will come for here. It may still be on its way, from
// another tab or from a page that has gone. Stet stops one of those within 10 seconds of the next
// page's opening, so this keeps asking for longer than that.
view Inquiry(tap: Tap) {
  task ask {
    run while tab.visible and not Server.session_ended

    var misses = 0
    loop {
      found = await Server.reports.given(tap.at, tap.staging) catch error {
        if error.kind is :not_found { return note_fate(tap, :unknown) }
        await sleep(3s)
        continue
      }

      if found == tap.verdict { return note_saved(tap) }
      misses += 1
      if misses == 5 {
        return note_fate(tap, if tap.before.has(found) { :lost("") } else { :unknown })
      }

      @doubted.add(tap.id)
      await sleep(3s)
    }
  }
}
