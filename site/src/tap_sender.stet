// Sends a watcher's taps, and finds out what became of each. A tap is stored before it's sent,
// since a phone may close the page at any time. unsaved_taps.stet says how long it then stays.
import storage
import tab
import ../../share/viewpoints { Sitting }
import ../../src/reports { OwnReport }
import ./unsaved_taps { Fate, Tap, UnsavedTaps }

// `:unsent` outlasts a sign-out and a crash. If the browser refuses, marking still works.
live slot = storage.slot("taps", UnsavedTaps {}, area: :unsent, shows_notice: false)

pub live unsaved = @slot.value

// The ids of the taps that this page is waiting on.
var sending = Set<Text>()

// The ids of the other unanswered taps that the server was found not to have.
var doubted = Set<Text>()

// Whether the watcher should be told that it wasn't saved, or may not have been.
pub fn is_lost_or_in_doubt(tap: Tap) -> Bool { tap.fate is not :unanswered or @doubted.has(tap.id) }

pub action send(tap: Tap) {
  overlap if running

  @sending.add(tap.id)
  on_exit(() => _ = @sending.swap_remove(tap.id))
  @slot.change(it => it.add(tap))
  await Server.reports.mark(tap.at, tap.staging, tap.verdict) catch error {
    match error.kind {
      :uncertain | :failed => {}  // Inquiry asks about these.
      :unreachable | :signed_out => note_fate(tap, :lost(""))
      :invalid | :not_found | :forbidden => note_fate(tap, :lost(error.message))
    }

    return
  }

  note_saved(tap)
}

fn note_saved(tap: Tap) { @slot.change(it => it.note_saved(tap.id)) }

fn note_fate(tap: Tap, fate: Fate) { @slot.change(it => it.note_fate(tap.id, fate)) }

pub fn dismiss(ids: List<Text>) { @slot.change(it => it.dismiss(ids)) }

pub fn catch_up(sitting: Sitting, mine: List<OwnReport>) {
  @slot.change(it => it.catch_up(sitting, mine))
}

// Asks the server about each tap that no reply will come for here. It draws nothing.
pub view Inquiries() {
  for tap in @unsaved.all if tap.fate is :unanswered and not @sending.has(tap.id) {
    <Inquiry tap={tap}/>
  }
}

// A tap that the server doesn't have may still be on its way, from another tab or from a page that
// has gone. Stet stops one of those within 10 seconds of the next page's opening.
const doubt_lasts = 12s
const time_between_asks = 3s

view Inquiry(tap: Tap) {
  task ask {
    run while tab.visible and not Server.session_ended

    // Time when the server couldn't be asked doesn't count.
    var doubted_for = 0s
    loop {
      found = await Server.reports.given(tap.at, tap.staging) catch error {
        if error.kind is :not_found { return note_fate(tap, :unknown) }
        await sleep(time_between_asks)
        continue
      }

      if found == tap.verdict { return note_saved(tap) }
      if doubted_for >= doubt_lasts {
        return note_fate(tap, if tap.would_replace.has(found) { :lost("") } else { :unknown })
      }

      @doubted.add(tap.id)
      await sleep(time_between_asks)
      doubted_for += time_between_asks
    }
  }
}
