// The list of a play's sections, and the form that adds or changes one.
import calls { Edit, Seen }
import editing { Draft }
import form_state
import icons { Icon }
import widgets/dialog
import ../../share/board { Board, Section }
import ../../share/house { SectionDetails, Side, Tier }
import ../../share/removals { SectionRemoval }
import ../../src/sections
import ./diagram { Diagram, Shading }
import ./layout { DialogButtons, Field }
import ./row_buttons { RowButtons }
import ./wording { place_of }

pub view SeatingSetup(board: Board) {
  var is_adding = false

  <section class="stack seating">
    <header class="row">
      <h2>"Seating"</h2>
      <button class="end" on.click={@is_adding = true}>
        <Icon name={icons.plus}/>"Add a section"
      </button>
    </header>
    if board.sections.is_empty() {
      <p class="empty">"Divide the house into sections whose seats have much the same view."</p>
    } else {
      <Diagram
        label="The seating"
        shadings={board.sections.map(section => Shading {
          section,
          caption: section.details.seats.with_noun("seat", "seats"),
        })}
      />
    }
    <ul class="list" tabindex="-1">
      for section in board.sections { <SectionRow board={board} section={section}/> }
    </ul>
    if @is_adding {
      <NewSection board={board} on.close={@is_adding = false}/>
    }
  </section>
}

view SectionRow(board: Board, section: Section) {
  live details = section.details
  live decision = calls.deciding_on(SectionRemoval(board, section))
  var is_editing = false

  <li>
    <div>
      <strong>{@details.name}</strong>
      <small>"{place_of(@details)} · {@details.seats.with_noun("seat", "seats")}"</small>
    </div>
    <RowButtons
      name={@details.name}
      report_count={board.reports_from(section)}
      on.edit={@is_editing = true}
      on.remove={await Server.sections.remove(board.id, @decision.seen)}
    />
    if @is_editing {
      <EditSection board={board} section={section} on.close={@is_editing = false}/>
    }
  </li>
}

view NewSection(board: Board, on.close) {
  var draft = Draft<SectionDetails>.blank().preset((edit new) => {
    (tier, side) = first_free_place(board)
    new.tier.set(tier)
    new.from.set(side)
    new.to.set(side)
  })

  <dialog.Dialog aria-label="New section" on.close={on.close()}>
    <form
      edits={edit @draft}
      key={board.id}
      on.submit={
        _ = await Server.sections.add(board.id, form)
        on.close()
      }
    >
      <h2>"New section"</h2>
      <SectionFields section={edit @draft}/>
      <DialogButtons accept="Add section" on.cancel={on.close()}/>
    </form>
  </dialog.Dialog>
}

// The far sides aren't suggested, since most houses don't need them.
fn first_free_place(board: Board) -> (Tier, Side) {
  for tier in Tier.all {
    for side in [Side.left, :center, :right] {
      if not board.sections.any(section => section.details.covers(tier, side)) {
        return (tier, side)
      }
    }
  }

  (:front, :far_left)
}

view EditSection(board: Board, section: Section, on.close) {
  var draft = Draft.of(section.details)

  // The server stops a move unless it would clear just as many reports as the director was told.
  fn save(change: Edit<SectionDetails>) {
    is_move = not form_state.typed(change).has_same_place(section.details)
    clearing = if is_move { board.reports_from(section) } else { 0 }
    if clearing > 0 and not await confirm_move(section.details.name, clearing) { return }

    // allow(unchecked-edit): this is the number that the question gave, and no refresh changes it.
    await Server.sections.update(board.id, section.id, Seen.of(clearing), change)
    await on.close()
  }

  <dialog.Dialog aria-label="Edit section" on.close={on.close()}>
    <form edits={edit @draft} key={section.id} on.submit={await save(form)}>
      <h2>"Edit section"</h2>
      <SectionFields section={edit @draft}/>
      if board.reports_from(section) > 0 {
        <p class="muted">
          "Changing its tier or either end clears its reports. A new name or number of seats keeps them."
        </p>
      }
      <DialogButtons accept="Save" on.cancel={on.close()}/>
    </form>
  </dialog.Dialog>
}

fn confirm_move(name: Str, report_count: Int) -> Bool {
  await dialog.confirm(
    "Move “{name}”?",
    detail: "Its {report_count.with_noun("report", "reports")} will be deleted, and it will be unwatched for every moment.",
    accept: "Move and clear",
    is_destructive: true,
  )
}

view SectionFields(edit section: Draft<SectionDetails>) {
  <div class="fields">
    <Field label="Name" value={edit @section.name} required autofocus/>
    <Field label="Seats" value={edit @section.seats} inputmode="numeric" required/>
  </div>
  <div class="fields">
    <label>
      "Tier"
      <select value={edit @section.tier}>
        for tier in Tier.all { <option value={tier.name}>{tier.label}</option> }
      </select>
    </label>
    <SideField label="From" side={edit @section.from}/>
    <SideField label="Across to" side={edit @section.to}/>
  </div>
  <p class="muted">"Left and right are the audience's, as they face the stage."</p>
}

view SideField(label: Str, edit side: Draft<Side>) {
  <label>
    {label}
    <select value={edit @side}>
      for choice in Side.all { <option value={choice.name}>{choice.label}</option> }
    </select>
  </label>
}
