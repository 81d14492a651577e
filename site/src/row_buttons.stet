import icons { Icon }
import widgets/dialog

// Edit and Remove, for a section or a moment. Remove asks first.
pub view RowButtons(name: Str, report_count: Int, on.edit, on.remove) {
  <div class="row actions">
    <button class="ghost icon" aria-label="Edit {name}" data-tip="Edit" on.click={on.edit()}>
      <Icon name={icons.pencil}/>
    </button>
    <button
      class="ghost icon"
      aria-label="Remove {name}"
      data-tip="Remove"
      on.click={if await confirm_removal(name, report_count) { await on.remove() }}
    >
      <Icon name={icons.trash_2}/>
    </button>
  </div>
}

pub fn confirm_removal(name: Str, report_count: Int) -> Bool {
  detail = if report_count == 0 {
    "It has no reports."
  } else {
    "Its {report_count.with_noun("report", "reports")} will be deleted too."
  }

  await dialog.confirm("Remove “{name}”?", detail: detail, accept: "Remove", is_destructive: true)
}
