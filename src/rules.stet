// The rules in NOTES.md that are about saved rows. A change that breaks one saves nothing. Those
// with a `proved require` are also proved for every mutation, including any that's added later.
part of state

fn check_who_changed(before: State, after: State, edit tx: saved_state.Tx) {
  // A new table won't compile until it's listed here.
  State { names, plays, sections } = after
  is_director = tx.role >= Role.director.rank()

  only_own_name = names.all_changes(before.names, (member_id, _, _) => member_id == tx.user_id)
  tx.guard_rule("only a director can set someone else's name", only_own_name or is_director)

  is_setup_unchanged = plays.all_changes(before.plays, (_, _, _) => false)
    and sections.all_changes(before.sections, (_, _, _) => false)
  kept_setup = tx.keeps_rule("only a director can set up a play", is_director or is_setup_unchanged)
  proved require kept_setup
}

fn check_rows_agree(before: State, after: State, edit checks: saved_state.Checks) {
  State { plays, sections, .. } = after

  sections_fit = sections.all_changes(before.sections, (key, _, new_section) => {
    section = new_section?.details else return true
    others = after.other_sections(key.0, key.1)
    not others.any(other => other.overlaps(section) or have_same_name(other, section))
  })

  checks.guard_rule("no two sections have the same name or place", sections_fit)

  play_exists = sections.all_changes(before.sections, (key, old_section, _) => {
    old_section is not none or plays.has(key.0)
  })

  kept_play_exists = checks.keeps_rule("nothing is added to a play that has gone", play_exists)
  proved require kept_play_exists
}
