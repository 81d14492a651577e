// The rules in NOTES.md that are about saved rows. A change that breaks one saves nothing. Those
// with a `proved require` are also proved for every mutation, including any that's added later.
part of state

pub State is saved_state.Stored {
  keeps_members = true
  keeps_jobs = true
  staff_role = Role.director.rank()  // The lowest rank for an export that takes `Staff`.

  fn rules(before: State, after: State, edit tx: saved_state.Tx) {
    // A new table won't compile until it's listed here.
    State { names, plays, sections, moments } = after
    is_director = tx.role >= Role.director.rank()

    only_own_name = names.all_changes(before.names, (member_id, _, _) => member_id == tx.user_id)
    tx.guard_rule("only a director can set someone else's name", only_own_name or is_director)

    is_setup_unchanged = plays.all_changes(before.plays, (_, _, _) => false)
      and sections.all_changes(before.sections, (_, _, _) => false)
      and moments.all_changes(before.moments, (_, _, _) => false)
    kept_setup =
      tx.keeps_rule("only a director can set up a play", is_director or is_setup_unchanged)
    proved require kept_setup
  }

  // These are also tested on all of the saved rows when a new release starts.
  fn invariants(before: State, after: State, edit checks: saved_state.Checks) {
    checks.guard_rule("no two sections have the same name or place", sections_fit(before, after))

    kept_in_play =
      checks.keeps_rule("nothing is added to a play that has gone", are_in_a_play(before, after))
    proved require kept_in_play
  }
}

fn sections_fit(before: State, after: State) -> Bool {
  after.sections.all_changes(before.sections, (key, _, new_section) => {
    section = new_section?.details else return true
    others = after.other_sections(key.0, key.1)
    not others.any(other => other.overlaps(section) or have_same_name(other, section))
  })
}

fn are_in_a_play(before: State, after: State) -> Bool {
  State { plays, sections, moments, .. } = after
  sections.all_changes(before.sections, (key, was, _) => was is not none or plays.has(key.0))
    and moments.all_changes(before.moments, (key, was, _) => was is not none or plays.has(key.0))
}
