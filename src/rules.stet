// The rules that every change has to follow, whichever mutation makes it. If one is broken, nothing
// is saved. Mutations check first, so that they can refuse in words of their own.
part of state

fn is_coordinator(tx: Tx) -> Bool { tx.role >= Role.coordinator.rank() }

fn check_who_changed_what(before: State, after: State, edit tx: Tx) {
  // A new table won't compile until it's listed here.
  State { names, languages, assignments } = after

  only_own_name = names.all_changes(before.names, (user_id, _, _) => user_id == tx.user_id)
  tx.guard_rule("only a coordinator sets someone else's name", only_own_name or is_coordinator(tx))

  same_languages = languages.all_changes(before.languages, (_, _, _) => false)
  tx.guard_rule("only a coordinator changes the languages", same_languages or is_coordinator(tx))

  same_assignments = assignments.all_changes(before.assignments, (_, _, _) => false)
  tx.guard_rule("only a coordinator assigns languages", same_assignments or is_coordinator(tx))
}
