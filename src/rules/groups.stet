// The rules on loading a group, which fix its squares and their order.
part of state

fn group_rules(before: State, after: State, edit tx: Tx) {
  State { groups, squares, .. } = after
  is_organizer = tx.role >= organizer_role

  groups_are_fixed = groups.all_changes(before.groups, (_, was, _) => was is none and is_organizer)
  kept_groups_are_fixed = tx.keeps_rule(
    "a group is added by an organizer, and keeps its size and target",
    groups_are_fixed,
  )

  proved require kept_groups_are_fixed

  order_is_fixed = squares.all_changes(before.squares, ((survey, group, _), was, _) => {
    was is none and not before.groups.has((survey, group))
  })

  kept_order_is_fixed =
    tx.keeps_rule("a group's squares and their order never change", order_is_fixed)
  proved require kept_order_is_fixed

  // Otherwise a square could be left out of the order, or the next reserve be missing.
  groups_are_whole = groups.all_changes(before.groups, ((survey, group), _, now) => {
    now?.loaded_in is not none
      or every rank in 0..(now?.size else 0) { squares.has((survey, group, rank)) }
  })
    and squares.all_changes(before.squares, ((survey, group, rank), _, _) => {
      0 <= rank < (groups.read((survey, group), it => it.size) else 0)
    })

  kept_groups_are_whole = tx.keeps_rule("a group has one square for each rank", groups_are_whole)
  proved require kept_groups_are_whole
}
