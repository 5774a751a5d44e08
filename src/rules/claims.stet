// The rules on which squares may be worked on, and on who holds each.
part of state

fn claim_rules(before: State, after: State, edit tx: Tx) {
  State { fieldwork, .. } = after
  is_organizer = tx.role >= organizer_role

  // A square that has been drawn stays drawn, since problems are only added. What a season
  // opens with was on a drawn square of the one before.
  only_sample = fieldwork.all_changes(
    before.fieldwork,
    (id, was, _) => was is not none or before.is_drawn(id) or after.is_opening(before, id.0),
  )
  kept_only_sample = tx.keeps_rule("nothing is done on a reserve square", only_sample)
  proved require kept_only_sample

  one_holder = fieldwork.all_changes(
    before.fieldwork,
    (id, was, now) => match (was?.holder, now?.holder) {
      (none, none) => true
      (none, some(taker)) => after.is_opening(before, id.0)
        or (taker == tx.user_id
          and before.offer_to(taker, id.0).has(id)
          and was?.needs_volunteer() != false)
      (some(holder), none) => holder == tx.user_id or is_organizer
      (some(holder), some(taker)) => holder == taker
    },
  )

  kept_one_holder = tx.keeps_rule(
    "a square has one volunteer, who claimed it from their offer or kept it",
    one_holder,
  )
  proved require kept_one_holder

  few_are_freed = fieldwork.total_change(before.fieldwork, holders) >= -max_freed_at_once
  kept_few_are_freed = tx.keeps_rule("squares are freed a few at a time", few_are_freed)
  proved require kept_few_are_freed
}
