// The rules on adding a survey and correcting it.
part of state

fn survey_rules(before: State, after: State, edit tx: Tx) {
  State { surveys, earlier_lists, fieldwork, .. } = after
  is_organizer = tx.role >= organizer_role

  surveys_stay =
    surveys.all_changes(before.surveys, (_, _, now) => now is not none and is_organizer)
  kept_surveys_stay =
    tx.keeps_rule("a survey is added or corrected by an organizer, and stays", surveys_stay)
  proved require kept_surveys_stay

  only_latest = surveys.all_changes(before.surveys, (id, was, _) => {
    was is none or not after.has_next_season(id)
  })

  kept_only_latest = tx.keeps_rule("only the latest season is corrected", only_latest)
  proved require kept_only_latest

  birds_stay_listed = surveys.all_changes(before.surveys, (id, was, now) => {
    (some(earlier), some(later)) = (was, now) else return true
    find_counted(fieldwork, id, earlier.names_missing_from(later)) is none
  })

  kept_birds_stay_listed =
    tx.keeps_rule("a species that has been counted stays on the list", birds_stay_listed)
  proved require kept_birds_stay_listed

  // Otherwise a correction would change which species the season's counts cover.
  lists_are_kept = earlier_lists.all_changes(before.earlier_lists, ((id, number), was, now) => {
    was is none
      and number == before.list_number(id)
      and now == before.surveys.get(id)?.species
      and now != surveys.get(id)?.species
  })
    and surveys.all_changes(before.surveys, (id, was, now) => {
      was is none or was?.species == now?.species or earlier_lists.has((id, before.list_number(id)))
    })

  kept_lists_are_kept =
    tx.keeps_rule("a list of species that's replaced is kept under its number", lists_are_kept)
  proved require kept_lists_are_kept
}
