# Notes

## Open questions
- **Should a square be kept from year to year?** SPEC.md speaks of trends but not of years. For now a survey is one season, with its own map and its own random order.
- **Should an organizer confirm an access problem?** The service can't tell a true refusal from an excuse. For now a volunteer's word replaces the square at once and for good, and the record says who gave it.
- **What if access is refused after the early visit?** For now the reserve comes in and the early count stays in the averages, so a refusal can't be used to drop a poor count.

## Rules that must always hold
1. Once a group is loaded, nobody can change its squares or their random order.
2. Asking again never reshuffles my offer, and it only has sample squares within my reach.
3. A square has one volunteer at a time, who claimed it from their own offer.
4. A square is replaced only for a recorded access problem, never for having few birds, and what comes in is its group's next reserve.
5. A visit that found nothing counts as zero and is never dropped. A missed visit is left out of the averages.
6. A group weighs as much as its share of the map, however many volunteers it drew. A group with no counts is named as a gap, and never taken as zero.
7. Nobody else can see where I travel from.
