# Notes

## Open questions
- **Should a volunteer be able to correct the count that an organizer enters over a struck one?** It's their visit, and the ticket only names the struck count itself. But they could then put the false count back, against rule 15. So for now they get 409 there too, and only an organizer can change that visit for the rest of its season.

## Rules that must always hold
1. Once a group is loaded, nobody can change its squares or their random order.
2. Asking again never reshuffles my offer, and it only has sample squares within my reach.
3. A square has one volunteer at a time, who claimed it from their own offer or kept it from the season before.
4. A square is replaced only for a recorded access problem, never for having few birds, and what comes in is its group's next reserve. No square is replaced without an organizer, whatever volunteers do with any number of accounts.
5. A visit that found nothing counts as zero, and a missed visit is left out of the averages. A count leaves the averages only when an organizer strikes it out with a reason, and the report then says so.
6. A group weighs as much as its share of the map, however many volunteers it drew. A group with no counts is named as a gap, and never taken as zero.
7. Nobody else can see where I travel from.
8. No other volunteer can read the reason on my visit.
9. A new season never reshuffles the sample, or brings back a replaced square.
10. A change in which squares or visits were counted never shows as a change in birds. If every pair that covers a species has the same count of it in both seasons, its `before` and `after` are equal.
11. Only an organizer can correct a survey, and only the latest season of its line.
12. The seasons of a line never overlap.
13. A correction that's refused changes nothing.
14. A bird that nobody could report is never taken as zero, and no correction takes a real zero out of a listed species' averages.
15. No volunteer can undo a strike, with any number of accounts.
16. No volunteer can read a reason that an organizer enters for a missed visit.

## Other rules
- Anyone may join, and every name that can join works on each route that takes one. Nobody checks that a name which looks like an email address is the member's own, so an organizer should ask before appointing one.
- Appointing someone who is a lead gets 403, and leaves them one. A lead who is dismissed is a volunteer, and can be appointed only as an ordinary organizer. Those whom they appointed stay organizers.
- Leads who were stored before leads had an order can't dismiss each other, but a new lead can dismiss them all.
- A survey is one season. One from `POST /surveys` has its own map and its own random order, and a next season has those of the season before, under the same group ids.
- A survey can't be removed, and its groups can't be edited or removed, so a mistaken map needs a new survey. Groups may be added until it has a next season.
- A next season that begins too early (400) gets 409 instead if none can be opened yet, or one already has been.
- A correction is checked in this order: what `POST /surveys` checks (400), an unknown survey (404), a next season (409), an overlap (400), and a counted species that it drops (409).
- A correction takes two names for one species if they differ only in case, in spaces at either end or in how an accent was typed, as the trend does.
- A species may be dropped if this season's counts of it are all zero or struck out. A square's record still shows those, and a count that's struck out keeps its old spelling.
- A `species_unlisted` gap comes last among its group's, and is the only kind that has `species`. `squares_counted`, `squares_paired`, `no_counts`, `no_pairs` and `unpaired` go by all counts, whichever species they cover.
- A count stays in the averages when a correction leaves its date outside the window. Entering it again takes a date in the new one.
- A square that a volunteer keeps takes no place in their new offer. Keeping is settled when the season opens, so a later count, strike or release in the season before doesn't change it.
- On a square that was replaced in an earlier season, a count's date and species are still checked first (400), and a volunteer gets 404, as on any square that isn't theirs.
- Regions, habitats and square codes ignore case. A square's code is used once in a survey, counting the groups that it took over. A species has to be spelled as on the survey's list.
- The report and the trend ignore a parameter that's blank. A region or a habitat that no group has gets 404.
- The trend is over the later season's groups, so one that the earlier season didn't have is under `no_pairs`. A count that was struck out doesn't put a square under `unpaired`, and a count on a square that was then replaced does.
- The trend's figures are rounded once, with a half going to the even digit. So a `before` that shows as 0.0000 may still have a `change_percent`.
- A range is measured in a straight line to the square's center. It may be as little as 1 km, and may be widened any number of times.
- Once a volunteer has asked for an offer, even an empty one, they can only widen their range. An organizer's withdrawal lets them start again, and leaves their claims alone.
- Between squares with the same place in their orders, in groups of equal need, the group that was loaded first is offered first.
- An offer doesn't reserve its squares, so the first to claim one gets it. A place is refilled when its square is taken by someone else, is replaced, is counted by this volunteer, or has its late count entered while unclaimed.
- Organizers see who claimed a square. Rule 7 covers the reach and the squares that were offered, but not those that were claimed, or whether someone has asked for an offer.
- A claim doesn't expire. A released square is offered again unless its late visit has been counted.
- A count's date has to be in its window, not in the future, and not after the square's access problem. A day begins at UTC+14 and ends at UTC-12.
- A missed visit can be changed to a count, but not the reverse. Only an organizer can correct another volunteer's count. An organizer can also report on an unclaimed sample square.
- What an organizer enters on a claimed square is its volunteer's visit. But only organizers can read the reason for a missed one, even if it rewords the volunteer's own. An organizer who is dismissed can't read those that they entered.
- A visit that isn't reported by the end of its window shows as missed. It can still be reported afterward. A replaced square shows only as that, and under any count that was struck out. One that needs a volunteer shows as `unclaimed`, and if either visit has been reported, under its missed visits too.
- Striking out a count leaves the claim alone. If the square had already left its volunteer's offer, it doesn't come back. An organizer's new count overwrites the struck one, its reason and its gap.
- When the late window ends, so do offers, new claims, access problems and requests for them. A square can still be released. A request that's waiting stays listed, and can be dropped but not confirmed.
- A square whose late visit is counted can't be replaced. A count made before a refusal stays in the averages.
- A member who leaves loses their reaches, offers, claims and requests, shortly afterward. Their visits, strikes and access problems stay, without their name. Even the last organizer may leave.
- A group has at most 20,000 squares. A survey has at most 5,000 groups and 1,000 species, and its targets add up to at most 50,000, counting the groups that it took over. A count is at most 1,000,000, and a reason or a note at most 2,000 bytes.
