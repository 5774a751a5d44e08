# Notes

## Rules that must always hold
1. Once a group is loaded, nobody can change its squares or their random order, and a new season never reshuffles them.
2. Asking again never reshuffles my offer, and it only has sample squares within my reach.
3. A square has one volunteer at a time, who claimed it from their own offer or kept it from the season before.
4. A square is replaced only for a recorded access problem, never for having few birds, and what comes in is its group's next reserve. No square is replaced without an organizer, whatever volunteers do with any number of accounts, and no new season brings one back.
5. A visit that found nothing counts as zero, and a missed visit is left out of the averages. A count leaves the averages only when an organizer strikes it out with a reason, and the report then says so. No volunteer can undo a strike, with any number of accounts, or correct the count that an organizer entered over one.
6. A bird that nobody could report is never taken as zero, and no correction takes a real zero out of a listed species' averages.
7. A group weighs as much as its share of the map, however many volunteers it drew. A group with no counts is named as a gap, and never taken as zero.
8. Nobody else can see where I travel from.
9. No other volunteer can read the reason on my visit, and no volunteer can read one that an organizer enters for a missed visit.
10. A change in which squares or visits were counted never shows as a change in birds. If every pair that covers a species has the same count of it in both seasons, its `before` and `after` are equal.
11. Only an organizer can correct a survey, and only the latest season of its line. A correction that's refused changes nothing.
12. The seasons of a line never overlap.

## Other rules

### Members
- Every name that can join works on each route that takes one. Nobody checks that a name which looks like an email address is the member's own, so an organizer should ask before appointing one.
- Appointing a lead gets 403. A lead who is dismissed is a volunteer, and can be appointed only as an ordinary organizer.
- A member who leaves loses their reaches, offers, claims and requests, shortly afterward. Their visits, strikes and access problems stay, without their name. Even the last organizer may leave.

### Surveys and groups
- A survey can't be removed, so a mistaken map needs a new survey. One from `POST /surveys` has its own map and its own random order.
- A group has at most 20,000 squares. A survey has at most 5,000 groups and 1,000 species, and its targets add up to at most 50,000, counting the groups that it took over.
- Regions, habitats and square codes ignore case. A square's code is used once in a survey, counting the groups that it took over.
- A day begins at UTC+14 and ends at UTC-12.
- When the late window ends, so do offers, new claims, access problems and requests for them. A square can still be released, and a visit reported. A request that's waiting stays listed, and can be dropped but not confirmed.

### Offers and claims
- A range is measured in a straight line to the square's center.
- Once a volunteer has asked for an offer, even an empty one, they can only widen their range. An organizer's withdrawal lets them start again, and they keep their claims.
- Between squares with the same place in their orders, in groups of equal need, the group that was loaded first is offered first.
- An offer doesn't reserve its squares, so the first to claim one gets it. A place is refilled when its square is taken by someone else, is replaced, is counted by this volunteer, or has its late count entered while unclaimed.
- A claim doesn't expire. A released square is offered again unless its late visit has been counted.

### Visits
- A count is at most 1,000,000, and a reason or a note at most 2,000 bytes. A species has to be spelled as on the survey's list.
- A count's date has to be in its window, not in the future, and not after the square's access problem. A count from before the problem stays in the averages.
- A missed visit can be changed to a count. An organizer can report on an unclaimed sample square, and what they enter on a claimed one is its volunteer's visit.
- An organizer's reason for a missed visit is for organizers alone even if it rewords the volunteer's own. An organizer who is dismissed can't read those that they entered.
- A volunteer keeps their claim when their count is struck out. If the square had already left their offer, it doesn't come back.

### Next seasons and corrections
- A next season's groups have the same ids as in the season before.
- A next season that begins too early (400) gets 409 instead if none can be opened yet, or one already has been.
- A square that a volunteer keeps takes no place in their new offer.
- A correction is checked in this order: what `POST /surveys` checks (400), an unknown survey (404), a next season (409), an overlap (400), and a counted species that it drops (409).
- Two names are one species if they differ only in case, in spaces at either end or in how an accent was typed.
- A square's record still shows the zeros and struck counts of a species that has been dropped. A count that's struck out keeps its old spelling.
- If a correction leaves a count's date outside the window, entering it again takes a date in the new one.

### The report and the trend
- They ignore a parameter that's blank. A region or a habitat that no group has gets 404.
- A visit that isn't reported by the end of its window shows as missed. A replaced square shows only as that, and under any count that was struck out. One that needs a volunteer shows as `unclaimed`, and if either visit has been reported, under its missed visits too.
- A `species_unlisted` gap comes last among its group's, and is the only kind that has `species`. `squares_counted`, `squares_paired`, `no_counts`, `no_pairs` and `unpaired` go by all counts, whichever species they cover.
- The trend is over the later season's groups, so one that the earlier season didn't have is under `no_pairs`. A count that was struck out doesn't put a square under `unpaired`, and a count on a square that was then replaced does.
- The trend's figures are rounded once, with a half going to the even digit. So a `before` that shows as 0.0000 may still have a `change_percent`.
