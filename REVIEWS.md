# Reviews

## 2027-01-09, at 5e5d529

### What was tried
All on the built server, over HTTP.
- 120 random lines of three seasons, with counts, strikes, replacements and corrections. Every figure of the reports and trends agreed with a separate calculation in exact fractions.
- Odd JSON, dates from 0000 to 9999, odd names of members, species and regions, repeated and misspelled filters, and another member's page cursor.
- Races, 60 times each: three claims of a square, four confirmations of a request, a count against dropping its species, and extending a season against opening its next. One side won each time.
- Leaving and joining again under the same name, a kill and restart, and a second server on the same data (refused). With its journal cut short, the server starts without the lost writes, and logs that it removed a torn line.
- 5,000 groups, 50,000 sample squares and 1,000 species. With 40 species a visit, the report took 0.4 s and the trend 1.4 s, also under load. With 500, they took 1.3 s and 8 s, and changing the case of every species took 31 s.

### Bugs
**1. Organizers can't withdraw the offer of a member whose name is an email address, or appoint them.**

Input, in a survey S that's under way:
1. `POST /join` with `{"name": "ann@example.org", "password": "a long password"}` gets 200. She can log in.
2. She gives her reach as `{"latitude": 52, "longitude": 0, "range_km": 30}`, and sends `POST S/offer`.
3. The lead organizer sends `DELETE S/offers/ann@example.org`.
4. She gives her reach again, with latitude 55.
5. The lead organizer sends `PUT /organizers/ann@example.org`.

The right answers to the last three are 204, 200 and 204, as they are for "Ann.Smith". README.md says that these routes withdraw the offer of a volunteer who has moved and appoint an organizer, and NOTES.md that a withdrawal lets the volunteer start again. Neither rules out such a name, and many people would choose one.

The program answered 404 `not_found`, 409 and 404. So she's held to her first place for the whole season, unless she gives up the account and its claims, and the organizer is told only that "it wasn't found". It's the same with the `@` sent as `%40`, and for "ann@home".

### For the owner to decide
Each of these was seen, and could hurt a user, but may be deliberate.
1. **A volunteer can undo a strike, even when the organizer follows README.md.** Ann enters a false late count of 900 skylarks. Olga releases the square, strikes the count out, and withdraws Ann's offer too. Ann asks, is offered the same square, claims it and enters 900 again. The report then has 900 a square, and no sign of the strike. Organizers have no way to bar a member. Should a square be kept from the volunteer whose count was struck out there?
2. **A species that's added partway through a season shows as a fall, with no warning** (open in NOTES.md). 2020 counts 5 wrens on a square. 2021 doesn't list the wren, counts that square, and is then corrected to list it. The trend gives 5, 0 and −100.0, with no gaps, though nobody could have reported a wren. A species that the earlier season didn't list gets null instead.
3. **One account can take the whole sample.** By claiming, entering an empty early count and asking again, one stranger held all 20 squares of a sample, and kept them all in the next season. Organizers can only release and strike them one at a time. Should there be a limit?
4. **A volunteer can rewrite a past season's count at any time.** After the next season had opened, one changed last season's 0 to 500, and the trend showed −99.8. Nothing in the trend or the report says that it was changed.
5. **A volunteer can pick their sample square.** A new account with a range of 1 km, centered on the last square of a group's sample, was offered just that square. README.md names this gap. With more accounts, anyone can try one lake after another.
6. **A lost lead organizer can't be dismissed.** A new lead, added as README.md says, gets 403 `outranked` for `DELETE /organizers/olga`, and the old lead's session still works. That matters if the old lead's password was stolen, or they went without deleting their account.
7. **A counted species can't be renamed** (open in NOTES.md). Correcting "skylark" to "sky lark" after one count gets 409, and the way around it is to enter every such count again.

## 2027-01-09, second review, at 9b67eb5

### What was tried
All on the built server, over HTTP, and mostly where the first review didn't look. Its bug hasn't been mended yet.
- Data saved by the builds at 583fb6a and 9f23ae4, opened by this one, then corrected and carried into a next season. Reports, offers, claims and orders were unchanged. The build at 583fb6a refuses the newer data, and leaves it whole.
- 16 volunteers and an organizer at once for 41,000 requests, with members leaving and six kills. No confirmed replacement was lost, no reserve came in twice, no leaver kept a square, and nobody read another's reason.
- Lists in pages of 1 to 1,000, and the waiting requests while they're being confirmed. Idempotency keys, repeated and borrowed. Odd paths, filters and bodies, and changes of role.
- 300 ranges just short of a square and just past it, with the poles and the date line, against a separate formula.
- The data folder behind a link, swapped while in use (503), and unable to grow (507). Nothing that had been accepted was lost.
- A line of 61 seasons, whose last took 1.5 s to load 20,000 squares. 400 connections asking for offers on a sample of 50,000, which didn't hold up another volunteer. Corrections of the largest counts while others write, and a kill straight after one.

### Bugs
**1. In a large survey, a species' case can't be corrected while any volunteer is using the service.** No data is lost, and it takes several million entries in the season's counts.

Input:
1. A survey S that's under way lists 600 species, the first of them "skylark". It has one group of 15,000 squares, with a target of 15,000.
2. Both visits are counted on every square. Each count finds 30 species and gives the rest as 0, as a checklist form would.
3. One volunteer sends `PUT S/reach` once a second.
4. Meanwhile an organizer sends `PUT S`, with "Skylark" as the only change.

The right answer is 200, with the new spelling. The survey is well within the limits in NOTES.md, the ticket says that a correction works "before, during and after the season", and README.md that the counts take the new spelling.

The program answered 503 `unavailable`, "it can't be done now", after 12 to 16 s, on each of three tries. Each try also held up the volunteer's write for 10 s. With nobody else writing, the same request got 200 after 15 s. It's the same with 50,000 squares and 150 species a visit. With 40 a visit it got 200, and held up other writes for 5 s. The times are from a machine with four cores.

### For the owner to decide
Each of these was seen, and could hurt a user, but may be deliberate.
1. **A bird that has vanished can be dropped from the trend without a trace** (NOTES.md allows the drop). A square has 5 of a species in 2025, and none on the same visit in 2026. Correcting 2026's list to leave it out gets 200, since its counts are all zero. The trend then has neither its fall of 100% nor a gap. Should the trend name the species that only the earlier season lists?
2. **A correction can move a season away from its counts, and so get around rule 12** (NOTES.md keeps such counts). S has a count dated 10 April 2025. Correcting S to 2024 gets 200, and a next season can then be opened for 2025. With a count dated 2 April 2025 there, the trend gave −50.0 with no gap, though its `before` was counted eight days later than its `after`. S can then no longer be put right.
3. **An organizer can confirm a request that they haven't read.** Bob asks for a replacement with `refused`, "farmer said no". He drops that, and asks with `unsafe`, "dull, no birds". An organizer who had read the first sends the confirmation, and the square is replaced for good on the second.
4. **A reason that an organizer enters for one volunteer can be read by the next** (the rule is in NOTES.md). Ann releases a square without reporting her early visit, and Bob claims it. Olga enters that visit as missed, with "Ann was in hospital". Bob's `GET Q` shows those words. They'd have been hidden if Ann had reported the visit first.
5. **Turkish names don't ignore case.** "ibibik" and "İbibik" are two species. A survey may list both, correcting one to the other after a count gets 409 `species_counted`, and the trend between them is null.
6. **Members can take names that look alike.** "olgа", with a Cyrillic last letter, joined beside the lead organizer "olga". A name is all that a square's record shows of who holds it or reported its access problem.
7. **`/healthz` says `ok` while nothing can be saved,** as when the data folder had been swapped and a write had just got 503. README.md only promises that the server is up, but a monitor would miss that counts are being refused.
