# Reviews

## 2027-01-09, at 5e5d529

### What was tried
All on the built server, over HTTP.
- 120 random lines of three seasons, with counts, strikes, replacements and corrections. Every figure of the reports and trends agreed with a separate calculation in exact fractions.
- Odd JSON, dates from 0000 to 9999, odd names of members, species and regions, repeated and misspelled filters, and another member's page cursor.
- Races, 60 times each: three claims of a square, four confirmations of a request, a count against dropping its species, and extending a season against opening its next. One side won each time.
- Leaving and joining again under the same name, a kill and restart, and a second server on the same data (refused). With its journal cut short, the server starts without the lost writes, and logs that it removed a torn line.
- 5,000 groups, 50,000 sample squares and 1,000 species. With 40 species a visit, the report took 0.4 s and the trend 1.4 s, also under load. With 500, they took 1.3 s and 8 s, and changing the case of every species took 31 s.

### Bugs
**1. Organizers can't withdraw the offer of a member whose name is an email address, or appoint them.**

Input, in a survey S that's under way:
1. `POST /join` with `{"name": "ann@example.org", "password": "a long password"}` gets 200. She can log in.
2. She gives her reach as `{"latitude": 52, "longitude": 0, "range_km": 30}`, and sends `POST S/offer`.
3. The lead organizer sends `DELETE S/offers/ann@example.org`.
4. She gives her reach again, with latitude 55.
5. The lead organizer sends `PUT /organizers/ann@example.org`.

The right answers to the last three are 204, 200 and 204, as they are for "Ann.Smith". README.md says that these routes withdraw the offer of a volunteer who has moved and appoint an organizer, and NOTES.md that a withdrawal lets the volunteer start again. Neither rules out such a name, and many people would choose one.

The program answered 404 `not_found`, 409 and 404. So she's held to her first place for the whole season, unless she gives up the account and its claims, and the organizer is told only that "it wasn't found". It's the same with the `@` sent as `%40`, and for "ann@home".

### For the owner to decide
Each of these was seen, and could hurt a user, but may be deliberate.
1. **A volunteer can undo a strike, even when the organizer follows README.md.** Ann enters a false late count of 900 skylarks. Olga releases the square, strikes the count out, and withdraws Ann's offer too. Ann asks, is offered the same square, claims it and enters 900 again. The report then has 900 a square, and no sign of the strike. Organizers have no way to bar a member. Should a square be kept from the volunteer whose count was struck out there?
2. **A species that's added partway through a season shows as a fall, with no warning** (open in NOTES.md). 2020 counts 5 wrens on a square. 2021 doesn't list the wren, counts that square, and is then corrected to list it. The trend gives 5, 0 and −100.0, with no gaps, though nobody could have reported a wren. A species that the earlier season didn't list gets null instead.
3. **One account can take the whole sample.** By claiming, entering an empty early count and asking again, one stranger held all 20 squares of a sample, and kept them all in the next season. Organizers can only release and strike them one at a time. Should there be a limit?
4. **A volunteer can rewrite a past season's count at any time.** After the next season had opened, one changed last season's 0 to 500, and the trend showed −99.8. Nothing in the trend or the report says that it was changed.
5. **A volunteer can pick their sample square.** A new account with a range of 1 km, centered on the last square of a group's sample, was offered just that square. README.md names this gap. With more accounts, anyone can try one lake after another.
6. **A lost lead organizer can't be dismissed.** A new lead, added as README.md says, gets 403 `outranked` for `DELETE /organizers/olga`, and the old lead's session still works. That matters if the old lead's password was stolen, or they went without deleting their account.
7. **A counted species can't be renamed** (open in NOTES.md). Correcting "skylark" to "sky lark" after one count gets 409, and the way around it is to enter every such count again.
