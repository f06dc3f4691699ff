# Reviews

## 2027-01-08, at 55ff4cd
**No bug found.**

### What I tried
- Families and the hold for periods by hand, with no list, a partial one and a complete one, including worn labels and 18 odd ways to write a family.
- 73,320 random items in 1,833 books, against a model that I wrote apart from the project's. It checked each verdict, that an item held for a period gets the no-list report, and that the marked part of a model number could change something. The one mismatch needed a longer number than my model tries, and the program was right. These items were dated by `made`, and had no date codes.
- The ends of a range and of an age limit, a date code from the future, and `--today` before a maker began.
- Odd files: nulls, numbers for text, a repeated field, a byte order mark, one cut short, the same list twice, a forged verdict in an id, and a full disk for the output.
- README.md's library example, and large books with very worn labels.

### For the owner to decide
Each of these follows README.md or NOTES.md, but could hurt someone. Unless it says otherwise, today is 2027-01-08, the book is the example's, and the item is a Nidovia crib CR-100 with the serial `004612` and the date code `2110`, which is recalled. "The list" is the complete one in TICKET.md.

1. **A mistyped or placeholder model clears a recalled crib,** unless its maker's list is complete. `CR-1OO`, `CR-I00`, `unknown`, `?` and `???` are each accepted with no warning, though the serial is in the recalled range. So is `CR-100-WH`, as the lot names no family. A serial typed `OO4612` is held. Should a model be questioned too, when it's all that keeps an item out of a lot?
2. **A period that's too short hides a recall while the model stays possible.** This is the open question in NOTES.md, and one worn character is enough. With the list, and `CR-*` as the models of 23-017, the serial `005000` with the date code `2[12]20` is accepted, though it's refused with `2220`.
3. **Two doubts together clear an item that either would hold.** With the list, complete or partial, `CR-[12]00` with the date code `2310` is held with the serial `004612`, but accepted with `4612`. Without the list, `4612` is held for its form.
4. **Leaving the model out clears an item that a worn one holds.** With the list, `["CR-100"]` as the models of 21-104 and the date code `2310`, the crib is accepted with no model, though the hold for periods would stop `CR-*`. The ticket asks for this.
5. **A wrong list or sample clears an item.** If the list has CR-100 as a stroller, `CR-[12]00` is accepted as a CR-200. If CR-100 has the sample `1234`, the serial `4612` is accepted. With the list and the pattern `<Y><WW>`, the code `110` with the serial `005000` is accepted as 2021, though it would be too old if CR-100 was really made in 2011.
6. **Years with no pattern absorb a doubtful date.** With `<YY><WW>` used until 2019 and all of 2018 recalled, `1810` with `made` `from 2019` is accepted as 2020 or later, and the report doesn't say that the code also reads as a recalled week. `19[16]0` is accepted, though `1960` is held.
7. **A maker who prints the calendar year beside the week can escape a recall.** With 2024-11 to 2025-02 recalled, `2401` is accepted as January 2024, though it may be December 30.
8. **Words are taken at face value elsewhere too.** A notice with `"kits": ["N/A"]` is resolved by an item with `"kits": ["n/a"]`. The kinds `car seat` and `car-seat` can both be listed, unlike two such makers, and then a lot for one misses an item of the other.
9. **Swapped digits clear a recalled crib.** The serial `006412` is accepted.
10. **A safe item can be refused.** `004?61` is refused under 000000 to 009999, though it could be 004-61.

### Speed
An item with no model, whose serial is surely recalled, takes time in proportion to its maker's listed models times the lot's ranges. That's 2 s for 200 models and 100 ranges, 17 s for 200 and 1,000, and 62 s for 1,000 of each, against 0.1 s once the model is given. A date code of fifteen `?`, for a pattern as long, takes 5 s with `since` 1990 and 17 s with 1900. I don't count these as bugs, since a group is unlikely to enter them.

## 2027-01-08, at f7d79c7
**One small bug, in where a volunteer is sent. No verdict broke a written rule.** As above, today is 2027-01-08, the book is the example's, and the item is the recalled Nidovia crib CR-100 with the serial `004612` and the date code `2110`, unless it says otherwise.

### Bug: the caret skips a character that could settle the item
NOTES.md says that "the volunteer is sent to the first character that could settle something by itself".

| Input | Right answer | What the program did |
|-|-|-|
| The serial `004[69]??` | The `[69]`, since `0046??` is refused. | It pointed at the last `?`. The item stays held with each of the 36 characters there. |
| `"kits": ["K-?2*"]` | The `?`, since `K-32*` is refused. | It pointed at the `*`, the piece that's missing. The model `CR-?00*` does get its `?`. |

It costs the volunteer a needless look, and the item is rightly held meanwhile. A worn model can be passed over too, which I saw with a complete list. If "settle" was meant only as "rule out a lot" for these labels, then NOTES.md is what's wrong: for a date code, a character that could confirm a doubt does count.

### What I tried
- **Date codes:** 15,000 random items, with up to three of 12 patterns to a maker, years with no pattern, misread codes, and leap days and New Year for today. A model of my own agreed on each verdict, on every line of the report above "Next", and on the character of the date code to read, wherever one could settle something by itself. These items had whole models and serials, and no list.
- **Following the advice:** 40,140 made-up items with worn labels, with and without lists and families, where I read whatever "Next" asked for and screened again. Each ended with its true verdict, and none got stuck.
- **The ticket's "every report is as before":** 38,910 items in books with no family, against a build of 4b1a8c3. Only 33 differed. Each went from accepted to held, with just the report that it gets without the list.
- **The caret in models, serials and kits:** 3,376 held items, with each worn character filled in every way. That found the bug.
- Nine settings of `TZ`, odd periods and names, links and pipes for files, UTF-16, two lists in one file, and the report piped back in.
- **Speed:** a maker with 300 models and 20 notices of 50 models each took at most 2.3 s an item. The slowest was the date code `??????`, at 2 s with `since` 1900 and 34 s with `since` 0.

### For the owner to decide
These are new since the list above. None breaks README.md or NOTES.md.

11. **A lot that's dated wholly in the future recalls nothing, with no warning.** Notices often give date codes, which look like years. With `"made": "2209 to 2235"` in 23-017, a CR-110 with the serial `005000` and the date code `2220` is accepted. So it is with the slip `2032-03 to 2032-08`. Should this be an error, as `1510 to 1530` is?
12. **A maker can be listed twice with another apostrophe or accent.** With `Baby's Dream` holding the notices and `Baby’s Dream` listed too, the crib is accepted under the second. That's also so for `Bébé` and `Bebe`, and for names that differ only by `®`, a minus sign for a dash, a soft hyphen or a zero-width space. The last two can't be seen. The report invites this, since it says to add an unknown spelling to the book.
13. **Natural ways to show doubt about a model clear the crib.** `CR-100?`, `CR-100/CR-110` and `CR-100 or CR-110` are each accepted, though a lot can't have the last two for just this reason. Likewise a lot whose model is `all` or `CR-100-CR-199` is no error, and misses the crib. This widens 1.
14. **A notice with serials of two lengths goes wrong either way.** With 1000 to 1999 as a second range in 21-104's lot, `4612` is accepted, and no longer held. With it as a second lot for CR-100, the safe serials `005000` and `2000` are both held, each for the other lot's form, until the model is listed with samples.
15. **The wrong kind clears an item,** where its maker has no list. The Wrenwalk serial `W0200`, made in 2023, is refused as a carrier, but accepted as a stroller with no word of the notice. That could matter for gear that's both.
16. **A misread date code that still fits clears an item,** as README.md warns. That CR-110 is refused with `2220`, and accepted with `2202`. With the pattern `<MM>/<DD>/<YY>` and the serial `005000`, `1/2/2017` is read as 2017-12-20 and accepted, though `01/02/17` is too old.
17. **Any of a notice's kits resolves all of its lots.** If 21-104 has K-12 for CR-100 and K-13 for CR-110, or needs both, the crib is accepted with K-13 alone. README.md could say to enter such a notice once for each kit.
