# Reviews

## 2027-01-08, at 55ff4cd
**No bug found.**

### What I tried
- Families and the hold for periods by hand, with no list, a partial one and a complete one, including worn labels and 18 odd ways to write a family.
- 73,320 random items in 1,833 books, against a model that I wrote apart from the project's. It checked each verdict, that an item held for a period gets the no-list report, and that the marked part of a model number could change something. The one mismatch needed a longer number than my model tries, and the program was right. These items were dated by `made`, and had no date codes.
- The ends of a range and of an age limit, a date code from the future, and `--today` before a maker began.
- Odd files: nulls, numbers for text, a repeated field, a byte order mark, one cut short, the same list twice, a forged verdict in an id, and a full disk for the output.
- README.md's library example, and large books with very worn labels.

### For the owner to decide
Each of these follows README.md or NOTES.md, but could hurt someone. Unless it says otherwise, today is 2027-01-08, the book is the example's, and the item is a Nidovia crib CR-100 with the serial `004612` and the date code `2110`, which is recalled. "The list" is the complete one in TICKET.md.

1. **A mistyped or placeholder model clears a recalled crib,** unless its maker's list is complete. `CR-1OO`, `CR-I00`, `unknown`, `?` and `???` are each accepted with no warning, though the serial is in the recalled range. So is `CR-100-WH`, as the lot names no family. A serial typed `OO4612` is held. Should a model be questioned too, when it's all that keeps an item out of a lot?
2. **A period that's too short hides a recall while the model stays possible.** This is the open question in NOTES.md, and one worn character is enough. With the list, and `CR-*` as the models of 23-017, the serial `005000` with the date code `2[12]20` is accepted, though it's refused with `2220`.
3. **Two doubts together clear an item that either would hold.** With the list, complete or partial, `CR-[12]00` with the date code `2310` is held with the serial `004612`, but accepted with `4612`. Without the list, `4612` is held for its form.
4. **Leaving the model out clears an item that a worn one holds.** With the list, `["CR-100"]` as the models of 21-104 and the date code `2310`, the crib is accepted with no model, though the hold for periods would stop `CR-*`. The ticket asks for this.
5. **A wrong list or sample clears an item.** If the list has CR-100 as a stroller, `CR-[12]00` is accepted as a CR-200. If CR-100 has the sample `1234`, the serial `4612` is accepted. With the list and the pattern `<Y><WW>`, the code `110` with the serial `005000` is accepted as 2021, though it would be too old if CR-100 was really made in 2011.
6. **Years with no pattern absorb a doubtful date.** With `<YY><WW>` used until 2019 and all of 2018 recalled, `1810` with `made` `from 2019` is accepted as 2020 or later, and the report doesn't say that the code also reads as a recalled week. `19[16]0` is accepted, though `1960` is held.
7. **A maker who prints the calendar year beside the week can escape a recall.** With 2024-11 to 2025-02 recalled, `2401` is accepted as January 2024, though it may be December 30.
8. **Words are taken at face value elsewhere too.** A notice with `"kits": ["N/A"]` is resolved by an item with `"kits": ["n/a"]`. The kinds `car seat` and `car-seat` can both be listed, unlike two such makers, and then a lot for one misses an item of the other.
9. **Swapped digits clear a recalled crib.** The serial `006412` is accepted.
10. **A safe item can be refused.** `004?61` is refused under 000000 to 009999, though it could be 004-61.

### Speed
An item with no model, whose serial is surely recalled, takes time in proportion to its maker's listed models times the lot's ranges. That's 2 s for 200 models and 100 ranges, 17 s for 200 and 1,000, and 62 s for 1,000 of each, against 0.1 s once the model is given. A date code of fifteen `?`, for a pattern as long, takes 5 s with `since` 1990 and 17 s with 1900. I don't count these as bugs, since a group is unlikely to enter them.
