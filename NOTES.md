# Notes

## Open questions
None.

## Rules that must always hold
Where a maker lists its models, an item is taken to be one of its possible models, made on one of that model's days. If it has none, it's taken as if there were no list.

1. An item is never accepted while its unreadable characters could put it inside an unresolved recall.
2. An item is never accepted while it could be older than the group's limit for its kind.
3. A serial range includes both of its ends, and keeps its leading zeros.
4. A repair kit clears only the notices that name it.
5. An item is refused only if it's recalled or too old whichever letters and digits its labels hide.
6. A held item always comes with something to look for next, and nobody is sent to a character that was already read.
7. An item is never accepted while only a serial of the wrong form keeps it out of an unresolved recall. A form isn't wrong for a model that has a sample of it.
8. The form of its serial never gets an item refused.
9. A date code that fits no pattern never clears an item that would be held without a date code.
10. An item is never accepted while any possible model, listed or not, could be too old or under an unresolved recall on any of that model's days.
11. An item with no possible model is never accepted, and is refused only if it would be without the list.
12. A sample never takes a serial out of a range.
13. An item is never accepted while its model label could be a listed model that only its period rules out, and as that model it could be under an unresolved recall on the item's own days. This doesn't apply if the model is left out or is only `*`.
14. A model number that's read in full gets the same verdict under a family that has it as under a lot that names it.
15. An item with no possible listed model is never accepted while only its model keeps it out of an unresolved lot whose ranges surely have its serial.
16. A doubt about its model never gets an item refused.
17. A volunteer is sent to the first character of a label that could settle something by itself, if it has one.

## Other rules
- Serials run 0 to 9 and then A to Z, character by character. A range's ends must be the same length.
- A serial's form is questioned only if the item would otherwise be accepted. The report names the first such lot in the book by its first range, as it's written there, and doesn't list that notice as one that may apply. A kit that was read in full ends the question, and a worn one doesn't.
- A model is questioned as a slip only if no other rule holds or refuses the item. The report names the first such notice in the book, and doesn't list it as one that may apply. A kit that was read in full ends the question, and a worn one doesn't.
- A serial is surely in a lot's ranges if they have it between them, taking each `?` for a letter or digit. `??-???` is nothing but `?`s, and `?*` and `[0-Z]` aren't.
- A worn serial has a sample's form if any reading of it does. The form is still questioned for each other possible model that could put the item in the lot.
- A `?` may be a letter, so `01??` is held against 0100 to 0199, and `01[0-9][0-9]` is refused.
- A `?` inside a label may also hide a dash or a space, so `CR?100` could be CR-100. That can stop an item from being accepted, but not from being refused on its model or serial: `004?61` is refused under 000000 to 009999, though it could be 004-61.
- A listed model that's possible only through such a dash is judged like any other, so it can get an item refused or stop that. An unlisted one counts toward a refusal only if every other reading of the label is listed.
- An item that's held by rule 13 gets the report that it would without the list. If that would refuse it, though a `?` that hides a dash leaves it a safe model, rule 5 wins and it's held.
- An item isn't held where a listed period rules out only the recalled ones of its days, since dating an item is what the list is for. With CR-100 listed until 2021 and `CR-*` recalled for 2022, a `CR-100` made `from 2020` is accepted, though it's held without the list.
- Rule 13 asks only about recalls. A model that its period rules out doesn't hold an item for its age or its serial's form. The rule does apply to `**` and `?*`.
- A family has each number that begins with its letters and digits, wherever the dashes are, so `CR-100-*` has CR-1000. One dash or dot may come before the star.
- A worn model is refused under families if all of its readings are in them, as `CR-1?0` and `CR-1*` are under `CR-1*`. In a label that has a `*`, that includes the readings in which a `?` hides a dash.
- A "Matches" line leaves out a family that has none of the item's possible models.
- With a complete list, each family needs a listed model, though that one may be unable to be in the lot, so long as some listed model could be.
- Characters are taken as typed: O isn't 0. Write `[O0]` when unsure.
- Labels, and the book's numbers and patterns, use only A to Z and digits. `12..56`, `12_456` and `1234-` are errors, since they may mean that a piece is missing.
- Spaces before or after a lot's model don't count. Kit numbers and the ends of ranges may have slashes and spaces, as labels may.
- Brackets stand for one character, so `[10-19]` is an error. Write `1[0-9]`. `[0-38]` looks the same, so write `[01238]`.
- Any one of a notice's kits resolves it, but only once its number is read in full. A worn kit number that could be one of them stops that notice from refusing the item.
- Several notices, or a notice and the age limit, can refuse an item together when none would alone.
- An item is within its age limit through its anniversary. One made on February 29 is over it on March 1.
- Weeks are ISO weeks for every maker. The year beside a week is that week's year, unless the pattern has a month or a day of the year. A day of the month doesn't change it.
- No item was made after today, or before its maker's first year.
- A date code can't rule out days for which the book has no pattern.
- A date code that fits none of its maker's patterns, on any of that maker's days when they were used, rules out no day and has no more to tell. A worn code fits a pattern if any reading of it does. So with `<YY><WW>` used until 2019 and 2018 recalled, `19[16]0` is accepted like `1910`, though `1960` is held.
- A date code that fits a pattern only on days that `made` or the models rule out still leaves the years with no pattern. In that same book, `1710` with `made` `from 2018` is dated to 2020 or later, and accepted.
- An item's dates fit no day if `made` allows none of its maker's days, or if each that it allows has a pattern and the date code fits none. It's then held, unless it would be refused on every day of its maker's. It has no possible model, even with a partial list.
- Without a listed maker, an item is held even if no notice could match it, or refused if `made` shows that it's too old. Its report lists every maker's notices that could fit, whatever their lists of models say.
- The next marking is the one that could rule out the most lots, counting the age limit as one, and taking each `?` in a model or serial for a letter or digit. Ties go to model, serial, date code and kit, in that order. When the date code has no more to tell, a full date is asked for.
- A model also rules out the lots and the age limit that its days miss, and a date also rules out the lots that have no model possible on it. Every possible listed model counts, even through a dash. A reading that would leave no possible model settles nothing.
- A character settles something if reading it as some letter or digit could rule out a lot or the age limit, or confirm one. It confirms one that the label could have ruled out if the rest of it no longer could, even if other labels still could. It also does if it leaves only models and days that the lot has, or only days that are too old.
- A `*` isn't a character. If no character could settle something by itself, the volunteer is sent to a part that could once those before it are read. In a kit's number, that's the first `*`, or else the first worn character.
- Names of makers and kinds ignore case. An item's maker and kind have to be spaced, punctuated and accented as in the book, though it can't list two names that differ only in those ways. There the apostrophes ʼ and ʻ count as punctuation, and æ, œ, ð and þ as letters of their own.
- Ids are compared exactly, so `a` and `A` are two items. A repeated id is an error, and then nothing is screened.
- An unlisted kind, an unknown field, a notice dated before its maker's first year, or a lot whose period begins after today is an error, and then nothing is screened. Today is the day that `--today` gives. A listed model or a pattern may begin after it.
- A report lists up to four possible periods, and sums up any more. So it does for listed models, and `one that isn't listed` doesn't count toward the four.
- A maker's `models` can't be empty, but a model's `serials_like` can.
