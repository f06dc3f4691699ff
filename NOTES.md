# Notes

## Open questions
None.

## Rules that must always hold
Where a maker lists its models, an item is taken to be one of its possible models, listed or not, made on one of that model's days. If it has none, it's taken as if there were no list.

1. An item is never accepted while it could be inside an unresolved recall, or older than the group's limit for its kind, however its unreadable characters are filled in.
2. An item with no possible model is never accepted.
3. An item is never accepted while only one of these keeps it out of an unresolved recall:
   - A serial of the wrong form. A form isn't wrong for a model that has a sample of it.
   - The period of a listed model that its label could be, where that period has none of the item's days. This doesn't apply if the model is left out or is only `*`.
   - Its model, where no listed model is possible and the lot's ranges surely have its serial.
4. An item is refused only if it's recalled or too old whichever letters and digits its labels hide. So neither the form of its serial nor a doubt about its model ever gets it refused.
5. A serial range includes both of its ends, and keeps its leading zeros. A sample never takes a serial out of one.
6. A repair kit clears only the notices that name it.
7. A date code that fits no pattern never clears an item that would be held without a date code.
8. A model number that's read in full gets the same verdict under a family that has it as under a lot that names it.
9. A held item always comes with something to look for next. In a label, that's the first character that could settle something by itself, if it has one, and never one that was already read.

## Other rules
These are the ones that neither SPEC.md nor README.md gives.

### What can be entered
- Labels, and the book's numbers and patterns, use only A to Z and digits. `12_456` is an error, as `12..56` and `1234-` are, since it may mean that a piece is missing.
- Brackets stand for one character, so `[10-19]` is an error. Write `1[0-9]`. `[0-38]` looks the same, so write `[01238]`.
- Serials run 0 to 9 and then A to Z, character by character. A range's ends must be the same length.
- Spaces before or after a lot's model don't count, and one dash or dot may come before a family's star. Kit numbers and the ends of ranges may have slashes and spaces, as labels may.
- An item's maker and kind ignore case, but have to be spaced, punctuated and accented as in the book. In the book's check for two spellings of a name, the apostrophes ʼ and ʻ count as punctuation, and æ, œ, ð and þ as letters of their own.
- Ids are compared exactly, so `a` and `A` are two items.
- An unlisted kind, an unknown field, or a notice dated before its maker's first year is an error. After any error, nothing is screened.
- A listed model or a pattern may begin after today, and a model's `serials_like` may be empty.

### Worn labels
- A `?` may be a letter, so `01??` is held against 0100 to 0199, and `01[0-9][0-9]` is refused.
- A `?` that may hide a dash or a space can stop an item from being accepted, as in `CR?100`, but not from being refused on its model or serial: `004?61` is refused under 000000 to 009999, though it could be 004-61.
- A listed model that's possible only through such a dash is judged like any other, so it can get an item refused or stop that. An unlisted one counts toward a refusal only if every other reading of the label is listed.
- A worn model is refused under families if all of its readings are in them, as `CR-1?0` and `CR-1*` are under `CR-1*`. In a label that has a `*`, that includes the readings in which a `?` hides a dash.
- A worn kit number that could be one of a notice's kits stops that notice from refusing the item.
- Several notices, or a notice and the age limit, can refuse an item together when none would alone.

### Dates
- No item was made after today, or before its maker's first year.
- An item is within its age limit through its anniversary. One made on February 29 is over it on March 1.
- A date code can't rule out days for which the book has no pattern, even if it fits one only on days that `made` or the models rule out. So with `<YY><WW>` used until 2019 and 2018 recalled, `1710` with `made` `from 2018` is dated to 2020 or later, and accepted.
- A date code fits a pattern if any reading of it does, on any of the maker's days when that pattern was used. One that fits none has no more to tell. In that same book, `19[16]0` is accepted like `1910`, though `1960` is held.
- An item's dates fit no day if `made` allows none of its maker's days, or if each that it allows has a pattern and the date code fits none. It then has no possible model, even with a partial list, and is refused only if it would be on every day of its maker's.

### Holds
- Without a listed maker, an item is held even if no notice could match it, and refused only if `made` shows that it's too old. Its report lists every maker's notices that could fit, whatever their lists of models say.
- The question about a serial's form names the first such lot in the book, by its first range as it's written there. The one about a slip in the model names the first such notice. Neither lists that notice as one that may apply. A kit that was read in full ends either question, and a worn one doesn't.
- A worn serial has a sample's form if any reading of it does. The form is still questioned for each other possible model that could put the item in the lot.
- A serial is surely in a lot's ranges if they have it between them, taking each `?` for a letter or digit. `??-???` is nothing but `?`s, and `?*` and `[0-Z]` aren't.
- The hold for a listed period asks only about recalls, and not about age. It does apply to the models `**` and `?*`. If the report without the list would refuse the item, though a `?` that hides a dash leaves it a safe model, it's held.

### What to look for next
- The next marking is the one that could rule out the most lots, counting the age limit as one, and taking each `?` in a model or serial for a letter or digit. Ties go to model, serial, date code and kit, in that order.
- A model also rules out the lots and the age limit that its days miss, and a date also rules out the lots that have no model possible on it. Every possible listed model counts, even through a dash. A reading that would leave no possible model settles nothing.
- A character settles something if reading it as some letter or digit could rule out a lot or the age limit, or confirm one. It confirms one that the label could have ruled out if the rest of it no longer could, even if other labels still could. It also does if it leaves only models and days that the lot has, or only days that are too old.
- A `*` isn't a character. If no character could settle something by itself, the volunteer is sent to a part that could once those before it are read. In a kit's number, that's the first `*`, or else the first worn character.

### The report
- A "Matches" line leaves out a family that has none of the item's possible models.
- A report lists up to four possible periods, and sums up any more. So it does for listed models, and `one that isn't listed` doesn't count toward the four.
