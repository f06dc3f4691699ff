# Donated Baby Gear Check

This is a library, and a small command, for a parents' group that passes along secondhand cribs, strollers and carriers. A volunteer enters what can be read on an item's worn labels. The program screens that against the group's *book* of recall notices and age limits, and the item is accepted, refused or held. A held item comes with the thing to look for next.

**It knows only the notices that you enter,** and it trusts what you type. Read [what can go unnoticed](#what-can-go-unnoticed) before you rely on it.

## Screening an item
Here is a crib with a few characters rubbed away. Its model is CR-100 or CR-110. The third digit of its serial is a 4 or a 7, and the fourth can't be read at all. From the project's folder, run:

    stet build
    echo '[{"id": "oak crib", "kind": "crib", "maker": "Nidovia",
            "model": "CR-1[01]0", "serial": "00[47]?31", "date_code": "2110"}]' |
      tmp/main example/book.json - --today 2027-01-08

It prints this report:

    oak crib: HELD
      Made: 2021-03-08 to 2021-03-14
      May be recalled by Nidovia notice 21-104: the slats can come loose
        Matches model CR-100 or CR-110, serial 004531 to 004931
        Kit K-12 would resolve it
      Next: read this part of the serial number: 00[47]?31
                                                   ^

So take a closer look at that digit. If it's a 7, change the serial to `007?31` and run the command again, and the crib is accepted.

In place of `-`, you can name a file of items. [example/items.json](example/items.json) has five, and gives [example/report.txt](example/report.txt). The example's makers and notices are made up. Without `--today`, the command uses the local date. It exits with 0 if every item is accepted, 1 if any is held or refused, 2 for bad input, and 3 if output was lost.

## Writing an item
Each item has an `id` that no other has, and a `kind` that's in the book. Add whatever you know of its `maker`, `model`, `serial`, `date_code`, `made` and `kits`. Leave out anything that's gone altogether, since a word such as `unknown` would be taken for the number. Write the worn parts of a model, serial, date code or kit number like this:

| Write | For |
|-|-|
| `?` | one character that can't be read, which inside a label may be a dash |
| `[38]`, `[0-9]` | one of these characters |
| `*` | a missing piece of any length |

Case, spaces and `-`, `.` or `/` between characters don't count. The letter O isn't the digit 0, so write `[O0]` if you can't tell.

`kits` lists the repair kits that are fitted, as in `["K-12"]`. A kit counts only once its number is read in full. Write `["*"]` for one whose number is gone.

`made` is for a plain date of manufacture, from a label or a date wheel. It's a *period*: `2021`, `2021-03`, `2021-03-15`, `2019 to 2021-03`, `from 2019` or `until 2021`. An item may be made long before it's sold, so enter a receipt's date with `until`.

## When an item is held
An item is refused if it's recalled or too old whichever letters and digits its labels hide. If it's only in doubt, it's held for the first of these reasons that applies. Do what its "Next" line says, correct the item or the book, and screen it again.

**1. Its maker isn't known.**
- `Next: find the maker's name` means that the item has no `maker`. Look for a brand on it.
- `Next: check the maker's name, or add Nidova to the book` means that the book has no such maker. First see whether the book spells it another way. If it's really new, add it with its notices.

**2. Its dates fit no day.**
- `Next: check the date code and any other date, which fit no day of this maker's` means that `date_code` or `made` is wrong, or that the book lacks one of the maker's patterns. Read both again.

**3. It can be none of the models on its maker's [list](#lists-of-models).** Then the entry or the list is wrong, so the item is screened as if there were no list, and is held unless that refuses it.
- `Next: check the model number, or add it to Nidovia's models in the book` means that a complete list has no such number. Read it again, and list it if it's right.
- `Next: check the model number, kind and dates, which fit none of Nidovia's models` means that the number is listed, but for another kind or period. Check those on the item and in the list.

**4. It may be recalled or too old, depending on what wasn't read.**
- `Next: find the model number`, `Next: find the serial number`, `Next: find the date code` or `Next: find the repair kit's number` means that none of that marking was entered. Look for it on the item.
- `Next: read this part of the serial number: 00[47]?31` has a `^` under the part to look at more closely. It may name any of those four markings.
- `Next: find the full date when it was made, as on a molded date wheel` means that the date code has no more to tell. Enter what you find as `made`.

**5. Its serial may be mistyped.**
- `Next: check the serial number, which isn't in the form of 004500 to 004999 in Nidovia notice 21-104` means that the item could otherwise be in an unresolved lot, and its serial has the form of none of that lot's ranges, as with `4612` or `OO4612`. Read it again, with its leading zeros. A real serial of another form can't be told from a slip, so it stays held until the book lists its model with a sample of that form.

A serial has a range's *form* if it's as long as the range's ends, with a digit wherever both have a digit, and a letter wherever both have a letter. A worn one has the form if any reading of it does.

**6. It could be a recalled model that's listed for other dates.** A list's periods are often guesses. So an item is held if its label could be a listed model that only its period rules out, and as that model it could be under an unresolved notice, going by the item's own dates. For example, a 2023 crib marked `CR-1[01]0` isn't cleared of a notice for CR-100 just because that's listed until 2021. It gets the report that it would without the list, with one of the lines from reason 4.

**7. Its model may be mistyped.**
- `Next: check the model number, which is all that rules out Nidovia notice 21-104, or add it to Nidovia's models in the book` means that no listed model is possible, and that the item could be in an unresolved lot but for its model. Read the model again. A real one that isn't recalled stays held until it's listed.

That question is asked only if the model is nothing but `?`s, or if the lot has serial ranges and the serial is in them whichever letters and digits it hides. So `CR-1OO` is held with the serial `004612`, but not with `004?12`.

## Writing the book
[example/book.json](example/book.json) is a small book to start from.

**Kinds and makers.** Each of the `kinds` of equipment has a `name`, and `max_age_years` if it has a limit. Each of the `makers` has a `name`, its `date_codes` and `notices`, and `since`, the first year in which it made anything. If you aren't sure of that, give an early year. Two makers, or two kinds, can't have names that differ only in case, accents, spaces, punctuation, symbols or invisible characters.

**Notices.** A notice has an `id`, a `hazard`, the `lots` that it recalls, and its `kits`. A lot may be limited by `kind`, `models`, ranges of `serials` and a period `made`. That period may end after today, but it's an error if it begins after today, as when the date codes `2209 to 2235` are entered as years.

Any one of a notice's kits resolves all of its lots. **So if a notice needs two kits, or a different kit for each lot, enter it once for each kit,** with the same `id` and the lots that need that kit.

**Models in a lot.** List each model by itself. A slash or a space inside one is an error, so write a dash for a real one. A name that ends in `*` is a *family*, which has every model number that begins with what's before the star. So `"models": ["CR-1*", "ST-10"]` recalls CR-1, CR-100-WH, CR-1000 and ST-10. Case, dashes and dots don't count, so `CR-100-*` is `cr100*`, and has CR-1000 too. A star alone or anywhere else is an error, and so are `?` and brackets.

**Date codes.** A date code has a `pattern`, and the period when it was `used` if that wasn't always. A code that fits no pattern may be misread, so it isn't taken to be from the years that have none: it rules out no day.

| In a pattern | Means |
|-|-|
| `<YYYY>`, `<YY>`, `<Y>` | the year, or its last digits |
| `<MM>`, `<DD>`, `<WW>`, `<DDD>` | the month, day, ISO week or day of the year |
| `<M:ABCDEFGHJKLM>` | a letter for each month |
| `<Y2010:ABCDE>` | a letter for each year, where A is 2010 and then they repeat |
| `?`, or a letter or digit | any character, or just that one |

Write out every letter of a list, with nothing between them. `<Y2010:A-E>` is an error.

Weeks are always ISO weeks, which start on Monday. The year beside one is the year of its Thursday, unless the pattern also has a month, in digits or as a letter, or a day of the year. Then it's the calendar year.

## Lists of models
A maker may list its `models`, so that a model number can date an item, and a mistyped one is noticed:

    "models_complete": true,
    "models": [
      {"name": "CR-50", "kind": "crib", "made": "2005 to 2014"},
      {"name": "CR-100", "kind": "crib", "made": "2015 to 2021", "serials_like": ["N1234567"]},
      {"name": "CR-110", "kind": "crib", "made": "from 2021"}
    ]

Each has a `name`, written as in a lot but never as a family. It may have a `kind`, a period `made`, and `serials_like`, which are *samples*: real serials, read in full. The list is partial unless the maker has `"models_complete": true`. If you aren't sure, leave the list partial and give a wide period.

A listed model is *possible* if the item's label could be its name, even through a `?` that hides a dash, and its kind and period fit the item's kind and some of its days. With a partial list, so is any unlisted number that the label could be, on all of the item's days. Each possible model is judged on its own days, and the report names them, as in `Model: CR-100 or one that isn't listed`.

A serial's form isn't questioned for a model that has a sample of that form: the same length, with digits and letters in the same places. A serial rules out no model, and a sample never takes a serial out of a range.

These are errors in the book:
- An empty list, or a complete one that's missing.
- A model listed twice, ignoring case, dashes and dots, or with an unlisted kind, or dated before its maker's first year.
- A lot that names a model whose kind or period keeps it wholly out of that lot. A family may have such models.
- With a complete list, a lot that names an unlisted model or a family with no listed model, or that no listed model could be in.

## What can go unnoticed
Each of these can get an unsafe item accepted with no warning.

In an item:
- A slip in a serial isn't noticed if it keeps the form, as 006412 does for 004612. Nor is one that has the form of another of the lot's ranges, or of a sample.
- **Apart from reason 7, a slip in a model goes unnoticed unless its maker's list is complete,** as `CR-11O` does under a lot that goes only by model and date. Even then, a slip that gives another possible model isn't noticed.
- A misread date code may go unnoticed if it still fits a pattern.
- The wrong `kind` can take an item out of a lot, or give it another age limit.

In the book:
- Without a star, a name in a lot is one model. So `CR-1XX`, `all` and `CR-100-CR-199` miss CR-100, and `CR-100` misses CR-100-WH.
- A word such as `N/A` in a notice's `kits` is taken for a kit's number, and an item with the same word is cleared.
- **The check for two spellings of one name covers only the accents of Western European letters,** which are àáâãäå ç èéêë ìíîï ñ òóôõöø ùúûü ýÿ and their capitals. So `Bébé` and `Bebe` are an error, but `Čáp` and `Cap` aren't, and nor are letters of two scripts that look alike. An item under one spelling misses the other's notices.
- For a maker who doesn't count ISO weeks, dates can be a week out. So widen its notices' periods by a week at each end, and check by hand an item that's near its age limit.
- If a maker prints the calendar year beside a week, with no month or day of the year, the days around New Year can be a whole year out, and escape a recall: `2401` on December 30, 2024 is read as January 2024. Check such a maker's first and last weeks by hand.

In a list of models:
- **A list that's wrongly marked complete can let an old item through,** since one with a worn or missing model number is taken for a listed model. So can a period that starts too late.
- **A period that's too short can hide a recall.** Reason 6 doesn't apply if the model is left out or is only `*`, nor to a model whose period has some of the item's days. Nor does it question a serial's form.
- A recalled model that's listed under the wrong kind is ruled out, so a worn label can be taken for another model.

## As a library
Only src/main.stet reads files or the clock. From another file in src/:

```stet
import json
import time { Date }
import ./book { Book }
import ./item { Item }
import ./screening

pub fn may_pass_on(book_json: Str, item_json: Str, today: Date) -> Bool {
  book = Book.from_json(book_json)
  book.check_dates(today)  // This fails if a lot's period begins after today.
  report = screening.screen(book, json.decode_strict<Item>(item_json), today)
  report.verdict is :accepted
}
```

A `Report` also has the possible models and dates, the item's age, and each notice that it could be under, with the models, serials and dates that remain. `wording.describe` puts it into words. `screen` sees one item at a time, so check a list with `item.repeated_id`. Nor does it call `check_dates` for you.

## What's proved, and what's tested
The rules below are proved for every book and item, in the terms of src/promises.stet. **They take the book and the entry to be right.** So where a maker has a list, they cover only an item's possible models, each on the days that the list gives it, unless a rule says otherwise. A date code that fits no pattern is taken to rule out no day.

An accepted item:
- Is under none of its maker's unresolved notices, and isn't past its age limit, however its unreadable characters are filled in.
- Has a maker that's in the book, dates that fit at least one day, and at least one possible model.
- Isn't kept out of an unresolved notice only by a serial of the wrong form, unless its model has a sample of that form.
- Isn't kept out of an unresolved lot only by its model, if the lot's ranges have its serial whichever letters and digits that hides, or if the model is nothing but `?`s. This doesn't apply if a listed model is possible.
- Couldn't be under an unresolved notice as a listed model whose period misses all of the item's days, even if that period is wrong. This doesn't apply if the model is left out or is only `*`.

A refused item:
- Is too old or under an unresolved notice, whichever letters and digits its labels hide. If no model is possible, that's so as if there were no list.
- May still be safe if it has a kit that wasn't entered, or if a `?` hides a dash in its serial or in a model that isn't listed.

A held item:
- Comes with something to look for. If that's part of a label, it's a part that wasn't read.
- Has its maker's name questioned only if that's missing or unlisted, and its dates only if they fit no day.
- Has its serial's form questioned only for a notice with a lot that has no range of that form.
- Has its model questioned for not fitting the list exactly when its dates fit some day and no model is possible.
- Has its model questioned as a slip only if no listed model is possible. Unless the model is nothing but `?`s, the notice that's named has a lot whose ranges surely have its serial.

For any item:
- A notice is reported as resolved only by a kit that it names, and whose number was read in full on the item.
- If its maker is in the book, the report has only that maker's notices. If its dates also fit some day, the report has each unresolved one that it could be under. If no model is possible, that's so as if there were no list.
- A family has just the model numbers that have its beginning.
- A serial range has both of its ends, and doesn't have a serial without its leading zeros.
- If its kind is listed, it gets a report. Neither screening it nor putting the report into words can crash, as long as memory lasts.

For any book, `check_dates` fails exactly when a lot's period begins after today, and the command screens no item against such a book.

These are proved of what people type, in the terms of src/notation.stet:
- A label, number, family or period that's read without an error means just what this page says.
- In a label, number, family or pattern, a dash, dot or slash is skipped only where it joins two things, so `12..56` and `CR-` are errors.
- No model or family in a lot has a slash or a space between its letters and digits.
- A pattern gives each day the code that the table above says, including ISO weeks and the year beside them.

These are only tested:
- Reading the JSON files, with their defaults, and matching the names of makers and kinds, including two spellings of one name. The proofs start from the text of each field.
- That well-formed labels, families, periods and patterns are read, and that other malformed ones, and most mistakes in the book and its lists of models, are errors.
- That a safe item is accepted and a surely unsafe one is refused, where the proofs would let either be held, and that a fitted kit is always credited.
- That a serial's form is questioned only where nothing else holds or clears the item, that a sample ends the question, and that the first such lot is named.
- That a model is questioned as a slip only where nothing else holds or clears the item, that the first such notice is named, and that the rest of the report is unchanged.
- That an item with no possible model gets the very report that it would without the list, apart from being held, and which of the two questions it gets.
- That an item that's held for a model of another period gets the report that it would without the list, and that no other item is held that way.
- That a model that's read in full gets the same verdict under a family as under a lot that names it.
- That a report lists no needless notice, whether it says "Recalled" or "May be recalled", the age and the models, serials and dates that it gives, including its "Model" line, and which notices it lists when the maker is unknown or the item's dates fit no day.
- That the next thing to look for is the most useful one, that the character that's pointed at is the first that could rule a doubt out or confirm it, or else could make a difference, and when a full date is asked for.
- That the command refuses a repeated id.
- The printed report, and the exit code.

src/reports.tests compares whole reports with the slow model in src/brute_force/, which tries every day and every way of filling in the labels. Its books have two makers and two kinds and use every field, with and without lists and families, and with models and serials of up to four characters. src/verdicts.tests checks verdicts against a second, separate slow model.

To check all of this, run `stet prove --thorough` and then `stet test --thorough --scripts`.

## Finding your way in the code
Start at `screen` in src/screening.stet, which builds a report. Its verdict comes from `rule_on` in src/holds.stet, which has reasons 2 to 7 in order. For reason 4, src/next_look.stet chooses the marking and the character. src/wording.stet prints the report, and src/book_checks.stet has the mistakes that a book is refused for. [NOTES.md](NOTES.md) has the rules that must always hold, and the fine points that this page leaves out.
