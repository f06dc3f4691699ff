# Donated Baby Gear Check

A library, and a small command, that screen secondhand baby equipment against recall notices and a group's age limits. Volunteers enter what they can read on worn labels. Each item is accepted, refused or held, and a held item comes with the marking to look for next.

    stet build
    tmp/main example/book.json example/items.json --today 2027-01-08

That prints [example/report.txt](example/report.txt), which has entries like this one:

    oak crib: HELD
      Made: 2021-03-08 to 2021-03-14
      May be recalled by Nidovia notice 21-104: the slats can come loose
        Matches model CR-100 or CR-110, serial 004531 to 004931
        Kit K-12 would resolve it
      Next: read this part of the serial number: 00[47]?31
                                                   ^

Without `--today` it uses the local date, and `-` reads the items from standard input. It exits with 0 if every item is accepted, 1 if any is held or refused, 2 for bad input, and 3 if output was lost. The example's makers and notices are made up. **It knows only the notices that you enter.**

## Items
[example/items.json](example/items.json) is a list of them. Each has an `id` and a `kind`, and whatever is known of `maker`, `model`, `serial`, `date_code`, `made` and `kits`. Write a model, serial, date code or kit number like this, and leave out one that's gone altogether:

| Write | For |
|-|-|
| `?` | one character that can't be read |
| `[38]`, `[0-9]` | one of these characters |
| `*` | a missing piece of any length |

Case, spaces and `-`, `.` or `/` between characters don't count. `kits` lists the repair kits that are fitted, so write `["*"]` for one whose number is gone. `made` is for a plain date from a label, a date wheel or a receipt. It's a period: `2021`, `2021-03`, `2021-03-15`, `2019 to 2021-03`, `from 2019` or `until 2021`.

## The book
[example/book.json](example/book.json) has:
- `kinds` of equipment, each with a `name`, and `max_age_years` if it has a limit.
- `makers`, each with a `name`, its `date_codes` and `notices`, and `since`, the first year in which it made anything. If you aren't sure of that, give an early year.
- A notice has an `id`, a `hazard`, the `lots` that it recalls, and the `kits` that resolve it. A lot may be limited by `kind`, `models`, `serials` and a period `made`.
- A date code has a `pattern`, and the period when it was `used` if that wasn't always.

| In a pattern | Means |
|-|-|
| `<YYYY>`, `<YY>`, `<Y>` | the year, or its last digits |
| `<MM>`, `<DD>`, `<WW>`, `<DDD>` | the month, day, ISO week or day of the year |
| `<M:ABCDEFGHJKLM>` | a letter for each month |
| `<Y2010:ABCDE>` | a letter for each year, where A is 2010 and then they repeat |
| `?`, or a letter or digit | any character, or just that one |

## As a library
Only src/main.stet reads files or the clock. From another file in src/:

```stet
import json
import time { Date }
import ./book { Book }
import ./item { Item }
import ./screening

pub fn may_pass_on(book_json: Str, item_json: Str, today: Date) -> Bool {
  report = screening.screen(Book.from_json(book_json), json.decode_strict<Item>(item_json), today)
  report.verdict is :accepted
}
```

A `Report` also has the possible dates, the item's age, and each notice that it could be under, with the models, serials and dates that remain. `wording.describe` puts it into words.

## What's proved, and what's tested
These are proved for every book and item, in the terms of src/promises.stet:
- An accepted item is under none of its maker's unresolved notices, and isn't past its age limit, however its unreadable characters are filled in. That takes the book and the entry to be right.
- No serial in a range is overlooked, and that includes both ends.
- A notice is reported as resolved only by a kit that it names.

These are only tested:
- Reading the files, labels and periods, turning a day into a date code, and the printed report. The proofs start from what was read, and rely on those date codes.
- That a safe item is accepted, that only a surely unsafe one is refused, and that a serial without its leading zeros is outside a range. Verdicts and ranges are compared with models that try every way of filling in small labels.
- The models, serials and dates that a report lists, and the choice of what to look for next.
