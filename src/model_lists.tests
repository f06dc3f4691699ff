// Whole reports on items whose makers list their models.
import ./book { Book }
import ./helpers { Entry, caret_lines, edited, example_book, json_with_lists, slip_line }

// Makes a book in which just these makers' lists are complete.
fn lists(complete: [Str] = ["Nidovia"]) -> Book { Book.from_json(json_with_lists(complete)) }

// Whether the lists make no difference to the item.
fn keeps_its_report(entry: Entry) -> Bool {
  entry.printed(lists()) == entry.printed(example_book())
}

const add_the_model = "  Next: check the model number, or add it to Nidovia's models in the book\n"

const check_the_model =
  "  Next: check the model number, kind and dates, which fit none of Nidovia's models\n"

test "a model that isn't on a complete list is held" {
  expect Entry { model: each("CR-1OO", "CR-100-WH", "unknown") }.printed(lists())
    == "a: HELD\n  Made: 2021-03-08 to 2021-03-14\n{add_the_model}"
  expect Entry { model: "CR-1OO", date_code: "" }.printed(lists())
    == "a: HELD\n  Made: 2005-01-01 to 2027-01-08\n  May be over the 10-year limit\n{add_the_model}"
}

test "a listed model of another kind or period is held, even by a partial list" {
  entry = each(Entry { model: "CR-50" }, Entry { model: "CR-200", kind: "stroller" })
  expect entry.printed(lists(complete: if each(true, false) { ["Nidovia"] } else { [] }))
    == "a: HELD\n  Made: 2021-03-08 to 2021-03-14\n{check_the_model}"
}

test "a refusal stands though no model is possible" {
  entry = each(
    Entry { model: "CR-1OO", date_code: "1210" },
    Entry { date_code: "2310" },
    Entry { date_code: "2160" },
  )
  expect keeps_its_report(entry) and entry.printed(lists()).starts_with("a: REFUSED\n")
}

test "dates that fit no day are questioned before the model" {
  entry = Entry { model: each("CR-200", "CR-1OO"), date_code: "2160" }
  expect keeps_its_report(entry) and entry.printed(lists(complete: [])) == entry.printed(lists())
  expect entry.printed(lists()).ends_with("which fit no day of this maker's\n")
}

test "no list counts for an item with no listed maker" {
  maker = each("", "Nidova")
  entry = Entry { maker, model: each("", "CR-100", "CR-1OO"), date_code: each("", "2310") }
  expect keeps_its_report(entry)
}

fn lines(texts: [Str]) -> Text { texts.join("\n") + "\n" }

test "a model dates an item that has no date code" {
  bare = Entry { serial: "", date_code: "" }
  expect Entry { ..bare, model: "cr200" }.printed(lists())
    == "a: ACCEPTED\n  Model: CR-200\n  Made: 2019-01-01 to 2027-01-08\n"
  expect Entry { ..bare, model: "CR-50" }.printed(lists())
    == "a: REFUSED\n  Model: CR-50\n  Made: 2005 to 2014\n  Over the 10-year limit\n"
  expect Entry { ..bare, serial: "005000" }.printed(lists()) == lines([
    "a: HELD",
    "  Model: CR-100",
    "  Made: 2015 to 2021",
    "  May be over the 10-year limit",
    "  Next: find the date code",
  ])
  expect Entry { ..bare, kind: "stroller", model: "" }.printed(lists())
    == "a: ACCEPTED\n  Model: ST-10\n  Made: 2020-01-01 to 2027-01-08\n"
}

test "a partial list lets an unlisted model through" {
  expect Entry { model: "CR-1OO", serial: "005000" }.printed(lists(complete: []))
    == "a: ACCEPTED\n  Model: one that isn't listed\n  Made: 2021-03-08 to 2021-03-14\n"
}

test "a recalled serial questions a model unless it may be a listed one" {
  partial = lists(complete: [])
  expect Entry { model: "CR-1OO" }.printed(partial)
    == "a: HELD\n  Model: one that isn't listed\n  Made: 2021-03-08 to 2021-03-14\n"
      + slip_line("21-104")
  expect Entry { model: each("CR-200", "CR-2?0") }.printed(partial).starts_with("a: ACCEPTED\n")

  // These could be listed models, but of another period and another kind.
  expect Entry { model: each("CR-[56]0", "ST-[12]0") }.printed(partial)
    .ends_with(slip_line("21-104"))
}

test "a date narrows the models" {
  late = Entry { serial: "005000", date_code: "2220" }
  expect Entry { ..late, model: "CR-1?0" }.printed(lists()).starts_with(lines([
    "a: REFUSED",
    "  Model: CR-110",
    "  Made: 2022-05-16 to 2022-05-22",
    "  Recalled by Nidovia notice 23-017: the mattress support can drop",
  ]))

  unknown = Entry { ..late, model: "" }.printed(lists())
  expect unknown.starts_with("a: HELD\n  Model: CR-110 or CR-200\n")
  expect unknown.ends_with("  Next: find the model number\n")
}

test "a ? may hide the dash in a listed name" {
  recalled = Entry { model: "CR?100" }.printed(lists())
  expect recalled.starts_with("a: REFUSED\n  Model: CR-100\n")
  expect recalled.contains("  Recalled by Nidovia notice 21-104: ")
  expect Entry { model: "CR?100", serial: "005000" }.printed(lists())
    == "a: ACCEPTED\n  Model: CR-100\n  Made: 2021-03-08 to 2021-03-14\n"
  expect Entry { model: "CR?[12]00" }.printed(lists())
    .ends_with(caret_lines("model number", "CR?>[12]00"))
}

test "each model is judged on its own days" {
  either = Entry {
    model: "CR-1[01]0",
    serial: "005000",
    date_code: "[12][26]20",
    made: "until 2022",
  }

  expect either.printed(lists()) == lines([
    "a: REFUSED",
    "  Model: CR-100 or CR-110",
    "  Made: 2016-05-16 to 2016-05-22 or 2022-05-16 to 2022-05-22",
    "  May be over the 10-year limit",
    "  May be recalled by Nidovia notice 23-017: the mattress support can drop",
    "    Matches model CR-110, made 2022-05-16 to 2022-05-22",
    "    Kit K-31 would resolve it",
  ])
}

fn stroller(model: Str) -> Entry {
  Entry { kind: "stroller", maker: "Wrenwalk", model, serial: "", date_code: "?C1" }
}

test "a model tells two decades apart" {
  lark_2 = "a: ACCEPTED\n  Model: Lark-2\n  Made: 2021-03\n"
  expect stroller("Lark-2").printed(lists()) == lark_2
  expect stroller("Lark").printed(lists())
    == "a: REFUSED\n  Model: Lark\n  Made: 2011-03\n  Over the 8-year limit\n"
  expect stroller("Lark-?").printed(lists()) == lines([
    "a: HELD",
    "  Model: Lark-2 or one that isn't listed",
    "  Made: 2011-03 or 2021-03",
    "  May be over the 8-year limit",
    "  Next: read this part of the model number: Lark-?",
    "                                                 ^",
  ])
  expect stroller("Lark-?").printed(lists(complete: ["Wrenwalk"])) == lark_2
  expect stroller("").printed(lists()).starts_with("a: HELD\n")
  expect stroller("").printed(lists()).ends_with("  Next: find the model number\n")
}

test "the next look skips a part of the model that the list has already settled" {
  for label in ["?R->?00", "*R->*00"] {
    expect Entry { model: label.replace(">", "") }.printed(lists())
      .ends_with(caret_lines("model number", label))
  }

  expect stroller("*ark*").printed(lists()).ends_with(caret_lines("model number", "*ark>*"))
}

// Makes a book in which Nidovia lists the models A1, A2 and so on, and has no notices.
fn book_of(count: Size, is_complete: Bool) -> Book {
  models = List.filled_by(count, at => "\{\"name\": \"A{at + 1}\"}").join(", ")
  Book.from_json(
    `{"kinds": [{"name": "crib"}], "makers": [{"name": "Nidovia", "since": 2005, `
      + "\"models_complete\": {is_complete}, \"models\": [{models}]}]}"
  )
}

test "more than four listed models are summed up" {
  is_complete = each(true, false)
  last = if is_complete { "" } else { " or one that isn't listed" }
  for (count, listed) in [(4, "A1 or A2 or A3 or A4"), (5, "one of 5 listed models")] {
    expect Entry { model: "" }.printed(book_of(count, is_complete)).lines()[1]
      == "  Model: {listed}{last}"
  }
}

fn is_questioned(report: Str) -> Bool {
  report.starts_with("a: HELD\n") and report.contains("  Next: check the serial number, ")
}

test "a serial's form isn't questioned for a model that has a sample of it" {
  expect Entry { serial: each("N7654321", "x-000000?") }.printed(lists())
    .starts_with("a: ACCEPTED\n")
  expect is_questioned(Entry { serial: "N7654321", model: "CR-1[01]0" }.printed(lists()))
  expect is_questioned(
    Entry { serial: each("4612", "N765432", "7654321N", "07654321") }.printed(lists())
  )

  // A CR-200 has no such sample, but couldn't be in the lot.
  expect Entry { serial: "N7654321", model: "CR-[12]00" }.printed(lists())
    .starts_with("a: ACCEPTED\n")
}

test "a serial's form is still questioned for a model that may be unlisted" {
  carrier = Entry {
    kind: "carrier",
    maker: "Wrenwalk",
    model: "",
    serial: "25W00456",
    date_code: "",
  }

  expect Entry { ..carrier, model: "Nest" }.printed(lists()).starts_with("a: ACCEPTED\n")
  expect is_questioned(carrier.printed(lists()))
  expect carrier.printed(lists(complete: ["Wrenwalk"])).starts_with("a: ACCEPTED\n")
}

test "a sample never takes a serial out of a range" {
  sampled = Book.from_json(edited(json_with_lists(), "N1234567", "004612"))
  expect Entry {}.printed(sampled).starts_with("a: REFUSED\n")
  expect Entry { serial: "004?12" }.printed(sampled).starts_with("a: HELD\n")
}

const late_crib = Entry { model: "CR-[12]00", date_code: "2310" }

fn held_as_cr_100(label: Str) -> Text {
  lines([
    "a: HELD",
    "  Made: 2023-03-06 to 2023-03-12",
    "  May be recalled by Nidovia notice 21-104: the slats can come loose",
    "    Matches model CR-100, serial 004612",
    "    Kit K-12 would resolve it",
  ]) + caret_lines("model number", label)
}

test "a worn label that could be a recalled model of another period is held" {
  expect late_crib.printed(lists(complete: if each(true, false) { ["Nidovia"] } else { [] }))
    == held_as_cr_100("CR->[12]00")
  expect Entry { ..late_crib, model: "CR-10?" }.printed(lists(complete: []))
    == held_as_cr_100("CR-10>?")
  for entry in [
    Entry { ..late_crib, kits: ["K-1?"] },
    Entry { ..late_crib, serial: "" },
    Entry { ..late_crib, model: "CR?[12]00" },
  ] {
    expect keeps_its_report(entry) and entry.printed(lists()).starts_with("a: HELD\n")
  }
}

test "a model of another period holds nothing unless it could be under an unresolved notice" {
  accepted = "a: ACCEPTED\n  Model: CR-200\n  Made: 2023-03-06 to 2023-03-12\n"
  expect Entry { ..late_crib, serial: each("005000", "4612") }.printed(lists()) == accepted
  expect Entry { ..late_crib, kits: ["K-12"] }.printed(lists()) == accepted

  // CR-110 began in 2021, but its recall is for months in 2022.
  early = Entry { model: "CR-[12][01]0", serial: "005000", date_code: "2010" }
  expect early.printed(lists()).starts_with("a: ACCEPTED\n  Model: CR-100 or CR-200\n")
}

test "a model of another kind holds nothing, whatever its period" {
  text = edited(json_with_lists(), `"CR-100", "kind": "crib"`, `"CR-100", "kind": "stroller"`)
  expect late_crib.printed(Book.from_json(text)).starts_with("a: ACCEPTED\n")
}

test "a model of another period doesn't hold an item whose label is gone" {
  only_cr_100 = Book.from_json(edited(json_with_lists(), `["CR-100", "CR-110"]`, `["CR-100"]`))
  expect Entry { ..late_crib, model: each("", "*", " * ") }.printed(only_cr_100)
    == "a: ACCEPTED\n  Model: CR-110 or CR-200\n  Made: 2023-03-06 to 2023-03-12\n"
  expect Entry { ..late_crib, model: each("C*", "?*", "**") }.printed(only_cr_100)
    .starts_with("a: HELD\n")
}

test "a model of another period never gets an item refused" {
  recalled = List.filled_by(36, at => "\"A{at.to_radix(36, 1)}1\"")
  entered = Book.from_json(
    `{"kinds": [{"name": "crib"}], "makers": [{"name": "Nidovia", "since": 2005, `
      + `"models": [{"name": "A-1"}, `
      + recalled.map(name => `{"made": "2010", "name": ` + name + "}").join(", ")
      + `], "notices": [{"id": "N1", "hazard": "falls", "lots": [{"models": [`
      + recalled.join(", ")
      + "]}]}]}]}"
  )
  report = Entry { model: "A?1", made: "2023" }.printed(entered)
  expect report.starts_with("a: HELD\n  Made: 2023\n  May be recalled by Nidovia notice N1: ")
  expect report.ends_with(caret_lines("model number", "A>?1"))
}
