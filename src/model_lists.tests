// Whole reports on items whose makers list their models.
import json
import time { Date }
import ./book { Book }
import ./helpers { example_book, json_with_lists }
import ./item { Item }
import ./screening
import ./wording

// Makes a book in which just these makers' lists are complete.
fn lists(complete: [Str] = ["Nidovia"]) -> Book { Book.from_json(json_with_lists(complete)) }

// An empty label is left out.
data Entry {
  kind: Text = "crib",
  maker: Text = "Nidovia",
  model: Text = "CR-100",
  serial: Text = "004612",
  date_code: Text = "2110",
  made: Text = "",
}

fn Entry.report(self, entered: Book = lists()) -> Text {
  fields = [
    ("kind", @kind),
    ("maker", @maker),
    ("model", @model),
    ("serial", @serial),
    ("date_code", @date_code),
    ("made", @made),
  ]
    .filter(field => not field.1.is_empty())
    .map(((name, text)) => "\"{name}\": \"{text}\"")
  donated = json.decode_strict<Item>("\{\"id\": \"a\", {fields.join(", ")}}")
  report = screening.screen(entered, donated, Date { year: 2027, month: 1, day: 8 })
  wording.describe(donated, report).trim_end()
}

fn Entry.keeps_its_report(self) -> Bool { @report() == @report(example_book()) }

const add_the_model = "  Next: check the model number, or add it to Nidovia's models in the book"

const check_the_model =
  "  Next: check the model number, kind and dates, which fit none of Nidovia's models"

test "a model that isn't on a complete list is held" {
  expect Entry { model: each("CR-1OO", "CR-100-WH", "unknown") }.report()
    == "a: HELD\n  Made: 2021-03-08 to 2021-03-14\n{add_the_model}"
  expect Entry { model: "CR-1OO", date_code: "" }.report()
    == "a: HELD\n  Made: 2005-01-01 to 2027-01-08\n  May be over the 10-year limit\n{add_the_model}"
}

test "a listed model of another kind or period is held, even by a partial list" {
  entry = each(Entry { model: "CR-50" }, Entry { model: "CR-200", kind: "stroller" })
  expect entry.report(lists(complete: if each(true, false) { ["Nidovia"] } else { [] }))
    == "a: HELD\n  Made: 2021-03-08 to 2021-03-14\n{check_the_model}"
}

test "a refusal stands though no model is possible" {
  entry = each(
    Entry { model: "CR-1OO", date_code: "1210" },
    Entry { date_code: "2310" },
    Entry { date_code: "2160" },
  )
  expect entry.keeps_its_report() and entry.report().starts_with("a: REFUSED\n")
}

test "dates that fit no day are questioned before the model" {
  entry = Entry { model: each("CR-200", "CR-1OO"), date_code: "2160" }
  expect entry.keeps_its_report() and entry.report(lists(complete: [])) == entry.report()
  expect entry.report().ends_with("which fit no day of this maker's")
}

test "no list counts for an item with no listed maker" {
  maker = each("", "Nidova")
  expect Entry {
    maker,
    model: each("", "CR-100", "CR-1OO"),
    date_code: each("", "2310"),
  }.keeps_its_report()
}
