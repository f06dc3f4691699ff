// Short ways to write the values that tests need.
import json
import time { Date }
import ./book { Book, Name }
import ./code { Code }
import ./item { Item }
import ./lot_model { LotModel }
import ./period { Period }
import ./reading { Reading }
import ./screening { Report }
import ./wording

pub const today = Date { year: 2027, month: 1, day: 8 }

pub fn code_of(text: Str) -> Code { Code.read(text) else panic("not a code: {text}") }

pub fn lot_model_of(text: Str) -> LotModel { LotModel.read(text) else panic("not a model: {text}") }

pub fn reading_of(text: Str) -> Reading { Reading.read(text) else panic("not a reading: {text}") }

pub fn day_of(text: Str) -> Date { Date.parse(text) else panic("not a date: {text}") }

pub fn period_of(text: Str) -> Period { Period.read(text) else panic("not a period: {text}") }

pub fn name_of(text: Str) -> Name { Name.read(text) else panic("not a name: {text}") }

// Makes a crib with these JSON fields.
pub fn crib(fields: Str) -> Item {
  comma = if fields.is_empty() { "" } else { ", " }
  json.decode_strict<Item>(`{"id": "1", "kind": "crib"` + comma + fields + "}")
}

// The usual crib, which the example's notice 21-104 recalls. An empty field is left out.
pub data Entry {
  kind: Text = "crib",
  maker: Text = "Nidovia",
  model: Text = "CR-100",
  serial: Text = "004612",
  date_code: Text = "2110",
  made: Text = "",
  kits: List<Text> = [],
}

pub fn Entry.json(self) -> Text {
  fields = [
    ("kind", @kind),
    ("maker", @maker),
    ("model", @model),
    ("serial", @serial),
    ("date_code", @date_code),
    ("made", @made),
  ]
    .filter(field => not field.1.is_empty())
    .map(((name, text)) => "\"{name}\": \"{text}\"")
  kits = @kits.map(kit => "\"{kit}\"")
  "\{\"id\": \"a\", {fields.join(", ")}, \"kits\": [{kits.join(", ")}]}"
}

fn Entry.item(self) -> Item { json.decode_strict<Item>(@json()) }

pub fn Entry.report(self, entered: Book = example_book()) -> Report {
  screening.screen(entered, @item(), today)
}

pub fn Entry.printed(self, entered: Book = example_book()) -> Text {
  wording.describe(@item(), @report(entered))
}

pub fn slip_line(notice: Str) -> Text {
  "  Next: check the model number, which is all that rules out Nidovia notice {notice}, "
    + "or add it to Nidovia's models in the book\n"
}

// The two lines that point into a label. Write a > before the part that the caret is under.
pub fn caret_lines(marking: Str, label: Str) -> Text {
  (before, some(rest)) = label.cut('>') else panic("nothing is pointed at in {label}")
  start = "  Next: read this part of the {marking}: {before}"
  "{start}{rest}\n{" ".repeat(start.size)}^\n"
}

pub const example_json: [u8] = embed "../example/book.json"

pub fn example_book() -> Book { Book.from_json(example_json) }

// Replaces some of a book's text. An edit that matched nothing would leave its test pointless.
pub fn edited(text: Str, before: Str, after: Str) -> Text {
  if not text.contains(before) { panic("the book doesn't have {before}") }
  text.replace(before, after)
}

pub const nidovia_models = """
  "models": [
    \{"name": "CR-50", "kind": "crib", "made": "2005 to 2014"},
    \{"name": "CR-100", "kind": "crib", "made": "2015 to 2021", "serials_like": ["N1234567"]},
    \{"name": "CR-110", "kind": "crib", "made": "from 2021"},
    \{"name": "CR-200", "kind": "crib", "made": "from 2019"},
    \{"name": "ST-10", "kind": "stroller", "made": "from 2020"}
  ]
  """

const wrenwalk_models = """
  "models": [
    \{"name": "Lark", "kind": "stroller", "made": "2008 to 2014"},
    \{"name": "Lark-2", "kind": "stroller", "made": "from 2020"},
    \{"name": "Nest", "kind": "carrier", "serials_like": ["24W00123"]}
  ]
  """

// The example's book with a list for each maker. Those of the makers in `complete` are marked so.
pub fn json_with_lists(complete: [Str] = ["Nidovia"]) -> Text {
  var text = example_json.utf8_lossy()
  for (maker, models) in [("Nidovia", nidovia_models), ("Wrenwalk", wrenwalk_models)] {
    mark = if complete.has(maker) { `"models_complete": true, ` } else { "" }
    text = edited(text, "\"{maker}\",", "\"{maker}\", {mark}{models},")
  }

  text
}
