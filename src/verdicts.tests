// Compares verdicts with a slow model that fills in the labels in every way, in a world that's
// small enough for that. It shares nothing with the one in brute_force/, so that each checks the
// other. Numbers here use only 0, 1 and 2, so Z stands for every other character.
import time { Date }
import ./book { Book }
import ./helpers { crib }
import ./screening

table Piece | text: Str {
  zero      | "0"
  one       | "1"
  two       | "2"
  either    | "[01]"
  worn      | "?"
  gap       | "*"
}

table Number | text: Str {
  n1         | "1"
  n00        | "00"
  n01        | "01"
  n10        | "10"
  n11        | "11"
  n21        | "21"
}

table Kit | text: Str {
  k1      | "K1"
  k2      | "K2"
}

table KitLabel | text: Str {
  k1           | "K1"
  k2           | "K2"
  either       | "K[12]"
  other        | "X[12]"
}

// The maker prints the last two digits of the year.
table YearLabel | text: Str | years: List<Int> {
  ancient       | "12"      | [2012]
  border        | "16"      | [2016]
  recent        | "21"      | [2021]
  late          | "2[12]"   | [2021, 2022]
  decade        | "?2"      | [2012, 2022]
  all_new       | "2[0-3]"  | [2020, 2021, 2022, 2023]
}

type RecallYear = Int where 2020 <= it <= 2022

data SmallLot { model: Number?, ends: (Number, Number)?, from_year: RecallYear? }
data SmallNotice { lot: SmallLot, second_lot: SmallLot?, kit: Kit? }
data Label { first: Piece, second: Piece? }
data SmallItem { model: Label, serial: Label, year: YearLabel, kits: [KitLabel?; 2] }

fn SmallNotice.lots(self) -> List<SmallLot> {
  if @second_lot is some(second) { [@lot, second] } else { [@lot] }
}

fn SmallLot.range(self) -> (Text, Text)? {
  (a, b) = try @ends
  if a.text.size != b.text.size { return (a.text, a.text) }
  if a.text <= b.text { (a.text, b.text) } else { (b.text, a.text) }
}

fn Label.pieces(self) -> List<Piece> {
  if @second is some(second) { [@first, second] } else { [@first] }
}

fn Label.text(self) -> Text { @pieces().map(piece => piece.text).join("") }

fn Label.fillings(self) -> List<Text> {
  singles: List<Text> = ["0", "1", "2", "Z"]
  var texts: List<Text> = [""]
  for piece in @pieces() {
    options: List<Text> = match piece {
      :either => ["0", "1"]
      :worn => singles
      :gap => singles + ["", "ZZZ"] + singles.flat_map(a => singles.map(b => a + b))
      else => [piece.text]
    }

    texts = texts.flat_map(text => options.map(option => text + option))
  }

  Set.of(texts).keys()
}

fn SmallLot.has_but_for_serial(self, model: Str, year: Int) -> Bool {
  (@model is not some(number) or number.text == model)
    and (@from_year is not some(first) or first <= year)
}

fn SmallLot.has(self, model: Str, serial: Str, year: Int) -> Bool {
  @has_but_for_serial(model, year)
    and (@range() is not some((from, to)) or (serial.size == from.size and from <= serial <= to))
}

// The ends of a range are all digits here.
fn SmallLot.has_other_form(self, serials: [Text]) -> Bool {
  @range() is some((from, _))
    and not serials.any(serial => serial.size == from.size and not serial.has('Z'))
}

// On the last day of 2026, a limit of ten years allows just the last day of 2016.
const today = Date { year: 2026, month: 12, day: 31 }

// With `has_smudge`, a ? is between the serial's two pieces. It may be a letter or a digit, so that
// serial is never sure to be in a range.
fn model_verdict(notices: [SmallNotice], item: SmallItem, has_smudge: Bool = false) -> Str {
  labels = item.kits.filter_map(label => label)
  models = item.model.fillings()
  serials = item.serial.fillings()
  var may_be_bad = false, may_be_fine = false
  for year in item.year.years {
    if year <= 2016 { may_be_bad = true }
    for model in models {
      for serial in serials {
        var is_fine = year >= 2016
        for notice in notices {
          if not notice.lots().any(lot => lot.has(model, serial, year)) { continue }
          is_fitted = notice.kit is some(kit) and labels.any(label => label.text == kit.text)
          if is_fitted { continue }
          may_be_bad = true
          if notice.kit is none or not labels.has(:either) { is_fine = false }
        }

        if is_fine { may_be_fine = true }
      }
    }
  }

  if may_be_bad {
    return if may_be_fine { "held" } else { "refused" }
  }

  unrepaired = notices.filter(notice => not labels.any(label => label.text == notice.kit?.text))
  is_questioned = unrepaired.flat_map(notice => notice.lots()).any(lot => {
    lot.has_other_form(serials)
      and models.any(model => item.year.years.any(year => lot.has_but_for_serial(model, year)))
  })

  if is_questioned { return "questioned" }

  is_unread = item.model.pieces().all(piece => piece is :worn)
  may_be_slip = unrepaired.flat_map(notice => notice.lots()).any(lot => {
    any_model = SmallLot { ..lot, model: none }
    inside = serials.count(serial => item.year.years.any(year => any_model.has("", serial, year)))
    (is_unread and inside > 0)
      or (lot.ends is not none and inside == serials.size and not has_smudge)
  })

  if may_be_slip { "slip" } else { "accepted" }
}

fn SmallLot.json(self) -> Text {
  var fields = List<Text>()
  if @model is some(number) { fields.push("\"models\": [\"{number.text}\"]") }
  if @range() is some((from, to)) {
    fields.push("\"serials\": [\{\"from\": \"{from}\", \"to\": \"{to}\"}]")
  }

  if @from_year is some(year) { fields.push("\"made\": \"from {year}\"") }
  "\{{fields.join(", ")}}"
}

fn SmallNotice.json(self) -> Text {
  lots = @lots().map(lot => lot.json()).join(", ")
  kits = if @kit is some(kit) { "\"{kit.text}\"" } else { "" }
  "\{\"id\": \"N\", \"hazard\": \"\", \"lots\": [{lots}], \"kits\": [{kits}]}"
}

fn real_verdict(notices: [SmallNotice], item: SmallItem, serial: Str) -> screening.Verdict {
  book = Book.from_json(
    `{"kinds": [{"name": "crib", "max_age_years": 10}], "makers": [{"name": "M", "since": 2012, `
      + `"date_codes": [{"pattern": "<YY>"}], "notices": [`
      + notices.map(notice => notice.json()).join(", ")
      + "]}]}"
  )
  kits = item.kits.filter_map(label => label.map(kit => "\"{kit.text}\"")).join(", ")
  entered = crib(
    "\"maker\": \"M\", \"model\": \"{item.model.text()}\", \"serial\": \"{serial}\", "
      + "\"date_code\": \"{item.year.text}\", \"kits\": [{kits}]"
  )
  screening.screen(book, entered, today).verdict
}

test "every verdict is the model's" (drawn: [SmallNotice?; 4], item: SmallItem) {
  set_time_limit(120s)
  notices = drawn.filter_map(notice => notice)
  verdict = real_verdict(notices, item, item.serial.text())
  expected = model_verdict(notices, item)
  match verdict {
    :accepted => expect expected == "accepted"
    :refused => expect expected == "refused"
    :held(:serial_form(_)) => expect expected == "questioned"
    :held(:model_slip(_)) => expect expected == "slip"
    :held(look) => {
      expect expected == "held"
      if look is :worn(spot) {
        expect "?*[".has("{spot.label}"[spot.column])
      } else {
        expect look is :full_date and item.year is :border
      }
    }
  }
}

// No range here is three characters long, so the ? matters only as a dash.
test "a ? between two characters is as unsafe as a dash" (
  drawn: [SmallNotice?; 4],
  item: SmallItem,
) {
  set_time_limit(120s)
  second = item.serial.second else return
  if item.serial.pieces().has(:gap) { return }

  notices = drawn.filter_map(notice => notice)
  verdict = real_verdict(notices, item, "{item.serial.first.text}?{second.text}")
  expected = model_verdict(notices, item, has_smudge: true)
  expect (verdict is :accepted) == (expected == "accepted")
  expect (verdict is :held(:serial_form(_))) == (expected == "questioned")
  expect (verdict is :held(:model_slip(_))) == (expected == "slip")
}
