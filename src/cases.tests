// Draws small books and items that use every field. They're kept as a person would write them,
// beside what they mean, so that a model can judge them without any of the library's code.
import random { Rng }
import time { Date }

pub data Stretch { text: Text, first: Date?, last: Date? }

pub fn is_within(stretch: Stretch?, day: Date) -> Bool {
  (stretch?.first is not some(first) or first <= day)
    and (stretch?.last is not some(last) or day <= last)
}

pub table Format | pattern: Str {
  year           | "<YYYY>"
  year_month     | "<YY><MM>"
  month_year     | "<MM>/<YY>"
  week           | "<YY><WW>"
  day_of_year    | "<Y><DDD>"
  full           | "<YY>-<MM>-<DD>"
  letters        | "?<M:ABCDEFGHJKLM><Y2020:XY>"
}

// The code for a day, with ? where the maker may print anything.
pub fn Format.code_on(self, day: Date) -> Text {
  text = "{day}"
  match self {
    :year => text[..4]
    :year_month => text[2..4] + text[5..7]
    :month_year => text[5..7] + text[2..4]
    :week => "{day.iso_week().0 % 100}{day.iso_week().1.zero_pad(2)}"
    :day_of_year => text[3..4] + day.day_of_year().zero_pad(3)
    :full => text[2..].replace("-", "")
    :letters => "?{Char("ABCDEFGHJKLM"[day.month - 1])}{Char("XY"[day.year % 2])}"
  }
}

// Each piece is a character, some choices in brackets, ? or *.
pub type Label = List<Text>

// A lot's name that ends in a star is a family.
pub fn is_named(number: Str, name: Str) -> Bool {
  if name.strip_suffix("*") is some(start) { number.starts_with(start) } else { number == name }
}

// An empty list of models or of ranges is left out of the book.
pub data DrawnLot { kind: Text?, models: List<Text>, ranges: List<(Text, Text)>, made: Stretch? }
pub data DrawnNotice { id: Text, hazard: Text, lots: List<DrawnLot>, kits: List<Text> }
pub data DrawnCode { format: Format, used: Stretch? }

pub data DrawnModel { name: Text, kind: Text?, made: Stretch?, samples: List<Text> }

pub data DrawnMaker {
  name: Text,
  since: time.Year,
  codes: List<DrawnCode>,
  notices: List<DrawnNotice>,
  models: List<DrawnModel> = [],
  is_complete: Bool = false,
}

pub data DrawnKind { name: Text, limit: Int? }

pub data DrawnItem {
  kind: DrawnKind,
  maker: Text?,
  model: Label,
  serial: Label,
  date_code: Label,
  made: Stretch?,
  kits: List<Label>,
}

pub data Case { kinds: List<DrawnKind>, makers: List<DrawnMaker>, item: DrawnItem, today: Date }

pub const longest_number = 4

// Most of a case's numbers are near each other, and so are its days, or few would ever overlap.
type Dice { rng: Rng, usual_number: Text, usual_day: Date, has_families: Bool }

pub fn draw(seed: u64, has_families: Bool = false) -> Case { draw_with_dice(seed, has_families).0 }

// Gives each maker a list of models that agrees with its notices, if it can find one.
pub fn draw_with_lists(seed: u64, has_families: Bool = false) -> Case {
  var drawn = draw_with_dice(seed, has_families)
  for edit maker in drawn.0.makers {
    for _ in 0..20 {
      listing = drawn.1.with_list(maker)
      if listing.is_valid() {
        maker = listing
        break
      }
    }
  }

  drawn.0
}

// Makes the item the first maker's, and lists that maker's recalled models for a short time each.
// The item is dated to a day, and its label could be one of those models.
pub fn draw_with_short_periods(seed: u64, has_families: Bool) -> Case {
  var case = draw_with_lists(seed, has_families), dice = draw_with_dice(seed, has_families).1
  day = dice.usual_day
  case.item.maker = case.makers[0].name
  case.item.date_code = ["*"]
  case.item.made = Stretch { text: "{day}", first: day, last: day }
  for name in dice.recalled_models(case.makers[0]) {
    (text, first, last) = dice.unit()
    var maker = copy case.makers[0]
    maker.models.retain(model => model.name != name)
    maker.models.push(DrawnModel {
      name,
      kind: none,
      made: Stretch { text, first, last },
      samples: [],
    })

    if maker.is_valid() { case.makers[0] = maker }

    case.item.model = name.chars.map(digit => "{digit}")
    case.item.model[dice.rng.below(name.size)] = dice.pick(["?", "[012]", "*"])
  }

  case
}

// Gives the first maker a list of models that may be wrong.
pub fn draw_with_any_list(seed: u64, has_families: Bool) -> Case {
  var drawn = draw_with_dice(seed, has_families)
  drawn.0.makers[0] = drawn.1.with_list(drawn.0.makers[0])
  drawn.0
}

fn draw_with_dice(seed: u64, has_families: Bool) -> (Case, Dice) {
  var rng = random.new(seed)
  size = 1 + rng.below(longest_number)
  usual_number = rng.below(3.pow(size)).to_radix(3, size)
  usual_day = after(Date { year: 2020, month: 1, day: 1 }, rng.below(800))
  today = after(usual_day, rng.below(800))

  var dice = Dice { rng, usual_number, usual_day, has_families }
  kinds: List<DrawnKind> = [dice.kind("crib"), dice.kind("pram")]
  makers: List<DrawnMaker> = [dice.maker("Ash"), dice.maker("Elm")]
  item = dice.item(kinds, makers)
  (Case { item, kinds, makers, today }, dice)
}

fn after(day: Date, days: Int) -> Date { day.plus_days(days) else panic("it's near 2020") }

fn Dice.one_in(edit self, count: Int) -> Bool { @rng.below(count) == 0 }

fn Dice.pick(edit self, texts: [Str]) -> Text { texts[@rng.below(texts.size)] }

// Numbers use only 0, 1 and 2.
fn Dice.number(edit self) -> Text {
  var text = ""
  for digit in copy @usual_number.bytes {
    text += if @one_in(3) { @pick(["0", "1", "2"]) } else { "{Char(digit)}" }
  }

  if text.size > 1 and @one_in(10) { text[1..] } else { text }
}

fn Dice.lot_model(edit self) -> Text {
  number = @number()
  if @has_families and not @one_in(3) {
    number[..1 + @rng.below(number.size)] + "*"
  } else {
    number
  }
}

// Returns each single model that the maker's lots name, and one of each family.
fn Dice.recalled_models(edit self, maker: DrawnMaker) -> List<Text> {
  maker.notices.flat_map(notice => notice.lots).flat_map(lot => lot.models).map(name => {
    start = name.strip_suffix("*") else return name
    rest = @number()
    start + rest[min(start.size, rest.size)..]
  })
}

fn Dice.range(edit self) -> (Text, Text) {
  (a, b) = (@number(), @number())
  ends = [a.pad_start(b.size, '0'), b.pad_start(a.size, '0')].sorted()
  (ends[0], ends[1])
}

fn Dice.kit(edit self) -> Text { @pick(["K1", "K2", "K12"]) }

// Draws a year, a month or a day, with its first and last days.
fn Dice.unit(edit self) -> (Text, Date, Date) {
  reach = [3, 40, 400][@rng.below(3)]
  near = after(@usual_day, @rng.below(2 * reach + 1) - reach)
  day = if near.year < 2020 { @usual_day } else { near }
  text = "{day}"
  match @rng.below(3) {
    0 => (text[..4], Date { ..day, month: 1, day: 1 }, Date { ..day, month: 12, day: 31 })
    1 => (text[..7], day.with_day(1), day.with_day(31))
    else => (text, day, day)
  }
}

fn Dice.stretch(edit self) -> Stretch? {
  if @one_in(2) { return none }

  units = [@unit(), @unit()].sorted_by(unit => unit.1)
  (text, first, last) = units[0]
  match @rng.below(4) {
    0 => Stretch { text, first, last }
    1 => Stretch { text: "from {text}", first, last: none }
    2 => Stretch { text: "until {units[1].0}", first: none, last: units[1].2 }
    else => Stretch { text: "{text} to {units[1].0}", first, last: units[1].2 }
  }
}

fn Dice.kind(edit self, name: Str) -> DrawnKind {
  DrawnKind { name, limit: if @one_in(3) { none } else { @rng.below(4) } }
}

fn Dice.lot(edit self) -> DrawnLot {
  DrawnLot {
    kind: if @one_in(3) { @pick(["Crib", "PRAM"]) } else { none },
    models: List.filled_by(@rng.below(if @has_families { 4 } else { 3 }), _ => @lot_model()),
    ranges: List.filled_by(@rng.below(3), _ => @range()),
    made: @stretch(),
  }
}

// Notices often share an id, both within a maker and between the two.
fn Dice.notice(edit self) -> DrawnNotice {
  DrawnNotice {
    id: @pick(["N1", "N2"]),
    hazard: @pick(["falls", "tips", "traps"]),
    lots: List.filled_by(1 + @rng.below(2), _ => @lot()),
    kits: List.filled_by(@rng.below(3), _ => @kit()),
  }
}

fn Dice.maker(edit self, name: Str) -> DrawnMaker {
  DrawnMaker {
    name,
    since: 2019 + @rng.below(2),
    codes: List.filled_by(@rng.below(3), _ => DrawnCode {
      format: Format.all[@rng.below(Format.all.size)],
      used: @stretch(),
    }),
    notices: List.filled_by(@rng.below(5), _ => @notice()),
  }
}

fn Dice.with_list(edit self, maker: DrawnMaker) -> DrawnMaker {
  is_complete = @one_in(2)
  var names = List.filled_by(@rng.below(6), _ => @number())
  if is_complete and not @one_in(5) { names.append(@recalled_models(maker)) }

  if not @one_in(10) { names = Set.of(names).keys() }
  models = names.map(name => DrawnModel {
    name,
    kind: if @one_in(4) { @pick(["Crib", "PRAM"]) } else { none },
    made: @stretch(),
    samples: List.filled_by(@rng.below(3), _ => @number().replace("2", @pick(["2", "A"]))),
  })

  DrawnMaker { ..maker, models, is_complete }
}

fn could_be_in(model: DrawnModel, lot: DrawnLot) -> Bool {
  ends =
    [model.made?.first, model.made?.last, lot.made?.first, lot.made?.last].filter_map(day => day)
  (lot.models.is_empty() or lot.models.any(name => is_named(model.name, name)))
    and (model.kind is none or lot.kind is none or model.kind == lot.kind)
    and (ends.is_empty()
      or ends.any(day => is_within(model.made, day) and is_within(lot.made, day)))
}

// Drawn models always have listed kinds, and dates from their maker's time.
pub fn DrawnMaker.is_valid(self) -> Bool {
  names = Set.of(@models.map(model => model.name))
  if names.size < @models.size or (@is_complete and names.is_empty()) { return false }

  @notices.flat_map(notice => notice.lots).all(lot => {
    @models.all(model => not lot.models.has(model.name) or could_be_in(model, lot))
      and (not @is_complete
        or (lot.models.all(name => names.any(listed => is_named(listed, name)))
          and @models.any(model => could_be_in(model, lot))))
  })
}

pub fn Case.without_lists(self) -> Case {
  Case {
    ..self,
    makers: @makers.map(maker => DrawnMaker { ..maker, models: [], is_complete: false }),
  }
}

fn Dice.item(edit self, kinds: [DrawnKind], makers: [DrawnMaker]) -> DrawnItem {
  maker = makers[@rng.below(makers.size)]
  format = @rng.choice(maker.codes)?.format else Format.year
  DrawnItem {
    kind: kinds[@rng.below(kinds.size)],
    maker: match @rng.below(16) {
      0 => none
      1 => "Oak"
      else => maker.name
    },
    model: @wear(@number()),
    serial: @wear(@number()),
    date_code: @wear(format.code_on(@usual_day).replace("?", "P")),
    made: @stretch(),
    kits: List.filled_by(@rng.below(3), _ => @wear(@kit())),
  }
}

fn Dice.wear(edit self, text: Str) -> Label {
  if @one_in(10) { return ["*"] }

  var pieces = List<Text>()
  for letter in text.chars {
    match @rng.below(20) {
      0 | 1 => pieces.push("?")
      2 | 3 => pieces.push("[{letter}{@rng.below(3)}]")
      4 => pieces.push("*")
      5 => pieces.append(["{letter}", "?"])  // This is a dash that has worn away.
      else => pieces.push("{letter}")
    }
  }

  pieces
}

fn quoted(text: Str) -> Text { "\"{text}\"" }

fn array(values: [Text]) -> Text? {
  if values.is_empty() { none } else { "[{values.join(", ")}]" }
}

// Leaves out the fields that have no value.
fn object(fields: [(Str, Text?)]) -> Text {
  "\{{fields.filter_map(((name, value)) => "{quoted(name)}: {try value}").join(", ")}}"
}

fn stretch_json(stretch: Stretch?) -> Text? { quoted(try stretch?.text) }

fn DrawnLot.json(self) -> Text {
  ranges = @ranges.map(((from, to)) => object([("from", quoted(from)), ("to", quoted(to))]))
  object([
    ("kind", @kind.map(kind => quoted(kind))),
    ("models", array(@models.map(model => quoted(model)))),
    ("serials", array(ranges)),
    ("made", stretch_json(@made)),
  ])
}

fn DrawnNotice.json(self) -> Text {
  object([
    ("id", quoted(@id)),
    ("hazard", quoted(@hazard)),
    ("lots", array(@lots.map(lot => lot.json()))),
    ("kits", array(@kits.map(kit => quoted(kit)))),
  ])
}

fn DrawnCode.json(self) -> Text {
  object([("pattern", quoted(@format.pattern)), ("used", stretch_json(@used))])
}

fn DrawnModel.json(self) -> Text {
  object([
    ("name", quoted(@name)),
    ("kind", @kind.map(kind => quoted(kind))),
    ("made", stretch_json(@made)),
    ("serials_like", array(@samples.map(sample => quoted(sample)))),
  ])
}

fn DrawnMaker.json(self) -> Text {
  object([
    ("name", quoted(@name)),
    ("since", "{@since}"),
    ("date_codes", array(@codes.map(code => code.json()))),
    ("notices", array(@notices.map(notice => notice.json()))),
    ("models", array(@models.map(model => model.json()))),
    ("models_complete", if @is_complete { "true" } else { none }),
  ])
}

fn DrawnKind.json(self) -> Text {
  object([("name", quoted(@name)), ("max_age_years", @limit.map(limit => "{limit}"))])
}

pub fn Case.book_json(self) -> Text {
  object([
    ("kinds", array(@kinds.map(kind => kind.json()))),
    ("makers", array(@makers.map(maker => maker.json()))),
  ])
}

// A label that's gone altogether is left out.
fn label_json(label: Label) -> Text? {
  if label == ["*"] { none } else { quoted(label.join("")) }
}

pub fn DrawnItem.json(self) -> Text {
  object([
    ("id", quoted("1")),
    ("kind", quoted(@kind.name)),
    ("maker", @maker.map(name => quoted(name.upper_ascii()))),
    ("model", label_json(@model)),
    ("serial", label_json(@serial)),
    ("date_code", label_json(@date_code)),
    ("made", stretch_json(@made)),
    ("kits", array(@kits.map(kit => quoted(kit.join("-").lower_ascii())))),
  ])
}
