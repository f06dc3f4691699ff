// Compares whole reports with a model that follows README.md and NOTES.md, by trying every day and
// every way of filling in the labels. model.tests does that for verdicts, in a denser world.
import json
import time { Date }
import ./book { Book, BookError }
import ./cases {
  Case, DrawnItem, DrawnLot, DrawnMaker, DrawnModel, DrawnNotice, Label, is_named, is_within,
  longest_number,
}
import ./helpers { code_of, lot_model_of, name_of }
import ./item { Item }
import ./lots { Overlap }
import ./next_look { ExpectedForm, Look, Marking, MissedNotice }
import ./period { Period }
import ./screening { Age, Finding, PossibleModels, Report, Standing, Verdict }
import ./serials { SerialRange, Span }
import ./wording

// Whether the label could be this text, in which a ? is any character.
fn could_be(label: Label, text: Str, at: Size = 0) -> Bool {
  piece = label.get(at) else return text.is_empty()
  if may_be_nothing(label, at) and could_be(label, text, at + 1) { return true }
  if text.is_empty() { return false }
  if piece == "*" { return could_be(label, text[1..], at) }
  (piece == "?" or text[0] == '?' or piece.has(text[0])) and could_be(label, text[1..], at + 1)
}

fn may_be_nothing(label: Label, at: Size) -> Bool {
  label[at] is "" | "*" or (label[at] == "?" and 0 < at < label.size - 1)
}

// The book's numbers use only 0, 1 and 2, so 3 and Z stand for all the characters between them.
const characters: List<Text> = ["0", "1", "2", "3", "Z"]

fn choices(piece: Str) -> List<Text> {
  if piece == "?" or piece == "*" { return characters }
  Set.of(piece.trim_prefix("[").trim_suffix("]").char_list()).map(letter => "{letter}")
}

fn is_worn(piece: Str) -> Bool { choices(piece).size > 1 }

// What a text can become once a gap has been filled in.
fn lengthened(text: Str) -> List<Text> {
  if text.size >= longest_number { return [text, text + "Z"] }
  var texts = characters.flat_map(next => lengthened(text + next))
  texts.push(text)
  texts
}

fn fillings(label: Label, with_dashes: Bool) -> List<Text> {
  var texts: List<Text> = [""]
  for at, piece in label {
    var longer = Set.of(texts.flat_map(text => {
      if piece == "*" { lengthened(text) } else { choices(piece).map(choice => text + choice) }
    }))

    if with_dashes and may_be_nothing(label, at) { longer.extend(texts) }
    texts = longer.keys()
  }

  texts
}

// All that an item could be as one listed model, or as any that isn't listed.
data Possible {
  kind: Text,
  listed: DrawnModel?,
  models: List<Text>,
  serials: List<Text>,
  days: List<Date>,
}

// A listed model is possible through a dash, even without `with_dashes`.
fn possible(case: Case, maker: DrawnMaker, days: [Date], with_dashes: Bool) -> List<Possible> {
  kind = case.item.kind.name
  serials = fillings(case.item.serial, with_dashes)
  var ways = maker.models
    .filter(model => could_be(case.item.model, model.name))
    .filter(model => model.kind is not some(name) or name.lower_ascii() == kind)
    .map(model => Possible {
      kind,
      listed: model,
      models: [model.name],
      serials,
      days: days.filter(day => is_within(model.made, day)),
    })

  if not maker.is_complete {
    models = fillings(case.item.model, with_dashes)
      .filter(text => maker.models.all(model => model.name != text))
    ways.push(Possible { kind, listed: none, models, serials, days })
  }

  ways.filter(way => not way.models.is_empty() and not way.days.is_empty())
}

fn days_of(ways: [Possible]) -> List<Date> {
  Set.of(ways.flat_map(way => way.days)).keys().sorted()
}

fn may_be_in(ways: [Possible], lot: DrawnLot) -> Bool { ways.any(way => way.may_be_in(lot)) }

fn has_kind(lot: DrawnLot, kind: Str) -> Bool {
  lot.kind is not some(name) or name.lower_ascii() == kind
}

fn has_model(lot: DrawnLot, model: Text) -> Bool {
  lot.models.is_empty() or lot.models.any(name => is_named(model, name))
}

fn is_in_range(range: (Text, Text), serial: Text) -> Bool {
  serial.size == range.0.size and range.0 <= serial <= range.1
}

fn has_serial(lot: DrawnLot, serial: Text) -> Bool {
  lot.ranges.is_empty() or lot.ranges.any(range => is_in_range(range, serial))
}

fn Possible.may_be_in(self, lot: DrawnLot) -> Bool {
  @may_be_in_but_for_serial(lot) and @serials.any(serial => has_serial(lot, serial))
}

fn Possible.may_be_in_but_for_serial(self, lot: DrawnLot) -> Bool {
  has_kind(lot, @kind)
    and @models.any(model => has_model(lot, model))
    and @days.any(day => is_within(lot.made, day))
}

// The ends of a range are all digits here.
fn has_form(range: (Text, Text), serial: Text) -> Bool {
  serial.size == range.0.size and serial.bytes.all(byte => byte.is_digit())
}

// Two models, serials or days that are in the same lots needn't both be tried.
fn Possible.is_always_in(self, lots: [DrawnLot]) -> Bool {
  places = List.filled_by(lots.size, at => at).filter(at => has_kind(lots[at], @kind))
  by_model = Set.of(@models.map(model => places.filter(at => has_model(lots[at], model))))
  by_serial = Set.of(@serials.map(serial => places.filter(at => has_serial(lots[at], serial))))
  by_day = Set.of(@days.map(day => places.filter(at => is_within(lots[at].made, day))))
  by_model.all(a => by_serial.all(b => by_day.all(c => a.any(at => b.has(at) and c.has(at)))))
}

fn codes_on(maker: DrawnMaker, day: Date) -> List<Text> {
  maker.codes.filter_map(code => if is_within(code.used, day) {
    code.format.code_on(day)
  } else {
    none
  })
}

fn makers_days(case: Case, maker: DrawnMaker) -> List<Date> {
  Date { year: maker.since, month: 1, day: 1 }.through(case.today)
}

fn fits_no_pattern(case: Case, maker: DrawnMaker) -> Bool {
  makers_days(case, maker).all(day => {
    not codes_on(maker, day).any(code => could_be(case.item.date_code, code))
  })
}

// Returns the days on which the maker could have made the item, and whether its dates conflict.
fn dating(case: Case, maker: DrawnMaker) -> (List<Date>, Bool) {
  all_days = makers_days(case, maker)
  allowed = all_days.filter(day => is_within(case.item.made, day))
  days = allowed.filter(day => {
    codes = codes_on(maker, day)
    codes.is_empty() or codes.any(code => could_be(case.item.date_code, code))
  })

  if days.is_empty() { return (all_days, true) }
  (if fits_no_pattern(case, maker) { allowed } else { days }, false)
}

fn is_too_old(case: Case, day: Date) -> Bool {
  case.item.kind.limit is some(limit)
    and (day.year + limit, day.month, day.day) < (case.today.year, case.today.month, case.today.day)
}

fn age(case: Case, may_be_old: Bool, must_be_old: Bool) -> Age {
  limit = case.item.kind.limit else return :within_limit
  if must_be_old { :over(limit) } else if may_be_old { :may_be_over(limit) } else { :within_limit }
}

fn fitted_kit(case: Case, notice: DrawnNotice) -> Text? {
  whole = case.item.kits.filter(label => not label.any(piece => is_worn(piece)))
  notice.kits.first_where(kit => whole.any(label => could_be(label, kit)))
}

fn may_repair(label: Label, notice: DrawnNotice) -> Bool {
  notice.kits.any(kit => could_be(label, kit))
}

fn is_surely_recalled(case: Case, maker: DrawnMaker, days: [Date], notices: [DrawnNotice]) -> Bool {
  unrepaired = notices.filter(notice => not case.item.kits.any(label => may_repair(label, notice)))
  lots = unrepaired.flat_map(notice => notice.lots)
  possible(case, maker, days, with_dashes: false).all(way => way.is_always_in(lots))
}

fn runs(days: [Date]) -> List<Period> {
  listed = Set.of(days.map(day => day.day_number()))
  firsts = days.filter(day => not listed.has(day.day_number() - 1))
  lasts = days.filter(day => not listed.has(day.day_number() + 1))
  List.filled_by(firsts.size, at => Period { first: firsts[at], last: lasts[at] })
}

fn overlap(ways: [Possible], lot: DrawnLot) -> Overlap {
  inside = ways.filter(way => way.may_be_in(lot))
  Overlap {
    models: lot.models
      .filter(name => inside.any(way => way.models.any(model => is_named(model, name))))
      .map(model => lot_model_of(model)),
    serials: lot.ranges.filter_map(range => {
      serials = inside[0].serials.filter(serial => is_in_range(range, serial))
      Span {
        lowest: code_of(try serials.min()).symbols,
        highest: code_of(try serials.max()).symbols,
      }
    }),
    made: if lot.made is none { [] } else { runs(days_in(ways, lot)) },
  }
}

fn days_in(ways: [Possible], lot: DrawnLot) -> List<Date> {
  days_of(ways.filter(way => way.may_be_in(lot))).filter(day => is_within(lot.made, day))
}

fn standing(case: Case, maker: DrawnMaker, notice: DrawnNotice, days: [Date]) -> Standing {
  if fitted_kit(case, notice) is some(kit) { return :resolved(code_of(kit)) }
  is_sure = maker.name == case.item.maker and is_surely_recalled(case, maker, days, [notice])
  if is_sure { :applies } else { :may_apply }
}

fn findings(case: Case, maker: DrawnMaker) -> List<Finding> {
  days = dating(case, maker).0
  ways = possible(case, maker, days, with_dashes: true)
  listed = maker.notices.filter(notice => notice.lots.any(lot => may_be_in(ways, lot)))
  listed.map(notice => Finding {
    maker: name_of(maker.name),
    id: notice.id,
    hazard: notice.hazard,
    kits: notice.kits.map(kit => code_of(kit)),
    standing: standing(case, maker, notice, days),
    overlaps: notice.lots.filter(lot => may_be_in(ways, lot)).map(lot => overlap(ways, lot)),
  })
}

fn most(counts: [Int]) -> Int { counts.max() else 0 }

fn pieces_of(text: Str) -> Label { text.char_list().map(letter => "{letter}") }

const alphabet = pieces_of("ZYXWVUTSRQPONMLKJIHGFEDCBA9876543210")

// The label once some of its pieces are read as this text. An empty piece keeps their place.
fn reread(label: Label, start: Size, end: Size, text: Str) -> Label {
  if start == end { return copy label }
  label[..start] + [""] + pieces_of(text) + label[end..]
}

fn piece_could_be(label: Label, at: Size, text: Str) -> Bool {
  if text.is_empty() { may_be_nothing(label, at) } else { could_be([label[at]], text) }
}

fn settles_alone(label: Label, at: Size, settles: fn(Label) -> Bool) -> Bool {
  texts = if label[at] == "*" { alphabet + ["ZZZZZZZ"] } else { copy alphabet }
  texts.any(text => piece_could_be(label, at, text) and settles(reread(label, at, at + 1, text)))
}

// Whether reading this piece could settle something, alone or after the pieces before it, if the
// label is really one of these texts.
fn matters(label: Label, at: Size, texts: [Text], settles: fn(Label) -> Bool) -> Bool {
  if settles_alone(label, at, settles) { return true }
  for text in texts {
    for end in 0..=text.size {
      for start in 0..=end {
        if could_be(label[..at] + [""], text[..start])
            and piece_could_be(label, at, text[start..end])
            and settles(reread(label, 0, at + 1, text[..end]))
            and not settles(reread(label, 0, at, text[..start])) {
          return true
        }
      }
    }
  }

  false
}

// For some days, which of the doubts stand on each.
type Standings = Set<List<Bool>>

// The days that an item could be from, by the code that was printed on them. A code from any other
// day of the maker's is there too, with no days.
data Calendar { coded: Map<Text, Standings>, uncoded: Standings }

fn calendar(case: Case, maker: DrawnMaker, days: Set<Date>, doubts: [Set<Date>]) -> Calendar {
  var found = Calendar { coded: Map(), uncoded: Set() }
  for day in makers_days(case, maker) {
    var standings = Set<List<Bool>>()
    if days.has(day) { standings.add(doubts.map(doubt => doubt.has(day))) }
    codes = codes_on(maker, day)
    if codes.is_empty() { found.uncoded.add_all(standings) }
    for code in codes.filter(code => could_be(case.item.date_code, code)) {
      found.coded.get_or_insert(code, Set()).add_all(standings)
    }
  }

  found
}

// Whether some doubt stands on all of the days that are left, or on none.
fn agree(left: Standings) -> Bool {
  first = left.keys().first() else return false
  List.filled_by(first.size, at => left.all(other => other[at] == first[at])).has(true)
}

fn Calendar.is_settled_by(self, label: Label) -> Bool { agree(@left_by(label)) }

// Whether this doubt stands on all of the days that the label leaves.
fn Calendar.is_confirmed_by(self, label: Label, doubt: Size) -> Bool {
  left = @left_by(label)
  not left.is_empty() and left.all(standing => standing[doubt])
}

// A label that fits no pattern tells nothing.
fn Calendar.left_by(self, label: Label) -> Standings {
  if not @coded.any((code, _) => could_be(label, code)) { return Set() }

  var left = copy @uncoded
  for code, standings in @coded {
    if could_be(label, code) { left.add_all(standings) }
  }

  left
}

// The codes that would settle something if they were read in full.
fn Calendar.telling_codes(self, label: Label) -> List<Text> {
  @coded
    .filter_map((code, standings) => if agree(standings.union(@uncoded)) { code } else { none })
    .flat_map(code => if code.has('?') { alphabet.map(plant => plant + code[1..]) } else { [code] })
    .filter(code => could_be(label, code))
}

fn Calendar.could_tell(self, label: Label) -> Bool {
  not @telling_codes(label).is_empty()
    or List
      .filled_by(label.size, at => at)
      .any(at => is_worn(label[at]) and settles_alone(label, at, read => @is_settled_by(read)))
}

fn serial_rules_out(label: Label, lots: [DrawnLot]) -> Bool {
  texts = fillings(label, with_dashes: true)
  lots.any(lot => not texts.any(text => has_serial(lot, text)))
}

// Whether the model's label leaves some model, and some doubt stands for none that it leaves.
fn model_rules_out(
  case: Case,
  maker: DrawnMaker,
  days: [Date],
  lots: [DrawnLot],
  label: Label,
) -> Bool {
  reread_case = Case { ..case, item: DrawnItem { ..case.item, model: label, serial: ["0"] } }
  left = possible(reread_case, maker, days, with_dashes: true)
  not left.is_empty()
    and (lots.any(lot => not left.any(way => way.may_be_in_but_for_serial(lot)))
      or (has_old_day(case, days) and not has_old_day(case, days_of(left))))
}

// For each doubt, whether it stands for every model that the label leaves, and on all of their
// days.
fn confirmed_by_model(
  case: Case,
  maker: DrawnMaker,
  days: [Date],
  lots: [DrawnLot],
  label: Label,
) -> List<Bool> {
  reread_case = Case { ..case, item: DrawnItem { ..case.item, model: label, serial: ["0"] } }
  left = possible(reread_case, maker, days, with_dashes: false)
  var confirmed: List<Bool> = [
    left.all(way => has_old_day(case, way.days)),
    left.all(way => way.days.all(day => is_too_old(case, day))),
  ]

  for lot in lots {
    is_named = left.all(way => way.models.all(model => has_model(lot, model)))
    confirmed.push(is_named and left.all(way => way.days.any(day => is_within(lot.made, day))))
    confirmed.push(is_named and left.all(way => way.days.all(day => is_within(lot.made, day))))
  }

  confirmed.map(is_sure => is_sure and not left.is_empty())
}

// The days of the lot's on which it names every model that's possible.
fn sure_days(ways: [Possible], lot: DrawnLot) -> Set<Date> {
  others = Set.of(days_of(ways.filter(way => not way.models.all(model => has_model(lot, model)))))
  Set.of(days_of(ways).filter(day => is_within(lot.made, day) and not others.has(day)))
}

fn confirmed_by_serial(label: Label, lots: [DrawnLot]) -> List<Bool> {
  texts = fillings(label, with_dashes: false)
  lots.map(lot => texts.all(text => has_serial(lot, text)))
}

// Whether the kit's label resolves a notice, or no longer could.
fn kit_settles(before: Label, label: Label, open: [DrawnNotice]) -> Bool {
  open.any(notice => {
    not notice.lots.is_empty()
      and may_repair(before, notice)
      and (not may_repair(label, notice) or not label.any(piece => is_worn(piece)))
  })
}

// Finds the first worn character that could rule a doubt out, or confirm one, if read as one of
// these `letters`.
fn first_telling(
  label: Label,
  letters: [Text],
  rules_out: fn(Label) -> Bool,
  confirmed: fn(Label) -> List<Bool>,
) -> Size? {
  before = confirmed(label)
  for at, piece in label {
    if piece == "*" or not is_worn(piece) { continue }
    for letter in if piece == "?" { copy letters } else { choices(piece) } {
      var read = copy label
      read[at] = letter
      if rules_out(read) { return at }
      for doubt, is_sure in confirmed(read) {
        if is_sure and not before[doubt] { return at }
      }
    }
  }

  none
}

fn has_old_day(case: Case, days: [Date]) -> Bool { days.any(day => is_too_old(case, day)) }

// `open` has just the lots that the item may be in.
fn check_look(case: Case, maker: DrawnMaker, days: [Date], open: [DrawnNotice], look: Look) {
  ways = possible(case, maker, days, with_dashes: false)
  with_dashes = possible(case, maker, days, with_dashes: true)
  lots = open.flat_map(notice => notice.lots)
  var doubts = lots.map(lot => Set.of(days_in(with_dashes, lot)))
  doubts.push(Set.of(days.filter(day => is_too_old(case, day))))
  doubts.retain(doubt => 0 < doubt.size < days.size)

  by_model = ways.flat_map(way => {
    timely = lots.filter(lot => way.days.any(day => is_within(lot.made, day)))
    for_age = if has_old_day(case, days) and not has_old_day(case, way.days) { 1 } else { 0 }
    way.models.map(model => lots.size - timely.count(lot => has_model(lot, model)) + for_age)
  })

  cleared = case.item.kits.map(label => {
    open.sum(notice => if may_repair(label, notice) { notice.lots.size } else { 0 })
  })

  ruled_out = [
    most(by_model),
    most(ways[0].serials.map(serial => lots.count(lot => not has_serial(lot, serial)))),
    most(days.map(day => doubts.count(doubt => not doubt.has(day)))),
    most(cleared),
  ]
  expect most(ruled_out) > 0

  best = Marking.all[ruled_out.find(most(ruled_out)) else panic("it's one of them")]
  dates = calendar(case, maker, Set.of(days), doubts)
  label = match best {
    :model => case.item.model
    :serial => case.item.serial
    :date_code => case.item.date_code
    :kit => case.item.kits[cleared.find(most(cleared)) else panic("it's one of them")]
  }

  first = match best {
    :model => first_telling(
      label,
      characters,
      read => model_rules_out(case, maker, days, lots, read),
      read => confirmed_by_model(case, maker, days, lots, read),
    )
    :serial => first_telling(
      label,
      characters,
      read => serial_rules_out(read, lots),
      read => confirmed_by_serial(read, lots),
    )
    :date_code => {
      sure = calendar(case, maker, Set.of(days), lots.map(lot => sure_days(ways, lot)))
      first_telling(
        label,
        alphabet,
        read => dates.is_settled_by(read),
        read => List.filled_by(lots.size, at => sure.is_confirmed_by(read, at)),
      )
    }
    :kit => first_telling(label, alphabet, read => kit_settles(label, read, open), _ => [])
  }

  if best is :date_code and first is none and not dates.could_tell(label) {
    expect look is :full_date
    return
  }

  :worn(spot) = look else panic("expected a look at the {best}, but got {look}")
  shown = "{spot.label}".upper_ascii()
  expect spot.marking == best and shown.replace("-", "") == label.join("")
  expect label.any(piece => is_worn(piece) and shown[spot.column..].starts_with(piece))

  if first is some(place) {
    // A kit is entered with a dash between its pieces.
    expect spot.column == label[..place].join("").size + if best is :kit { place } else { 0 }
    return
  }

  // A kit counts only when all of its number is read, so any worn piece of it matters.
  if best is :kit { return }

  at = List.filled_by(label.size, end => label[..end].join("").size).find(spot.column)
    else panic("it isn't where a piece starts")
  expect match best {
    :model => matters(label, at, ways.flat_map(way => way.models), read => {
      model_rules_out(case, maker, days, lots, read)
    })
    :serial => matters(label, at, ways[0].serials, read => serial_rules_out(read, lots))
    else => matters(label, at, dates.telling_codes(label), read => dates.is_settled_by(read))
  }
}

fn form_of(serial: Str) -> List<Bool> { serial.bytes.map(byte => byte.is_digit()) }

fn Possible.has_sample(self) -> Bool {
  @listed is some(model)
    and model.samples.any(sample => @serials.any(serial => form_of(serial) == form_of(sample)))
}

// The verdict on an item that's young enough, and that can't be under any unresolved notice.
fn verdict_by_form(case: Case, maker: DrawnMaker, ways: [Possible]) -> Verdict {
  unsampled = ways.filter(way => not way.has_sample())
  for notice in maker.notices.filter(notice => fitted_kit(case, notice) is none) {
    for lot in notice.lots.filter(lot => unsampled.any(way => way.may_be_in_but_for_serial(lot))) {
      (from, to) = lot.ranges.first() else continue
      if lot.ranges.any(range => ways[0].serials.any(serial => has_form(range, serial))) {
        continue
      }

      range = SerialRange { from: code_of(from), to: code_of(to) }
      return :held(:serial_form(ExpectedForm {
        maker: name_of(maker.name),
        notice: notice.id,
        range,
      }))
    }
  }

  :accepted
}

// The verdict on an item that no other rule holds or refuses.
fn verdict_by_model(case: Case, maker: DrawnMaker, ways: [Possible]) -> Verdict {
  [way] = ways else return :accepted
  if way.listed is not none { return :accepted }

  is_unread = case.item.model.all(piece => piece == "?")
  plain_serials = fillings(case.item.serial, with_dashes: false)
  for notice in maker.notices.filter(notice => fitted_kit(case, notice) is none) {
    for lot in notice.lots.filter(lot => way.may_be_in(DrawnLot { ..lot, models: [] })) {
      is_sure = not lot.ranges.is_empty() and plain_serials.all(serial => has_serial(lot, serial))
      if is_sure or is_unread {
        return :held(:model_slip(MissedNotice { maker: name_of(maker.name), notice: notice.id }))
      }
    }
  }

  :accepted
}

// The item would be accepted, but could be under an unresolved notice as a listed model that only
// its period rules out.
fn is_held_by_period(case: Case, maker: DrawnMaker) -> Bool {
  (days, has_conflict) = dating(case, maker)
  ways = possible(case, maker, days, with_dashes: true)
  lots =
    maker.notices.filter(notice => fitted_kit(case, notice) is none).flat_map(notice => notice.lots)
  is_otherwise_accepted = not has_conflict
    and not ways.is_empty()
    and not has_old_day(case, days_of(ways))
    and not lots.any(lot => may_be_in(ways, lot))
    and verdict_by_form(case, maker, ways) is :accepted

  ruled_out = maker.models
    .filter(model => not days.any(day => is_within(model.made, day)))
    .map(model => DrawnModel { ..model, made: none })
  undated = DrawnMaker { ..maker, models: ruled_out, is_complete: true }
  is_otherwise_accepted
    and case.item.model != ["*"]
    and lots.any(lot => may_be_in(possible(case, undated, days, with_dashes: true), lot))
}

fn check_with_maker(case: Case, maker: DrawnMaker, report: Report) {
  (item_days, has_conflict) = dating(case, maker)
  ways = possible(case, maker, item_days, with_dashes: true)
  if maker.models.is_empty() {
    expect report.models is none
  } else if has_conflict or ways.is_empty() {
    return check_without_model(case, maker, has_conflict, report)
  } else if is_held_by_period(case, maker) {
    expect report.verdict is :held(_) and report == checked_report(case.without_lists())
    return
  } else {
    expect report.models == PossibleModels {
      listed: ways.filter_map(way => code_of(try way.listed?.name)),
      has_unlisted: ways.any(way => way.listed is none),
    }
  }

  days = days_of(ways)
  young_days = days.filter(day => not is_too_old(case, day))
  expect report.made == if has_conflict { [] } else { runs(days) }
  expect report.age == age(case, young_days != days, young_days.is_empty())
  expect report.findings == findings(case, maker)

  open = maker.notices
    .filter(notice => fitted_kit(case, notice) is none)
    .map(notice => DrawnNotice { ..notice, lots: notice.lots.filter(lot => may_be_in(ways, lot)) })
  if is_surely_recalled(case, maker, young_days, maker.notices) {
    expect report.verdict is :refused
  } else if has_conflict {
    expect report.verdict == :held(:conflicting_dates)
  } else if young_days == days and open.all(notice => notice.lots.is_empty()) {
    by_form = verdict_by_form(case, maker, ways)
    expect report.verdict
      == if by_form is :accepted { verdict_by_model(case, maker, ways) } else { by_form }
  } else {
    :held(look) = report.verdict else panic("expected it to be held, but got {report.verdict}")
    check_look(case, maker, days, open, look)
  }
}

fn check_without_model(case: Case, maker: DrawnMaker, has_conflict: Bool, report: Report) {
  var expected = checked_report(case.without_lists())
  if expected.verdict is not :refused and not has_conflict {
    is_listed = maker.models.any(model => could_be(case.item.model, model.name))
    name = name_of(maker.name)
    expected.verdict =
      :held(if is_listed { :conflicting_model(name) } else { :unlisted_model(name) })
  }

  expect report == expected
}

fn check_without_maker(case: Case, report: Report) {
  may_be_old = case.item.made?.first is not some(first) or is_too_old(case, first)
  must_be_old = case.item.made?.last is some(last) and is_too_old(case, last)
  expect report.made.is_empty() and report.models is none
  expect report.age == age(case, may_be_old, must_be_old)
  expect report.findings == case.makers.flat_map(maker => findings(case, maker))
  expect report.verdict == if must_be_old { :refused } else { :held(:maker_name) }
}

// The claims stop at the Report, but a volunteer acts on what's printed.
fn check_printed(report: Report, lines: [Str]) {
  expect lines[0] == "1: {"{report.verdict}".cut('(').0.upper_ascii()}"
  about_item = lines.filter(line => not line.starts_with("  Next: "))
  expect about_item.filter_map(line => if line.contains(" notice ") { "{line}" } else { none })
    == report.findings.map(finding => {
      notice = "{finding.maker} notice {finding.id}"
      match finding.standing {
        :applies => "  Recalled by {notice}: {finding.hazard}"
        :may_apply => "  May be recalled by {notice}: {finding.hazard}"
        :resolved(kit) => "  Kit {kit} resolves {notice}"
      }
    })

  expect (lines.get(1) is some(second) and second.starts_with("  Model: "))
    == (report.models is not none)
  expect lines.any(line => line.starts_with("  Over the ")) == (report.age is :over(_))
  expect lines.any(line => line.starts_with("  May be over ")) == (report.age is :may_be_over(_))
  expect lines.any(line => line.starts_with("  Next: ")) == (report.verdict is :held(_))

  expect lines[lines.size - 1].starts_with("  Next: check the serial number, ")
    == (report.verdict is :held(:serial_form(_)))
  expect lines[lines.size - 1].starts_with("  Next: check the model number, which is all ")
    == (report.verdict is :held(:model_slip(_)))

  if report.verdict is :held(:worn(spot)) and "{spot.label}" != "*" {
    caret = lines[lines.size - 1].find('^') else panic("nothing is pointed at")
    expect lines[lines.size - 2][caret..] == "{spot.label}"[spot.column..]
  }
}

fn entered_item(case: Case) -> Item { json.decode_strict<Item>(case.item.json()) }

fn report_on(case: Case) -> Report {
  screening.screen(Book.from_json(case.book_json()), entered_item(case), case.today)
}

fn checked_report(case: Case) -> Report {
  report = report_on(case)
  if case.makers.first_where(listed => listed.name == case.item.maker) is some(maker) {
    check_with_maker(case, maker, report)
  } else {
    check_without_maker(case.without_lists(), report)
  }

  check_printed(report, wording.describe(entered_item(case), report).lines())
  report
}

test "a report is the model's" (seed: u64) {
  set_time_limit(120s)
  _ = checked_report(cases.draw(seed))
}

test "a report is the model's where makers list their models" (seed: u64) {
  set_time_limit(120s)
  _ = checked_report(cases.draw_with_lists(seed))
}

test "a report is the model's where lots name families" (seed: u64, has_lists: Bool) {
  set_time_limit(120s)
  _ = checked_report(draw_with_families(seed, has_lists))
}

fn draw_with_families(seed: u64, has_lists: Bool) -> Case {
  if has_lists {
    cases.draw_with_lists(seed, has_families: true)
  } else {
    cases.draw(seed, has_families: true)
  }
}

test "a model that's read in full gets the same verdict under its family as by name" {
  set_time_limit(120s)
  has_lists = each(false, true)
  var refused = 0
  for seed in 0..1000 {
    case = draw_with_families(u64(seed), has_lists)
    if case.item.model.any(piece => piece.size > 1 or is_worn(piece)) { continue }

    number = case.item.model.join("")
    var named = copy case
    for edit maker in named.makers {
      for edit notice in maker.notices {
        for edit lot in notice.lots {
          lot.models = lot.models.map(name => if is_named(number, name) { number } else { name })
        }
      }
    }

    // A list may forbid a lot to name a model that's in its family.
    if named == case or not named.makers.all(maker => maker.is_valid()) { continue }

    verdict = report_on(case).verdict
    expect verdict == report_on(named).verdict
    if verdict is :refused { refused += 1 }
  }

  expect refused >= 10
}

test "a list is an error just when it breaks a rule" (seed: u64) {
  case = cases.draw_with_any_list(seed, has_families: each(false, true))
  if case.makers[0].is_valid() {
    expect Book.from_json(case.book_json()).makers.size == 2
  } else {
    expect Book.from_json(case.book_json()) fails BookError(_)
  }
}

test "a date code that fits no pattern never clears an item that would be held without one" {
  set_time_limit(120s)
  has_lists = each(false, true)
  var accepted = 0
  for seed in 0..500 {
    var case = if has_lists { cases.draw_with_lists(u64(seed)) } else { cases.draw(u64(seed)) }
    case.item.date_code.push("Q")
    maker = case.makers.first_where(listed => listed.name == case.item.maker) else continue
    if not fits_no_pattern(case, maker) or report_on(case).verdict is not :accepted { continue }

    accepted += 1
    case.item.date_code = ["*"]
    expect report_on(case).verdict is :accepted
  }

  expect accepted >= 10
}

// Names the ways in which a case came out.
fn outcomes(report: Report) -> List<Text> {
  verdict = match report.verdict {
    :held(:worn(spot)) => "{spot.marking}"
    :held(look) => "{look}"
    else => "{report.verdict}"
  }

  report.findings.map(finding => "{finding.standing}") + [verdict, "{report.age}"]
}

test "the model agrees on cases that come out in every way" {
  set_time_limit(120s)
  var counts = Map<Text, Int>()
  for seed in 0..1000 {
    for outcome in outcomes(checked_report(cases.draw(u64(seed)))) {
      counts.increment(outcome.cut('(').0)
    }
  }

  expect counts.filter((_, count) => count >= 10).keys().sorted().join(" ")
    == "accepted applies conflicting_dates date_code full_date kit maker_name may_apply "
      + "may_be_over model model_slip over refused resolved serial serial_form within_limit"
}

test "the model agrees on cases with lists that come out in every way" {
  set_time_limit(120s)
  var counts = Map<Text, Int>()
  for seed in 0..1000 {
    report = checked_report(cases.draw_with_lists(u64(seed)))
    if report.models is none
        and report.verdict is not :held(:conflicting_model(_) | :unlisted_model(_)) {
      continue
    }

    for outcome in outcomes(report) { counts.increment(outcome.cut('(').0) }
  }

  expect counts.filter((_, count) => count >= 5).keys().sorted().join(" ")
    == "accepted applies conflicting_model date_code full_date kit may_apply may_be_over model "
      + "model_slip over refused resolved serial serial_form unlisted_model within_limit"
}

test "the model agrees on cases in which a period could hide a recall" {
  set_time_limit(120s)
  has_families = each(false, true)
  var held = 0
  for seed in 0..1000 {
    case = cases.draw_with_short_periods(u64(seed), has_families)
    _ = checked_report(case)
    if is_held_by_period(case, case.makers[0]) { held += 1 }
  }

  expect held >= 10
}

fn Case.with_label(self, marking: Marking, label: Label) -> Case {
  var changed = copy self
  match marking {
    :model => changed.item.model = label
    :serial => changed.item.serial = label
    :date_code => changed.item.date_code = label
    :kit => changed.item.kits = [label]
  }

  changed
}

// Whether the item is surely in a lot that it only may have been in, or is surely too old. Without
// its dates or its models, a report is no longer about the same doubts.
fn is_surer(before: Report, after: Report) -> Bool {
  if after.made.is_empty() or (before.models is none) != (after.models is none) { return false }

  (before.age is :may_be_over(_) and after.age is :over(_)) or sure_lots(after) > sure_lots(before)
}

fn sure_lots(report: Report) -> Int {
  report.findings.count(finding => finding.standing is :applies)
}

// This asks the program itself what each reading would do, and uses none of the model's rules.
test "nobody is sent past a character that could show an item to be recalled or too old" {
  set_time_limit(120s)
  has_lists = each(false, true)
  var tried = 0
  for seed in 0..6000 {
    var case = draw_with_families(u64(seed), has_lists)
    case.item.kits.truncate(1)
    for edit maker in case.makers {
      for edit notice in maker.notices { notice.lots.truncate(1) }
    }

    report = report_on(case)
    :held(:worn(spot)) = report.verdict else continue
    label = match spot.marking {
      :model => case.item.model
      :serial => case.item.serial
      :date_code => case.item.date_code
      :kit => case.item.kits[0]
    }

    joint = if spot.marking is :kit { 1 } else { 0 }
    for at, piece in label {
      if piece == "*" or not is_worn(piece) { continue }
      if label[..at].join("").size + at * joint >= spot.column { break }

      tried += 1
      for letter in choices(piece) {
        var read = copy label
        read[at] = letter
        expect not is_surer(report, report_on(case.with_label(spot.marking, read)))
      }
    }
  }

  expect tried >= 20
}
