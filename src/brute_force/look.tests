// Checks what a held item is sent to look at, by trying every reading of each label.
import time { Date }
import ../cases { Case, DrawnItem, DrawnLot, DrawnMaker, DrawnNotice, Label, is_named, is_within }
import ../next_look { Look, Marking, Spot }
import ./calendar { Calendar, calendar }
import ./labels { Place, alphabet, characters, choices, fillings, is_worn, matters }
import ./possible {
  Possible, days_in, days_of, has_model, has_old_day, has_serial, is_too_old, may_repair, possible,
}

// `unresolved` has just the lots that the item may be in.
pub fn check_look(
  case: Case,
  maker: DrawnMaker,
  days: [Date],
  unresolved: [DrawnNotice],
  look: Look,
) {
  held = Held.new(case, maker, days, unresolved)
  place = held.best_place()
  label = place.label_in(case)
  first = held.first_telling_piece(place)
  if place.marking is :date_code and first is none and not held.dates.could_tell(label) {
    expect look is :full_date
    return
  }

  :worn(spot) = look else panic("expected a look at the {place.marking}, but got {look}")
  held.check_caret(place, first, spot)
}

// A held item, with its doubts.
data Held {
  case: Case,
  maker: DrawnMaker,
  days: List<Date>,
  ways: List<Possible>,
  unresolved: List<DrawnNotice>,
  lots: List<DrawnLot>,
  dated: List<Set<Date>>,  // For each doubt that a date could rule out, the days when it stands.
  dates: Calendar,
}

fn Held.new(case: Case, maker: DrawnMaker, days: [Date], unresolved: [DrawnNotice]) -> Held {
  with_dashes = possible(case, maker, days, with_dashes: true)
  lots = unresolved.flat_map(notice => notice.lots)
  var dated = lots.map(lot => Set.of(days_in(with_dashes, lot)))
  dated.push(Set.of(days.filter(day => is_too_old(case, day))))
  dated.retain(doubt => 0 < doubt.size < days.size)

  ways = possible(case, maker, days, with_dashes: false)
  dates = calendar(case, maker, Set.of(days), dated)
  Held { case, maker, days, ways, unresolved, lots, dated, dates }
}

// Finds the first of the labels that could rule out the most doubts.
fn Held.best_place(self) -> Place {
  var places = [Marking.model, :serial, :date_code].map(marking => Place { marking })
  for kit in 0..@case.item.kits.size { places.push(Place { marking: :kit, kit }) }

  scores = places.map(place => @score(place))
  expect most(scores) > 0
  places[scores.find(most(scores)) else panic("it's one of them")]
}

// How many doubts the label could rule out.
fn Held.score(self, place: Place) -> Int {
  match place.marking {
    :model => most(@ways.map(way => @model_score(way)))
    :serial => most(@ways[0].serials.map(serial => @lots.count(lot => not has_serial(lot, serial))))
    :date_code => most(@days.map(day => @dated.count(doubt => not doubt.has(day))))
    :kit => {
      label = place.label_in(@case)
      @unresolved.sum(notice => if may_repair(label, notice) { notice.lots.size } else { 0 })
    }
  }
}

fn Held.model_score(self, way: Possible) -> Int {
  timely = @lots.filter(lot => way.days.any(day => is_within(lot.made, day)))
  for_age = if has_old_day(@case, @days) and not has_old_day(@case, way.days) { 1 } else { 0 }
  most(way.models.map(model => @lots.size - timely.count(lot => has_model(lot, model)) + for_age))
}

fn most(counts: [Int]) -> Int { counts.max() else 0 }

// Finds the label's first character that could settle something by itself.
fn Held.first_telling_piece(self, place: Place) -> Size? {
  label = place.label_in(@case)
  match place.marking {
    :model => first_telling(
      label,
      characters,
      read => model_rules_out(@case, @maker, @days, @lots, read),
      read => confirmed_by_model(@case, @maker, @days, @lots, read),
    )
    :serial => first_telling(
      label,
      characters,
      read => serial_rules_out(read, @lots),
      read => confirmed_by_serial(read, @lots),
    )
    :date_code => {
      sure = calendar(@case, @maker, Set.of(@days), @lots.map(lot => sure_days(@ways, lot)))
      first_telling(
        label,
        alphabet,
        read => @dates.is_settled_by(read),
        read => List.filled_by(@lots.size, at => sure.is_confirmed_by(read, at)),
      )
    }
    :kit => first_telling(label, alphabet, read => kit_settles(label, read, @unresolved), _ => [])
  }
}

// The caret has to be at the `first` telling piece, or else at a worn one that matters.
fn Held.check_caret(self, place: Place, first: Size?, spot: Spot) {
  label = place.label_in(@case)
  shown = "{spot.label}".upper_ascii()
  expect spot.marking == place.marking and shown.replace("-", "") == label.join("")
  expect label.any(piece => is_worn(piece) and shown[spot.column..].starts_with(piece))

  columns = place.columns_in(@case)
  if first is some(at) {
    expect spot.column == columns[at]
  } else {
    expect @piece_matters(place, columns.find(spot.column) else panic("no piece starts there"))
  }
}

fn Held.piece_matters(self, place: Place, at: Size) -> Bool {
  label = place.label_in(@case)
  match place.marking {
    :model => matters(label, at, @ways.flat_map(way => way.models), read => {
      model_rules_out(@case, @maker, @days, @lots, read)
    })
    :serial => matters(label, at, @ways[0].serials, read => serial_rules_out(read, @lots))
    :date_code =>
      matters(label, at, @dates.telling_codes(label), read => @dates.is_settled_by(read))
    // A kit counts only when all of its number is read, so any worn piece of it matters.
    :kit => true
  }
}

fn serial_rules_out(label: Label, lots: [DrawnLot]) -> Bool {
  texts = fillings(label, with_dashes: true)
  lots.any(lot => not texts.any(text => has_serial(lot, text)))
}

// Whether the model's label leaves some model, and some doubt stands for none that it leaves.
fn model_rules_out(
  case: Case,
  maker: DrawnMaker,
  days: [Date],
  lots: [DrawnLot],
  label: Label,
) -> Bool {
  reread_case = Case { ..case, item: DrawnItem { ..case.item, model: label, serial: ["0"] } }
  left = possible(reread_case, maker, days, with_dashes: true)
  not left.is_empty()
    and (lots.any(lot => not left.any(way => way.may_be_in_but_for_serial(lot)))
      or (has_old_day(case, days) and not has_old_day(case, days_of(left))))
}

// For each doubt, whether it stands for every model that the label leaves, and on all of their
// days.
fn confirmed_by_model(
  case: Case,
  maker: DrawnMaker,
  days: [Date],
  lots: [DrawnLot],
  label: Label,
) -> List<Bool> {
  reread_case = Case { ..case, item: DrawnItem { ..case.item, model: label, serial: ["0"] } }
  left = possible(reread_case, maker, days, with_dashes: false)
  var confirmed: List<Bool> = [
    left.all(way => has_old_day(case, way.days)),
    left.all(way => way.days.all(day => is_too_old(case, day))),
  ]

  for lot in lots {
    is_named = left.all(way => way.models.all(model => has_model(lot, model)))
    confirmed.push(is_named and left.all(way => way.days.any(day => is_within(lot.made, day))))
    confirmed.push(is_named and left.all(way => way.days.all(day => is_within(lot.made, day))))
  }

  confirmed.map(is_sure => is_sure and not left.is_empty())
}

// The days of the lot's on which it names every model that's possible.
fn sure_days(ways: [Possible], lot: DrawnLot) -> Set<Date> {
  others = Set.of(days_of(ways.filter(way => not way.models.all(model => has_model(lot, model)))))
  Set.of(days_of(ways).filter(day => is_within(lot.made, day) and not others.has(day)))
}

fn confirmed_by_serial(label: Label, lots: [DrawnLot]) -> List<Bool> {
  texts = fillings(label, with_dashes: false)
  lots.map(lot => texts.all(text => has_serial(lot, text)))
}

// Whether the kit's label resolves a notice, or no longer could.
fn kit_settles(before: Label, label: Label, unresolved: [DrawnNotice]) -> Bool {
  unresolved.any(notice => {
    not notice.lots.is_empty()
      and may_repair(before, notice)
      and (not may_repair(label, notice) or not label.any(piece => is_worn(piece)))
  })
}

// Finds the first worn character that could rule a doubt out, or confirm one, if read as one of
// these `letters`.
fn first_telling(
  label: Label,
  letters: [Text],
  rules_out: fn(Label) -> Bool,
  confirmed: fn(Label) -> List<Bool>,
) -> Size? {
  before = confirmed(label)
  for at, piece in label {
    if piece == "*" or not is_worn(piece) { continue }
    for letter in if piece == "?" { copy letters } else { choices(piece) } {
      var read = copy label
      read[at] = letter
      if rules_out(read) { return at }
      for doubt, is_sure in confirmed(read) {
        if is_sure and not before[doubt] { return at }
      }
    }
  }

  none
}
