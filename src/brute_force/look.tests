// Checks what a held item is sent to look at, by trying every reading of each label.
import time { Date }
import ../cases { Case, DrawnItem, DrawnLot, DrawnMaker, DrawnNotice, Label, is_named, is_within }
import ../next_look { Look, Marking }
import ./calendar { calendar }
import ./labels { alphabet, characters, choices, fillings, is_worn, matters }
import ./possible {
  Possible, days_in, days_of, has_model, has_old_day, has_serial, is_too_old, may_repair, possible,
}

// `open` has just the lots that the item may be in.
pub fn check_look(case: Case, maker: DrawnMaker, days: [Date], open: [DrawnNotice], look: Look) {
  ways = possible(case, maker, days, with_dashes: false)
  with_dashes = possible(case, maker, days, with_dashes: true)
  lots = open.flat_map(notice => notice.lots)
  var doubts = lots.map(lot => Set.of(days_in(with_dashes, lot)))
  doubts.push(Set.of(days.filter(day => is_too_old(case, day))))
  doubts.retain(doubt => 0 < doubt.size < days.size)

  by_model = ways.flat_map(way => {
    timely = lots.filter(lot => way.days.any(day => is_within(lot.made, day)))
    for_age = if has_old_day(case, days) and not has_old_day(case, way.days) { 1 } else { 0 }
    way.models.map(model => lots.size - timely.count(lot => has_model(lot, model)) + for_age)
  })

  cleared = case.item.kits.map(label => {
    open.sum(notice => if may_repair(label, notice) { notice.lots.size } else { 0 })
  })

  ruled_out = [
    most(by_model),
    most(ways[0].serials.map(serial => lots.count(lot => not has_serial(lot, serial)))),
    most(days.map(day => doubts.count(doubt => not doubt.has(day)))),
    most(cleared),
  ]
  expect most(ruled_out) > 0

  best = Marking.all[ruled_out.find(most(ruled_out)) else panic("it's one of them")]
  dates = calendar(case, maker, Set.of(days), doubts)
  label = match best {
    :model => case.item.model
    :serial => case.item.serial
    :date_code => case.item.date_code
    :kit => case.item.kits[cleared.find(most(cleared)) else panic("it's one of them")]
  }

  first = match best {
    :model => first_telling(
      label,
      characters,
      read => model_rules_out(case, maker, days, lots, read),
      read => confirmed_by_model(case, maker, days, lots, read),
    )
    :serial => first_telling(
      label,
      characters,
      read => serial_rules_out(read, lots),
      read => confirmed_by_serial(read, lots),
    )
    :date_code => {
      sure = calendar(case, maker, Set.of(days), lots.map(lot => sure_days(ways, lot)))
      first_telling(
        label,
        alphabet,
        read => dates.is_settled_by(read),
        read => List.filled_by(lots.size, at => sure.is_confirmed_by(read, at)),
      )
    }
    :kit => first_telling(label, alphabet, read => kit_settles(label, read, open), _ => [])
  }

  if best is :date_code and first is none and not dates.could_tell(label) {
    expect look is :full_date
    return
  }

  :worn(spot) = look else panic("expected a look at the {best}, but got {look}")
  shown = "{spot.label}".upper_ascii()
  expect spot.marking == best and shown.replace("-", "") == label.join("")
  expect label.any(piece => is_worn(piece) and shown[spot.column..].starts_with(piece))

  if first is some(place) {
    // A kit is entered with a dash between its pieces.
    expect spot.column == label[..place].join("").size + if best is :kit { place } else { 0 }
    return
  }

  // A kit counts only when all of its number is read, so any worn piece of it matters.
  if best is :kit { return }

  at = List.filled_by(label.size, end => label[..end].join("").size).find(spot.column)
    else panic("it isn't where a piece starts")
  expect match best {
    :model => matters(label, at, ways.flat_map(way => way.models), read => {
      model_rules_out(case, maker, days, lots, read)
    })
    :serial => matters(label, at, ways[0].serials, read => serial_rules_out(read, lots))
    else => matters(label, at, dates.telling_codes(label), read => dates.is_settled_by(read))
  }
}

fn most(counts: [Int]) -> Int { counts.max() else 0 }

fn serial_rules_out(label: Label, lots: [DrawnLot]) -> Bool {
  texts = fillings(label, with_dashes: true)
  lots.any(lot => not texts.any(text => has_serial(lot, text)))
}

// Whether the model's label leaves some model, and some doubt stands for none that it leaves.
fn model_rules_out(
  case: Case,
  maker: DrawnMaker,
  days: [Date],
  lots: [DrawnLot],
  label: Label,
) -> Bool {
  reread_case = Case { ..case, item: DrawnItem { ..case.item, model: label, serial: ["0"] } }
  left = possible(reread_case, maker, days, with_dashes: true)
  not left.is_empty()
    and (lots.any(lot => not left.any(way => way.may_be_in_but_for_serial(lot)))
      or (has_old_day(case, days) and not has_old_day(case, days_of(left))))
}

// For each doubt, whether it stands for every model that the label leaves, and on all of their
// days.
fn confirmed_by_model(
  case: Case,
  maker: DrawnMaker,
  days: [Date],
  lots: [DrawnLot],
  label: Label,
) -> List<Bool> {
  reread_case = Case { ..case, item: DrawnItem { ..case.item, model: label, serial: ["0"] } }
  left = possible(reread_case, maker, days, with_dashes: false)
  var confirmed: List<Bool> = [
    left.all(way => has_old_day(case, way.days)),
    left.all(way => way.days.all(day => is_too_old(case, day))),
  ]

  for lot in lots {
    is_named = left.all(way => way.models.all(model => has_model(lot, model)))
    confirmed.push(is_named and left.all(way => way.days.any(day => is_within(lot.made, day))))
    confirmed.push(is_named and left.all(way => way.days.all(day => is_within(lot.made, day))))
  }

  confirmed.map(is_sure => is_sure and not left.is_empty())
}

// The days of the lot's on which it names every model that's possible.
fn sure_days(ways: [Possible], lot: DrawnLot) -> Set<Date> {
  others = Set.of(days_of(ways.filter(way => not way.models.all(model => has_model(lot, model)))))
  Set.of(days_of(ways).filter(day => is_within(lot.made, day) and not others.has(day)))
}

fn confirmed_by_serial(label: Label, lots: [DrawnLot]) -> List<Bool> {
  texts = fillings(label, with_dashes: false)
  lots.map(lot => texts.all(text => has_serial(lot, text)))
}

// Whether the kit's label resolves a notice, or no longer could.
fn kit_settles(before: Label, label: Label, open: [DrawnNotice]) -> Bool {
  open.any(notice => {
    not notice.lots.is_empty()
      and may_repair(before, notice)
      and (not may_repair(label, notice) or not label.any(piece => is_worn(piece)))
  })
}

// Finds the first worn character that could rule a doubt out, or confirm one, if read as one of
// these `letters`.
fn first_telling(
  label: Label,
  letters: [Text],
  rules_out: fn(Label) -> Bool,
  confirmed: fn(Label) -> List<Bool>,
) -> Size? {
  before = confirmed(label)
  for at, piece in label {
    if piece == "*" or not is_worn(piece) { continue }
    for letter in if piece == "?" { copy letters } else { choices(piece) } {
      var read = copy label
      read[at] = letter
      if rules_out(read) { return at }
      for doubt, is_sure in confirmed(read) {
        if is_sure and not before[doubt] { return at }
      }
    }
  }

  none
}
