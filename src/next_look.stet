// Chooses what a volunteer should look for on a held item: the marking that could rule out the
// most doubts. Each lot that the item may be in is a doubt, and so is its age.
import time { Date }
import ./book { Lot, Maker, Notice }
import ./coverage
import ./item { Item }
import ./promises
import ./reading { Reading }
import ./recalls
import ./shape { Shape }

// A tie goes to the earliest.
pub type Marking = model | serial | date_code | kit

// `column` is the position, in the label as it was written, of the part to look at first.
pub data Spot { marking: Marking, label: Reading, column: Size }

pub type Look =
  | worn(Spot)
  | maker_name         // It's missing, or isn't in the book.
  | conflicting_dates  // The date code and any other date fit no day.
  | full_date          // The date code has no more to tell.

// The item has to be in doubt, which means that it can be neither accepted nor refused.
pub fn choose(maker: Maker, item: Item, days: [Date], young_days: [Date], open: [Notice]) -> Look {
  claim result is :worn(_) | :full_date and promises.points_at_wear(result, item)

  lots = open.flat_map(notice => recalls.possible_lots(item, days, notice))

  // For each doubt, the days on which it stands.
  var doubts = lots.map(lot => Set.of(days.filter(day => lot.made.has(day))))
  doubts.push(Set.of(days).difference(Set.of(young_days)))
  doubts.retain(doubt => 0 < doubt.size < days.size)

  kit = best_kit(item, days, open)
  scores = [
    most(
      coverage.model_samples(item, lots).map(model => lots.count(lot => not lot.has_model(model)))
    ),
    most(
      coverage.serial_samples(item, lots)
        .map(serial => lots.count(lot => not lot.has_serial(serial)))
    ),
    most(days.map(day => doubts.count(doubt => not doubt.has(day)))),
    kit?.lots_cleared else 0,
  ]

  match Marking.all.min_by(marking => -scores[Int(marking)]) else panic("there are four") {
    :model => look_at(:model, item.model, label => lots.any(lot => not lot.may_have_model(label)))
    :serial =>
      look_at(:serial, item.serial, label => lots.any(lot => not lot.may_have_serial(label)))
    :date_code => look_at_date(maker, item.date_code, days, doubts)
    :kit => look_at(:kit, (kit else panic("it scored")).label, _ => false)
  }
}

fn most(counts: [Int]) -> Int { counts.max() else 0 }

fn look_at(marking: Marking, label: Reading, settles: fn(Reading) -> Bool) -> Look {
  column = label.telling_column(settles) else panic("a marking that's in doubt is worn")
  :worn(Spot { marking, label, column })
}

data KitLead { label: Reading, lots_cleared: Int }

// Finds the kit label that could clear the most lots. It's worn, or their notices wouldn't be open.
fn best_kit(item: Item, days: [Date], open: [Notice]) -> KitLead? {
  leads = item.kits.map(label => {
    named = open.filter(notice => notice.kits.any(kit => label.could_spell(kit.symbols)))
    KitLead {
      label,
      lots_cleared: named.sum(notice => recalls.possible_lots(item, days, notice).size),
    }
  })

  leads.min_by(lead => -lead.lots_cleared)
}

fn look_at_date(maker: Maker, label: Reading, days: [Date], doubts: [Set<Date>]) -> Look {
  could_help = label.whole() is none and doubts.any(doubt => {
    inside = days.filter(day => doubt.has(day))
    outside = days.filter(day => not doubt.has(day))
    could_rule_out(maker, label, inside, outside) or could_rule_out(maker, label, outside, inside)
  })

  if not could_help { return :full_date }

  look_at(:date_code, label, filled => {
    left = days.filter(day => maker.could_print(filled, day))
    not left.is_empty() and doubts.any(doubt => not left.any(day => doubt.has(day)))
  })
}

// Whether the label could be the code of one of the `others`, and of none of `days`.
fn could_rule_out(maker: Maker, label: Reading, days: [Date], others: [Date]) -> Bool {
  if not days.all(day => maker.has_pattern_for(day)) { return false }
  if not others.all(day => maker.has_pattern_for(day)) { return true }
  not codes_for(maker, label, days).has_all(codes_for(maker, label, others))
}

fn codes_for(maker: Maker, label: Reading, days: [Date]) -> Set<Shape> {
  var shapes = Set<Shape>()
  for day in days {
    for code in maker.date_codes {
      if code.used.has(day) { _ = shapes.add(code.pattern.encode(day)) }
    }
  }

  shapes.retain(shape => label.could_be(shape))
  shapes
}
