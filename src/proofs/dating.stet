// Lemmas for the claims in dating.stet.
part of dating

// Only an item's dates can contradict each other, since every label can be filled in somehow.
proof fn one_day_is_enough(item: Item, maker: Maker, today: Date, made: Date) {
  require maker.since <= made.year, made.day_number() <= today.day_number(), item.made.has(made)
  require any printed: List<Symbol> {
    item.date_code.allows(printed) and promises.is_code_for(printed, made, maker)
  }

  claim promises.is_consistent(item, maker, today)

  prove every date_code: List<Symbol> {
    if item.date_code.allows(date_code) and promises.is_code_for(date_code, made, maker) {
      promises.is_consistent(item, maker, today)
    }
  } by {
    truth = promises.Truth {
      model: item.model.some_filling(),
      serial: item.serial.some_filling(),
      date_code,
      kits: item.kits.map(label => label.some_filling()),
      made,
    }

    prove every at, label in item.kits { label.allows(truth.kits[at]) }
    prove promises.could_be_true(truth, item, maker, today)
  }
}
