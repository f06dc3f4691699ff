// Lemmas for the claims in serials.stet.
part of serials

spec fn branches(serial: [Symbol], stem: [Symbol], at: Int, low: Int, high: Int) -> Bool {
  0 <= at < serial.size == stem.size
    and low <= serial[at] <= high
    and every same in 0..at { serial[same] == stem[same] }
}

spec fn first_difference(a: [Symbol], b: [Symbol]) -> Int {
  claim 0 <= result <= min(a.size, b.size)
  claim every same in 0..result { a[same] == b[same] }
  claim result == min(a.size, b.size) or a[result] != b[result]

  range_list(0, min(a.size, b.size)).find_where(at => a[at] != b[at]) else min(a.size, b.size)
}

proof fn is_an_end_or_a_branch(low: [Symbol], serial: [Symbol], high: [Symbol], fork: Int) {
  require is_between(low, serial, high)
  require 0 <= fork < low.size, low[fork] != high[fork]
  require every same in 0..fork { low[same] == high[same] }

  spec up = first_difference(serial, low)
  spec down = first_difference(serial, high)
  claim serial == low
    or serial == high
    or (fork < up < low.size and branches(serial, low, up, low[up] + 1, last_symbol))
    or branches(serial, low, fork, low[fork] + 1, high[fork] - 1)
    or (fork < down < low.size and branches(serial, high, down, 0, high[down] - 1))
}

spec fn SerialRange.is_passed_by(self, serial: [Symbol]) -> Bool {
  serial.size == @to.symbols.size and is_before(@to.symbols, serial)
}

proof fn rest_is_past_the_first(shapes: [Shape], low: [Symbol]) {
  require low.size <= 1 << 48, is_rising(shapes), shapes.size > 0
  require every serial: List<Symbol> { holds(shapes[0], serial) == (serial == low) }
  claim is_rising(shapes[1..])
  claim every serial: List<Symbol> {
    is_in(shapes[1..], serial) == (is_in(shapes, serial) and is_before(low, serial))
  }
}

spec fn is_up_to(a: [Symbol], b: [Symbol]) -> Bool { a.size == b.size and not is_before(b, a) }

proof fn order_is_transitive(a: [Symbol], b: [Symbol], c: [Symbol]) {
  claim if is_up_to(a, b) and is_up_to(b, c) { is_up_to(a, c) }

  _ = first_difference(a, b)
  _ = first_difference(b, c)
}

// The last of the stand-ins that isn't after the serial.
spec fn nearest(listed: [List<Symbol>], serial: [Symbol]) -> List<Symbol>? {
  claim if result is some(best) { listed.has(best) and is_up_to(best, serial) }
  claim every stand_in in listed {
    if is_up_to(stand_in, serial) { result is some(best) and is_up_to(stand_in, best) }
  }

  last = listed.last() else return none
  others = listed[..listed.size - 1]
  if not is_up_to(last, serial) { return nearest(others, serial) }
  rival = nearest(others, serial) else return last
  if is_up_to(last, rival) { return rival }
  prove every stand_in in others {
    if is_up_to(stand_in, serial) { is_up_to(stand_in, last) }
  } by {
    order_is_transitive(stand_in, rival, last)
  }

  last
}

// If a range ended between the nearest stand-in and the serial, there'd be a nearer one.
proof fn nearest_will_do(listed: [List<Symbol>], serial: [Symbol], ranges: [SerialRange]) {
  require any stand_in in listed { is_up_to(stand_in, serial) }
  require every range in ranges {
    if range.is_passed_by(serial) {
      any stand_in in listed {
        range.is_passed_by(stand_in) and not is_before(serial, stand_in)
      }
    }
  }

  claim any stand_in in listed { is_in_no_more_ranges(stand_in, serial, ranges) }

  if nearest(listed, serial) is some(best) {
    prove every range in ranges {
      if range.includes(best) { range.includes(serial) }
    } by {
      order_is_transitive(range.from.symbols, best, serial)
      prove every stand_in in listed {
        if is_up_to(stand_in, serial) { is_up_to(stand_in, range.to.symbols) }
      }
    }
  }
}
