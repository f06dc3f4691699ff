// Lemmas for the claims in serials.stet.
part of serials

spec fn branches(serial: [Symbol], stem: [Symbol], at: Int, low: Int, high: Int) -> Bool {
  0 <= at < serial.size == stem.size
    and low <= serial[at] <= high
    and every same in 0..at { serial[same] == stem[same] }
}

spec fn first_difference(a: [Symbol], b: [Symbol]) -> Int {
  claim 0 <= result <= min(a.size, b.size)
  claim every same in 0..result { a[same] == b[same] }
  claim result == min(a.size, b.size) or a[result] != b[result]

  range_list(0, min(a.size, b.size)).find_where(at => a[at] != b[at]) else min(a.size, b.size)
}

proof fn is_an_end_or_a_branch(low: [Symbol], serial: [Symbol], high: [Symbol], fork: Int) {
  require is_between(low, serial, high)
  require 0 <= fork < low.size, low[fork] != high[fork]
  require every same in 0..fork { low[same] == high[same] }

  spec up = first_difference(serial, low)
  spec down = first_difference(serial, high)
  claim serial == low
    or serial == high
    or (fork < up < low.size and branches(serial, low, up, low[up] + 1, last_symbol))
    or branches(serial, low, fork, low[fork] + 1, high[fork] - 1)
    or (fork < down < low.size and branches(serial, high, down, 0, high[down] - 1))
}

// The code compares serials with `<`, and the claims spell that order out.
proof fn order_is_by_symbol(a: [Symbol], b: [Symbol]) {
  require a.size == b.size
  claim (a < b) == is_before(a, b)
  claim (a <= b) == not is_before(b, a)

  _ = first_difference(a, b)
}
