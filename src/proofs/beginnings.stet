// Terms and lemmas for the claims in beginnings.stet.
part of beginnings

spec fn has_every_start(starts: Set<List<Symbol>>, names: [List<Symbol>]) -> Bool {
  starts.has([]) and every name in names {
    every size in 0..=name.size { starts.has(name[..size]) }
  }
}

// The number goes on after `start`, but not as any of the `starts` does.
spec fn turns_at(number: [Symbol], start: [Symbol], starts: Set<List<Symbol>>) -> Bool {
  begins_with(number, start)
    and number.size > start.size
    and not starts.has(start + [number[start.size]])
}

// Follows the number on from its first `size` symbols, until it ends or leaves the `starts`.
spec fn last_start(number: [Symbol], size: Int, starts: Set<List<Symbol>>) -> List<Symbol> {
  require 0 <= size <= number.size, starts.has(number[..size])
  decreases number.size - size
  claim starts.has(result) and (result == number or turns_at(number, result, starts))

  if size == number.size { return number[..size] }
  prove number[..size + 1] == number[..size] + [number[size]]
  if starts.has(number[..size + 1]) { last_start(number, size + 1, starts) } else { number[..size] }
}

proof fn no_name_is_past_a_turn(
  number: [Symbol],
  start: [Symbol],
  starts: Set<List<Symbol>>,
  names: [List<Symbol>],
) {
  require has_every_start(starts, names), turns_at(number, start, starts)
  claim every name in names {
    number != name and begins_with(number, name) == begins_with(start, name)
  }
}
