// Tells a label's readings apart by how they begin, which is all that matters to a family of
// models.
part proofs/beginnings

import ./code { Symbol, begins_with, last_symbol }
import ./reading { Reading }

// Returns a few numbers that the label could be, which stand for all the rest: any other begins
// with just the same names as one of these, and is none of the names. A reading follows some name
// for a while, and then ends or turns away from them all. It doesn't matter where it turns to.
pub fn stand_ins(label: Reading, names: [List<Symbol>]) -> List<List<Symbol>> {
  claim every stand_in in result { label.allows(stand_in) }
  claim every number: List<Symbol> {
    if label.allows(number) {
      any stand_in in result { are_alike(stand_in, number, names) }
    }
  } by {
    spec all_starts = starts_of(names)
    spec start = last_start(number, 0, all_starts)
    if start != number {
      no_name_is_past_a_turn(number, start, all_starts, names)
      prove every stand_in in result {
        if turns_at(stand_in, start, all_starts) { are_alike(stand_in, number, names) }
      } by {
        no_name_is_past_a_turn(stand_in, start, all_starts, names)
      }
    }
  }

  starts = starts_of(names)
  starts.keys().flat_map(start => stand_ins_at(label, start, starts))
}

pub spec fn are_alike(a: [Symbol], b: [Symbol], names: [List<Symbol>]) -> Bool {
  every name in names {
    begins_with(a, name) == begins_with(b, name) and (a == name) == (b == name)
  }
}

// Returns every beginning of a name, from the empty one to all of it.
fn starts_of(names: [List<Symbol>]) -> Set<List<Symbol>> {
  claim has_every_start(result, names)

  var starts = Set.of([List<Symbol>()])
  for done, name in names {
    for size in 0..name.size + 1 {
      invariant has_every_start(starts, names[..done])
      invariant every shorter in 0..size { starts.has(name[..shorter]) }

      _ = starts.add(name[..size])
    }
  }

  starts
}

// Returns a reading that ends after `start`, and one that leaves all the `starts` there.
fn stand_ins_at(label: Reading, start: [Symbol], starts: Set<List<Symbol>>) -> List<List<Symbol>> {
  claim every stand_in in result { label.allows(stand_in) }
  claim if label.allows(start) { result.has(start) }
  claim every number: List<Symbol> {
    if label.allows(number) and turns_at(number, start, starts) {
      any stand_in in result { turns_at(stand_in, start, starts) }
    }
  }

  var found = List<List<Symbol>>()
  if label.filling_from(start) is none { return found }
  if label.could_spell(start) { found.push(start) }
  for next in 0..last_symbol + 1 {
    invariant every number: List<Symbol> {
      if label.allows(number) and turns_at(number, start, starts) { number[start.size] >= next }
    }

    turn = start + [Symbol(next)]
    if not starts.has(turn) and label.filling_from(turn) is some(number) { return found + [number] }
  }

  found
}
