// Tells a label's readings apart by how they begin, which is all that matters to a family of
// models.
import ./code { Symbol, begins_with, last_symbol }
import ./reading { Reading }

// Returns a few numbers that the label could be, which stand for all the rest: any other begins
// with just the same names as one of these, and is none of the names. A reading follows some name
// for a while, and then ends or turns away from them all. It doesn't matter where it turns to.
pub fn samples(label: Reading, names: [List<Symbol>]) -> List<List<Symbol>> {
  claim every sample in result { label.allows(sample) }
  claim every number: List<Symbol> {
    if label.allows(number) {
      any sample in result { are_alike(sample, number, names) }
    }
  }

  starts = starts_of(names)
  starts.keys().flat_map(start => samples_at(label, start, starts))
}

pub spec fn are_alike(a: [Symbol], b: [Symbol], names: [List<Symbol>]) -> Bool {
  every name in names {
    begins_with(a, name) == begins_with(b, name) and (a == name) == (b == name)
  }
}

// Returns every beginning of a name, from the empty one to all of it.
fn starts_of(names: [List<Symbol>]) -> Set<List<Symbol>> {
  var starts = Set.of([List<Symbol>()])
  for name in names {
    for size in 0..name.size + 1 { _ = starts.add(name[..size]) }
  }

  starts
}

// Returns a reading that ends after `start`, and one that leaves all the `starts` there.
fn samples_at(label: Reading, start: [Symbol], starts: Set<List<Symbol>>) -> List<List<Symbol>> {
  var found = List<List<Symbol>>()
  if label.filling_from(start) is none { return found }
  if label.could_spell(start) { found.push(start) }
  for next in 0..last_symbol + 1 {
    turn = start + [Symbol(next)]
    if not starts.has(turn) and label.filling_from(turn) is some(number) { return found + [number] }
  }

  found
}
