// What each reading of a date code would tell about an item's doubts.
import time { Date }
import ../cases { Case, DrawnMaker, Label }
import ./labels { alphabet, could_be, is_worn, settles_alone }
import ./possible { codes_on, makers_days }

// For some days, which of the doubts stand on each.
pub type Standings = Set<List<Bool>>

// The days that an item could be from, by the code that was printed on them. A code from any other
// day of the maker's is there too, with no days.
pub data Calendar { coded: Map<Text, Standings>, uncoded: Standings }

pub fn calendar(case: Case, maker: DrawnMaker, days: Set<Date>, doubts: [Set<Date>]) -> Calendar {
  var found = Calendar { coded: Map(), uncoded: Set() }
  for day in makers_days(case, maker) {
    var standings = Set<List<Bool>>()
    if days.has(day) { standings.add(doubts.map(doubt => doubt.has(day))) }
    codes = codes_on(maker, day)
    if codes.is_empty() { found.uncoded.add_all(standings) }
    for code in codes.filter(code => could_be(case.item.date_code, code)) {
      found.coded.get_or_insert(code, Set()).add_all(standings)
    }
  }

  found
}

// Whether some doubt stands on all of the days that are left, or on none.
fn agree(left: Standings) -> Bool {
  first = left.keys().first() else return false
  List.filled_by(first.size, at => left.all(other => other[at] == first[at])).has(true)
}

pub fn Calendar.is_settled_by(self, label: Label) -> Bool { agree(@left_by(label)) }

// Whether this doubt stands on all of the days that the label leaves.
pub fn Calendar.is_confirmed_by(self, label: Label, doubt: Size) -> Bool {
  left = @left_by(label)
  not left.is_empty() and left.all(standing => standing[doubt])
}

// A label that fits no pattern tells nothing.
fn Calendar.left_by(self, label: Label) -> Standings {
  if not @coded.any((code, _) => could_be(label, code)) { return Set() }

  var left = copy @uncoded
  for code, standings in @coded {
    if could_be(label, code) { left.add_all(standings) }
  }

  left
}

// The codes that would settle something if they were read in full.
pub fn Calendar.telling_codes(self, label: Label) -> List<Text> {
  @coded
    .filter_map((code, standings) => if agree(standings.union(@uncoded)) { code } else { none })
    .flat_map(code => if code.has('?') { alphabet.map(plant => plant + code[1..]) } else { [code] })
    .filter(code => could_be(label, code))
}

pub fn Calendar.could_tell(self, label: Label) -> Bool {
  not @telling_codes(label).is_empty()
    or List
      .filled_by(label.size, at => at)
      .any(at => is_worn(label[at]) and settles_alone(label, at, read => @is_settled_by(read)))
}
