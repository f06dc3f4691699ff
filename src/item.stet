// A donated item, as a volunteer enters it.
import json { Json }
import ./book { Name }
import ./period { Period }
import ./reading { Reading }

// A marking that's left out could be anything, except that no kit is assumed to be fitted.
pub data Item {
  id: Text,
  kind: Name,
  maker: Name? = none,
  model: Reading = Reading.unread(),
  serial: Reading = Reading.unread(),
  date_code: Reading = Reading.unread(),
  made: Period = period.always,  // From a printed date or a date wheel. A sale only sets its end.
  kits: List<Reading> = [],
}

pub Item is Json

// Returns an id that two of the items have. Their verdicts couldn't be told apart.
pub fn repeated_id(items: [Item]) -> Text? {
  claim if result is none {
    every at in 0..items.size {
      every other in 0..at { items[other].id != items[at].id }
    }
  }

  var seen = Set<Text>()
  for item in items {
    if not seen.add(item.id) { return item.id }
  }

  none
}
