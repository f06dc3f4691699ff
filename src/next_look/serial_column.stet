// Finds the part of a worn serial number to read first.
import ../code { Symbol }
import ../doubts { Doubts }
import ../lots { Lot }
import ../reading { Reading }

// `outside` is a serial that the label could be, and that's outside some lot.
pub fn find(label: Reading, outside: [Symbol], doubts: Doubts) -> Size? {
  unsure = doubts.lots.filter(lot => not lot.surely_has_serial(label))
  telling = label.telling_column(filled => {
    rules_out(filled, unsure) or unsure.any(lot => lot.surely_has_serial(filled))
  })

  // A missing piece always matters, since it could make the serial too long for every lot.
  telling
    else label.gap_column()
    else label.deciding_column(outside, filled => rules_out(filled, unsure))
}

fn rules_out(label: Reading, lots: [Lot]) -> Bool {
  lots.any(lot => not lot.may_have_serial(label))
}
