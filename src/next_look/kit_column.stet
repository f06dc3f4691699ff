// Finds the part of a worn kit's number to read first.
import ../doubts { Doubts }
import ../reading { Reading }
import ../recalls

// Finds a character that could show the kit to be the wrong one for a notice. Only a label's last
// worn part could show it to be the right one, and then there's no other to choose.
pub fn find(label: Reading, doubts: Doubts) -> Size? {
  named = doubts.unresolved.filter(notice => recalls.could_resolve(label, notice))
  label.telling_column(filled => named.any(notice => not recalls.could_resolve(filled, notice)))
}
