// Picks out a drawn item's labels, and fills them in in every way.
import ../cases { Case, Label, longest_number }
import ../next_look { Marking }

// One of an item's labels. `kit` says which of its kits, if it's a kit's.
pub data Place { marking: Marking, kit: Size = 0 }

pub fn Place.label_in(self, case: Case) -> Label {
  match @marking {
    :model => case.item.model
    :serial => case.item.serial
    :date_code => case.item.date_code
    :kit => case.item.kits[@kit]
  }
}

pub fn Place.relabel(self, case: Case, label: Label) -> Case {
  var changed = copy case
  match @marking {
    :model => changed.item.model = label
    :serial => changed.item.serial = label
    :date_code => changed.item.date_code = label
    :kit => changed.item.kits[@kit] = label
  }

  changed
}

// Where each piece starts in the label as it's entered. A kit has a dash between its pieces.
pub fn Place.columns_in(self, case: Case) -> List<Int> {
  label = @label_in(case)
  dashes = if @marking is :kit { 1 } else { 0 }
  List.filled_by(label.size, at => label[..at].join("").size + at * dashes)
}

// Whether the label could be this text, in which a ? is any character.
pub fn could_be(label: Label, text: Str, at: Size = 0) -> Bool {
  piece = label.get(at) else return text.is_empty()
  if may_be_nothing(label, at) and could_be(label, text, at + 1) { return true }
  if text.is_empty() { return false }
  if piece == "*" { return could_be(label, text[1..], at) }
  (piece == "?" or text[0] == '?' or piece.has(text[0])) and could_be(label, text[1..], at + 1)
}

fn may_be_nothing(label: Label, at: Size) -> Bool {
  label[at] is "" | "*" or (label[at] == "?" and 0 < at < label.size - 1)
}

// The book's numbers use only 0, 1 and 2, so 3 and Z stand for all the characters between them.
pub const characters: List<Text> = ["0", "1", "2", "3", "Z"]

pub fn choices(piece: Str) -> List<Text> {
  if piece == "?" or piece == "*" { return characters }
  Set.of(piece.trim_prefix("[").trim_suffix("]").char_list()).map(letter => "{letter}")
}

pub fn is_worn(piece: Str) -> Bool { choices(piece).size > 1 }

// What a text can become once a gap has been filled in.
fn lengthened(text: Str) -> List<Text> {
  if text.size >= longest_number { return [text, text + "Z"] }
  var texts = characters.flat_map(next => lengthened(text + next))
  texts.push(text)
  texts
}

pub fn fillings(label: Label, with_dashes: Bool) -> List<Text> {
  var texts: List<Text> = [""]
  for at, piece in label {
    var longer = Set.of(texts.flat_map(text => {
      if piece == "*" { lengthened(text) } else { choices(piece).map(choice => text + choice) }
    }))

    if with_dashes and may_be_nothing(label, at) { longer.extend(texts) }
    texts = longer.keys()
  }

  texts
}

fn pieces_of(text: Str) -> Label { text.char_list().map(letter => "{letter}") }

pub const alphabet = pieces_of("ZYXWVUTSRQPONMLKJIHGFEDCBA9876543210")

// The label once some of its pieces are read as this text. An empty piece keeps their place.
fn reread(label: Label, start: Size, end: Size, text: Str) -> Label {
  if start == end { return copy label }
  label[..start] + [""] + pieces_of(text) + label[end..]
}

fn piece_could_be(label: Label, at: Size, text: Str) -> Bool {
  if text.is_empty() { may_be_nothing(label, at) } else { could_be([label[at]], text) }
}

pub fn settles_alone(label: Label, at: Size, settles: fn(Label) -> Bool) -> Bool {
  texts = if label[at] == "*" { alphabet + ["ZZZZZZZ"] } else { copy alphabet }
  texts.any(text => piece_could_be(label, at, text) and settles(reread(label, at, at + 1, text)))
}

// Whether reading this piece could settle something, alone or after the pieces before it, if the
// label is really one of these texts.
pub fn matters(label: Label, at: Size, texts: [Text], settles: fn(Label) -> Bool) -> Bool {
  if settles_alone(label, at, settles) { return true }
  for text in texts {
    for end in 0..=text.size {
      for start in 0..=end {
        if could_be(label[..at] + [""], text[..start])
            and piece_could_be(label, at, text[start..end])
            and settles(reread(label, 0, at + 1, text[..end]))
            and not settles(reread(label, 0, at, text[..start])) {
          return true
        }
      }
    }
  }

  false
}
