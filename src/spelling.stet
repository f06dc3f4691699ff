// What's left of a name without the things that people type in different ways.
import unicode

// Returns the letters and digits of a name that's in lower case, without Western European accents.
pub fn bare_letters(name: Str) -> List<Char> {
  // These go first, since one could part a letter from its accent.
  var visible = ""
  for character in name.chars {
    if not unicode.is_default_ignorable(character) { visible.push_char(character) }
  }

  // A mark goes with what it's on. In many scripts it makes another letter, as in か and が.
  var letters = List<Char>(), is_kept = true
  for character in unicode.nfc(visible).chars {
    if not is_mark(character) { is_kept = not is_filler(character) }
    if is_kept { letters.push(without_accent(character)) }
  }

  letters
}

fn is_mark(character: Char) -> Bool {
  unicode.category(character) is :nonspacing_mark | :spacing_mark | :enclosing_mark
}

fn is_filler(character: Char) -> Bool {
  character.is_space()
    or unicode.is_punctuation_or_symbol(character)
    or unicode.category(character) is :control | :format
    or character is '\u{2BB}' | '\u{2BC}'  // Unicode counts these apostrophes as letters.
}

fn without_accent(letter: Char) -> Char {
  match letter {
    'à' | 'á' | 'â' | 'ã' | 'ä' | 'å' => 'a'
    'ç' => 'c'
    'è' | 'é' | 'ê' | 'ë' => 'e'
    'ì' | 'í' | 'î' | 'ï' => 'i'
    'ñ' => 'n'
    'ò' | 'ó' | 'ô' | 'õ' | 'ö' | 'ø' => 'o'
    'ù' | 'ú' | 'û' | 'ü' => 'u'
    'ý' | 'ÿ' => 'y'
    else => letter
  }
}
