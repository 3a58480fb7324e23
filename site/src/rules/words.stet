// Reads what was typed, as lines of the font's characters.
import unicode
import ./font

// `unknown` names the first character that can't be cut. In the lines, each is left as a space.
pub data Words { lines: List<List<Char>>, unknown: Text? }

pub fn Words.of(typed: Str) -> Words {
  var lines = List<List<Char>>(), unknown: Text? = none
  for line in typed.lines() {
    var characters = List<Char>()

    // An accent that's typed after its letter is part of that letter.
    for written in unicode.graphemes(line) {
      known = character_for(written)
      if known is none and unknown is none { unknown = name_of(written) }
      characters.push(known else ' ')
    }

    lines.push(trimmed(characters, character => character != ' '))
  }

  Words { lines: trimmed(lines, line => not line.is_empty()), unknown }
}

fn character_for(written: Str) -> Char? {
  [typed] = written.chars.list() else return none
  character = if typed == '’' { '\'' } else { typed.upper_ascii() }
  if character == ' ' or font.has(character) { character } else { none }
}

// One that can't be seen, such as a tab, goes by its number.
fn name_of(written: Str) -> Text {
  first = written.chars.list()[0]
  if unicode.is_printable(first) and not unicode.is_default_ignorable(first) { return written }
  "an invisible character (U+{Int(first).hex(4).upper_ascii()})"
}

fn trimmed<T: Copy>(items: [T], matters: fn(T) -> Bool) -> List<T> {
  first = items.find_where(matters) else return []
  last = items.find_last_where(matters) else return []
  items[first..last + 1]
}
