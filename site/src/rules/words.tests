fn lines_in(typed: Str) -> List<Text> {
  Words.of(typed).lines.map(line => line.map(character => "{character}").join(""))
}

test "small letters become capitals, and a curly apostrophe a straight one" {
  expect lines_in("it’s 9-5: a/z, ok?!.") == ["IT'S 9-5: A/Z, OK?!."]
  expect Words.of(" it’s ") == Words.of("IT'S") and Words.of(" it’s ").unknown is none
}

test "spaces at a line's ends and empty first and last lines go, but those between stay" {
  expect lines_in("\n  \n a  b \n \nc\n\n ") == ["A  B", "", "C"]
  for blank in ["", "   ", " \n\n"] { expect Words.of(blank) == Words { lines: [], unknown: none } }
}

test "the first unknown character is named as it was typed" {
  expect Words.of("CAFÉ & CO").unknown == "É" and lines_in("CAFÉ & CO") == ["CAF    CO"]
  expect Words.of("ok\nr&d é").unknown == "&"

  // These have capitals that the font knows, but they aren't those letters.
  for letter in ["ß", "ı", "ſ"] { expect Words.of(letter).unknown == letter }
}

test "a character that's made of several is named whole, and an invisible one by its number" {
  expect Words.of("CAFE\u{301}").unknown == "E\u{301}"
  expect Words.of("HI 👍🏽").unknown == "👍🏽"
  expect Words.of("A\tB").unknown == "an invisible character (U+0009)"
  expect Words.of("A\u{a0}B").unknown == "an invisible character (U+00A0)"
  expect Words.of("\u{200b}").unknown == "an invisible character (U+200B)"
}

test "no character is left out without a complaint" (typed: Text) {
  known = "ABCDEFGHIJKLMNOPQRSTUVWXYZabcdefghijklmnopqrstuvwxyz0123456789.,!?-'’:/"
  marks = typed.lines().flat_map(line => line.chars.list()).filter(character => character != ' ')
  words = Words.of(typed)
  expect (words.unknown is none) == marks.all(character => known.contains("{character}"))
  if words.unknown is none {
    expect words.lines.sum(line => line.count(character => character != ' ')) == marks.size
  }
}
