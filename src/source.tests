test "blank lines and comments are dropped, and the rest keep their numbers" {
  text = "\u{feff}// a title\r\n\r\n  set\tarch #ffb300 // gold \r\n"
  expect lines(text) == [Line { number: 3, words: ["set", "arch", "#ffb300"], comment: "gold" }]
}

test "a control character is refused, even in a comment" {
  expect lines("a\nb // \u{1b}[2J") fails Mistake {
    line: 2,
    message: "there's a control character (U+001b)",
  }
}

test "so is any other character that could hide or move what's printed" {
  char = each('\u{0}', '\u{8}', '\r', '\u{7f}', '\u{9b}', '\u{202e}')
  expect lines("a{char}b") fails Mistake { line: 1, .. }
}

test "hex may be spaced or not, but a byte can't be split" {
  expect lines("01 0aFF")[0].bytes() == [1, 10, 255]
  expect lines("0 1")[0].bytes() fails Mistake { line: 1, message: "'0' isn't bytes in hex" }
}

test "every kind of space separates words, and is trimmed from a comment" {
  gap = each(' ', '\t', '\u{a0}', '\u{2003}', '\u{2009}', '\u{202f}', '\u{3000}')
  expect lines("{gap}\n{gap}set{gap}arch{gap}#ffb300{gap}//{gap}gold{gap}")
    == [Line { number: 2, words: ["set", "arch", "#ffb300"], comment: "gold" }]
}
