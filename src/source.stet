// What all the input files share: lines of words, `//` comments, and bytes written in hex.

import codec
import unicode

// Something wrong in a file. Lines count from 1, and there's none if the whole file is at fault.
pub data Mistake { line: Int?, message: Text }

pub data Line { number: Int, words: List<Str>, comment: Str }

const byte_order_mark = "\u{feff}"

// Returns the lines that have any words.
pub fn lines(text: Str) -> List<Line> {
  var found = lines_and_comments(text)
  found.retain(line => not line.words.is_empty())
  found
}

// Also returns those that have only a comment.
pub fn lines_and_comments(text: Str) -> List<Line> {
  var found = List<Line>()
  for index, whole in text.trim_prefix(byte_order_mark).lines() {
    (code, comment) = whole.cut_text("//")
    line = Line {
      number: index + 1,
      words: unicode.words(code),
      comment: unicode.trim(comment else ""),
    }

    // Names and comments are printed later, and mustn't be able to control the terminal.
    for char in whole.chars {
      if char != '\t' and char.is_unsafe_to_print() {
        fail line.mistake("there's a control character (U+{Int(char).hex(4)})")
      }
    }

    if not line.words.is_empty() or not line.comment.is_empty() { found.push(line) }
  }

  found
}

// False if a file's first bytes show that it begins with a word, however few of them there are.
pub fn may_begin_with_comment(start: [u8]) -> Bool {
  margin = start.cut('/').0.trim_partial_char().utf8() else return false
  unicode.trim(margin.trim_prefix(byte_order_mark)).is_empty()
}

// A mistake that no one line is to blame for.
pub fn file_mistake(message: Str) -> Mistake { Mistake { line: none, message } }

pub fn Line.mistake(self, message: Str) -> Mistake { Mistake { line: @number, message } }

// Reads the line's words as hex. The spaces between bytes are optional.
pub fn Line.bytes(self) -> List<u8> {
  var bytes = List<u8>()
  for word in @words {
    bytes.append(codec.from_hex(word) else fail @mistake("'{word}' isn't bytes in hex"))
  }

  bytes
}

// Writes bytes as in `01 0a ff`.
pub fn spaced_hex(bytes: [u8]) -> Text {
  var text = ""
  for at in 0..bytes.size {
    if at > 0 { text.push(' ') }
    codec.add_hex(edit text, bytes[at..at + 1])
  }

  text
}
