// What a listing and a features file have in common: lines of words, and then an `end` line.
import codec
import ./image

part proofs/text_file

pub data Mistake { line: Int, problem: Text }

Mistake is Shown {
  fn text(self) -> Text { "line {@line}: {@problem}" }
}

const byte_order_mark = "\u{feff}"

// Returns all that's above the `end` line, without any byte order mark. This comes before any other
// reading, since a file that's cut short can seem to have almost any mistake. `noun` is what a
// message calls the file.
pub fn body(file: [u8], noun: Str) -> [u8] fails Mistake {
  from file

  before_end(file.strip_prefix(byte_order_mark) else file, noun)
}

fn before_end(text: [u8], noun: Str) -> [u8] fails Mistake {
  from text
  claim if succeeds { end_offset(text) is some(at) and result == text[..at] }

  var end: Size? = none, at = 0, line_number = 1
  loop {
    invariant 0 <= at <= text.size and 1 <= line_number <= at + 1
    invariant end_offset(text) == (end else end_offset(text[at..]).map(offset => at + offset))

    (line, rest) = text[at..].cut('\n')

    // An editor may show this as two lines, and the second would be lost in the first.
    if line.trim().has('\r') {
      problem = "there's a carriage return inside this line, which has to end with a line feed"
      fail Mistake { line: line_number, problem }
    }

    if line.words().first() is some(keyword) and not keyword.starts_with("//") {
      if end is not none {
        fail Mistake { line: line_number, problem: "only comments may follow the 'end' line" }
      }

      if keyword == "end".bytes {
        if line.words().count() > 1 {
          fail Mistake { line: line_number, problem: "expected 'end' on a line by itself" }
        }

        end = at
      }
    }

    if rest is none or rest == "".bytes { break }
    at += line.size + 1
    line_number += 1
  }

  if end is some(size) { return text[..size] }
  fail Mistake { line: line_number, problem: "the {noun} has no 'end' line and may be cut short" }
}

// Puts a line's words in `words`, and returns false if it's blank or a comment.
pub fn split_words(line: [u8], edit words: List<[u8]>) -> Bool {
  from line
  claim words == line.word_list()
  claim result == (words.size > 0 and not words[0].starts_with("//"))

  words.clear()
  for word in line.words() { words.push(word) }
  words.size > 0 and not words[0].starts_with("//")
}

const max_quoted_bytes = 40

// A file that isn't text at all may be one enormous word, so a message shows just its start.
pub fn quoted(word: [u8]) -> Text {
  ellipsis = if word.size > max_quoted_bytes { "..." } else { "" }
  "'{word.first_items(max_quoted_bytes).utf8_lossy()}{ellipsis}'"
}

pub fn read_name(line: Int, word: [u8]) -> Str {
  from word

  if image.is_name(word) and word.utf8() is some(name) { return name }
  fail Mistake {
    line,
    problem: "{quoted(word)} isn't a name, which has only letters, digits, _ and :",
  }
}

pub fn read_hex(line: Int, word: [u8]) -> List<u8> {
  codec.from_hex(word)
    else fail Mistake { line, problem: "{quoted(word)} isn't pairs of hex digits" }
}
