// Why a cut can't move the `end` line, which is most of rule 8.
part of text_file

// A file that's cut at any byte is refused, or has the same body as the whole one.
pub proof fn cut_has_same_body(file: [u8], size: Size, noun: Str) {
  require size <= file.size
  claim if body(file, noun) returns whole
      and has_no_false_end(whole)
      and body(file[..size], noun) returns found {
    found == whole
  }

  start = if file.starts_with(byte_order_mark) { byte_order_mark.size } else { 0 }
  if size >= start { cut_has_same_end(file[start..], size - start) }
}

pub spec fn keyword_of(line: [u8]) -> [u8] { line.word_list().first() else [] }

// Where the first `end` line begins.
spec fn end_offset(text: [u8]) -> Int? {
  decreases text.size
  claim if result is some(at) { 0 <= at <= text.size }

  (line, rest) = text.cut('\n')
  if keyword_of(line) == "end".bytes { return 0 }
  line.size + 1 + try end_offset(try rest)
}

// Whether no line could be cut down to an `end` line, as one that began with `endless` could.
pub spec fn has_no_false_end(text: [u8]) -> Bool {
  every line in text.parts('\n') { not keyword_of(line).starts_with("end") }
}

proof fn cut_keyword(line: [u8], size: Int) {
  require 0 <= size <= line.size
  claim keyword_of(line).starts_with(keyword_of(line[..size]))
}

proof fn cut_has_same_end(text: [u8], size: Int) {
  require 0 <= size <= text.size
  claim if end_offset(text) is some(at) and has_no_false_end(text[..at]) {
    end_offset(text[..size]) is none or end_offset(text[..size]) == at
  }

  decreases text.size

  line = text.cut('\n').0
  if size <= line.size {
    cut_keyword(line, size)
  } else {
    cut_has_same_end(text[line.size + 1..], size - line.size - 1)
  }
}
