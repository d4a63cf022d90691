// Why the two passes agree on how many methods and objects there are, why their ids fit, and why
// a cut can't move the `end` line.
part of listing

spec fn declared(world: World) -> image.Counts {
  image.Counts { ..world.image.counts(), objects: world.labels.size }
}

// How many things have been given a number.
spec fn Reader.name_count(self) -> Int {
  @world.image.messages.size
    + @world.image.classes.size
    + @world.image.methods.size
    + @world.labels.size
}

pub spec fn keyword_of(line: [u8]) -> [u8] { line.word_list().first() else [] }

spec fn count_of(lines: [[u8]], keyword: [u8]) -> Int {
  lines.count(line => keyword_of(line) == keyword)
}

// Whether it's the first pass that numbers the things on a line.
spec fn declares(keyword: [u8]) -> Bool {
  keyword == "messages".bytes
    or keyword == "class".bytes
    or keyword == "method".bytes
    or keyword == "object".bytes
}

// Each pass numbers at most one thing for each word of its own lines.
spec fn declaring_words(lines: [[u8]]) -> Int {
  lines.sum(line => if declares(keyword_of(line)) { line.word_list().size } else { 0 })
}

spec fn filling_words(lines: [[u8]]) -> Int {
  lines.sum(line => if declares(keyword_of(line)) { 0 } else { line.word_list().size })
}

// The state of the first pass after these lines.
spec fn Reader.has_declared(self, lines: [[u8]]) -> Bool {
  @name_count() <= declaring_words(lines)
    and @world.image.methods.size == count_of(lines, "method")
    and @world.labels.size == count_of(lines, "object")
    and (every line in lines {
      keyword_of(line) != "object".bytes or line.word_list().size == 3
    })
    and @has_begun(0, 0)
}

spec fn Reader.methods_begun(self) -> Int {
  @world.image.links.row_count() + Int(@section is :method)
}

// Whether the second pass has begun this many bodies. Each has a finished row, unless it's open.
spec fn Reader.has_begun(self, methods: Int, objects: Int) -> Bool {
  @methods_begun() == methods
    and @world.image.code.row_count() == @world.image.links.row_count()
    and @world.image.objects.size == objects
    and @world.image.slots.row_count() + Int(@section is :object) == objects
    and @world.image.data.row_count() == @world.image.slots.row_count()
}

// A word takes at least one byte, and so does the space or the line break after it.
proof fn words_fit(text: [u8]) {
  spec lines = text.parts('\n')
  claim 2 * (declaring_words(lines) + filling_words(lines)) <= text.size + 1
  claim declaring_words(lines) >= 0 and filling_words(lines) >= 0

  decreases text.size

  if text.find('\n') is some(at) { words_fit(text[at + 1..]) }
}

// Where the first `end` line begins.
spec fn end_offset(text: [u8]) -> Int? {
  decreases text.size
  claim if result is some(at) { 0 <= at <= text.size }

  (line, rest) = text.cut('\n')
  if keyword_of(line) == "end".bytes { return 0 }
  line.size + 1 + try end_offset(try rest)
}

// Whether no line could be cut down to an `end` line, as one that began with `endless` could.
pub spec fn has_no_false_end(text: [u8]) -> Bool {
  every line in text.parts('\n') { not keyword_of(line).starts_with("end") }
}

proof fn cut_keyword(line: [u8], size: Int) {
  require 0 <= size <= line.size
  claim keyword_of(line).starts_with(keyword_of(line[..size]))
}

pub proof fn cut_has_same_end(text: [u8], size: Int) {
  require 0 <= size <= text.size
  claim if end_offset(text) is some(at) and has_no_false_end(text[..at]) {
    end_offset(text[..size]) is none or end_offset(text[..size]) == at
  }

  decreases text.size

  line = text.cut('\n').0
  if size <= line.size {
    cut_keyword(line, size)
  } else {
    cut_has_same_end(text[line.size + 1..], size - line.size - 1)
  }
}
