// Why the two passes agree on how many methods and objects there are, and why their ids fit.
part of listing

spec fn declared(world: World) -> image.Counts {
  image.Counts { ..world.image.counts(), objects: world.labels.size }
}

// How many things have been given a number.
spec fn Reader.name_count(self) -> Int {
  @world.image.messages.size
    + @world.image.classes.size
    + @world.image.methods.size
    + @world.labels.size
}

spec fn count_of(lines: [[u8]], keyword: [u8]) -> Int {
  lines.count(line => keyword_of(line) == keyword)
}

// Whether it's the first pass that numbers the things on a line.
spec fn declares(keyword: [u8]) -> Bool {
  keyword == "messages".bytes
    or keyword == "class".bytes
    or keyword == "method".bytes
    or keyword == "object".bytes
}

// Each pass numbers at most one thing for each word of its own lines.
spec fn declaring_words(lines: [[u8]]) -> Int {
  lines.sum(line => if declares(keyword_of(line)) { line.word_list().size } else { 0 })
}

spec fn filling_words(lines: [[u8]]) -> Int {
  lines.sum(line => if declares(keyword_of(line)) { 0 } else { line.word_list().size })
}

// The state of the first pass after these lines.
spec fn Reader.has_declared(self, lines: [[u8]]) -> Bool {
  @name_count() <= declaring_words(lines)
    and @world.image.methods.size == count_of(lines, "method")
    and @world.labels.size == count_of(lines, "object")
    and (every line in lines {
      keyword_of(line) != "object".bytes or line.word_list().size == 3
    })
    and @has_begun(0, 0)
}

spec fn Reader.methods_begun(self) -> Int {
  @world.image.links.row_count() + Int(@section is :method)
}

// Whether the second pass has begun this many bodies. Each has a finished row, unless it's open.
spec fn Reader.has_begun(self, methods: Int, objects: Int) -> Bool {
  @methods_begun() == methods
    and @world.image.code.row_count() == @world.image.links.row_count()
    and @world.image.objects.size == objects
    and @world.image.slots.row_count() + Int(@section is :object) == objects
    and @world.image.data.row_count() == @world.image.slots.row_count()
}

// A word takes at least one byte, and so does the space or the line break after it.
proof fn words_fit(text: [u8]) {
  spec lines = text.parts('\n')
  claim 2 * (declaring_words(lines) + filling_words(lines)) <= text.size + 1
  claim declaring_words(lines) >= 0 and filling_words(lines) >= 0

  decreases text.size

  if text.find('\n') is some(at) { words_fit(text[at + 1..]) }
}
