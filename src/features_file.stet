// Reads a features file, which names what can be spared. README.md has its lines.
import ./directory { Directory }
import ./image { Image, MethodId }
import ./text_file {
  Mistake, has_no_false_end, keyword_of, quoted, read_hex, read_name, split_words,
}

// What replaces a method if its feature is left out.
pub data Stub { feature: Size, code: List<u8> }

// A feature's number is its position in `names`, which has the most wanted first.
pub type Features {
  pub readonly names: List<Text> = [],
  pub readonly stubs: Map<MethodId, Stub> = Map(),
}
  claim every _, stub in @stubs { stub.feature < @names.size }

pub spec fn Features.is_for(self, source: Image) -> Bool {
  every id, _ in @stubs { Int(id) < source.methods.size }
}

pub fn Features.new() -> Features { Features {} }

const noun = "features file"

pub fn read(text: [u8], source: Image) -> Features fails Mistake {
  proved require source.is_well_formed()
  claim never panics
  claim if succeeds { result.is_for(source) }

  read_body(text_file.body(text, noun), source)
}

// Rule 8: a file that's cut at any byte is refused, or gives just what the whole one gives.
pub proof fn is_safe_to_cut(text: [u8], size: Size, source: Image) {
  require size <= text.size <= image.max_file_size, source.is_well_formed()
  claim if read(text, source) returns whole and read(text[..size], source) returns found {
    identical(found, whole)
  }

  text_file.cut_has_same_body(text, size, noun)
}

fn read_body(body: [u8], source: Image) -> Features fails Mistake {
  proved require source.is_well_formed()
  claim if succeeds { result.is_for(source) and has_no_false_end(body) }

  spec lines = body.parts('\n')
  directory = Directory(source)
  var reader = Reader {}, words = List<[u8]>()
  for index, line in body.split('\n') {
    invariant _rest.remaining() == lines[index..]
    invariant every done in lines[..index] { not keyword_of(done).starts_with("end") }

    if not split_words(line, edit words) { continue }
    match words[0].utf8() else "" {
      "feature" => reader.add_feature(index + 1, words[1..])
      "stub" => reader.add_stub(index + 1, words[1..], directory)
      else => fail Mistake { line: index + 1, problem: "no line begins with {quoted(words[0])}" }
    }
  }

  reader.end_feature()
  take reader.features
}

type Reader {
  features: Features = Features {},
  taken: Set<Text> = Set(),
  bare_line: Int? = none,  // the latest feature's line, until it has a stub
}

fn Reader.add_feature(edit self, line: Int, words: [[u8]]) {
  @end_feature()
  [word] = words else fail Mistake { line, problem: "expected 'feature NAME'" }
  name = read_name(line, word)
  if not @taken.add(name) {
    fail Mistake { line, problem: "feature {name} is declared twice" }
  }

  @features.names.push(name)
  @bare_line = line
}

fn Reader.end_feature(self) {
  if @bare_line is some(line) { fail Mistake { line, problem: "this feature has no stub" } }
}

fn Reader.add_stub(edit self, line: Int, words: [[u8]], directory: Directory) {
  if @features.names.is_empty() {
    fail Mistake { line, problem: "a stub has to follow its feature" }
  }

  if words.size < 2 {
    fail Mistake { line, problem: "expected 'stub CLASS.METHOD' and its code" }
  }

  id = directory.method(line, words[0])
  if @features.stubs.has(id) {
    fail Mistake { line, problem: "method {words[0].utf8_lossy()} has a stub already" }
  }

  var code = List<u8>()
  for word in words[1..] { code.extend(read_hex(line, word)) }
  @features.stubs[id] = Stub { feature: @features.names.size - 1, code }
  @bare_line = none
}
