import random { Rng }
import ./model
import ./printed

const sample = """
  // Everything here is used before it's declared.
  controller
    uses b
    sends hit
  class A
    method hit
      creates B
      calls B.hit
      builds on off
      code 01 02ff
  class B < A
    method hit
  object a A
    slots @b -5 nil #off
  object b B
    data 2a
  end
  """

fn problem(text: Str) -> Text {
  _ = read(text) catch mistake { return "{mistake}" }
  "none"
}

test "every kind of line is read" {
  world = read(sample)
  found = world.image
  expect world.labels == ["a", "b"] and found.messages == ["hit", "on", "off"]
  expect found.classes
    == [Class { name: "A", parent: none }, Class { name: "B", parent: ClassId(0) }]
  expect found.roots == [:uses(ObjectId(1)), :sends(MessageId(0))]
  expect found.links.row(0)
    == [:creates(ClassId(1)), :calls(MethodId(1)), :builds(MessageId(1)), :builds(MessageId(2))]
  expect found.code.row(0) == [1, 2, 255]
  expect found.links.row(1).is_empty() and found.code.row(1).is_empty()
  expect found.slots.row(0) == [:object(ObjectId(1)), :number(-5), :nil, :message(MessageId(2))]
  expect found.objects[1].class == ClassId(1) and found.data.row(1) == [42]
}

test "messages are numbered as they're first declared, and then as they're first used" {
  text = "controller\nsends used\nmessages first\nclass A\nmethod own\nmessages last own first\nend"
  expect read(text).image.messages == ["first", "own", "last", "used"]
}

test "a listing from Windows reads the same" {
  expect read("\u{feff}" + sample.replace("\n", "\r\n")) == read(sample)
}

test "a carriage return doesn't hide the line after it" {
  first = each("sends m", "// a comment")
  expect problem("class A\ncontroller\n{first}\rcreates A\nend")
    == "line 3: there's a carriage return inside this line, which has to end with a line feed"
}

test "a mistake is reported with its line" {
  for (text, expected) in [
    ("", "line 1: the listing ends with no controller"),
    ("controller x", "line 1: expected 'controller' on a line by itself"),
    ("\nklass A", "line 2: no line begins with 'klass'"),
    ("class A B", "line 1: expected 'class NAME' or 'class NAME < PARENT'"),
    ("class A < A", "line 1: class A has to be declared before A"),
    ("class A\nclass A", "line 2: class A is declared twice"),
    ("method m", "line 1: a method has to follow its class"),
    ("class A\nobject a A\nmethod m", "line 3: a method has to follow its class"),
    ("class A\nmethod m n", "line 2: expected 'method NAME'"),
    ("class A\nmethod m\nmethod m", "line 3: method A.m is declared twice"),
    ("object a", "line 1: expected 'object LABEL CLASS'"),
    ("object a A", "line 1: there's no class A"),
    ("class A\nobject a A\nobject a A", "line 3: object a is declared twice"),
    ("class A\nsends m", "line 2: this line belongs under a method or the controller"),
    ("controller\nuses a", "line 2: there's no object a"),
    ("controller\ncalls m", "line 2: expected CLASS.METHOD, and not 'm'"),
    (
      "controller\ncalls B.m\nclass A\nmethod m\nclass B < A",
      "line 2: class B has no method m of its own",
    ),
    ("controller\nbuilds a*", "line 2: 'a*' isn't a name, which has only letters, digits, _ and :"),
    ("controller\ncode 00", "line 2: only a method has code"),
    ("controller\nslots 1", "line 2: only an object has slots"),
    ("controller\ndata 00", "line 2: only an object has data"),
    ("class A\nmethod m\ncode 123", "line 3: '123' isn't pairs of hex digits"),
    (
      "class A\nobject a A\nslots 9223372036854775808",
      "line 3: '9223372036854775808' isn't nil, a 64-bit integer, an @object or a #message",
    ),
  ] {
    expect problem("{text}\nend") == expected
  }
}

const no_end = "the listing has no 'end' line and may be cut short"

test "a missing end is reported ahead of any mistake that a cut could make" {
  for (text, line) in [
    ("", 1),
    ("class A\n", 1),
    ("controller\nen", 2),
    ("controller\nending", 2),
    ("controller\nsends end\n// end\n\n", 4),
    ("controller\ncreates Ghost\n", 2),
    ("controller\nclass Device\nclass Bumper < Dev", 3),
    ("controller\nclass A\nmethod m\ncode 1", 4),
  ] {
    expect problem(text) == "line {line}: {no_end}"
  }
}

test "end may be indented, and followed by blank lines and comments" {
  last = each("end", "\t end \r\n", "end\n\n  \n// class A\n  //", "end\r\n\r\n// end")
  expect read("controller\n{last}").image == Image {}
}

test "anything else at or after the end is refused with its line" {
  for (last, expected) in [
    ("end now", "line 2: expected 'end' on a line by itself"),
    ("end // here", "line 2: expected 'end' on a line by itself"),
    ("end end\nend", "line 2: expected 'end' on a line by itself"),
    ("the end\nend", "line 2: no line begins with 'the'"),
    ("end\nend", "line 3: only comments may follow the 'end' line"),
    ("end\n/", "line 3: only comments may follow the 'end' line"),
    ("creates A\nend\n\n// more\nclass A\nend", "line 6: only comments may follow the 'end' line"),
    (
      "end\n// more\rclass A",
      "line 3: there's a carriage return inside this line, which has to end with a line feed",
    ),
  ] {
    expect problem("controller\n{last}") == expected
  }
}

test "a file that's one long word gets a short message" {
  start = "x".repeat(40)
  expect problem("x".repeat(5000) + "\nend") == "line 1: no line begins with '{start}...'"
}

// The lines that `show` prints, without the blank ones.
fn lines_of(source: Image) -> List<Text> {
  printed.listing_of(World { image: source })
    .lines()
    .filter(line => not line.is_blank())
    .map(line => "{line.trim()}")
}

const list_keywords: List<Text> = ["messages", "sends", "builds", "creates", "calls", "uses"]

// Types the lines as a person might: with any spacing, with comments, and with some lists joined.
fn typed(edit rng: Rng, lines: [Text], line_ends: [Text]) -> Text {
  var text = "", previous = ""
  for line in lines {
    words = line.words().list()
    is_joined = words[0] == previous and list_keywords.has(words[0]) and rng.chance(0.5)
    if not is_joined {
      text.add(line_ends[rng.below(line_ends.size)])
      if rng.chance(0.1) {
        text.add(" // sends m0{line_ends[rng.below(line_ends.size)]}")
      }
    }

    for index, word in words[Int(is_joined)..] {
      if is_joined or index > 0 or rng.chance(0.5) { text.add([" ", "\t", "   "][rng.below(3)]) }
      text.add(word)
    }

    previous = words[0]
  }

  text
}

const line_feeds: List<Text> = ["\n", "\r\n", "\n\r", "\r\r\n", " \n\n"]

test "however a listing is typed, it means the same" (seed: u32) {
  var rng = random.new(seed), source = model.random_image(seed)
  expect read(typed(edit rng, lines_of(source), line_feeds)).image == source
}

test "a listing with lone carriage returns is refused, or means what it shows" (seed: u32) {
  var rng = random.new(seed), source = model.random_image(seed)
  var line_ends = List<Text>.filled(30, "\n")
  line_ends.push("\r")
  text = typed(edit rng, lines_of(source), line_ends)
  found = read(text) catch mistake {
    expect text.lines()[mistake.line - 1].has('\r')
    return
  }

  expect found.image == source
}

const trailers: List<Text> = ["", "\n", "\r\n", "\n\n// saved on Friday", " \n// end\n"]

// Fails unless the listing, cut at any byte, is refused or gives just what the whole one does.
fn expect_safe_to_cut(text: [u8]) {
  whole = read(text)
  for size in 0..text.size {
    found = read(text[..size]) catch _ { continue }
    expect found == whole
  }
}

test "a listing that's cut at any byte is refused, or means the same" (seed: u32) {
  var rng = random.new(seed), source = model.random_image(seed)

  // The words of a listing make good names too.
  (source.messages[0], source.classes[0].name) = ("end", "ending")
  text = typed(edit rng, lines_of(source), line_feeds)
  expect_safe_to_cut(text + trailers[rng.below(trailers.size)])
}

const table_listing: Str = embed "../examples/table.txt"

test "the example is safe to cut, with its objects above its classes" {
  paragraphs = table_listing.split_text("\n\n").list()
  objects = paragraphs.filter(paragraph => paragraph.contains("object "))
  others = paragraphs.filter(paragraph => not paragraph.contains("object "))
  expect objects.size == 4
  expect_safe_to_cut("{objects.join("\n")}\n{others.join("\n")}")
}
