import random
import ./listing

fn source() -> Image {
  listing.read("controller\nclass A\nmethod m\nmethod at:put:\nclass B < A\nmethod end\nend").image
}

const sample = """
  // Most wanted first.
  feature end
    stub B.end 78

    // The code may be in several words.
  \tstub   A.m 7A 78ff
  feature stub:2
  stub A.at:put: 00
    end
  // saved on Friday
  """

fn problem(text: Str) -> Text {
  _ = read(text, source()) catch mistake { return "{mistake}" }
  "none"
}

test "each stub belongs to the feature above it" {
  found = read(each(sample, "\u{feff}" + sample.replace("\n", "\r\n")), source())
  expect found.names == ["end", "stub:2"]
  expect found.stubs == Map.of_pairs([
    (MethodId(0), Stub { feature: 0, code: [0x7a, 0x78, 0xff] }),
    (MethodId(1), Stub { feature: 1, code: [0] }),
    (MethodId(2), Stub { feature: 0, code: [0x78] }),
  ])
}

expect read("// There's nothing to spare.\nend", source()) == Features()

test "a mistake is reported with its line" {
  for (text, expected) in [
    ("\nclass A", "line 2: no line begins with 'class'"),
    ("feature", "line 1: expected 'feature NAME'"),
    ("feature a // first", "line 1: expected 'feature NAME'"),
    ("feature a-b", "line 1: 'a-b' isn't a name, which has only letters, digits, _ and :"),
    ("feature a\nstub A.m 00\nfeature a\nstub B.end 00", "line 3: feature a is declared twice"),
    ("feature a\n\nfeature b\nstub A.m 00", "line 1: this feature has no stub"),
    ("feature a\nstub A.m 00\nfeature b\n// none", "line 3: this feature has no stub"),
    ("stub A.m 00\nfeature a", "line 1: a stub has to follow its feature"),
    ("feature a\nstub", "line 2: expected 'stub CLASS.METHOD' and its code"),
    ("feature a\nstub A.m", "line 2: expected 'stub CLASS.METHOD' and its code"),
    ("feature a\nstub m 00", "line 2: expected CLASS.METHOD, and not 'm'"),
    ("feature a\nstub C.m 00", "line 2: there's no class C"),
    ("feature a\nstub A.other 00", "line 2: class A has no method other of its own"),
    ("feature a\nstub B.m 00", "line 2: class B has no method m of its own"),
    ("feature a\nstub A.m 00 7", "line 2: '7' isn't pairs of hex digits"),
    ("feature a\nstub A.m 00\nstub A.m 00", "line 3: method A.m has a stub already"),
    ("feature a\nstub A.m 00\nfeature b\nstub A.m 01", "line 4: method A.m has a stub already"),
    ("end\nfeature a", "line 2: only comments may follow the 'end' line"),
    ("end now", "line 1: expected 'end' on a line by itself"),
    (
      "// spare\rfeature a",
      "line 1: there's a carriage return inside this line, which has to end with a line feed",
    ),
  ] {
    expect problem("{text}\nend") == expected
  }
}

expect problem("feature a\nstub A.m 7")
  == "line 2: the features file has no 'end' line and may be cut short"

test "a file that's cut at any byte is refused, or means the same" {
  found = read(sample[..each(0..sample.size)], source()) catch _ { return }
  expect found == read(sample, source())
}

test "a damaged file is refused at one of its lines, or has a stub for each feature" (seed: u32) {
  var rng = random.new(seed), text = copy sample.bytes
  for _ in 0..1 + rng.below(3) {
    at = rng.below(text.size)
    text[at] = if rng.chance(0.3) { u8(rng.below(256)) } else { text[rng.below(text.size)] }
  }

  found = read(text, source()) catch mistake {
    expect 1 <= mistake.line <= text.count(byte => byte == '\n') + 1
    return
  }

  expect Set.of(found.stubs.map((_, stub) => stub.feature)).size == found.names.size
  expect found.stubs.all((id, stub) => Int(id) < 3 and stub.code.size > 0)
}
