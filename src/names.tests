import ./image { World }
import ./listing
import ./model
import ./packed
import ./printed
import ./strip

fn shortened(text: Str) -> Image { shorten(strip.strip(listing.read(text).image).small) }

test "names go from a to z, then from aa to zz, and so on" {
  expect [0, 25, 26, 27, 52, 701, 702, 18_277, 18_278].map(number => short_name(number, 'a'))
    == ["a", "z", "aa", "ab", "ba", "zz", "aaa", "zzz", "aaaa"]
  expect [0, 25, 26, 702].map(number => short_name(number, 'A')) == ["A", "Z", "AA", "AAA"]
}

test "it makes no difference how short a name was" {
  small = shortened("controller\nsends b a x\ncreates A\nclass B\nclass A < B\nend")
  expect small.messages == ["a", "b", "c"] and small.classes.map(c => copy c.name) == ["A", "B"]
}

test "a name that live code may build keeps its spelling, and no other message takes it" {
  expect shortened("controller\nsends tick\nbuilds lamp_1\nsends lamp_1 tilt\nend").messages
    == ["a", "lamp_1", "b"]
  expect shortened("controller\nsends tick tilt\nbuilds b a d\nsends hit\nend").messages
    == ["c", "e", "b", "a", "d", "f"]
  expect shortened("controller\ncalls T.light\nclass T\nmethod light\nbuilds lamp_1\nend").messages
    == ["a", "lamp_1"]
}

test "a name that only dropped code may build is shortened" {
  expect shortened("controller\nsends lamp_1\nclass T\nmethod light\nbuilds lamp_1 a\nend").messages
    == ["a"]
}

test "the image is the model's, and survives both formats" {
  for seed in 0..1000 {
    small = strip.strip(model.with_odd_names(seed, model.random_image(seed))).small
    short = shorten(small)
    expect short == model.with_short_names(small)
    expect packed.decode(packed.encode(short)) == short
    expect listing.read(printed.listing_of(World { image: short })).image == short
    expect shorten(strip.strip(short).small) == short
  }
}

test "short names that are also words of a listing read back" {
  sends = List.filled_by(20_000, index => "m{index}").join(" ")
  short = shortened("controller\nsends {sends}\nuses o\nclass T\nobject o T\nslots #m9709\nend")
  expect short.messages.has("end") and short.messages[9709] == "nil"
  expect listing.read(printed.listing_of(World { image: short })).image == short
}
