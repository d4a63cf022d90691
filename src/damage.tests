// Damages generated images. Each has to be refused, or else be a sound image that every command
// handles as the model says.
import crc
import random { Rng }
import ./compact
import ./explain
import ./image { Image, Link, MethodId, World }
import ./listing
import ./mark
import ./model
import ./packed
import ./printed
import ./stubs { Losses }
import ./text_file { Mistake }

fn has_targets(source: Image, links: [Link]) -> Bool {
  links.all(link => match link {
    :sends(id) | :builds(id) => Int(id) < source.messages.size
    :creates(id) => Int(id) < source.classes.size
    :calls(id) => Int(id) < source.methods.size
    :uses(id) => Int(id) < source.objects.size
  })
}

fn expect_sound(source: Image) {
  for names in [copy source.messages, source.classes.map(class => copy class.name)] {
    expect names.all(name => image.is_name(name)) and Set.of(names).size == names.size
  }

  for index, class in source.classes {
    if class.parent is some(parent) { expect Int(parent) < index }
  }

  expect source.methods.is_sorted_by(method => Int(method.owner))
  expect Set.of(source.methods).size == source.methods.size
  expect has_targets(source, source.roots)
  for index, method in source.methods {
    expect Int(method.owner) < source.classes.size and Int(method.message) < source.messages.size
    expect has_targets(source, source.links.row(index))
  }

  for index, object in source.objects {
    expect Int(object.class) < source.classes.size
    for slot in source.slots.row(index) {
      if slot is :object(id) { expect Int(id) < source.objects.size }
      if slot is :message(id) { expect Int(id) < source.messages.size }
    }
  }
}

// Does the work of all four commands.
fn expect_usable(world: World) {
  source = world.image
  expect_sound(source)
  expect packed.decode(packed.encode(source)) == source
  expect listing.read(printed.listing_of(world)).image == source

  (marks, live) = (mark.mark(source), model.live_in(source))
  plan = compact.plan(source, marks)
  small = packed.decode(packed.encode(plan.apply(source)))
  expect small.methods.size == live.methods.size and small.objects.size == live.objects.size

  var line_count = 0
  explain.report(world, marks, plan, Losses {}, true, _ => { line_count += 1 })
  expect line_count == source.methods.size
  for index in 0..min(source.methods.size, 40) {
    id = MethodId(index)
    expect source.find_method(source.method_name(id)) == id
    expect printed.why(world, marks, id).contains(" is kept:") == live.methods.has(id)
  }
}

// Changes, removes, repeats or moves an item, or cuts the list short.
fn damage<T: Copy>(edit rng: Rng, edit items: List<T>, take replacement: T) {
  if items.is_empty() { return }
  (at, other) = (rng.below(items.size), rng.below(items.size))
  match rng.below(10) {
    0 => items.truncate(at)
    1 => _ = items.remove(at)
    2 => items.insert(at, replacement)
    3 => items.insert(at, copy items[other])
    4 | 5 => items.swap(at, other)
    else => items[at] = replacement
  }
}

const tries = 6000

test "a damaged packed image with a correct checksum is refused, or is usable" {
  var accepted = 0
  for seed in 0..tries {
    var rng = random.new(seed), file = packed.encode(model.random_image(seed))
    var body = copy file[5..file.size - 4]
    for _ in 0..1 + rng.below(2) {
      // Small bytes are likelier to pass for ids and counts, and so get further.
      byte = u8(rng.below(if rng.chance(0.7) { 16 } else { 256 }))
      damage(edit rng, edit body, byte)
    }

    file = concat([file[..5], body])
    file.put_le32(crc.crc32(0, file))
    found = packed.decode(file) catch packed.Damaged(e) {
      expect e.offset <= file.size
      continue
    }

    expect_usable(World { image: found })
    accepted += 1
  }

  expect tries / 20 < accepted < tries / 2
}

const odd_words: List<Text> = """
  controller class method object messages sends builds creates calls uses code slots data end < //
  C0 C1 m0 m1 0 1 C0.m0 C1. . @ @0 # #new nil - f 9223372036854775808 é \u{0}
  """.words()
  .map(word => "{word}")

fn damaged_listing(seed: Int) -> List<u8> {
  var rng = random.new(seed)
  text = printed.listing_of(World { image: model.random_image(seed) })
  var lines = text.lines().map(line => line.words().map(word => "{word}"))
  for _ in 0..1 + rng.below(2) {
    odd = rng.sample(odd_words, 1 + rng.below(3))
    if lines.is_empty() or rng.chance(0.5) {
      damage(edit rng, edit lines, odd)
    } else {
      at = rng.below(lines.size)
      damage(edit rng, edit lines[at], odd[0])
    }
  }

  var file = lines.map(words => words.join(" ")).join("\n").into_bytes()
  if rng.chance(0.1) {
    byte = u8(rng.below(256))
    damage(edit rng, edit file, byte)
  }

  file
}

test "a damaged listing is refused, or is usable" {
  var accepted = 0
  for seed in 0..tries {
    file = damaged_listing(seed)
    found = listing.read(file) catch Mistake(e) {
      expect 1 <= e.line <= file.count(byte => byte == '\n') + 1
      continue
    }

    expect found.labels.size == found.image.objects.size
    expect_usable(found)
    accepted += 1
  }

  expect tries / 20 < accepted < tries / 2
}
