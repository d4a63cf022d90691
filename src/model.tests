// Generated worlds, and a slow, plain reading of SPEC.md to compare the real code with. It uses the
// image's types, and none of the code that it judges.
import codec
import random { Rng }
import ./image { Class, ClassId, Image, Link, MessageId, Method, MethodId, Object, ObjectId, Slot }
import ./rows { Rows }

// The most that a world has of each thing. `links` is for each method, and `slots` for each object.
data Scale { messages: Int, classes: Int, objects: Int, links: Int, slots: Int, roots: Int }

// With so few messages, overrides are common, and a failure is easy to read.
const small = Scale { messages: 6, classes: 14, objects: 6, links: 3, slots: 2, roots: 6 }

// Here numbers take several bytes when they're packed, and the dispatch tree has many levels.
const large = Scale { messages: 300, classes: 300, objects: 400, links: 3, slots: 4, roots: 150 }

// One seed in 50 gives a large world.
pub fn random_image(seed: Int) -> Image {
  scale = if seed % 50 == 49 { large } else { small }
  var rng = random.new(seed), made = Image {}
  made.messages = List.filled_by(1 + rng.below(scale.messages), index => "m{index}")
  add_classes(edit rng, edit made, 1 + rng.below(scale.classes))
  for _ in 0..rng.below(scale.objects + 1) {
    made.objects.push(Object { class: ClassId(rng.below(made.classes.size)) })
  }

  for _ in made.methods {
    for _ in 0..rng.below(scale.links + 1) { made.links.push(random_link(edit rng, made)) }
    made.links.end_row()
    made.code.extend(random_bytes(edit rng))
    made.code.end_row()
  }

  for _ in made.objects {
    for _ in 0..rng.below(scale.slots + 1) { made.slots.push(random_slot(edit rng, made)) }
    made.slots.end_row()
    made.data.extend(random_bytes(edit rng))
    made.data.end_row()
  }

  for _ in 0..rng.below(scale.roots + 1) { made.roots.push(random_link(edit rng, made)) }
  made
}

// A world's classes may be a bush, a few long lines of inheritance or anything between.
fn add_classes(edit rng: Rng, edit made: Image, count: Int) {
  (lineal, rootless) = (rng.float(), 0.2 * rng.float().powi(2))
  for index in 0..count {
    parent: ClassId? = if index == 0 or rng.chance(rootless) {
      none
    } else if rng.chance(lineal) {
      ClassId(index - 1)
    } else {
      ClassId(rng.below(index))
    }

    made.classes.push(Class { name: "C{index}", parent })

    // The first few messages are popular, so that a large world has overrides too.
    var messages = List.filled_by(made.messages.size, number => MessageId(number))
    messages.retain(id => rng.chance(if Int(id) < small.messages { 0.4 } else { 0.01 }))
    rng.shuffle(edit messages)
    for message in messages { made.methods.push(Method { owner: ClassId(index), message }) }
  }
}

// These may be empty, or so long that their length takes two bytes.
fn random_bytes(edit rng: Rng) -> List<u8> {
  count = rng.below(if rng.chance(0.02) { 300 } else { 5 })
  rng.bytes(count)
}

fn random_link(edit rng: Rng, made: Image) -> Link {
  match rng.below(8) {
    0 if made.methods.size > 0 => :calls(MethodId(rng.below(made.methods.size)))
    1 if made.objects.size > 0 => :uses(ObjectId(rng.below(made.objects.size)))
    2 => :builds(MessageId(rng.below(made.messages.size)))
    3 | 4 => :creates(ClassId(rng.below(made.classes.size)))
    else => :sends(MessageId(rng.below(made.messages.size)))
  }
}

fn random_slot(edit rng: Rng, made: Image) -> Slot {
  match rng.below(5) {
    0 => :nil
    1 => :number(Int.wrap(rng.next()) >> rng.below(64))
    2 => :message(MessageId(rng.below(made.messages.size)))
    else => :object(ObjectId(rng.below(made.objects.size)))
  }
}

// For each class, the method that an instance runs for each message that it understands.
pub type Answers = SideTable<ClassId, Map<MessageId, MethodId>>

pub fn answers_in(source: Image) -> Answers {
  var answers: Answers = SideTable()
  for class_id: ClassId, class in source.classes {
    var own = if class.parent is some(parent) { copy answers[parent] } else { Map() }
    for id: MethodId, method in source.methods {
      if method.owner == class_id { own[method.message] = id }
    }

    answers.push(own)
  }

  answers
}

pub data Live {
  messages: Set<MessageId> = Set(),
  classes: Set<ClassId> = Set(),
  methods: Set<MethodId> = Set(),
  objects: Set<ObjectId> = Set(),
}

// Applies every rule to everything, until nothing changes.
pub fn live_in(source: Image) -> Live {
  answers = answers_in(source)
  var live = Live {}
  loop {
    before = copy live
    var links = copy source.roots
    for method in before.methods { links.extend(source.links.row(Int(method))) }
    for link in links {
      match link {
        :sends(message) | :builds(message) => live.messages.add(message)
        :creates(class) => live.classes.add(class)
        :calls(method) => live.methods.add(method)
        :uses(object) => live.objects.add(object)
      }
    }

    for object in before.objects {
      live.classes.add(source.objects[object].class)
      for slot in source.slots.row(Int(object)) {
        if slot is :object(held) { live.objects.add(held) }
        if slot is :message(held) { live.messages.add(held) }
      }
    }

    for class in before.classes {
      for message in before.messages {
        if answers[class].get(message) is some(method) { live.methods.add(method) }
      }
    }

    if live == before { return live }
  }
}

// The names of the live messages that no class defines, in order of their numbers.
pub fn undefined_in(source: Image) -> List<Text> {
  var ids = live_in(source).messages.keys()
  for method in source.methods { ids.retain(id => id != method.message) }
  ids.sorted_by(id => Int(id)).map(id => copy source.messages[id])
}

// A feature is the code of each of its stubs. The first is called f0, the next f1, and so on.
pub type Feature = Map<MethodId, List<u8>>

// Most stubs are for live methods. They may be smaller or larger than what they replace.
pub fn random_features(seed: Int, source: Image) -> List<Feature> {
  var rng = random.new(seed + 1), features = List.filled(6, Feature())
  live = live_in(source)
  for id: MethodId, _ in source.methods {
    if not rng.chance(if live.methods.has(id) { 0.6 } else { 0.1 }) { continue }
    (at, size) = (rng.below(features.size), 1 + rng.below([2, 2, 20, 200][rng.below(4)]))
    features[at][id] = rng.bytes(size)
  }

  features.filter(feature => feature.size > 0)
}

pub fn features_file(source: Image, features: [Feature]) -> Text {
  var text = ""
  for index, feature in features {
    text.add("feature f{index}\n")
    for id, code in feature {
      text.add("stub {source.method_name(id)} {codec.hex(code)}\n")
    }
  }

  text + "end"
}

// The image as it would be if the left-out features' methods had always been stubs.
pub fn stubbed(source: Image, features: [Feature], left_out: [Bool]) -> Image {
  var bodies = List.filled_by(
    source.methods.size,
    index => (copy source.links.row(index), copy source.code.row(index)),
  )
  for index, feature in features {
    for id, code in feature {
      if left_out[index] { bodies[Int(id)] = ([], code) }
    }
  }

  var made = Image { ..source, links: Rows(), code: Rows() }
  for (links, code) in bodies {
    made.links.extend(links)
    made.links.end_row()
    made.code.extend(code)
    made.code.end_row()
  }

  made
}

// Says which features are left out, given the size that each choice has, or none if nothing fits.
pub fn left_out_of(count: Int, limit: Int, size_of: fn([Bool]) -> Int) -> List<Bool>? {
  if size_of(List.filled(count, false)) <= limit { return List.filled(count, false) }

  var left_out = List.filled(count, true), next = 0
  if size_of(left_out) > limit { return none }
  while next < count {
    var tried = copy left_out
    tried[next] = false
    if left_out[next] and size_of(tried) <= limit {
      (left_out, next) = (tried, 0)
    } else {
      next += 1
    }
  }

  left_out
}

// The first `count` words of these letters, shortest first and then in alphabetical order.
fn words_of(letters: Str, count: Int) -> List<Text> {
  var words: List<Text> = [""], stem = 0
  while words.size <= count {
    for letter in letters.chars { words.push("{words[stem]}{letter}") }
    stem += 1
  }

  copy words[1..count + 1]
}

const small_letters = "abcdefghijklmnopqrstuvwxyz"

// Gives about half of the messages names that are short already, and that others might be given.
pub fn with_odd_names(seed: Int, source: Image) -> Image {
  var rng = random.new(seed + 2), made = source
  var odd = words_of(small_letters, source.messages.size) + ["_", "7", "A"]
  rng.shuffle(edit odd)
  for index, name in odd[..source.messages.size] {
    if rng.chance(0.5) { made.messages[index] = name }
  }

  made
}

// What `--short-names` makes of an image that's been stripped.
pub fn with_short_names(stripped: Image) -> Image {
  var links = copy stripped.roots, made = stripped
  for method in 0..stripped.methods.size { links.extend(stripped.links.row(method)) }

  built =
    links.filter_map(link => if link is :builds(id) { copy stripped.messages[id] } else { none })
  var unused = words_of(small_letters, stripped.messages.size).filter(word => not built.has(word))
  unused.reverse()
  for edit name in made.messages {
    if not built.has(name) {
      name = unused.pop() else panic("there is a word for each message")
    }
  }

  for index, word in words_of(small_letters.upper_ascii(), stripped.classes.size) {
    made.classes[index].name = word
  }

  made
}

test "some generated worlds keep hundreds of each thing, and drop some of each too" {
  expect List.filled_by(40, index => random_image(50 * index + 49)).any(source => {
    live = live_in(source)
    128 < live.messages.size < source.messages.size
      and 128 < live.classes.size < source.classes.size
      and 128 < live.methods.size < source.methods.size
      and 128 < live.objects.size < source.objects.size
  })
}
