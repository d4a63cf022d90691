// Gives a stripped image short names. Everything refers by number, so nothing else has to change.
import ./image { Image, Link, MessageId }
import ./mark { Actor }
import ./rules { answers, does }
import ./strip

part proofs/names

// Which names a stripped image is saved with.
pub type Naming = long | short

pub type Initial = u8 where it == 'a' or it == 'A'

pub fn apply(naming: Naming, take small: Image) -> Image {
  proved require small.is_well_formed()
  claim never panics
  claim terminates
  claim if naming is :long { identical(result, old small) }

  // Rule 12: among other things, no two messages or classes share a name.
  claim result.is_well_formed()

  // Rule 11.
  claim differs_only_in_names(result, old small)

  // Rule 3: a name that may be built keeps its spelling.
  claim every id: MessageId {
    if may_build(old small, id) { result.messages[id] == (old small).messages[id] }
  }

  // The classes are named in order, and so are the messages if none may be built.
  claim if naming is :short {
    every index, class in result.classes { class.name.bytes == spelling(index + 1, 'A') }
  }

  claim if naming is :short and every id: MessageId { not may_build(old small, id) } {
    every index, name in result.messages { name.bytes == spelling(index + 1, 'a') }
  }

  match naming {
    :long => small
    :short => shorten(small)
  }
}

spec fn differs_only_in_names(now: Image, before: Image) -> Bool {
  identical(now, Image { ..before, messages: now.messages, classes: now.classes })
    and now.messages.size == before.messages.size
    and now.classes.size == before.classes.size
    and every index, class in now.classes { class.parent == before.classes[index].parent }
}

pub spec fn may_build(source: Image, id: MessageId) -> Bool {
  source.roots.has(Link.builds(id)) or source.links.items.has(Link.builds(id))
}

// The name in this place, where 1 is a, 26 is z and 27 is aa.
spec fn spelling(place: Int, first: Initial) -> [u8] {
  claim if place >= 0 { place_of(result, first) == place }
  decreases place

  if place <= 0 { return [] }
  spelling((place - 1) / 26, first) + [u8(first + (place - 1) % 26)]
}

// Renames every class, and every message but those that the image's code may build. Code is never
// changed, so it would go on building the old spelling (rule 3).
fn shorten(take small: Image) -> Image {
  proved require small.is_well_formed()

  shorten_messages(edit small.messages, built_messages(small))
  for index, edit class in small.classes { class.name = short_name(index, 'A') }
  small
}

// The messages that the controller or any method may build.
pub fn built_messages(source: Image) -> Set<MessageId> {
  claim every id: MessageId { result.has(id) == may_build(source, id) }

  var built = Set<MessageId>()
  add_built(edit built, source.roots)
  add_built(edit built, source.links.items)
  built
}

fn add_built(edit built: Set<MessageId>, links: [Link]) {
  claim every id: MessageId {
    built.has(id) == ((old built).has(id) or links.has(Link.builds(id)))
  }

  for link in links {
    if link is :builds(id) { built.add(id) }
  }
}

// A built message keeps its name, so the others pass over that one.
fn shorten_messages(edit messages: [Text], built: Set<MessageId>) {
  proved require messages.size <= image.max_things and every id in built { Int(id) < messages.size }
  proved require every i, name in messages {
    every j in 0..i { messages[j] != name }
  }

  claim every i, name in messages {
    every j in 0..i { messages[j] != name }
  }

  claim every id in built { messages[Int(id)] == (old messages)[Int(id)] }
  claim if built.is_empty() {
    every index, name in messages { name.bytes == spelling(index + 1, 'a') }
  }

  var taken = Set<Text>()
  for id in built {
    invariant every done in built { _rest.has(done) or taken.has(messages[Int(done)]) }

    taken.add(messages[Int(id)])
  }

  var next: Size = 0
  for index in 0..messages.size {
    invariant next + taken.size <= index + built.size
    invariant every i in 0..messages.size {
      if i < index or built.has(MessageId(i)) { is_used(messages[i], next, taken) }
    }

    invariant every i in 0..messages.size {
      every j in 0..i {
        if (i < index or built.has(MessageId(i))) and (j < index or built.has(MessageId(j))) {
          messages[j] != messages[i]
        }
      }
    }

    invariant if built.is_empty() {
      next == index and every i in 0..index { messages[i].bytes == spelling(i + 1, 'a') }
    }

    if not built.has(MessageId(index)) { messages[index] = next_unused(edit next, edit taken) }
  }
}

// Each name that's passed over is removed from `taken`, which shows that this ends.
fn next_unused(edit next: Size, edit taken: Set<Text>) -> Text {
  proved require next + taken.size < 1 << 40
  claim next + taken.size == old next + old taken.size + 1 and next > old next
  claim result.bytes == spelling(next, 'a')
  claim not is_used(result, old next, old taken) and is_used(result, next, taken)
  claim every other: Text {
    if is_used(other, old next, old taken) { is_used(other, next, taken) }
  }

  loop {
    invariant next + taken.size == old next + old taken.size and next >= old next
    invariant every other: Text {
      if is_used(other, old next, old taken) { is_used(other, next, taken) }
    }

    decreases taken.size

    name = short_name(next, 'a')
    next += 1
    if not taken.swap_remove(name) { return name }
  }
}

// Counts from 0: a to z, then aa, ab and on to zz, then aaa.
pub fn short_name(number: Size, first: Initial) -> Text {
  proved require number < 1 << 40
  claim result.bytes == spelling(number + 1, first) and result.size <= number + 1

  var name = "", left = number + 1
  while left > 0 {
    invariant spelling(left, first) + name.bytes == spelling(number + 1, first)

    var letter = ""
    letter.push(first + u8((left - 1) % 26))
    name = letter + name
    left = (left - 1) / 26
  }

  name
}
