// Gives a stripped image short names. Everything refers by number, so nothing else has to change.
import ./image { Image, Link, MessageId }

// Which names a stripped image is saved with.
pub type Naming = long | short

pub fn apply(naming: Naming, take small: Image) -> Image {
  proved require small.is_well_formed()

  match naming {
    :long => small
    :short => shorten(small)
  }
}

// Renames every class, and every message but those that the image's code may build. Code is never
// changed, so it would go on building the old spelling (rule 3).
fn shorten(take small: Image) -> Image {
  proved require small.is_well_formed()

  shorten_messages(edit small.messages, built_messages(small))
  for index, edit class in small.classes { class.name = short_name(index, 'A') }
  small
}

// However `source` is stripped, its names lose at most this many bytes when more of them are built.
// A name that's built gives up a short one, which may have been the longer of the two.
pub fn most_freed_by_building(naming: Naming, source: Image) -> Size {
  proved require source.is_well_formed()

  if naming is :long { return 0 }

  longest = short_name(source.messages.size, 'a').size
  var freed: Size = 0
  for id in built_messages(source) { freed += max(longest - source.messages[id].size, 0) }
  freed
}

// The messages that the controller or any method may build.
fn built_messages(source: Image) -> Set<MessageId> {
  var built = Set<MessageId>()
  add_built(edit built, source.roots)
  add_built(edit built, source.links.items)
  built
}

fn add_built(edit built: Set<MessageId>, links: [Link]) {
  for link in links {
    if link is :builds(id) { built.add(id) }
  }
}

// A built message keeps its name, so the others pass over that one.
fn shorten_messages(edit messages: [Text], built: Set<MessageId>) {
  var taken = Set<Text>()
  for id in built { taken.add(messages[Int(id)]) }

  var next = 0
  for index in 0..messages.size {
    if built.has(MessageId(index)) { continue }
    while taken.swap_remove(short_name(next, 'a')) { next += 1 }
    messages[index] = short_name(next, 'a')
    next += 1
  }
}

// Counts from 0: a to z, then aa, ab and on to zz, then aaa. `first` is 'a' or 'A'.
fn short_name(number: Size, first: Ascii) -> Text {
  var name = "", left = number + 1
  while left > 0 {
    var letter = ""
    letter.push(first + u8((left - 1) % 26))
    name = letter + name
    left = (left - 1) / 26
  }

  name
}
