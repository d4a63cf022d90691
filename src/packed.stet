// The packed image, which is what the controller loads. A number is an unsigned LEB128 varint,
// `[x]` is a number and then that many of x, and a name is `[byte]`.
//
//   header    the magic bytes 89 57 4e 57, and the version, 01
//   totals    the numbers of messages, classes, methods and objects
//   messages  for each, its name
//   classes   for each, its name, its parent's number + 1 or else 0, and [method]
//   objects   for each, its class's number, [slot] and its data, as [byte]
//   roots     [link]
//   checksum  the CRC-32 of all of the above, in 4 bytes, lowest first
//
//   method    its message's number, [link] and its code, as [byte]
//   link      8 * target + kind, where 0 to 4 are sends, builds, creates, calls and uses
//   slot      0 for nil, 1 and then a zigzag varint for a number, 2 * n + 2 for object n, or
//             2 * n + 3 for message n
//
// Things of each kind are numbered from 0, in the order that they appear.
import crc
import cursor { Cursor }
import leb128
import ./image { Class, ClassId, Image, Link, MessageId, Method, MethodId, Object, ObjectId, Slot }
import ./rows { Rows }

// No UTF-8 text begins with 0x89, so a listing can't be mistaken for a packed image.
pub const magic: [u8; 4] = [0x89, 'W', 'N', 'W']
const version = 1
const header_size = 5
const checksum_size = 4

pub table Problem | message: Str {
  no_header       | "the header is missing"
  unknown_version | "this version of the format is unknown"
  bad_checksum    | "the checksum is wrong, so the file is damaged or cut short"
  bad_number      | "a number or a length runs past the end, or is too large"
  bad_name        | "a name is empty, or has a character that names can't have"
  repeated_name   | "this name is already taken"
  repeated_method | "the class already has a method for this message"
  bad_parent      | "a parent has to come before its subclass"
  bad_reference   | "this refers to something that isn't in the image"
  wrong_total     | "the totals don't match the contents"
}

pub data Damaged { offset: Size, problem: Problem }

Damaged is Shown {
  fn text(self) -> Text { "byte {@offset}: {@problem.message}" }
}

pub fn is_packed(file: [u8]) -> Bool { file.starts_with(magic) }

pub fn encode(source: Image) -> List<u8> {
  proved require source.is_well_formed()
  claim never panics

  var out: List<u8> = magic + [version]
  for total in [
    source.messages.size,
    source.classes.size,
    source.methods.size,
    source.objects.size,
  ] {
    put_number(edit out, total)
  }

  for name in source.messages { cursor.put_length_prefixed(edit out, name) }

  starts = source.method_starts()
  for index, class in source.classes {
    cursor.put_length_prefixed(edit out, class.name)
    put_number(edit out, if class.parent is some(parent) { Int(parent) + 1 } else { 0 })
    put_number(edit out, starts[index + 1] - starts[index])
    for method in starts[index]..starts[index + 1] {
      put_number(edit out, Int(source.methods[method].message))
      put_links(edit out, source.links.row(method))
      cursor.put_length_prefixed(edit out, source.code.row(method))
    }
  }

  for index, object in source.objects {
    put_number(edit out, Int(object.class))
    put_slots(edit out, source.slots.row(index))
    cursor.put_length_prefixed(edit out, source.data.row(index))
  }

  put_links(edit out, source.roots)
  out.put_le32(crc.crc32(0, out))
  out
}

// How many bytes a method's code takes, with its length.
pub fn code_size(code: [u8]) -> Size {
  var length = List<u8>()
  put_number(edit length, code.size)
  length.size + code.size
}

pub fn link_size(link: Link) -> Size {
  var bytes = List<u8>()
  put_link(edit bytes, link)
  bytes.size
}

fn put_number(edit out: List<u8>, number: Size) { leb128.put(edit out, u64(number)) }

fn put_links(edit out: List<u8>, links: [Link]) {
  put_number(edit out, links.size)
  for link in links { put_link(edit out, link) }
}

fn put_link(edit out: List<u8>, link: Link) {
  put_number(edit out, match link {
    :sends(message) => 8 * Int(message)
    :builds(message) => 8 * Int(message) + 1
    :creates(class) => 8 * Int(class) + 2
    :calls(method) => 8 * Int(method) + 3
    :uses(object) => 8 * Int(object) + 4
  })
}

fn put_slots(edit out: List<u8>, slots: [Slot]) {
  put_number(edit out, slots.size)
  for slot in slots {
    match slot {
      :nil => put_number(edit out, 0)
      :number(number) => {
        put_number(edit out, 1)
        leb128.put_zigzag(edit out, number)
      }
      :object(object) => put_number(edit out, 2 * Int(object) + 2)
      :message(message) => put_number(edit out, 2 * Int(message) + 3)
    }
  }
}

pub fn decode(file: [u8]) -> Image fails Damaged {
  require file.size <= image.max_file_size
  claim never panics
  claim if succeeds { result.is_well_formed() }

  if file.size < header_size + checksum_size or not is_packed(file) {
    fail Damaged { offset: 0, problem: :no_header }
  }

  if file[magic.size] != version {
    fail Damaged { offset: magic.size, problem: :unknown_version }
  }

  end = file.size - checksum_size
  if crc.crc32(0, file[..end]) != file.load_le32(end) {
    fail Damaged { offset: end, problem: :bad_checksum }
  }

  var input = cursor.new(file[..end])
  read_image(edit input) catch cursor.Error(e) {
    fail Damaged { offset: e.offset, problem: :bad_number }
  }
}

// These come first, so that a reference can be checked before its target has been read.
data Totals { messages: u32, classes: u32, methods: u32, objects: u32 }

spec fn Totals.counts(self) -> image.Counts {
  image.Counts { messages: @messages, classes: @classes, methods: @methods, objects: @objects }
}

// What's true of the image at every stage of reading it. References may point ahead.
spec fn is_sound_so_far(found: Image, totals: Totals) -> Bool {
  found.has_unique_names()
    and found.has_parents_first()
    and found.has_ordered_methods()
    and found.has_a_row_for_each()
    and found.refers_only_below(totals.counts())
}

fn read_image(edit input: Cursor) -> Image {
  proved require input.remaining() <= image.max_file_size
  claim if succeeds { result.is_well_formed() }

  _ = input.bytes(header_size)
  totals = Totals {
    messages: read_total(edit input),
    classes: read_total(edit input),
    methods: read_total(edit input),
    objects: read_total(edit input),
  }

  var found = Image {}, names = Set<Text>()
  for index in 0..totals.messages {
    invariant found.has_unique_names() and every name in found.messages { names.has(name) }

    found.messages.push(read_new_name(edit input, edit names))
  }

  read_classes(edit input, totals, edit found)
  for index in 0..totals.objects {
    invariant found.objects.size == index and is_sound_so_far(found, totals)
    invariant 2 * found.thing_count() + input.remaining() <= image.max_file_size

    found.objects.push(Object { class: ClassId(read_below(edit input, totals.classes)) })
    read_slots(edit input, totals, edit found.slots)
    found.data.extend(input.length_prefixed())
    found.data.end_row()
  }

  for _ in 0..input.varint_size() { found.roots.push(read_link(edit input, totals)) }

  if found.methods.size != totals.methods or not input.is_at_end() {
    fail Damaged { offset: input.position(), problem: :wrong_total }
  }

  found
}

fn read_classes(edit input: Cursor, totals: Totals, edit found: Image) {
  proved require is_sound_so_far(found, totals) and found.messages.size == totals.messages
  proved require found.classes.is_empty() and found.methods.is_empty()
  spec room = 2 * (old found).thing_count() + (old input).remaining()
  claim if succeeds {
    is_sound_so_far(found, totals) and found.classes.size == totals.classes
  }

  claim if succeeds { 2 * found.thing_count() + input.remaining() <= room }

  var names = Set<Text>()
  var last_owner = List<ClassId?>.filled(totals.messages, none)  // for each message
  for index in 0..totals.classes {
    invariant found.classes.size == index and is_sound_so_far(found, totals)
    invariant 2 * found.thing_count() + input.remaining() <= room
    invariant every class in found.classes { names.has(class.name) }

    owner = ClassId(index)
    name = read_new_name(edit input, edit names)
    found.classes.push(Class { name, parent: read_parent(edit input, owner) })
    for _ in 0..input.varint_size() {
      invariant is_sound_so_far(found, totals)
      invariant 2 * found.thing_count() + input.remaining() <= room
      invariant every method in found.methods {
        if method.owner == owner { last_owner[Int(method.message)] == owner }
      }

      offset = input.position()
      message = read_below(edit input, totals.messages)
      if last_owner[message] == owner { fail Damaged { offset, problem: :repeated_method } }
      last_owner[message] = owner

      found.methods.push(Method { owner, message: MessageId(message) })
      read_links(edit input, totals, edit found.links)
      found.code.extend(input.length_prefixed())
      found.code.end_row()
    }
  }
}

// Everything that's counted takes at least a byte, so a small file can't ask for much memory.
fn read_total(edit input: Cursor) -> u32 {
  offset = input.position()
  total = input.varint_size()
  if total <= input.remaining() and u32.of(total) is some(fitting) { return fitting }
  fail Damaged { offset, problem: :wrong_total }
}

fn read_new_name(edit input: Cursor, edit taken: Set<Text>) -> Text {
  claim if succeeds { input.remaining() <= (old input).remaining() - 2 }
  claim if succeeds { not (old taken).has(result) and taken.has(result) }
  claim every name in old taken { taken.has(name) }

  offset = input.position()
  name = input.length_prefixed().utf8() else fail Damaged { offset, problem: :bad_name }
  if not image.is_name(name) { fail Damaged { offset, problem: :bad_name } }
  if not taken.add(name) { fail Damaged { offset, problem: :repeated_name } }
  name
}

fn read_parent(edit input: Cursor, child: ClassId) -> ClassId? {
  offset = input.position()
  number = input.varint_size()
  if number > Int(child) { fail Damaged { offset, problem: :bad_parent } }
  if number == 0 { none } else { ClassId(number - 1) }
}

fn read_below(edit input: Cursor, total: u32) -> u32 {
  offset = input.position()
  in_range(input.varint_size(), total, offset)
}

fn in_range(target: Size, total: u32, offset: Size) -> u32 {
  if target >= total { fail Damaged { offset, problem: :bad_reference } }
  u32(target)
}

// Reads one row.
fn read_links(edit input: Cursor, totals: Totals, edit links: Rows<Link>) {
  proved require every link in links.items { totals.counts().has_link(link) }
  claim every link in links.items { totals.counts().has_link(link) }
  claim if succeeds { links.row_count() == (old links).row_count() + 1 }
  claim if succeeds { input.remaining() < (old input).remaining() }

  for _ in 0..input.varint_size() { links.push(read_link(edit input, totals)) }
  links.end_row()
}

fn read_link(edit input: Cursor, totals: Totals) -> Link {
  claim if succeeds { totals.counts().has_link(result) }
  claim input.remaining() <= (old input).remaining()

  offset = input.position()
  number = input.varint_size()
  target = number / 8
  match number % 8 {
    0 => :sends(MessageId(in_range(target, totals.messages, offset)))
    1 => :builds(MessageId(in_range(target, totals.messages, offset)))
    2 => :creates(ClassId(in_range(target, totals.classes, offset)))
    3 => :calls(MethodId(in_range(target, totals.methods, offset)))
    4 => :uses(ObjectId(in_range(target, totals.objects, offset)))
    else => fail Damaged { offset, problem: :bad_reference }
  }
}

// Reads one row.
fn read_slots(edit input: Cursor, totals: Totals, edit slots: Rows<Slot>) {
  proved require every slot in slots.items { totals.counts().has_slot(slot) }
  claim every slot in slots.items { totals.counts().has_slot(slot) }
  claim if succeeds { slots.row_count() == (old slots).row_count() + 1 }
  claim if succeeds { input.remaining() < (old input).remaining() }

  for _ in 0..input.varint_size() { slots.push(read_slot(edit input, totals)) }
  slots.end_row()
}

fn read_slot(edit input: Cursor, totals: Totals) -> Slot {
  claim if succeeds { totals.counts().has_slot(result) }
  claim input.remaining() <= (old input).remaining()

  offset = input.position()
  number = input.varint_size()
  if number == 0 { return :nil }
  if number == 1 { return :number(input.zigzag_varint()) }

  target = number / 2 - 1
  if number % 2 == 0 {
    :object(ObjectId(in_range(target, totals.objects, offset)))
  } else {
    :message(MessageId(in_range(target, totals.messages, offset)))
  }
}
