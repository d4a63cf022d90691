// A saved object world, in memory. Everything refers to everything else by its number.
import ./rows { Rows }

part well_formed

pub type MessageId = index of Image.messages
pub type ClassId = index of Image.classes
pub type MethodId = index of Image.methods
pub type ObjectId = index of Image.objects

pub data Class { name: Text, parent: ClassId? }
pub data Method { owner: ClassId, message: MessageId }
pub data Object { class: ClassId }

// One thing that a method, or the controller, may do. Code names a link by its position in the
// method's list, so renumbering an image never has to rewrite code.
pub type Link =
  | sends(MessageId)
  | builds(MessageId)  // may put this name together at run time, and send it
  | creates(ClassId)
  | calls(MethodId)  // runs this very method with no lookup, as a call to super does
  | uses(ObjectId)

pub type Slot = nil | number(Int) | object(ObjectId) | message(MessageId)

// Both readers are proved to give only images that are well formed, as well_formed.stet defines.
pub data Image {
  messages: List<Text> = [],
  classes: List<Class> = [],
  methods: List<Method> = [],
  objects: List<Object> = [],
  roots: List<Link> = [],      // what the controller does from outside the image
  links: Rows<Link> = Rows(),  // a row for each method
  code: Rows<u8> = Rows(),     // a row for each method
  slots: Rows<Slot> = Rows(),  // a row for each object
  data: Rows<u8> = Rows(),     // a row for each object
}

// An image, and what its author called each object. A packed image leaves those labels out.
pub data World { image: Image, labels: List<Text> = [] }

// An object with no label goes by its number.
pub fn World.label(self, id: ObjectId) -> Text {
  proved require @is_well_formed() and Int(id) < @image.objects.size
  claim never panics

  if @labels.is_empty() { "{Int(id)}" } else { @labels[Int(id)] }
}

// Ids have 32 bits, which is enough for all that a file of this size can hold.
pub const max_file_size = (1 << 32) - 1

const name_bytes = ascii_set_where(c => c is 'a'..='z' | 'A'..='Z' | '0'..='9' | '_' | ':')

pub fn is_name(word: [u8]) -> Bool { word.size > 0 and word.skip(0, name_bytes) == word.size }

// Returns a name such as "Bumper.hit".
pub fn Image.method_name(self, id: MethodId) -> Text {
  proved require @has_ordered_methods() and Int(id) < @methods.size
  claim never panics

  method = @methods[id]
  "{@classes[method.owner].name}.{@messages[method.message]}"
}

// Takes CLASS.METHOD apart, into the class's name and the message's.
pub fn split_method_name(name: [u8]) -> ([u8], [u8])? {
  (class_name, message_name) = name.cut('.')
  (class_name, try message_name)
}

// Undoes `method_name`. It searches the image, which for one name is quicker than a Directory.
pub fn Image.find_method(self, name: Str) -> MethodId? {
  proved require @is_well_formed()
  claim never panics
  claim if result is some(id) { Int(id) < @methods.size }

  (class_name, message_name) = try split_method_name(name)
  wanted = Method {
    owner: ClassId(try @classes.find_where(class => class.name.bytes == class_name)),
    message: MessageId(try @messages.find_where(message => message.bytes == message_name)),
  }

  MethodId(try @methods.find(wanted))
}

// Whether each class's methods start where this list says, as far as it goes.
pub spec fn Image.starts_at(self, starts: [Size]) -> Bool {
  every class, start in starts {
    start <= @methods.size
      and every index, method in @methods { (index < start) == (Int(method.owner) < class) }
  }
}

// Returns where each class's methods start, and then the number of methods.
pub fn Image.method_starts(self) -> List<Size> {
  claim if @has_ordered_methods() { result.size == @classes.size + 1 and @starts_at(result) }

  var starts = List<Size>()
  for index, method in @methods {
    invariant if @has_ordered_methods() {
      @starts_at(starts)
        and starts.size == if index == 0 { 0 } else { Int(@methods[index - 1].owner) + 1 }
    }

    starts.grow_to(Int(method.owner) + 1, index)
  }

  starts.grow_to(@classes.size + 1, @methods.size)
  starts
}

pub spec fn Image.has_chosen_subclass(self, chosen: [Bool], parent: Int) -> Bool {
  any index, class in @classes {
    chosen.get(index) == true and class.parent is some(id) and Int(id) == parent
  }
}

// Given a flag for each class, sets it for every ancestor of a class that has it.
pub fn Image.add_ancestors(self, edit chosen: [Bool]) {
  proved require @has_parents_first() and chosen.size == @classes.size
  claim never panics
  claim every index, was_chosen in old chosen {
    if was_chosen { chosen[index] }
  }

  claim every index, class in @classes {
    if chosen[index] and class.parent is some(parent) { chosen[Int(parent)] }
  }

  claim every index, was_chosen in old chosen {
    if chosen[index] { was_chosen or @has_chosen_subclass(chosen, index) }
  }

  for index, class in reverse @classes {
    if chosen[index] and class.parent is some(parent) { chosen[Int(parent)] = true }
  }
}

expect is_name("at:put:") and is_name("lamp_2") and is_name("7")
expect not is_name("") and not is_name("a.b") and not is_name("lamp_*") and not is_name("é")

test "classes with no methods have empty ranges" {
  method = Method { owner: ClassId(1), message: MessageId(0) }
  image = Image {
    messages: ["hit"],
    classes: ["A", "B", "C"].map(name => Class { name, parent: none }),
    methods: [method],
  }

  expect image.method_starts() == [0, 0, 1, 1]
  expect image.method_name(MethodId(0)) == "B.hit" and image.find_method("B.hit") == MethodId(0)
  expect image.find_method(each("A.hit", "B.miss", "D.hit", "B", "")) is none
}
