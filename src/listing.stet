// Reads a listing, which is the form of an image that people write. README.md has its lines.
//
// A line may refer to something that's declared further down, so there are two passes. The first
// numbers the declarations, and the second reads their bodies.
import codec
import ./image {
  Class, ClassId, Image, Link, MessageId, Method, MethodId, Object, ObjectId, Slot, World,
}

pub data Mistake { line: Int, problem: Text }

Mistake is Shown {
  fn text(self) -> Text { "line {@line}: {@problem}" }
}

// The declaration that the following lines belong to.
type Section = other | controller | method | object

type Reader {
  world: World = World { image: Image {} },
  line: Int = 0,
  section: Section = :other,
  open_class: ClassId? = none,  // the class that a method would belong to
  has_controller: Bool = false,
  messages: Map<Text, MessageId> = Map(),
  classes: Map<Text, ClassId> = Map(),
  methods: Map<(ClassId, MessageId), MethodId> = Map(),
  objects: Map<Text, ObjectId> = Map(),
}

pub fn read(text: [u8]) -> World fails Mistake {
  require text.size <= image.max_file_size

  var reader = Reader {}
  each_line(text, (line, keyword, rest) => {
    reader.line = line
    reader.declare(keyword, rest)
  })

  each_line(text, (line, keyword, rest) => {
    reader.line = line
    reader.fill(keyword, rest)
  })

  reader.begin(:other)

  // Without this, an empty or mistaken file would be stripped to nothing, and look like a success.
  if not reader.has_controller {
    fail Mistake { line: max(reader.line, 1), problem: "the listing ends with no controller" }
  }

  take reader.world
}

// Visits each line that isn't blank or a comment, with its number, first word and other words.
fn each_line<E>(text: [u8], visit: fn(Int, [u8], [[u8]]) fails E) {
  var number = 0, words = List<[u8]>()
  for line in (text.strip_prefix("\u{feff}") else text).split('\n') {
    number += 1
    words.clear()
    for word in line.words() { words.push(word) }
    if words.size > 0 and not words[0].starts_with("//") { visit(number, words[0], words[1..]) }
  }
}

const max_quoted_bytes = 40

// A file that isn't a listing at all may be one enormous word, so a message shows just its start.
fn quoted(word: [u8]) -> Text {
  ellipsis = if word.size > max_quoted_bytes { "..." } else { "" }
  "'{word.first_items(max_quoted_bytes).utf8_lossy()}{ellipsis}'"
}

fn Reader.mistake(self, take problem: Text) -> Mistake { Mistake { line: @line, problem } }

fn Reader.name(self, word: [u8]) -> Str {
  from word

  if image.is_name(word) and word.utf8() is some(name) { return name }
  fail @mistake("{quoted(word)} isn't a name, which has only letters, digits, _ and :")
}

// The first pass.
fn Reader.declare(edit self, keyword: [u8], words: [[u8]]) {
  if keyword == "messages".bytes {
    for word in words { _ = @message(word) }
  } else if keyword == "class".bytes {
    @declare_class(words)
  } else if keyword == "method".bytes {
    @declare_method(words)
  } else if keyword == "object".bytes {
    @declare_object(words)
    @open_class = none
  } else if keyword == "controller".bytes {
    @open_class = none
  }
}

fn Reader.declare_class(edit self, words: [[u8]]) {
  has_parent = words.size == 3 and words[1] == "<".bytes
  if words.size != 1 and not has_parent {
    fail @mistake("expected 'class NAME' or 'class NAME < PARENT'")
  }

  name = @name(words[0])
  if @classes.has(name) { fail @mistake("class {name} is declared twice") }

  var parent: ClassId? = none
  if has_parent {
    parent_name = @name(words[2])
    parent = @classes.get(parent_name)
    if parent is none {
      fail @mistake("class {parent_name} has to be declared before {name}")
    }
  }

  id = ClassId(@classes.size)
  @classes[name] = id
  @open_class = id
  @world.image.classes.push(Class { name, parent })
}

fn Reader.declare_method(edit self, words: [[u8]]) {
  [word] = words else fail @mistake("expected 'method NAME'")
  owner = @open_class else fail @mistake("a method has to follow its class")
  method = Method { owner, message: @message(word) }
  id = MethodId(@world.image.methods.size)
  @world.image.methods.push(method)
  if @methods.get_or_insert((method.owner, method.message), id) != id {
    fail @mistake("method {@world.image.method_name(id)} is declared twice")
  }
}

fn Reader.declare_object(edit self, words: [[u8]]) {
  [word, _] = words else fail @mistake("expected 'object LABEL CLASS'")
  label = @name(word)
  id = ObjectId(@world.labels.size)
  if @objects.get_or_insert(label, id) != id { fail @mistake("object {label} is declared twice") }
  @world.labels.push(label)
}

// The second pass.
fn Reader.fill(edit self, keyword: [u8], words: [[u8]]) {
  match keyword.utf8() else "" {
    "messages" | "class" => @begin(:other)
    "method" => @begin(:method)
    "object" => {
      @begin(:object)
      @world.image.objects.push(Object { class: @class(words[1]) })
    }
    "controller" => {
      if words.size > 0 { fail @mistake("expected 'controller' on a line by itself") }
      @begin(:controller)
      @has_controller = true
    }
    "sends" => for word in words { @add_link(:sends(@message(word))) }
    "builds" => for word in words { @add_link(:builds(@message(word))) }
    "creates" => for word in words { @add_link(:creates(@class(word))) }
    "calls" => for word in words { @add_link(:calls(@method(word))) }
    "uses" => for word in words { @add_link(:uses(@object(word))) }
    "code" => {
      if @section != :method { fail @mistake("only a method has code") }
      for word in words { @world.image.code.extend(@hex(word)) }
    }
    "slots" => {
      if @section != :object { fail @mistake("only an object has slots") }
      for word in words { @world.image.slots.push(@slot(word)) }
    }
    "data" => {
      if @section != :object { fail @mistake("only an object has data") }
      for word in words { @world.image.data.extend(@hex(word)) }
    }
    else => fail @mistake("no line begins with {quoted(keyword)}")
  }
}

fn Reader.begin(edit self, next: Section) {
  match replace(edit @section, next) {
    :method => {
      @world.image.links.end_row()
      @world.image.code.end_row()
    }
    :object => {
      @world.image.slots.end_row()
      @world.image.data.end_row()
    }
    :controller | :other => {}
  }
}

fn Reader.add_link(edit self, link: Link) {
  match @section {
    :method => @world.image.links.push(link)
    :controller => @world.image.roots.push(link)
    :object | :other => fail @mistake("this line belongs under a method or the controller")
  }
}

// A message needs no declaration, since code may send one that nothing answers.
fn Reader.message(edit self, word: [u8]) -> MessageId {
  name = @name(word)
  next = MessageId(@messages.size)
  id = @messages.get_or_insert(name, next)
  if id == next { @world.image.messages.push(name) }
  id
}

fn Reader.class(self, word: [u8]) -> ClassId {
  name = @name(word)
  @classes.get(name) else fail @mistake("there's no class {name}")
}

fn Reader.object(self, word: [u8]) -> ObjectId {
  label = @name(word)
  @objects.get(label) else fail @mistake("there's no object {label}")
}

fn Reader.method(self, word: [u8]) -> MethodId {
  (class_word, some(message_word)) =
    word.cut('.') else fail @mistake("expected CLASS.METHOD, and not {quoted(word)}")

  owner = @class(class_word)
  name = @name(message_word)
  if @messages.get(name) is some(message) and @methods.get((owner, message)) is some(id) {
    return id
  }

  fail @mistake("class {@world.image.classes[owner].name} has no method {name} of its own")
}

fn Reader.slot(edit self, word: [u8]) -> Slot {
  if word.strip_prefix("@") is some(label) { return :object(@object(label)) }
  if word.strip_prefix("#") is some(name) { return :message(@message(name)) }
  if word == "nil".bytes { return :nil }
  if word.to_int() is some(number) { return :number(number) }
  fail @mistake("{quoted(word)} isn't nil, a 64-bit integer, an @object or a #message")
}

fn Reader.hex(self, word: [u8]) -> List<u8> {
  codec.from_hex(word) else fail @mistake("{quoted(word)} isn't pairs of hex digits")
}
