// Reads a listing, which is the form of an image that people write. README.md has its lines.
//
// A line may refer to something that's declared further down, so there are two passes. The first
// numbers the declarations, and the second reads their bodies.
import ./directory { Directory }
import ./image {
  Class, ClassId, Image, Link, MessageId, Method, MethodId, Object, ObjectId, Slot, World,
}
import ./text_file {
  Mistake, has_no_false_end, keyword_of, quoted, read_hex, read_name, split_words,
}

part proofs/listing

// The declaration that the following lines belong to.
type Section = other | controller | method | object

type Reader {
  world: World = World { image: Image {} },
  line: Int = 0,
  section: Section = :other,
  open_class: ClassId? = none,  // the class that a method would belong to
  has_controller: Bool = false,
  directory: Directory = Directory {},
  objects: Map<Text, ObjectId> = Map(),
}
  // Each Map is an index of its list, so a name that's already taken is noticed.
  claim @directory.messages.size == @world.image.messages.size
  claim every _, id in @directory.messages { Int(id) < @directory.messages.size }
  claim every index, name in @world.image.messages {
    @directory.messages.get(name) is some(id) and Int(id) == index
  }
  claim @directory.classes.size == @world.image.classes.size
  claim every _, id in @directory.classes { Int(id) < @directory.classes.size }
  claim every class in @world.image.classes { @directory.classes.has(class.name) }
  claim every _, id in @directory.methods { Int(id) < @world.image.methods.size }
  claim every method in @world.image.methods { @directory.methods.has(method) }
  claim every _, id in @objects { Int(id) < @world.labels.size }

  // What's been read so far is sound. An object may be referred to once it has a label.
  claim if @open_class is some(id) { Int(id) == @directory.classes.size - 1 }
  claim @world.image.has_unique_names()
  claim @world.image.has_parents_first()
  claim @world.image.has_ordered_methods()
  claim @world.image.refers_only_below(declared(@world))

const noun = "listing"

pub fn read(text: [u8]) -> World fails Mistake {
  require text.size <= image.max_file_size
  claim never panics
  claim if succeeds { result.is_well_formed() }

  read_body(text_file.body(text, noun))
}

// Rule 8: a listing that's cut at any byte is refused, or gives just what the whole one gives.
pub proof fn is_safe_to_cut(text: [u8], size: Size) {
  require size <= text.size <= image.max_file_size
  claim if read(text) returns whole and read(text[..size]) returns found { identical(found, whole) }

  text_file.cut_has_same_body(text, size, noun)
}

fn read_body(body: [u8]) -> World fails Mistake {
  proved require body.size <= image.max_file_size
  claim if succeeds { result.is_well_formed() and has_no_false_end(body) }

  proof words_fit(body)

  var reader = first_pass(body)
  reader.second_pass(body)

  // Without this, an empty or mistaken file would be stripped to nothing, and look like a success.
  if not reader.has_controller {
    fail Mistake { line: max(reader.line, 1), problem: "the listing ends with no controller" }
  }

  take reader.world
}

fn first_pass(text: [u8]) -> Reader {
  spec lines = text.parts('\n')
  proved require declaring_words(lines) <= image.max_things
  claim if succeeds { result.has_declared(lines) }

  var reader = Reader {}, words = List<[u8]>()
  for index, line in text.split('\n') {
    invariant _rest.remaining() == lines[index..]
    invariant reader.has_declared(lines[..index])

    if split_words(line, edit words) {
      reader.line = index + 1
      reader.declare(words[0], words[1..])
    }
  }

  reader
}

fn Reader.second_pass(edit self, text: [u8]) {
  spec lines = text.parts('\n')
  proved require declaring_words(lines) + filling_words(lines) <= image.max_things
  proved require @has_declared(lines)
  claim if succeeds { @world.is_well_formed() and has_no_false_end(text) }

  var words = List<[u8]>()
  for index, line in text.split('\n') {
    invariant _rest.remaining() == lines[index..]
    invariant @name_count() <= declaring_words(lines) + filling_words(lines[..index])
    invariant @has_begun(count_of(lines[..index], "method"), count_of(lines[..index], "object"))
    invariant every done in lines[..index] { not keyword_of(done).starts_with("end") }

    if split_words(line, edit words) {
      @line = index + 1
      @fill(words[0], words[1..])
    }
  }

  @begin(:other)
}

fn Reader.mistake(self, take problem: Text) -> Mistake { Mistake { line: @line, problem } }

// The first pass.
fn Reader.declare(edit self, keyword: [u8], words: [[u8]]) {
  spec allowance = if declares(keyword) { 1 + words.size } else { 0 }
  proved require @name_count() + allowance <= image.max_things
  claim if succeeds {
    @name_count() <= (old self).name_count() + allowance
      and @world.image.methods.size
        == old @world.image.methods.size + Int(keyword == "method".bytes)
      and @world.labels.size == old @world.labels.size + Int(keyword == "object".bytes)
      and (keyword != "object".bytes or words.size == 2)
  }

  if keyword == "messages".bytes {
    for word in words { _ = @message(word) }
  } else if keyword == "class".bytes {
    @declare_class(words)
  } else if keyword == "method".bytes {
    @declare_method(words)
  } else if keyword == "object".bytes {
    @declare_object(words)
    @open_class = none
  } else if keyword == "controller".bytes {
    @open_class = none
  }
}

fn Reader.declare_class(edit self, words: [[u8]]) {
  proved require @name_count() < image.max_things
  claim @name_count() <= (old self).name_count() + 1

  has_parent = words.size == 3 and words[1] == "<".bytes
  if words.size != 1 and not has_parent {
    fail @mistake("expected 'class NAME' or 'class NAME < PARENT'")
  }

  name = read_name(@line, words[0])
  if @directory.classes.has(name) { fail @mistake("class {name} is declared twice") }

  var parent: ClassId? = none
  if has_parent {
    parent_name = read_name(@line, words[2])
    parent = @directory.classes.get(parent_name)
    if parent is none {
      fail @mistake("class {parent_name} has to be declared before {name}")
    }
  }

  id = ClassId(@directory.classes.size)
  @directory.classes[name] = id
  @open_class = id
  @world.image.classes.push(Class { name, parent })
}

fn Reader.declare_method(edit self, words: [[u8]]) {
  proved require @name_count() + 1 + words.size <= image.max_things
  claim @name_count() <= (old self).name_count() + 1 + words.size
  claim if succeeds {
    @world.image.methods.size == old @world.image.methods.size + 1
  }

  [word] = words else fail @mistake("expected 'method NAME'")
  owner = @open_class else fail @mistake("a method has to follow its class")
  method = Method { owner, message: @message(word) }
  id = MethodId(@world.image.methods.size)
  first = @directory.methods.get_or_insert(method, id)
  if first != id {
    fail @mistake("method {@world.image.method_name(first)} is declared twice")
  }

  @world.image.methods.push(method)
}

fn Reader.declare_object(edit self, words: [[u8]]) {
  proved require @name_count() < image.max_things
  claim if succeeds {
    @world.labels.size == old @world.labels.size + 1 and words.size == 2
  }

  [word, _] = words else fail @mistake("expected 'object LABEL CLASS'")
  label = read_name(@line, word)
  id = ObjectId(@world.labels.size)
  if @objects.get_or_insert(label, id) != id { fail @mistake("object {label} is declared twice") }
  @world.labels.push(label)
}

// The second pass.
fn Reader.fill(edit self, keyword: [u8], words: [[u8]]) {
  spec allowance = if declares(keyword) { 0 } else { words.size }
  proved require @name_count() + allowance <= image.max_things
  proved require keyword != "object".bytes or words.size == 2
  proved require @has_begun(@methods_begun(), @world.image.objects.size)
  claim if succeeds { @name_count() <= (old self).name_count() + allowance }
  claim if succeeds { not keyword.starts_with("end") }
  claim if succeeds {
    @has_begun(
      (old self).methods_begun() + Int(keyword == "method".bytes),
      old @world.image.objects.size + Int(keyword == "object".bytes),
    )
  }

  match keyword.utf8() else "" {
    "messages" | "class" => @begin(:other)
    "method" => @begin(:method)
    "object" => {
      @begin(:object)
      @world.image.objects.push(Object { class: @directory.class(@line, words[1]) })
    }
    "controller" => {
      if words.size > 0 { fail @mistake("expected 'controller' on a line by itself") }
      @begin(:controller)
      @has_controller = true
    }
    "sends" => for word in words { @add_link(:sends(@message(word))) }
    "builds" => for word in words { @add_link(:builds(@message(word))) }
    "creates" => for word in words { @add_link(:creates(@directory.class(@line, word))) }
    "calls" => for word in words { @add_link(:calls(@directory.method(@line, word))) }
    "uses" => for word in words { @add_link(:uses(@object(word))) }
    "code" => {
      if @section != :method { fail @mistake("only a method has code") }
      for word in words { @world.image.code.extend(read_hex(@line, word)) }
    }
    "slots" => {
      if @section != :object { fail @mistake("only an object has slots") }
      for word in words { @world.image.slots.push(@slot(word)) }
    }
    "data" => {
      if @section != :object { fail @mistake("only an object has data") }
      for word in words { @world.image.data.extend(read_hex(@line, word)) }
    }
    else => fail @mistake("no line begins with {quoted(keyword)}")
  }
}

fn Reader.begin(edit self, next: Section) {
  match replace(edit @section, next) {
    :method => {
      @world.image.links.end_row()
      @world.image.code.end_row()
    }
    :object => {
      @world.image.slots.end_row()
      @world.image.data.end_row()
    }
    :controller | :other => {}
  }
}

fn Reader.add_link(edit self, link: Link) {
  proved require declared(@world).has_link(link)

  match @section {
    :method => @world.image.links.push(link)
    :controller => @world.image.roots.push(link)
    :object | :other => fail @mistake("this line belongs under a method or the controller")
  }
}

// A message needs no declaration, since code may send one that nothing answers.
fn Reader.message(edit self, word: [u8]) -> MessageId {
  proved require @name_count() < image.max_things
  claim if succeeds { Int(result) < @world.image.messages.size }
  claim 0 <= @world.image.messages.size - old @world.image.messages.size <= 1

  name = read_name(@line, word)
  next = MessageId(@directory.messages.size)
  id = @directory.messages.get_or_insert(name, next)
  if id == next { @world.image.messages.push(name) }
  id
}

fn Reader.object(self, word: [u8]) -> ObjectId {
  label = read_name(@line, word)
  @objects.get(label) else fail @mistake("there's no object {label}")
}

fn Reader.slot(edit self, word: [u8]) -> Slot {
  proved require @name_count() < image.max_things
  claim if succeeds { declared(@world).has_slot(result) }
  claim 0 <= @world.image.messages.size - old @world.image.messages.size <= 1

  if word.strip_prefix("@") is some(label) { return :object(@object(label)) }
  if word.strip_prefix("#") is some(name) { return :message(@message(name)) }
  if word == "nil".bytes { return :nil }
  if word.to_int() is some(number) { return :number(number) }
  fail @mistake("{quoted(word)} isn't nil, a 64-bit integer, an @object or a #message")
}
