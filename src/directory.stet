// Finds the classes and methods that a listing or a features file names.
import ./image { ClassId, Image, MessageId, Method, MethodId }
import ./text_file { Mistake, quoted, read_name }

// An index of an image's names. The listing's reader fills one in as it goes.
pub data Directory {
  messages: Map<Text, MessageId> = Map(),
  classes: Map<Text, ClassId> = Map(),
  methods: Map<Method, MethodId> = Map(),
}

pub fn Directory.new(source: Image) -> Directory {
  proved require source.is_well_formed()
  claim every _, id in result.methods { Int(id) < source.methods.size }

  var directory = Directory {}
  for id: ClassId, class in source.classes { directory.classes[class.name] = id }
  for id: MessageId, name in source.messages { directory.messages[name] = id }
  for id: MethodId, method in source.methods { directory.methods[method] = id }
  directory
}

pub fn Directory.class(self, line: Int, word: [u8]) -> ClassId {
  name = read_name(line, word)
  @classes.get(name) else fail Mistake { line, problem: "there's no class {name}" }
}

// `word` is CLASS.METHOD, and the class has to define the method itself.
pub fn Directory.method(self, line: Int, word: [u8]) -> MethodId {
  (class_word, message_word) = image.split_method_name(word)
    else fail Mistake { line, problem: "expected CLASS.METHOD, and not {quoted(word)}" }

  owner = @class(line, class_word)
  name = read_name(line, message_word)
  if @messages.get(name) is some(message) and @methods.get(Method { owner, message }) is some(id) {
    return id
  }

  fail Mistake { line, problem: "class {class_word.utf8_lossy()} has no method {name} of its own" }
}
