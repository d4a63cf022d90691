// Generated worlds, and a slow, plain reading of SPEC.md to compare the real code with. It uses the
// image's types, and none of the code that it judges.
import random { Rng }
import ./image { Class, ClassId, Image, Link, MessageId, Method, MethodId, Object, ObjectId, Slot }

// There are few messages, so that overrides are common. Each method's code and each object's data
// is its original number, so that it can be recognized after renumbering.
pub fn random_image(seed: Int) -> Image {
  var rng = random.new(seed), made = Image {}
  made.messages = List.filled_by(1 + rng.below(6), index => "m{index}")
  for index in 0..1 + rng.below(14) {
    is_root = index == 0 or rng.chance(0.1)
    parent: ClassId? = if is_root { none } else { ClassId(max(rng.below(index), rng.below(index))) }
    made.classes.push(Class { name: "C{index}", parent })

    var messages = List.filled_by(made.messages.size, number => MessageId(number))
    rng.shuffle(edit messages)
    for message in messages {
      if rng.chance(0.4) { made.methods.push(Method { owner: ClassId(index), message }) }
    }
  }

  for _ in 0..rng.below(7) {
    made.objects.push(Object { class: ClassId(rng.below(made.classes.size)) })
  }

  for index in 0..made.methods.size {
    for _ in 0..rng.below(4) { made.links.push(random_link(edit rng, made)) }
    made.links.end_row()
    made.code.push(u8(index))
    made.code.end_row()
  }

  for index in 0..made.objects.size {
    for _ in 0..rng.below(3) { made.slots.push(random_slot(edit rng, made)) }
    made.slots.end_row()
    made.data.push(u8(index))
    made.data.end_row()
  }

  for _ in 0..rng.below(7) { made.roots.push(random_link(edit rng, made)) }
  made
}

fn random_link(edit rng: Rng, made: Image) -> Link {
  match rng.below(8) {
    0 if made.methods.size > 0 => :calls(MethodId(rng.below(made.methods.size)))
    1 if made.objects.size > 0 => :uses(ObjectId(rng.below(made.objects.size)))
    2 => :builds(MessageId(rng.below(made.messages.size)))
    3 | 4 => :creates(ClassId(rng.below(made.classes.size)))
    else => :sends(MessageId(rng.below(made.messages.size)))
  }
}

fn random_slot(edit rng: Rng, made: Image) -> Slot {
  match rng.below(5) {
    0 => :nil
    1 => :number(rng.between(-200, 200))
    2 => :message(MessageId(rng.below(made.messages.size)))
    else => :object(ObjectId(rng.below(made.objects.size)))
  }
}

// Returns the method that an instance of `class` runs when it's sent `message`.
pub fn lookup(source: Image, class: ClassId, message: MessageId) -> MethodId? {
  for id: MethodId, method in source.methods {
    if method.owner == class and method.message == message { return id }
  }

  lookup(source, try source.classes[class].parent, message)
}

pub data Live {
  messages: Set<MessageId> = Set(),
  classes: Set<ClassId> = Set(),
  methods: Set<MethodId> = Set(),
  objects: Set<ObjectId> = Set(),
}

// Applies every rule to everything, until nothing changes.
pub fn live_in(source: Image) -> Live {
  var live = Live {}
  loop {
    before = copy live
    var links = copy source.roots
    for method in before.methods { links.extend(source.links.row(Int(method))) }
    for link in links {
      match link {
        :sends(message) | :builds(message) => live.messages.add(message)
        :creates(class) => live.classes.add(class)
        :calls(method) => live.methods.add(method)
        :uses(object) => live.objects.add(object)
      }
    }

    for object in before.objects {
      live.classes.add(source.objects[object].class)
      for slot in source.slots.row(Int(object)) {
        if slot is :object(held) { live.objects.add(held) }
        if slot is :message(held) { live.messages.add(held) }
      }
    }

    for class in before.classes {
      for message in before.messages {
        if lookup(source, class, message) is some(method) { live.methods.add(method) }
      }
    }

    if live == before { return live }
  }
}
