// Copies what's live to a new image, and renumbers it.
import ./image { Class, ClassId, Image, Link, MessageId, Method, MethodId, Object, ObjectId, Slot }
import ./mark { Marks }
import ./numbering { Numbering }
import ./same_answers { is_renumbered }

// What stays, and its new numbers.
pub data Plan { messages: Numbering, classes: Numbering, methods: Numbering, objects: Numbering }

// A little more stays than is live. A method that's only called still needs its name and its class,
// and a class needs its ancestors to inherit through, even if those have no instances or methods.
pub fn plan(source: Image, marks: Marks) -> Plan {
  // Just the marked methods and objects stay, and so does each marked message and class.
  claim every i in 0..source.methods.size {
    result.methods.keeps(i) == marks.is_live(:method(MethodId(i)))
  }

  claim every i in 0..source.objects.size {
    result.objects.keeps(i) == marks.is_live(:object(ObjectId(i)))
  }

  claim every i in 0..source.messages.size {
    if marks.is_live(:message(MessageId(i))) { result.messages.keeps(i) }
  }

  claim every i in 0..source.classes.size {
    if marks.is_live(:class(ClassId(i))) { result.classes.keeps(i) }
  }

  var messages = List.filled_by(source.messages.size, i => marks.is_live(:message(MessageId(i))))
  var classes = List.filled_by(source.classes.size, i => marks.is_live(:class(ClassId(i))))
  methods = List.filled_by(source.methods.size, i => marks.is_live(:method(MethodId(i))))
  objects = List.filled_by(source.objects.size, i => marks.is_live(:object(ObjectId(i))))

  for index, method in source.methods {
    invariant every i in 0..messages.size {
      if marks.is_live(:message(MessageId(i))) { messages[i] }
    }

    invariant every i in 0..classes.size {
      if marks.is_live(:class(ClassId(i))) { classes[i] }
    }

    if methods[index] {
      messages[Int(method.message)] = true
      classes[Int(method.owner)] = true
    }
  }

  source.add_ancestors(edit classes)

  Plan {
    messages: Numbering(messages),
    classes: Numbering(classes),
    methods: Numbering(methods),
    objects: Numbering(objects),
  }
}

pub fn Plan.apply(self, source: Image) -> Image {
  claim is_renumbered(self, source, result)

  var small = Image {
    messages: @messages.old_numbers.map(index => source.messages[index]),
    classes: @classes.old_numbers.map(index => @class(source.classes[index])),
    methods: @methods.old_numbers.map(index => @method(source.methods[index])),
    objects: @objects.old_numbers.map(index => Object {
      class: @class_id(source.objects[index].class),
    }),
    roots: source.roots.map(link => @link(link)),
  }

  for index in @methods.old_numbers {
    for link in source.links.row(index) { small.links.push(@link(link)) }
    small.links.end_row()
    small.code.extend(source.code.row(index))
    small.code.end_row()
  }

  for index in @objects.old_numbers {
    for slot in source.slots.row(index) { small.slots.push(@slot(slot)) }
    small.slots.end_row()
    small.data.extend(source.data.row(index))
    small.data.end_row()
  }

  small
}

fn Plan.message_id(self, id: MessageId) -> MessageId { MessageId(@messages.of(u32(id))) }
fn Plan.class_id(self, id: ClassId) -> ClassId { ClassId(@classes.of(u32(id))) }
fn Plan.method_id(self, id: MethodId) -> MethodId { MethodId(@methods.of(u32(id))) }
fn Plan.object_id(self, id: ObjectId) -> ObjectId { ObjectId(@objects.of(u32(id))) }

fn Plan.class(self, class: Class) -> Class {
  Class { name: class.name, parent: class.parent.map(parent => @class_id(parent)) }
}

fn Plan.method(self, method: Method) -> Method {
  Method { owner: @class_id(method.owner), message: @message_id(method.message) }
}

fn Plan.link(self, link: Link) -> Link {
  match link {
    :sends(message) => :sends(@message_id(message))
    :builds(message) => :builds(@message_id(message))
    :creates(class) => :creates(@class_id(class))
    :calls(method) => :calls(@method_id(method))
    :uses(object) => :uses(@object_id(object))
  }
}

fn Plan.slot(self, slot: Slot) -> Slot {
  match slot {
    :object(object) => :object(@object_id(object))
    :message(message) => :message(@message_id(message))
    :nil | :number(_) => slot
  }
}
