// Copies what's live to a new image, and renumbers it.
import ./image { Class, ClassId, Image, Link, MessageId, Method, MethodId, Object, ObjectId, Slot }
import ./mark { Marks, Thing }
import ./numbering { Numbering }
import ./rows { Rows }
import ./rules
import ./same_answers { is_renumbered }
import ./same_contents { are_same_bytes, are_same_links, are_same_slots, has_same_contents }

// What stays, and its new numbers.
pub data Plan { messages: Numbering, classes: Numbering, methods: Numbering, objects: Numbering }

pub spec fn Plan.keeps(self, thing: Thing) -> Bool {
  match thing {
    :message(id) => @messages.keeps(Int(id))
    :class(id) => @classes.keeps(Int(id))
    :method(id) => @methods.keeps(Int(id))
    :object(id) => @objects.keeps(Int(id))
  }
}

// How many things of each kind stay.
spec fn Plan.counts(self) -> image.Counts {
  image.Counts {
    messages: @messages.old_numbers.size,
    classes: @classes.old_numbers.size,
    methods: @methods.old_numbers.size,
    objects: @objects.old_numbers.size,
  }
}

// Whether this is a plan for the image, and keeps whatever a kept thing refers to.
pub spec fn Plan.fits(self, source: Image) -> Bool {
  @messages.new_numbers.size == source.messages.size
    and @classes.new_numbers.size == source.classes.size
    and @methods.new_numbers.size == source.methods.size
    and @objects.new_numbers.size == source.objects.size
    and (every link in source.roots { @keeps(rules.target_of(link)) })
    and (every thing: Thing {
      if @keeps(thing) { rules.has_targets(source, thing, other => @keeps(other)) }
    })
    and (every index, class in source.classes {
      if @classes.keeps(index) and class.parent is some(parent) { @keeps(:class(parent)) }
    })
    and (every index, method in source.methods {
      if @methods.keeps(index) {
        @keeps(:class(method.owner)) and @keeps(:message(method.message))
      }
    })
}

// Whether just the marked objects stay, and any name or class that isn't marked stays only for the
// sake of a kept method or subclass.
pub spec fn Plan.keeps_nothing_extra(self, marks: Marks) -> Bool {
  source = marks.source
  (every id: ObjectId { @keeps(:object(id)) == marks.has(:object(id)) })
    and (every id: MessageId {
      if @keeps(:message(id)) and not marks.has(:message(id)) {
        any index, method in source.methods { @methods.keeps(index) and method.message == id }
      }
    })
    and (every id: ClassId {
      if @keeps(:class(id)) and not marks.has(:class(id)) {
        (any index, method in source.methods { @methods.keeps(index) and method.owner == id })
          or (any index, class in source.classes { @classes.keeps(index) and class.parent == id })
      }
    })
}

// A little more stays than is live. A method that's only called still needs its name and its class,
// and a class needs its ancestors to inherit through, even if those have no instances or methods.
pub fn plan(source: Image, marks: Marks) -> Plan {
  proved require identical(marks.source, source)
  proved require rules.is_complete(source, thing => marks.has(thing))
  claim never panics
  claim result.fits(source)

  // All that's marked stays, and no other method or object does.
  claim every thing: Thing {
    if marks.has(thing) { result.keeps(thing) }
  }

  claim every id: MethodId { result.keeps(:method(id)) == marks.has(:method(id)) }
  claim result.keeps_nothing_extra(marks)

  var messages = List.filled_by(source.messages.size, i => marks.is_live(:message(MessageId(i))))
  var classes = List.filled_by(source.classes.size, i => marks.is_live(:class(ClassId(i))))
  methods = List.filled_by(source.methods.size, i => marks.is_live(:method(MethodId(i))))
  objects = List.filled_by(source.objects.size, i => marks.is_live(:object(ObjectId(i))))

  for index, method in source.methods {
    invariant every id: MessageId {
      if Int(id) < messages.size {
        messages[Int(id)]
          == (marks.has(:message(id))
            or any done in 0..index { methods[done] and source.methods[done].message == id })
      }
    }

    invariant every id: ClassId {
      if Int(id) < classes.size {
        classes[Int(id)]
          == (marks.has(:class(id))
            or any done in 0..index { methods[done] and source.methods[done].owner == id })
      }
    }

    if methods[index] {
      messages[Int(method.message)] = true
      classes[Int(method.owner)] = true
    }
  }

  source.add_ancestors(edit classes)

  Plan {
    messages: Numbering(messages),
    classes: Numbering(classes),
    methods: Numbering(methods),
    objects: Numbering(objects),
  }
}

pub fn Plan.apply(self, source: Image) -> Image {
  proved require source.is_well_formed() and @fits(source)
  claim never panics
  claim is_renumbered(self, source, result)
  claim has_same_contents(self, source, result)
  claim result.is_well_formed()

  prove every index in @objects.old_numbers {
    rules.has_targets(source, :object(ObjectId(index)), thing => @keeps(thing))
  }

  Image {
    messages: @messages.old_numbers.map(index => source.messages[index]),
    classes: @classes.old_numbers.map(index => @class(source.classes[index])),
    methods: @methods.old_numbers.map(index => @method(source.methods[index])),
    objects: @objects.old_numbers.map(index => Object {
      class: @class_id(source.objects[index].class),
    }),
    roots: source.roots.map(link => @link(link)),
    links: @links(source),
    code: kept_bytes(@methods, source.code),
    slots: @slots(source),
    data: kept_bytes(@objects, source.data),
  }
}

fn Plan.links(self, source: Image) -> Rows<Link> {
  proved require source.is_well_formed() and @fits(source)
  claim result.row_count() == @methods.old_numbers.size
  claim every link in result.items { @counts().has_link(link) }
  claim every now, before in @methods.old_numbers {
    are_same_links(self, result.at(now), source.links.at(before))
  }

  var kept = Rows<Link>()
  for done, index in @methods.old_numbers {
    invariant kept.row_count() == done and kept.open_row().size == 0

    prove rules.has_targets(source, :method(MethodId(index)), thing => @keeps(thing))
    spec finished = kept
    row = source.links.row(index)
    for at, link in row {
      invariant kept.row_count() == done
        and every now in 0..done { kept.at(now) == finished.at(now) }
      invariant are_same_links(self, kept.open_row(), row[..at])

      kept.push(@link(link))
    }

    kept.end_row()
  }

  kept
}

fn Plan.slots(self, source: Image) -> Rows<Slot> {
  proved require source.is_well_formed() and @fits(source)
  claim result.row_count() == @objects.old_numbers.size
  claim every slot in result.items { @counts().has_slot(slot) }
  claim every now, before in @objects.old_numbers {
    are_same_slots(self, result.at(now), source.slots.at(before))
  }

  var kept = Rows<Slot>()
  for done, index in @objects.old_numbers {
    invariant kept.row_count() == done and kept.open_row().size == 0

    prove rules.has_targets(source, :object(ObjectId(index)), thing => @keeps(thing))
    spec finished = kept
    row = source.slots.row(index)
    for at, slot in row {
      invariant kept.row_count() == done
        and every now in 0..done { kept.at(now) == finished.at(now) }
      invariant are_same_slots(self, kept.open_row(), row[..at])

      kept.push(@slot(slot))
    }

    kept.end_row()
  }

  kept
}

fn kept_bytes(kept: Numbering, source: Rows<u8>) -> Rows<u8> {
  proved require kept.new_numbers.size == source.row_count()
  claim result.row_count() == kept.old_numbers.size and are_same_bytes(kept, result, source)

  var small = Rows<u8>()
  for done, index in kept.old_numbers {
    invariant small.row_count() == done and small.open_row().size == 0

    small.extend(source.row(index))
    small.end_row()
  }

  small
}

fn Plan.message_id(self, id: MessageId) -> MessageId {
  proved require @keeps(:message(id))

  MessageId(@messages.of(u32(id)))
}

fn Plan.class_id(self, id: ClassId) -> ClassId {
  proved require @keeps(:class(id))

  ClassId(@classes.of(u32(id)))
}

fn Plan.method_id(self, id: MethodId) -> MethodId {
  proved require @keeps(:method(id))

  MethodId(@methods.of(u32(id)))
}

fn Plan.object_id(self, id: ObjectId) -> ObjectId {
  proved require @keeps(:object(id))

  ObjectId(@objects.of(u32(id)))
}

fn Plan.class(self, class: Class) -> Class {
  proved require if class.parent is some(parent) { @keeps(:class(parent)) }

  Class { name: class.name, parent: class.parent.map(parent => @class_id(parent)) }
}

fn Plan.method(self, method: Method) -> Method {
  proved require @keeps(:class(method.owner)) and @keeps(:message(method.message))

  Method { owner: @class_id(method.owner), message: @message_id(method.message) }
}

fn Plan.link(self, link: Link) -> Link {
  proved require @keeps(rules.target_of(link))
  claim same_contents.is_same_link(self, result, link) and @counts().has_link(result)

  match link {
    :sends(message) => :sends(@message_id(message))
    :builds(message) => :builds(@message_id(message))
    :creates(class) => :creates(@class_id(class))
    :calls(method) => :calls(@method_id(method))
    :uses(object) => :uses(@object_id(object))
  }
}

fn Plan.slot(self, slot: Slot) -> Slot {
  proved require rules.has_target(slot, thing => @keeps(thing))
  claim same_contents.is_same_slot(self, result, slot) and @counts().has_slot(result)

  match slot {
    :object(object) => :object(@object_id(object))
    :message(message) => :message(@message_id(message))
    :nil | :number(_) => slot
  }
}
