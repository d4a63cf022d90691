// What the readers guarantee of an image, and all that the rest of the program may rely on.
part of image

pub spec fn Image.is_well_formed(self) -> Bool {
  @thing_count() <= max_things
    and @has_unique_names()
    and @has_parents_first()
    and @has_ordered_methods()
    and @has_a_row_for_each()
    and @refers_only_below(@counts())
}

// Each thing takes at least two bytes of a file. This leaves room to number the dispatch tree's
// nodes in 32 bits, though there are two for each class.
pub const max_things = 1 << 31

pub spec fn Image.thing_count(self) -> Int {
  @messages.size + @classes.size + @methods.size + @objects.size
}

pub spec fn Image.has_unique_names(self) -> Bool {
  (every i, name in @messages {
    every j in 0..i { @messages[j] != name }
  })
    and (every i, class in @classes {
      every j in 0..i { @classes[j].name != class.name }
    })
}

// So inheritance has no cycles.
pub spec fn Image.has_parents_first(self) -> Bool {
  every index, class in @classes {
    if class.parent is some(parent) { Int(parent) < index }
  }
}

// Methods are in order of their owners, and a class has at most one for each message.
pub spec fn Image.has_ordered_methods(self) -> Bool {
  (every method in @methods {
    Int(method.owner) < @classes.size and Int(method.message) < @messages.size
  })
    and (every i, method in @methods {
      every j in 0..i { @methods[j].owner <= method.owner and @methods[j] != method }
    })
}

pub spec fn Image.has_a_row_for_each(self) -> Bool {
  @links.row_count() == @methods.size
    and @code.row_count() == @methods.size
    and @slots.row_count() == @objects.size
    and @data.row_count() == @objects.size
}

// A world's objects all have labels, or none do.
pub spec fn World.is_well_formed(self) -> Bool {
  @image.is_well_formed() and (@labels.size == 0 or @labels.size == @image.objects.size)
}

// How many there are of each kind of thing.
pub spec data Counts { messages: Int, classes: Int, methods: Int, objects: Int }

pub spec fn Image.counts(self) -> Counts {
  Counts {
    messages: @messages.size,
    classes: @classes.size,
    methods: @methods.size,
    objects: @objects.size,
  }
}

// Whether every link, slot and object's class is in range, given how many things there are.
pub spec fn Image.refers_only_below(self, counts: Counts) -> Bool {
  (every link in @roots { counts.has_link(link) })
    and (every link in @links.items { counts.has_link(link) })
    and (every slot in @slots.items { counts.has_slot(slot) })
    and (every object in @objects { Int(object.class) < counts.classes })
}

pub spec fn Counts.has_link(self, link: Link) -> Bool {
  match link {
    :sends(id) | :builds(id) => Int(id) < @messages
    :creates(id) => Int(id) < @classes
    :calls(id) => Int(id) < @methods
    :uses(id) => Int(id) < @objects
  }
}

pub spec fn Counts.has_slot(self, slot: Slot) -> Bool {
  match slot {
    :object(id) => Int(id) < @objects
    :message(id) => Int(id) < @messages
    :nil | :number(_) => true
  }
}
