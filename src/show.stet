// Writes an image as a listing, which reads back as the same image, with the same numbers.
import codec
import ./image { Link, ObjectId, Slot, World }

// Passes `add` the listing in pieces. It spells a name at each use, so it may dwarf the image.
pub fn listing<E>(world: World, add: fn(Str) fails E) {
  proved require world.is_well_formed()
  claim never panics

  source = world.image
  for name in source.messages { add("messages {name}\n") }

  add("\ncontroller\n")
  for link in source.roots { add("  {link_text(world, link)}\n") }

  starts = source.method_starts()
  for index, class in source.classes {
    add("\nclass {class.name}")
    if class.parent is some(parent) { add(" < {source.classes[parent].name}") }
    add("\n")
    for method in starts[index]..starts[index + 1] {
      add("  method {source.messages[source.methods[method].message]}\n")
      for link in source.links.row(method) { add("    {link_text(world, link)}\n") }
      for code in source.code.row(method).chunks(32) { add("    code {codec.hex(code)}\n") }
    }
  }

  for id: ObjectId, object in source.objects {
    add("\nobject {world.label(id)} {source.classes[object.class].name}\n")
    for slots in source.slots.row(Int(id)).chunks(8) { add(slots_line(world, slots)) }
    for data in source.data.row(Int(id)).chunks(32) { add("  data {codec.hex(data)}\n") }
  }

  add("\nend\n")
}

fn link_text(world: World, link: Link) -> Text {
  proved require world.is_well_formed() and world.image.counts().has_link(link)
  claim never panics

  source = world.image
  match link {
    :sends(message) => "sends {source.messages[message]}"
    :builds(message) => "builds {source.messages[message]}"
    :creates(class) => "creates {source.classes[class].name}"
    :calls(method) => "calls {source.method_name(method)}"
    :uses(object) => "uses {world.label(object)}"
  }
}

fn slots_line(world: World, slots: [Slot]) -> Text {
  proved require world.is_well_formed()
  proved require every slot in slots { world.image.counts().has_slot(slot) }
  claim never panics

  var line = "  slots"
  for slot in slots {
    match slot {
      :nil => line.add(" nil")
      :number(number) => line.add(" {number}")
      :object(object) => line.add(" @{world.label(object)}")
      :message(message) => line.add(" #{world.image.messages[message]}")
    }
  }

  line.add("\n")
  line
}
