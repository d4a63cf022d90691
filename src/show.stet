// Writes an image as a listing, which reads back as the same image, with the same numbers.
import codec
import ./image { Link, ObjectId, Slot, World }

pub fn listing_of(world: World) -> Text {
  proved require world.is_well_formed()
  claim never panics

  source = world.image
  var out = ""
  for name in source.messages { out.add("messages {name}\n") }

  out.add("\ncontroller\n")
  add_links(edit out, world, "  ", source.roots)

  starts = source.method_starts()
  for index, class in source.classes {
    out.add("\nclass {class.name}")
    if class.parent is some(parent) { out.add(" < {source.classes[parent].name}") }
    out.add("\n")
    for method in starts[index]..starts[index + 1] {
      out.add("  method {source.messages[source.methods[method].message]}\n")
      add_links(edit out, world, "    ", source.links.row(method))
      add_bytes(edit out, "    code", source.code.row(method))
    }
  }

  for id: ObjectId, object in source.objects {
    out.add("\nobject {world.label(id)} {source.classes[object.class].name}\n")
    add_slots(edit out, world, source.slots.row(Int(id)))
    add_bytes(edit out, "  data", source.data.row(Int(id)))
  }

  out
}

fn add_links(edit out: Text, world: World, indent: Str, links: [Link]) {
  proved require world.is_well_formed()
  proved require every link in links { world.image.counts().has_link(link) }
  claim never panics

  source = world.image
  for link in links {
    match link {
      :sends(message) => out.add("{indent}sends {source.messages[message]}\n")
      :builds(message) => out.add("{indent}builds {source.messages[message]}\n")
      :creates(class) => out.add("{indent}creates {source.classes[class].name}\n")
      :calls(method) => out.add("{indent}calls {source.method_name(method)}\n")
      :uses(object) => out.add("{indent}uses {world.label(object)}\n")
    }
  }
}

fn add_slots(edit out: Text, world: World, slots: [Slot]) {
  proved require world.is_well_formed()
  proved require every slot in slots { world.image.counts().has_slot(slot) }
  claim never panics

  for line in slots.chunks(8) {
    out.add("  slots")
    for slot in line {
      match slot {
        :nil => out.add(" nil")
        :number(number) => out.add(" {number}")
        :object(object) => out.add(" @{world.label(object)}")
        :message(message) => out.add(" #{world.image.messages[message]}")
      }
    }

    out.add("\n")
  }
}

fn add_bytes(edit out: Text, keyword: Str, bytes: [u8]) {
  for line in bytes.chunks(32) { out.add("{keyword} {codec.hex(line)}\n") }
}
