// These compare the two images by names, code and data, and never through the plan's own numbers.
import codec
import ./image { World }
import ./listing
import ./model
import ./packed
import ./printed
import ./strip

fn stripped(source: Image) -> Image { strip.strip(source).small }

// What each class runs for each message that it understands, by their names.
fn answers_by_name(source: Image) -> Map<Text, Map<Text, Text>> {
  answers = model.answers_in(source)
  var by_name = Map<Text, Map<Text, Text>>()
  for id: ClassId, class in source.classes {
    by_name[class.name] = Map.of_pairs(
      answers[id].map(
        (message, method) => (
          copy source.messages[message],
          "{source.method_name(method)} {codec.hex(source.code.row(Int(method)))}",
        )
      )
    )
  }

  by_name
}

test "every live class answers every live message as before, or still doesn't" {
  for seed in 0..2000 {
    source = model.random_image(seed)
    small = packed.decode(packed.encode(stripped(source)))
    (live, before, after) = (model.live_in(source), answers_by_name(source), answers_by_name(small))
    expect live.messages.all(message => small.messages.has(source.messages[message]))
    for class in live.classes {
      class_name = source.classes[class].name
      (did, does) = (try before.get(class_name), try after.get(class_name))
      for message in live.messages {
        expect does.get(source.messages[message]) == did.get(source.messages[message])
      }
    }
  }
}

fn describe_links(world: World, links: [Link]) -> List<Text> {
  links.map(link => match link {
    :sends(id) => "sends {world.image.messages[id]}"
    :builds(id) => "builds {world.image.messages[id]}"
    :creates(id) => "creates {world.image.classes[id].name}"
    :calls(id) => "calls {world.image.method_name(id)}"
    :uses(id) => "uses {world.label(id)}"
  })
}

fn describe_method(world: World, index: Int) -> Text {
  source = world.image
  links = describe_links(world, source.links.row(index))
  "{source.method_name(MethodId(index))} {codec.hex(source.code.row(index))} {links}"
}

fn describe_object(world: World, index: Int) -> Text {
  source = world.image
  slots = source.slots.row(index).map(slot => match slot {
    :nil => "nil"
    :number(number) => "{number}"
    :object(id) => "@{world.label(id)}"
    :message(id) => "#{source.messages[id]}"
  })

  "{source.classes[source.objects[index].class].name} {codec.hex(source.data.row(index))} {slots}"
}

test "just the live methods and objects stay, and refer to what they did before" {
  for seed in 0..2000 {
    source = World { image: model.random_image(seed) }
    live = model.live_in(source.image)

    // Objects have no names, so each that stays is labeled with the number that it should have had.
    objects = live.objects.keys().sorted()
    small = World { image: stripped(source.image), labels: objects.map(id => "{Int(id)}") }
    expect describe_links(small, small.image.roots) == describe_links(source, source.image.roots)
    expect List.filled_by(small.image.methods.size, index => describe_method(small, index))
      == live.methods.keys().sorted().map(id => describe_method(source, Int(id)))
    expect List.filled_by(small.image.objects.size, index => describe_object(small, index))
      == objects.map(id => describe_object(source, Int(id)))
  }
}

test "no class or name stays unless something needs it" {
  for seed in 0..1000 {
    small = stripped(model.random_image(seed))
    live = model.live_in(small)
    for id: ClassId, _ in small.classes {
      expect live.classes.has(id)
        or small.methods.any(method => method.owner == id)
        or small.classes.any(class => class.parent == id)
    }

    for id: MessageId, _ in small.messages {
      expect live.messages.has(id) or small.methods.any(method => method.message == id)
    }
  }
}

test "an image survives both formats, and once stripped has nothing more to lose" {
  for seed in 0..1000 {
    source = model.random_image(seed)
    small = stripped(source)
    for saved in [source, small] {
      expect packed.decode(packed.encode(saved)) == saved
      expect listing.read(printed.listing_of(World { image: saved })).image == saved
    }

    expect stripped(small) == small
  }
}

test "a name that may be built stays, even if nothing answers it" {
  small = stripped(listing.read("messages unused\ncontroller\nbuilds lamp_1 lamp_2\nend").image)
  expect small.messages == ["lamp_1", "lamp_2"]
}
