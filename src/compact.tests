// These compare the two images by names, code and data, and never through the plan's own numbers.
import codec
import ./image { World }
import ./listing
import ./model
import ./packed
import ./show

fn stripped(source: Image) -> Image { plan(source, mark.mark(source)).apply(source) }

fn answer(source: Image, class_name: Str, message_name: Str) -> Text? {
  class = source.classes.find_where(each => each.name == class_name) else panic("a class is lost")
  message = source.messages.find_where(each => each == message_name) else panic("a name is lost")
  method = try model.lookup(source, ClassId(class), MessageId(message))
  "{source.method_name(method)} {codec.hex(source.code.row(Int(method)))}"
}

test "every live class answers every live message as before, or still doesn't" {
  for seed in 0..2000 {
    source = model.random_image(seed)
    small = packed.decode(packed.encode(stripped(source)))
    live = model.live_in(source)
    for class in live.classes {
      for message in live.messages {
        (class_name, message_name) = (source.classes[class].name, source.messages[message])
        expect answer(small, class_name, message_name) == answer(source, class_name, message_name)
      }
    }
  }
}

fn describe_links(source: Image, links: [Link]) -> List<Text> {
  links.map(link => match link {
    :sends(id) => "sends {source.messages[id]}"
    :builds(id) => "builds {source.messages[id]}"
    :creates(id) => "creates {source.classes[id].name}"
    :calls(id) => "calls {source.method_name(id)}"
    :uses(id) => "uses {codec.hex(source.data.row(Int(id)))}"
  })
}

fn describe_method(source: Image, index: Int) -> Text {
  links = describe_links(source, source.links.row(index))
  "{source.method_name(MethodId(index))} {codec.hex(source.code.row(index))} {links}"
}

fn describe_object(source: Image, index: Int) -> Text {
  slots = source.slots.row(index).map(slot => match slot {
    :nil => "nil"
    :number(number) => "{number}"
    :object(id) => "@{codec.hex(source.data.row(Int(id)))}"
    :message(id) => "#{source.messages[id]}"
  })

  "{source.classes[source.objects[index].class].name} {codec.hex(source.data.row(index))} {slots}"
}

test "just the live methods and objects stay, and refer to what they did before" {
  for seed in 0..2000 {
    source = model.random_image(seed)
    small = stripped(source)
    live = model.live_in(source)
    expect describe_links(small, small.roots) == describe_links(source, source.roots)
    expect List.filled_by(small.methods.size, index => describe_method(small, index))
      == live.methods.keys().sorted().map(id => describe_method(source, Int(id)))
    expect List.filled_by(small.objects.size, index => describe_object(small, index))
      == live.objects.keys().sorted().map(id => describe_object(source, Int(id)))
  }
}

test "no class or name stays unless something needs it" {
  for seed in 0..1000 {
    small = stripped(model.random_image(seed))
    live = model.live_in(small)
    for id: ClassId, _ in small.classes {
      expect live.classes.has(id)
        or small.methods.any(method => method.owner == id)
        or small.classes.any(class => class.parent == id)
    }

    for id: MessageId, _ in small.messages {
      expect live.messages.has(id) or small.methods.any(method => method.message == id)
    }
  }
}

test "a stripped image survives both formats, and has nothing more to lose" {
  for seed in 0..1000 {
    small = stripped(model.random_image(seed))
    expect packed.decode(packed.encode(small)) == small
    expect listing.read(show.listing_of(World { image: small })).image == small
    expect stripped(small) == small
  }
}

test "a name that may be built stays, even if nothing answers it" {
  small = stripped(listing.read("messages unused\ncontroller\nbuilds lamp_1 lamp_2").image)
  expect small.messages == ["lamp_1", "lamp_2"]
}
