// These read the printed words, as a user would, and check them against the image.
import ./image { Link, ObjectId }
import ./model

// Returns every sentence that's true of the image, with what it takes to be live and what it makes
// live.
fn true_sentences(source: Image) -> Map<Text, (List<Text>, Text)> {
  var all = Map<Text, (List<Text>, Text)>()
  for link in source.roots { add_link_sentence(edit all, source, "the controller", link) }
  for id: MethodId, _ in source.methods {
    for link in source.links.row(Int(id)) {
      add_link_sentence(edit all, source, source.method_name(id), link)
    }
  }

  for index, object in source.objects {
    class_name = source.classes[object.class].name
    all["@{index} is an instance of {class_name}"] = (["@{index}"], class_name)
    for slot in source.slots.row(index) {
      held = match slot {
        :object(id) => "@{Int(id)}"
        :message(id) => "#{source.messages[id]}"
        else => continue
      }

      all["@{index} holds {held}"] = (["@{index}"], held)
    }
  }

  answers = model.answers_in(source)
  for class_id: ClassId, class in source.classes {
    for message_id, method_id in answers[class_id] {
      (message, method) = (source.messages[message_id], source.method_name(method_id))
      all["{class.name} answers #{message} with {method}"] = ([class.name, "#{message}"], method)
    }
  }

  all
}

fn add_link_sentence(
  edit all: Map<Text, (List<Text>, Text)>,
  source: Image,
  actor: Str,
  link: Link,
) {
  (verb, target) = match link {
    :sends(id) => ("sends", "#{source.messages[id]}")
    :builds(id) => ("may build", "#{source.messages[id]}")
    :creates(id) => ("creates", copy source.classes[id].name)
    :calls(id) => ("calls", source.method_name(id))
    :uses(id) => ("uses", "@{Int(id)}")
  }

  all["{actor} {verb} {target}"] = ([actor], target)
}

test "each line of a chain is true and follows from those above, and the last is the method" {
  for seed in 0..300 {
    source = model.random_image(seed)
    (world, marks, sentences) = (World { image: source }, mark.mark(source), true_sentences(source))
    for id in model.live_in(source).methods {
      var shown: List<Text> = ["the controller"]
      text = why(world, marks, id)
      for line in text.lines()[1..] {
        (premises, conclusion) = try sentences.get(line.trim())
        expect premises.all(premise => shown.has(premise))
        shown.push(conclusion)
      }

      expect shown.last() == source.method_name(id)
    }
  }
}

fn descends(source: Image, class: ClassId, ancestor: ClassId) -> Bool {
  class == ancestor
    or (source.classes[class].parent is some(parent) and descends(source, parent, ancestor))
}

test "the reason for dropping a method is true" {
  for seed in 0..300 {
    source = model.random_image(seed)
    (world, marks, live) = (World { image: source }, mark.mark(source), model.live_in(source))
    answers = model.answers_in(source)
    for id: MethodId, method in source.methods {
      if live.methods.has(id) { continue }
      text = why(world, marks, id)
      has_heir = live.classes.any(class => descends(source, class, method.owner))
      has_receiver = live.classes.any(class => answers[class].get(method.message) == id)
      expect text.contains("no live code asks") == not live.messages.has(method.message)
      expect text.contains("no live object") == not has_heir
      expect text.contains("overridden") == (has_heir and not has_receiver)
    }
  }
}
