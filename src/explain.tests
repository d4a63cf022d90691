// These read the printed words, as a user would, and check them against the image.
import ./compact
import ./image { Link, ObjectId }
import ./model
import ./printed

// Returns every sentence that's true of the image, with what it takes to be live and what it makes
// live.
fn true_sentences(source: Image) -> Map<Text, (List<Text>, Text)> {
  var all = Map<Text, (List<Text>, Text)>()
  for link in source.roots { add_link_sentence(edit all, source, "the controller", link) }
  for id: MethodId, _ in source.methods {
    for link in source.links.row(Int(id)) {
      add_link_sentence(edit all, source, source.method_name(id), link)
    }
  }

  for index, object in source.objects {
    class_name = source.classes[object.class].name
    all["@{index} is an instance of {class_name}"] = (["@{index}"], class_name)
    for slot in source.slots.row(index) {
      held = match slot {
        :object(id) => "@{Int(id)}"
        :message(id) => "#{source.messages[id]}"
        else => continue
      }

      all["@{index} holds {held}"] = (["@{index}"], held)
    }
  }

  answers = model.answers_in(source)
  for class_id: ClassId, class in source.classes {
    for message_id, method_id in answers[class_id] {
      (message, method) = (source.messages[message_id], source.method_name(method_id))
      all["{class.name} answers #{message} with {method}"] = ([class.name, "#{message}"], method)
    }
  }

  all
}

fn add_link_sentence(
  edit all: Map<Text, (List<Text>, Text)>,
  source: Image,
  actor: Str,
  link: Link,
) {
  (verb, target) = match link {
    :sends(id) => ("sends", "#{source.messages[id]}")
    :builds(id) => ("may build", "#{source.messages[id]}")
    :creates(id) => ("creates", copy source.classes[id].name)
    :calls(id) => ("calls", source.method_name(id))
    :uses(id) => ("uses", "@{Int(id)}")
  }

  all["{actor} {verb} {target}"] = ([actor], target)
}

test "each line of a chain is true and follows from those above, and the last is the method" {
  for seed in 0..300 {
    source = model.random_image(seed)
    (world, marks, sentences) = (World { image: source }, mark.mark(source), true_sentences(source))
    for id in model.live_in(source).methods {
      var shown: List<Text> = ["the controller"]
      text = printed.why(world, marks, id)
      for line in text.lines()[1..] {
        (premises, conclusion) = try sentences.get(line.trim())
        expect premises.all(premise => shown.has(premise))
        shown.push(conclusion)
      }

      expect shown.last() == source.method_name(id)
    }
  }
}

fn report_lines(world: World, marks: Marks, plan: Plan, with_dropped: Bool) -> List<Text> {
  var text = ""
  report(world, marks, plan, Losses {}, with_dropped, line => text.add(line))
  text.lines().map(line => "{line}")
}

test "the report has a line for each method, with its true numbers and a true reason" {
  for seed in 0..300 {
    source = model.random_image(seed)
    (world, marks, sentences) = (World { image: source }, mark.mark(source), true_sentences(source))
    (live, plan) = (model.live_in(source), compact.plan(source, marks))
    small = plan.apply(source)
    lines = report_lines(world, marks, plan, true)
    expect lines.size == source.methods.size
    expect report_lines(world, marks, plan, false) == lines.filter(line => line.starts_with("kept"))

    for id: MethodId, method in source.methods {
      (name, chain) = (source.method_name(id), printed.why(world, marks, id))
      if not live.methods.has(id) {
        reason = try chain.trim().strip_prefix("{name} is dropped: ")
        expect lines[Int(id)] == "dropped {name} ({Int(id)}): {reason}"
        continue
      }

      new_id = try small.find_method(name)
      reason = try lines[Int(id)].strip_prefix("kept {name} ({Int(id)} -> {Int(new_id)}): ")
      parts = reason.trim_suffix(", which inherits it").split_text(", and ").list()

      // Each part is a line of the whole chain, and so leads back to the controller.
      expect parts.all(part => chain.contains("\n  {part}\n"))
      (_, first) = try sentences.get(parts[0])
      if parts.size == 1 {
        expect first == name and reason.ends_with(" calls {name}")
        continue
      }

      (_, receiver) = try sentences.get(parts[1])
      expect parts.size == 2 and first == "#{source.messages[method.message]}"
      expect sentences.has("{receiver} answers {first} with {name}")
      expect reason.ends_with("inherits it") == (receiver != source.classes[method.owner].name)
    }
  }
}

fn descends(source: Image, class: ClassId, ancestor: ClassId) -> Bool {
  class == ancestor
    or (source.classes[class].parent is some(parent) and descends(source, parent, ancestor))
}

test "the reason for dropping a method is true" {
  for seed in 0..300 {
    source = model.random_image(seed)
    (world, marks, live) = (World { image: source }, mark.mark(source), model.live_in(source))
    answers = model.answers_in(source)
    for id: MethodId, method in source.methods {
      if live.methods.has(id) { continue }
      text = printed.why(world, marks, id)
      has_heir = live.classes.any(class => descends(source, class, method.owner))
      has_receiver = live.classes.any(class => answers[class].get(method.message) == id)
      expect text.contains("no live code asks") == not live.messages.has(method.message)
      expect text.contains("no live object") == not has_heir
      expect text.contains("overridden") == (has_heir and not has_receiver)
    }
  }
}
