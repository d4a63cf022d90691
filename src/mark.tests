import ./listing
import ./model

fn live_methods(text: Str) -> Text {
  source = listing.read("{text}\nend").image
  marks = mark(source)
  var names = List<Text>()
  for id: MethodId, _ in source.methods {
    if marks.is_live(:method(id)) { names.push(source.method_name(id)) }
  }

  names.join(" ")
}

const family = """
  class A
    method m
    method n
  class B < A
    method m
  class C < B
  class D < A
  controller

  """

test "a method needs both its message and a receiver" {
  expect live_methods(family + "sends m") == ""
  expect live_methods(family + "creates A") == ""
  expect live_methods(family + "creates A\nsends m") == "A.m"
}

test "the nearest inherited method stays, and one that every receiver overrides goes" {
  expect live_methods(family + "creates C\nsends m n") == "A.n B.m"
  expect live_methods(family + "creates C D\nsends m") == "A.m B.m"
}

test "a call keeps just the method that it names, and makes no message or class live" {
  expect live_methods(family + "creates C\nsends m\ncalls A.m") == "A.m B.m"
  expect live_methods(family + "creates C\ncalls A.m") == "A.m"
  expect live_methods(family + "sends n\ncalls A.m") == "A.m"
}

test "a name that may be built, or that a live object holds, counts as sent" {
  expect live_methods(family + "creates D\nbuilds m n unanswered") == "A.m A.n"
  expect live_methods(family + "uses d\nobject d D\nslots #n\nobject dead B\nslots #m") == "A.n"
}

test "a waiting method wakes when its message or its receiver turns up" {
  expect live_methods("""
    controller
      creates Early
      sends start early
    class Early
      method start
        creates Late
      method late
    class Late
      method early
        sends late
    """)
    == "Early.start Early.late Late.early"
}

test "methods that only keep each other go" {
  expect live_methods("""
    controller
      creates A
      sends pong
    class A
      method ping
        creates B
    class B
      method pong
        sends ping
    """)
    == ""
}

test "marks exactly what the model does" {
  for seed in 0..2000 {
    source = model.random_image(seed)
    marks = mark(source)
    var live = model.Live {}
    for step in marks.steps {
      expect marks.is_live(step.thing)
      expect match step.thing {
        :message(id) => live.messages.add(id)
        :class(id) => live.classes.add(id)
        :method(id) => live.methods.add(id)
        :object(id) => live.objects.add(id)
      }
    }

    expect live == model.live_in(source)
  }
}

fn links_of(source: Image, actor: Actor) -> List<Link> {
  if actor is :method(id) { copy source.links.row(Int(id)) } else { source.roots }
}

fn is_true(source: Image, answers: model.Answers, step: Step, earlier: Set<Thing>) -> Bool {
  (actor, link) = match (step.thing, step.cause) {
    (:message(id), :sent_by(by)) => (by, Link.sends(id))
    (:message(id), :built_by(by)) => (by, Link.builds(id))
    (:class(id), :created_by(by)) => (by, Link.creates(id))
    (:method(id), :called_by(by)) => (by, Link.calls(id))
    (:object(id), :used_by(by)) => (by, Link.uses(id))
    (:message(id), :held_by(holder)) =>
      return earlier.has(:object(holder)) and source.slots.row(Int(holder)).has(:message(id))
    (:object(id), :held_by(holder)) =>
      return earlier.has(:object(holder)) and source.slots.row(Int(holder)).has(:object(id))
    (:class(id), :class_of(object)) =>
      return earlier.has(:object(object)) and source.objects[object].class == id
    (:method(id), :received_by(class)) => {
      message = source.methods[id].message
      return earlier.has(:class(class))
        and earlier.has(:message(message))
        and answers[class].get(message) == id
    }
    else => return false
  }

  if actor is :method(id) and not earlier.has(:method(id)) { return false }
  links_of(source, actor).has(link)
}

test "each step is true, and relies only on earlier ones" {
  for seed in 0..2000 {
    source = model.random_image(seed)
    answers = model.answers_in(source)
    var earlier = Set<Thing>()
    for step in mark(source).steps {
      expect is_true(source, answers, step, earlier)
      earlier.add(step.thing)
    }
  }
}
