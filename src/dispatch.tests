import random
import ./image { MessageId }
import ./model

test "hands out what lookup finds, in whatever order the classes come alive" {
  for seed in 0..1000 {
    source = model.random_image(seed)
    var classes = List.filled_by(source.classes.size, index => ClassId(index))
    var rng = random.new(seed)
    rng.shuffle(edit classes)

    var dispatch = Dispatch(source), seen = Set<MethodId>()
    for class in classes {
      var answers = Set<MethodId>(), visited = Set<MethodId>()
      for message: MessageId, _ in source.messages {
        if model.lookup(source, class, message) is some(method) { answers.add(method) }
      }

      dispatch.each_new_answer(class, method => { visited.add(method) })
      seen.add_all(visited)
      expect answers.has_all(visited) and seen.has_all(answers)
    }
  }
}

test "an image may have no classes" { expect Dispatch(Image {}).is_handed_out.is_empty() }
