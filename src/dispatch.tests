import random
import ./model

test "hands out what the model finds, in whatever order the classes come alive" {
  for seed in 0..1000 {
    source = model.random_image(seed)
    var classes = List.filled_by(source.classes.size, index => ClassId(index))
    var rng = random.new(seed)
    rng.shuffle(edit classes)

    all_answers = model.answers_in(source)
    var dispatch = Dispatch(source), seen = Set<MethodId>()
    for class in classes {
      answers = Set.of(all_answers[class].values())
      visited = Set.of(dispatch.new_answers(proof_only(source), class))
      seen.add_all(visited)
      expect answers.has_all(visited) and seen.has_all(answers)
    }
  }
}

test "an image may have no classes" { expect Dispatch(Image {}).is_handed_out.is_empty() }
