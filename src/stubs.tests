import random
import ./listing
import ./model
import ./strip

test "just the methods of left-out features become stubs" {
  for seed in 0..500 {
    var rng = random.new(seed), source = model.random_image(seed)
    generated = model.random_features(seed, source)
    features = features_file.read(model.features_file(source, generated), source)
    left_out = List.filled_by(generated.size, _ => rng.chance(0.5))
    expect with_stubs(source, features, left_out) == model.stubbed(source, generated, left_out)
  }
}

test "a stub still overrides and can be called, and goes if nothing reaches it" {
  source = listing.read("""
    controller
      creates B
      sends m
      calls A.called
    class A
      method m
        code 01
      method called
        code 02
      method helper
        code 03
    class B < A
      method m
        calls A.m A.helper
        code 04
    end
    """).image
  features =
    features_file.read("feature f\nstub B.m 78\nstub A.called 79\nstub A.helper 7a\nend", source)
  expect strip.strip(with_stubs(source, features, [true])).small
    == listing.read("""
      messages m called
      controller
        creates B
        sends m
        calls A.called
      class A
        method called
          code 79
      class B < A
        method m
          code 78
      end
      """).image
}
