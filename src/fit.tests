import random
import ./image { MethodId }
import ./listing
import ./model
import ./model_fit { ModelFit }

fn generated(seed: Int, naming: Naming) -> ModelFit {
  ModelFit.generated(seed, model.with_odd_names(seed, model.random_image(seed)), naming)
}

// The size of the stripped image for every choice that there is.
fn all_sizes(world: ModelFit) -> Map<List<Bool>, Size> {
  var sizes = Map<List<Bool>, Size>()
  for bits in 0..1 << world.features.size {
    left_out = List.filled_by(world.features.size, index => (bits >> index) % 2 == 1)
    sizes[left_out] = world.saved(left_out).size
  }

  sizes
}

test "the choice is the model's, at every limit where it could change" {
  naming = each(Naming.all)
  var partial = 0
  for seed in 0..1000 {
    world = generated(seed, naming)
    features = features_file.read(world.features_file(), world.source)
    (fitter, sizes) = (Fitter(world.source, features, naming), all_sizes(world))
    expect fitter.choose(none) == List.filled(world.features.size, false)
    for bytes in Set.of(sizes.values().flat_map(size => [size - 1, size])) {
      expected = model.left_out_of(world.features.size, bytes, tried => sizes[tried])
      found = fitter.choose(Limit { bytes }) catch e {
        expect expected is none and e.size == sizes[world.all_left_out()]
        continue
      }

      expect found == expected
      partial += Int(found.has(true) and found.has(false))
    }
  }

  expect partial > 500
}

// Measures each choice once, and follows its overrun to every choice that has more features.
fn expect_true_overruns(world: ModelFit, sizes: Map<List<Bool>, Size>) {
  features = features_file.read(world.features_file(), world.source)
  fitter = Fitter(world.source, features, world.naming)
  for tried, size in sizes {
    measured = fitter.overrun_of(tried, Limit { bytes: 0 }) else panic("no image is empty")
    expect measured.bytes == size
    for later, later_size in sizes {
      if any feature in 0..tried.size { later[feature] and not tried[feature] } { continue }
      var overrun = copy measured
      for feature, was_out in tried {
        if was_out and not later[feature] { overrun.allow_for(feature) }
      }

      expect overrun.bytes <= later_size
    }
  }
}

test "putting features back frees no more than an overrun allows for" {
  naming = each(Naming.all)
  for seed in 0..1000 {
    world = generated(seed, naming)
    expect_true_overruns(world, all_sizes(world))
  }
}

// The worlds above have too few messages for a built name to be shorter than a short one and a
// link. Here five methods, each a feature, call each other and build names that may be sent as
// well.
test "building names frees no more than an overrun allows for" {
  odd = "0 1 2 3 4 5 6 7 8 9 _ : a b 10 11 12 A B C aa".words().list()
  var shrunk = 0
  for seed in 0..100 {
    var rng = random.new(seed), sent = odd.filter(_ => rng.chance(0.9))
    others = List.filled_by(if seed % 25 == 0 { 18_300 } else { 670 + seed }, index => "m{index}")
    rng.shuffle(edit sent)
    var text = "messages {sent.join(" ")}\ncontroller\nsends {sent.join(" ")} {others.join(" ")}\n"
    text.add("calls A.m0 A.m1 A.m2\nclass A\n")
    for index in 0..5 {
      text.add("method m{index}\ncode 00\nbuilds {odd.filter(_ => rng.chance(0.3)).join(" ")}\n")
      if rng.chance(0.5) { text.add("calls A.m{rng.below(5)}\n") }
    }

    world = ModelFit {
      source: listing.read("{text}end").image,
      features: List.filled_by(5, index => Map.of_pairs([(MethodId(index), [0x78])])),
      naming: :short,
    }

    sizes = all_sizes(world)
    expect_true_overruns(world, sizes)
    shrunk += Int(sizes.values().min() != sizes[List.filled(5, true)])
  }

  expect shrunk > 20
}

// Each feature has one method of its own, with this many bytes of code and of stub.
fn chosen_with_room(room: Int, sizes: [(Int, Int)]) -> List<Bool> {
  var text = "class A\n", calls = "controller\n", file = ""
  for index, (code, stub) in sizes {
    text.add("method m{index}\ncode {"00".repeat(code)}\n")
    calls.add("calls A.m{index}\n")
    file.add("feature f{index}\nstub A.m{index} {"78".repeat(stub)}\n")
  }

  source = listing.read("{text}{calls}end").image
  features = features_file.read("{file}end", source)
  fitter = Fitter(source, features, :long)
  bytes = fitter.size_of(List.filled(sizes.size, true)) + room
  fitter.choose(Limit { bytes })
}

test "the room that a large stub gives up goes to the earliest feature that can use it" {
  expect chosen_with_room(0, [(11, 1), (1, 11), (11, 1)]) == [false, false, true]

  // The length of the stub's code takes a second byte.
  expect chosen_with_room(0, [(3, 1), (127, 128), (3, 1)]) == [false, false, true]
}

test "if it's too large with every feature left out, no other choice is tried" {
  expect chosen_with_room(-1, [(1, 11), (21, 1)]) fails TooLarge { .. }
  expect chosen_with_room(-1, [(1, 11), (10, 1)]) == [false, false]
}

// Among 800 messages, the ten whose names are digits each save two bytes by being built, and their
// links take one. So the second feature makes room, which the first and the third both want.
test "the room that built names give up goes to the earliest feature that can use it" {
  digits = "0 1 2 3 4 5 6 7 8 9"
  source = listing.read("""
    messages {digits}
    controller
      sends {digits} {List.filled_by(790, index => "m{index}").join(" ")}
      calls A.m0 A.m1 A.m2
    class A
      method m0
        code {"00".repeat(11)}
      method m1
        builds {digits}
        code 00
      method m2
        code {"00".repeat(11)}
    end
    """).image
  file = List.filled_by(3, index => "feature f{index}\nstub A.m{index} 78\n").join("")
  features = features_file.read("{file}end", source)
  fitter = Fitter(source, features, :short)
  bytes = fitter.size_of([true, true, true])
  expect fitter.size_of([true, false, true]) == bytes - 10
  expect fitter.choose(Limit { bytes }) == [false, false, true]
}
