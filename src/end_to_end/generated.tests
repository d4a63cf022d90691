// Runs commands on generated worlds with features, and says what their reports should have.
import server/scenarios { run_command, write_file }
import ../image { MethodId }
import ../main { with_tool }
import ../model
import ../model_fit { ModelFit }
import ../names { Naming }
import ../packed

// Runs `scene` for each seed, with a generated world in full.img and its features in spare.txt.
// For short names, some of the world's names are short already.
pub fn with_generated(count: Int, naming: Naming, scene: fn(Int, ModelFit)) {
  with_tool(
    () => for seed in 0..count {
      var source = model.random_image(seed)
      if naming is :short { source = model.with_odd_names(seed, source) }
      expected = ModelFit.generated(seed, source, naming)
      write_file("full.img", packed.encode(source))
      write_file("spare.txt", expected.features_file())
      scene(seed, expected)
    }
  )
}

// Returns the report of a plain strip of the image that has these stubs written in, and saves the
// result as "plain".
pub fn plain_report(expected: ModelFit, left_out: [Bool]) -> Text {
  write_file("by_hand.img", packed.encode(expected.stubbed(left_out)))
  run_command("strip by_hand.img -o plain --dropped").stdout
}

// Turns the method lines of a plain `strip --dropped`, of an image that has the stubs written in,
// into those that leaving the features out should give.
pub fn reworded(lines: [Str], expected: ModelFit, left_out: [Bool]) -> List<Text> {
  source = expected.source
  (whole, stubbed) = (model.live_in(source), expected.stubbed_methods(left_out))
  var changed = List<Text>()
  for id: MethodId, _ in source.methods {
    line = lines[Int(id)]
    changed.push(
      if line.starts_with("dropped") and whole.methods.has(id) {
        "lost {source.method_name(id)} ({Int(id)}): only left-out features need it"
      } else if stubbed.has(id) and line.strip_prefix("kept") is some(rest) {
        "stubbed{rest}"
      } else {
        "{line}"
      }
    )
  }

  changed
}

pub fn feature_line(expected: ModelFit, left_out: [Bool], index: Int) -> Text {
  methods = Set.of(expected.features[index].keys())
  size = expected.size_if_reversed(left_out, index)
  if not model.live_in(expected.source).methods.has_any(methods) {
    "feature f{index}: unused"
  } else if left_out[index] {
    "feature f{index}: left out, {size} bytes with it"
  } else if model.live_in(expected.stubbed(left_out)).methods.has_any(methods) {
    "feature f{index}: kept, {size} bytes without it"
  } else {
    "feature f{index}: lost"
  }
}
