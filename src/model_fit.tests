// What fitting should give for a generated world. The stubs, the short names and the choice of
// features are the model's. Stripping and packing are the real ones, which have tests of their own.
import ./image { Image, MethodId }
import ./model
import ./names { Naming }
import ./packed
import ./strip

pub data ModelFit { source: Image, features: List<model.Feature>, naming: Naming }

// Gives the image some generated features.
pub fn ModelFit.generated(seed: Int, source: Image, naming: Naming) -> ModelFit {
  ModelFit { source, features: model.random_features(seed, source), naming }
}

pub fn ModelFit.features_file(self) -> Text { model.features_file(@source, @features) }

pub fn ModelFit.all_left_out(self) -> List<Bool> { List.filled(@features.size, true) }

// The whole image, with the left-out features' stubs written in.
pub fn ModelFit.stubbed(self, left_out: [Bool]) -> Image {
  model.stubbed(@source, @features, left_out)
}

pub fn ModelFit.stubbed_methods(self, left_out: [Bool]) -> List<MethodId> {
  var methods = List<MethodId>()
  for index, feature in @features {
    if left_out[index] { methods.extend(feature.keys()) }
  }

  methods
}

// The bytes that `strip` should save with these features left out.
pub fn ModelFit.saved(self, left_out: [Bool]) -> List<u8> {
  small = strip.strip(@stubbed(left_out)).small
  packed.encode(if @naming is :short { model.with_short_names(small) } else { small })
}

pub fn ModelFit.size_if_reversed(self, left_out: [Bool], feature: Int) -> Int {
  var other = copy left_out
  other[feature] = not other[feature]
  @saved(other).size
}

// Says which features should be left out, or returns none if nothing fits.
pub fn ModelFit.choice(self, limit: Int) -> List<Bool>? {
  model.left_out_of(@features.size, limit, tried => @saved(tried).size)
}
