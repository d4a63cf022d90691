// Fits a stripped image into the controller, by choosing which features to leave out.
import ./features_file { Features }
import ./image { Image, MessageId }
import ./names { Naming }
import ./packed
import ./strip { Stripped }
import ./stubs

part overruns

// The most bytes that the stripped image may have.
pub data Limit { bytes: Size }

Limit is Shown {
  fn text(self) -> Text { "{@bytes}" }
}

pub Limit is FromText {
  misfit = "has to be a whole number, 0 or more"

  // A number that's too large for a Size is still a good limit, and every image is within it.
  fn read(text: Str) -> Limit? { Limit { bytes: try text.parse_size_clamped() } }
}

// `size` is with every feature left out.
pub data TooLarge { size: Size, limit: Limit }

// All that a stripped image depends on, apart from the choice of features. A choice is a flag for
// each feature, which is set if it's left out.
pub type Fitter {
  pub readonly source: read Image,
  pub readonly features: read Features,
  pub readonly naming: Naming,
}
  claim @source.is_well_formed() and @features.is_for(@source)

pub fn Fitter.new(source: Image, features: Features, naming: Naming) -> Fitter {
  proved require source.is_well_formed() and features.is_for(source)

  Fitter { source, features, naming }
}

// Leaves every feature out, and then puts back the earliest that fits, until none does.
pub fn Fitter.choose(self, limit: Limit?) -> List<Bool> fails TooLarge {
  claim never panics
  claim terminates
  claim if succeeds { result.size == @features.names.size }

  // With no limit, or if everything fits, nothing is left out.
  claim if limit is not some(most)
      or @size_of(List.filled(@features.names.size, false)) <= most.bytes {
    succeeds and not result.has(true)
  }

  // It only gives up if the image is too large with every feature left out.
  claim if fails {
    limit is some(most) and @size_of(List.filled(@features.names.size, true)) > most.bytes
  }

  // Rule 9: it fits, and no feature is left out that could go back alone and still fit.
  claim if succeeds and limit is some(most) { @size_of(result) <= most.bytes }
  claim if succeeds and limit is some(most) {
    every feature, is_out in result {
      if is_out { @size_of(result.with_item_at(feature, false)) > most.bytes }
    }
  }

  var left_out = List.filled(@features.names.size, false)
  most = limit else return left_out
  if @size_of(left_out) <= most.bytes { return left_out }

  left_out.fill(true)
  size = @size_of(left_out)
  if size > most.bytes { fail TooLarge { size, limit: most } }

  var overruns = List.filled(left_out.size, Overrun {})
  loop {
    decreases left_out.count(is_out => is_out)

    // overruns.stet says why there are two searches.
    feature = @earliest_skipping_overruns(left_out, most, edit overruns)
      else @earliest_that_fits(left_out, most)
      else return left_out
    left_out[feature] = false
    for edit overrun in overruns { overrun.allow_for(feature) }
  }
}

// Returns the earliest left-out feature that could go back, by measuring each in turn.
fn Fitter.earliest_that_fits(self, left_out: [Bool], limit: Limit) -> Size? {
  proved require left_out.size == @features.names.size

  for feature, is_out in left_out {
    if is_out and @size_if_reversed(left_out, feature) <= limit.bytes { return feature }
  }

  none
}

// The size of the stripped image if the choice for this one feature went the other way.
pub fn Fitter.size_if_reversed(self, left_out: [Bool], feature: Size) -> Size {
  proved require feature < left_out.size == @features.names.size
  claim result == @size_of(left_out.with_item_at(feature, not left_out[feature]))

  var other = copy left_out
  other[feature] = not left_out[feature]
  @size_of(other)
}

// Features share things, and a number's size depends on all that stays, so this packs the image.
fn Fitter.size_of(self, left_out: [Bool]) -> Size {
  proved require left_out.size == @features.names.size

  @packed_without(left_out).size
}

// The bytes that `strip` saves for this choice, as main claims.
pub fn Fitter.packed_without(self, left_out: [Bool]) -> List<u8> {
  proved require left_out.size == @features.names.size

  packed.encode(names.apply(@naming, @stripped_without(left_out).small))
}

fn Fitter.stripped_without(self, left_out: [Bool]) -> Stripped {
  proved require left_out.size == @features.names.size

  stubbed = stubs.leave_out(@source, @features, left_out)
  strip.strip(stubbed else @source)
}
