// Fits a stripped image into the controller, by choosing which features to leave out.
import ./features { Features }
import ./image { Image }
import ./names { Naming }
import ./packed
import ./strip
import ./stubs { with_stubs }

// The most bytes that the stripped image may have.
pub data Limit { bytes: Size }

Limit is Shown {
  fn text(self) -> Text { "{@bytes}" }
}

pub Limit is FromText {
  misfit = "has to be a whole number, 0 or more"

  // A number that's too large for a Size is still a good limit, and every image is within it.
  fn read(text: Str) -> Limit? { Limit { bytes: try text.parse_size_clamped() } }
}

// `size` is with every feature left out.
pub data TooLarge { size: Size, limit: Limit }

// Returns a flag for each feature, which is set if it's left out.
pub fn choose(source: Image, spare: Features, naming: Naming, limit: Limit?) -> List<Bool>
    fails TooLarge {
  proved require source.is_well_formed() and spare.is_for(source)
  claim never panics
  claim terminates
  claim if succeeds { result.size == spare.names.size }

  // With no limit, or if everything fits, nothing is left out.
  claim if limit is not some(most)
      or size_of(source, spare, naming, List.filled(spare.names.size, false)) <= most.bytes {
    succeeds and not result.has(true)
  }

  // It only gives up if the image is too large with every feature left out.
  claim if fails {
    limit is some(most)
      and size_of(source, spare, naming, List.filled(spare.names.size, true)) > most.bytes
  }

  // Rule 9: it fits, and no feature is left out that could go back alone and still fit.
  claim if succeeds and limit is some(most) { size_of(source, spare, naming, result) <= most.bytes }
  claim if succeeds and limit is some(most) {
    every feature, is_out in result {
      if is_out {
        size_of(source, spare, naming, result.with_item_at(feature, false)) > most.bytes
      }
    }
  }

  var left_out = List.filled(spare.names.size, false)
  most = limit else return left_out
  if size_of(source, spare, naming, left_out) <= most.bytes { return left_out }

  left_out.fill(true)
  size = size_of(source, spare, naming, left_out)
  if size > most.bytes { fail TooLarge { size, limit: most } }

  // For each feature, the image with it would be at least this far over the limit. Without these,
  // every feature that doesn't fit would be measured again after each one that does.
  var overruns = List<Size>.filled(left_out.size, 0)
  loop {
    decreases left_out.count(is_out => is_out)

    var next = earliest_that_fits(source, spare, naming, left_out, most, edit overruns)
    if next is none {
      // The overruns aren't proved, so only exact sizes may end the search.
      overruns.fill(0)
      next = earliest_that_fits(source, spare, naming, left_out, most, edit overruns)
    }

    feature = next else return left_out
    left_out[feature] = false
    lower_overruns(source, spare, naming, feature, edit overruns)
  }
}

// Passes over the features that are known to overrun, and records any others that it finds.
fn earliest_that_fits(
  source: Image,
  spare: Features,
  naming: Naming,
  left_out: [Bool],
  limit: Limit,
  edit overruns: [Size],
) -> Size? {
  proved require source.is_well_formed() and left_out.size == overruns.size == spare.names.size
  claim if result is some(feature) {
    feature < left_out.size
      and left_out[feature]
      and size_of(source, spare, naming, left_out.with_item_at(feature, false)) <= limit.bytes
  }

  claim if result is none {
    every feature, is_out in left_out {
      if is_out and (old overruns)[feature] == 0 {
        size_of(source, spare, naming, left_out.with_item_at(feature, false)) > limit.bytes
      }
    }
  }

  for feature, is_out in left_out {
    if not is_out or overruns[feature] > 0 { continue }
    size = size_if_reversed(source, spare, naming, left_out, feature)
    if size <= limit.bytes { return feature }
    overruns[feature] = size - limit.bytes
  }

  none
}

// Putting a feature back only adds to what stays, so no packed number or list gets shorter. It can
// only make room by replacing a stub with a method that's smaller, or by building a name that's
// shorter than the short one that it had.
fn lower_overruns(
  source: Image,
  spare: Features,
  naming: Naming,
  put_back: Size,
  edit overruns: [Size],
) {
  proved require source.is_well_formed() and spare.is_for(source)

  lower_by(names.most_freed_by_building(naming, source), edit overruns)
  for id, stub in spare.stubs {
    if stub.feature != put_back { continue }
    freed = packed.code_size(stub.code) - packed.code_size(source.code.row(Int(id)))
    if freed > 0 { lower_by(freed, edit overruns) }
  }
}

fn lower_by(freed: Int, edit overruns: [Size]) {
  proved require freed >= 0

  for edit overrun in overruns { overrun = max(overrun - freed, 0) }
}

// The size of the stripped image if the choice for this one feature went the other way.
pub fn size_if_reversed(
  source: Image,
  spare: Features,
  naming: Naming,
  left_out: [Bool],
  feature: Size,
) -> Size {
  proved require source.is_well_formed() and feature < left_out.size == spare.names.size
  claim result
    == size_of(source, spare, naming, left_out.with_item_at(feature, not left_out[feature]))

  var other = copy left_out
  other[feature] = not left_out[feature]
  size_of(source, spare, naming, other)
}

// Features share things, and a number's size depends on all that stays, so this packs the image.
fn size_of(source: Image, spare: Features, naming: Naming, left_out: [Bool]) -> Size {
  proved require source.is_well_formed() and left_out.size == spare.names.size

  packed_without(source, spare, naming, left_out).size
}

// The bytes that `strip` saves for this choice, as main claims.
pub fn packed_without(
  source: Image,
  spare: Features,
  naming: Naming,
  left_out: [Bool],
) -> List<u8> {
  proved require source.is_well_formed() and left_out.size == spare.names.size

  if not left_out.has(true) {
    return packed.encode(names.apply(naming, strip.strip(source).small))
  }

  packed.encode(names.apply(naming, strip.strip(with_stubs(source, spare, left_out)).small))
}
