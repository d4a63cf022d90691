// Fits a stripped image into the controller, by choosing which features to leave out.
import ./features { Features }
import ./image { Image }
import ./names { Naming }
import ./packed
import ./strip { Stripped }
import ./stubs

// The most bytes that the stripped image may have.
pub data Limit { bytes: Size }

Limit is Shown {
  fn text(self) -> Text { "{@bytes}" }
}

pub Limit is FromText {
  misfit = "has to be a whole number, 0 or more"

  // A number that's too large for a Size is still a good limit, and every image is within it.
  fn read(text: Str) -> Limit? { Limit { bytes: try text.parse_size_clamped() } }
}

// `size` is with every feature left out.
pub data TooLarge { size: Size, limit: Limit }

// All that a stripped image depends on, apart from the choice of features. A choice is a flag for
// each feature, which is set if it's left out.
pub type Fitter {
  pub readonly source: read Image,
  pub readonly spare: read Features,
  pub readonly naming: Naming,
}
  claim @source.is_well_formed() and @spare.is_for(@source)

pub fn Fitter.new(source: Image, spare: Features, naming: Naming) -> Fitter {
  proved require source.is_well_formed() and spare.is_for(source)

  Fitter { source, spare, naming }
}

// What's known of the image that a left-out feature would give, if it went back.
data Overrun {
  bytes: Size = 0,                // it's at least this far over the limit
  room: Map<Size, Size> = Map(),  // how much of that each other feature could free by going back
}

// Any room beyond the overrun itself would make no difference.
fn Overrun.add_room(edit self, feature: Size, freed: Int) {
  proved require freed > 0

  edit total = @room.get_or_insert(feature, 0)
  total += min(freed, @bytes - total)
}

fn Overrun.allow_for(edit self, put_back: Size) {
  if @room.get(put_back) is some(freed) { @bytes = max(@bytes - freed, 0) }
}

// Leaves every feature out, and then puts back the earliest that fits, until none does.
pub fn Fitter.choose(self, limit: Limit?) -> List<Bool> fails TooLarge {
  claim never panics
  claim terminates
  claim if succeeds { result.size == @spare.names.size }

  // With no limit, or if everything fits, nothing is left out.
  claim if limit is not some(most)
      or @size_of(List.filled(@spare.names.size, false)) <= most.bytes {
    succeeds and not result.has(true)
  }

  // It only gives up if the image is too large with every feature left out.
  claim if fails {
    limit is some(most) and @size_of(List.filled(@spare.names.size, true)) > most.bytes
  }

  // Rule 9: it fits, and no feature is left out that could go back alone and still fit.
  claim if succeeds and limit is some(most) { @size_of(result) <= most.bytes }
  claim if succeeds and limit is some(most) {
    every feature, is_out in result {
      if is_out { @size_of(result.with_item_at(feature, false)) > most.bytes }
    }
  }

  var left_out = List.filled(@spare.names.size, false)
  most = limit else return left_out
  if @size_of(left_out) <= most.bytes { return left_out }

  left_out.fill(true)
  size = @size_of(left_out)
  if size > most.bytes { fail TooLarge { size, limit: most } }

  // Without these, every feature that doesn't fit would be measured again after each one that does.
  var overruns = List.filled(left_out.size, Overrun {})
  loop {
    decreases left_out.count(is_out => is_out)

    // The overruns aren't proved, so only exact sizes may end the search.
    feature = @earliest_skipping_overruns(left_out, most, edit overruns)
      else @earliest_that_fits(left_out, most)
      else return left_out
    left_out[feature] = false
    for edit overrun in overruns { overrun.allow_for(feature) }
  }
}

// As `earliest_that_fits`, but passes over the features that are known to overrun, and records any
// others that it finds.
fn Fitter.earliest_skipping_overruns(
  self,
  left_out: [Bool],
  limit: Limit,
  edit overruns: [Overrun],
) -> Size? {
  proved require left_out.size == overruns.size == @spare.names.size
  claim if result is some(feature) {
    feature < left_out.size
      and left_out[feature]
      and @size_of(left_out.with_item_at(feature, false)) <= limit.bytes
  }

  for feature, is_out in left_out {
    if not is_out or overruns[feature].bytes > 0 { continue }
    var tried = copy left_out
    tried[feature] = false
    overruns[feature] = @overrun_of(tried, limit) else return feature
  }

  none
}

// Returns the earliest left-out feature that could go back, by measuring each in turn.
fn Fitter.earliest_that_fits(self, left_out: [Bool], limit: Limit) -> Size? {
  proved require left_out.size == @spare.names.size

  for feature, is_out in left_out {
    if is_out and @size_if_reversed(left_out, feature) <= limit.bytes { return feature }
  }

  none
}

// Returns none if the image fits with this choice.
fn Fitter.overrun_of(self, left_out: [Bool], limit: Limit) -> Overrun? {
  proved require left_out.size == @spare.names.size
  claim (result is none) == (@size_of(left_out) <= limit.bytes)

  trial = @stripped_without(left_out)
  by_building = names.most_freed_by_building(@naming, @source, trial)
  size = packed.encode(names.apply(@naming, take trial.small)).size
  if size <= limit.bytes { return none }

  // Putting features back only adds to what stays, so no packed number or list gets shorter. They
  // can only make room in this image through the stubs that it has: by replacing one with a method
  // that's smaller, or with one whose list may lead to building a name.
  var overrun = Overrun { bytes: size - limit.bytes }, may_build = Set<Size>()
  for id, stub in @spare.stubs {
    if not left_out[stub.feature] or not trial.marks.is_live(:method(id)) { continue }
    if not @source.links.row(Int(id)).is_empty() { may_build.add(stub.feature) }
    freed = packed.code_size(stub.code) - packed.code_size(@source.code.row(Int(id)))
    if freed > 0 { overrun.add_room(stub.feature, freed) }
  }

  if by_building > 0 {
    for feature in may_build { overrun.add_room(feature, by_building) }
  }

  overrun
}

// The size of the stripped image if the choice for this one feature went the other way.
pub fn Fitter.size_if_reversed(self, left_out: [Bool], feature: Size) -> Size {
  proved require feature < left_out.size == @spare.names.size
  claim result == @size_of(left_out.with_item_at(feature, not left_out[feature]))

  var other = copy left_out
  other[feature] = not left_out[feature]
  @size_of(other)
}

// Features share things, and a number's size depends on all that stays, so this packs the image.
fn Fitter.size_of(self, left_out: [Bool]) -> Size {
  proved require left_out.size == @spare.names.size

  @packed_without(left_out).size
}

// The bytes that `strip` saves for this choice, as main claims.
pub fn Fitter.packed_without(self, left_out: [Bool]) -> List<u8> {
  proved require left_out.size == @spare.names.size

  packed.encode(names.apply(@naming, @stripped_without(left_out).small))
}

fn Fitter.stripped_without(self, left_out: [Bool]) -> Stripped {
  proved require left_out.size == @spare.names.size

  stubbed = stubs.leave_out(@source, @spare, left_out)
  strip.strip(stubbed else @source)
}
