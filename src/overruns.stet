// The shortcut that spares `choose` most of its trial images.
//
// Each time that a feature goes back, an earlier one that didn't fit might fit now. To pack a trial
// image for each of those would take minutes with a few hundred features. So a trial that doesn't
// fit leaves an Overrun: how far over the limit it was, and the most room that each other feature
// could free in it. That room is taken off as those features go back, and the feature is passed
// over for as long as any of its overrun is left.
//
// A feature that's passed over couldn't have fitted. Putting features back only adds to what stays,
// so no packed number or list gets shorter. A trial image can only shrink through the live stubs
// that it has, in two ways, and `overrun_of` allows for both:
// - A stub gives way to a method whose code is smaller.
// - With short names, a stub gives way to a method whose list leads to building a name. That name
//   then keeps its own spelling, which may be shorter than the one that it was given.
//
// That argument is tested in fit.tests, and isn't proved, so rule 9 doesn't rest on it. A feature
// only goes back once its trial image fits, and `choose` only stops when `earliest_that_fits`,
// which passes over nothing, finds no other. A mistake here could only change which goes back
// first.
part of fit

// What's known of the image that a left-out feature would give, if it went back.
data Overrun {
  bytes: Size = 0,                // it's at least this far over the limit
  room: Map<Size, Size> = Map(),  // how much of that each other feature could free by going back
}

// Any room beyond the overrun itself would make no difference.
fn Overrun.add_room(edit self, feature: Size, freed: Int) {
  proved require freed > 0

  edit total = @room.get_or_insert(feature, 0)
  total += min(freed, @bytes - total)
}

fn Overrun.allow_for(edit self, put_back: Size) {
  if @room.get(put_back) is some(freed) { @bytes = max(@bytes - freed, 0) }
}

// As `earliest_that_fits`, but passes over the features that are known to overrun, and records any
// others that it finds.
fn Fitter.earliest_skipping_overruns(
  self,
  left_out: [Bool],
  limit: Limit,
  edit overruns: [Overrun],
) -> Size? {
  proved require left_out.size == overruns.size == @features.names.size
  claim if result is some(feature) {
    feature < left_out.size
      and left_out[feature]
      and @size_of(left_out.with_item_at(feature, false)) <= limit.bytes
  }

  for feature, is_out in left_out {
    if not is_out or overruns[feature].bytes > 0 { continue }
    var tried = copy left_out
    tried[feature] = false
    overruns[feature] = @overrun_of(tried, limit) else return feature
  }

  none
}

// Packs a trial image for this choice, and returns none if it fits.
fn Fitter.overrun_of(self, left_out: [Bool], limit: Limit) -> Overrun? {
  proved require left_out.size == @features.names.size
  claim (result is none) == (@size_of(left_out) <= limit.bytes)

  trial = @stripped_without(left_out)
  by_building = @most_freed_by_building(trial)
  size = packed.encode(names.apply(@naming, take trial.small)).size
  if size <= limit.bytes { return none }

  var overrun = Overrun { bytes: size - limit.bytes }, may_build = Set<Size>()
  for id, stub in @features.stubs {
    if not left_out[stub.feature] or not trial.marks.is_live(:method(id)) { continue }
    if not @source.links.row(Int(id)).is_empty() { may_build.add(stub.feature) }
    freed = packed.code_size(stub.code) - packed.code_size(@source.code.row(Int(id)))
    if freed > 0 { overrun.add_room(stub.feature, freed) }
  }

  if by_building > 0 {
    for feature in may_build { overrun.add_room(feature, by_building) }
  }

  overrun
}

// The most bytes that a stripped image could lose if more of the source's code stayed, and built
// names that it has renamed. Each would give up a short name, but take its own spelling and a link.
fn Fitter.most_freed_by_building(self, stripped: Stripped) -> Int {
  proved require stripped.small.is_well_formed()
  proved require stripped.plan.messages.new_numbers.size == @source.messages.size
  claim never panics
  claim result >= 0

  if @naming is :long { return 0 }

  longest = names.short_name(stripped.small.messages.size, 'a').size
  (could_be_built, built) = (names.built_messages(@source), names.built_messages(stripped.small))
  var freed = 0
  for id: MessageId, name in @source.messages {
    invariant 0 <= freed <= Int(id) * (image.max_things + 1)

    now = MessageId(stripped.plan.messages.new_numbers[Int(id)] else continue)
    if could_be_built.has(id) and not built.has(now) {
      freed += max(longest - name.size - packed.link_size(:builds(now)), 0)
    }
  }

  freed
}
