// What becomes of an image once its features are chosen. `strip` saves and reports one of these,
// and `why` explains one, so they can't disagree.
import ./fit { Fitter }
import ./image { World }
import ./mark { Marks }
import ./rules
import ./stubs { Losses }

pub type Outcome {
  pub readonly whole: read World,  // as it was read
  pub readonly fitter: Fitter,
  left_out: List<Bool>,
  stubbed: World?,            // none if `stubs.leave_out` made no copy
  pub readonly marks: Marks,  // what's live with the stubs in place
  pub readonly losses: Losses,
}
  claim identical(@fitter.source, @whole.image) and @left_out.size == @fitter.features.names.size
  claim @whole.is_well_formed() and @world().is_well_formed()
  claim @world().image.methods.size == @whole.image.methods.size
  claim identical(@marks.source, @world().image) and @losses.account_for(@whole.image, @marks)
  claim rules.is_complete(@marks.source, thing => @marks.has(thing))

pub fn Outcome.new(whole: World, take fitter: Fitter, take left_out: List<Bool>) -> Outcome {
  proved require whole.is_well_formed() and identical(fitter.source, whole.image)
  proved require left_out.size == fitter.features.names.size
  claim never panics

  stubbed = stubs.leave_out(whole.image, fitter.features, left_out) else return Outcome {
    whole,
    fitter,
    left_out,
    stubbed: none,
    marks: mark.mark(whole.image),
    losses: Losses {},
  }

  marks = mark.mark(stubbed)
  losses = stubs.losses(whole.image, fitter.features, left_out, marks)
  Outcome {
    whole,
    fitter,
    left_out,
    stubbed: World { image: stubbed, labels: whole.labels },
    marks,
    losses,
  }
}

// The world with its stubs in place.
pub fn Outcome.world(self) -> read World { @stubbed else @whole }

// What has become of a feature. A size is the whole image's, with that one choice reversed.
pub type Fate = left_out(Size) | kept(Size) | lost | unused

// This packs a trial image for each feature that's left out or kept, so it can be slow.
pub fn Outcome.fates(self) -> List<Fate> {
  claim never panics
  claim result.size == @fitter.features.names.size

  // Rule 14: a feature is never unused if one of its methods would stay with nothing left out.
  claim every id, stub in @fitter.features.stubs {
    if mark.mark(@whole.image) returns all_in and all_in.has(:method(id)) {
      result[stub.feature] is not :unused
    }
  }

  // The features that have a method that stays, and those that have one that's lost.
  var staying = Set<Size>(), losing = Set<Size>()
  for id, stub in @fitter.features.stubs {
    invariant every done, its in @fitter.features.stubs {
      if not _rest.has(done) and (@marks.has(:method(done)) or @losses.lost.has(done)) {
        staying.has(its.feature) or losing.has(its.feature)
      }
    }

    if @marks.is_live(:method(id)) { staying.add(stub.feature) }
    if @losses.lost.has(id) { losing.add(stub.feature) }
  }

  var found = List<Fate>()
  for feature, is_out in @left_out {
    invariant found.size == feature and every done, fate in found {
      if fate is :unused { not staying.has(done) and not losing.has(done) }
    }

    found.push(
      if is_out {
        :left_out(@fitter.size_if_reversed(@left_out, feature))
      } else if staying.has(feature) {
        :kept(@fitter.size_if_reversed(@left_out, feature))
      } else if losing.has(feature) {
        :lost
      } else {
        :unused
      }
    )
  }

  found
}
