// What becomes of an image once its features are chosen. `strip` saves and reports one of these,
// and `why` explains one, so they can't disagree.
import ./fit { Fitter }
import ./image { World }
import ./mark { Marks }
import ./stubs { Losses }

pub type Outcome {
  pub readonly whole: read World,  // as it was read
  pub readonly fitter: Fitter,
  pub readonly left_out: List<Bool>,
  stubbed: World?,            // none if `stubs.leave_out` made no copy
  pub readonly marks: Marks,  // what's live with the stubs in place
  pub readonly losses: Losses,
}
  claim identical(@fitter.source, @whole.image) and @left_out.size == @fitter.spare.names.size
  claim @whole.is_well_formed() and @world().is_well_formed()
  claim @world().image.methods.size == @whole.image.methods.size
  claim identical(@marks.source, @world().image) and @losses.account_for(@whole.image, @marks)

pub fn Outcome.new(whole: World, take fitter: Fitter, take left_out: List<Bool>) -> Outcome {
  proved require whole.is_well_formed() and identical(fitter.source, whole.image)
  proved require left_out.size == fitter.spare.names.size

  stubbed = stubs.leave_out(whole.image, fitter.spare, left_out) else return Outcome {
    whole,
    fitter,
    left_out,
    stubbed: none,
    marks: mark.mark(whole.image),
    losses: Losses {},
  }

  marks = mark.mark(stubbed)
  losses = stubs.losses(whole.image, fitter.spare, left_out, marks)
  Outcome {
    whole,
    fitter,
    left_out,
    stubbed: World { image: stubbed, labels: whole.labels },
    marks,
    losses,
  }
}

// The world with its stubs in place.
pub fn Outcome.world(self) -> read World { @stubbed else @whole }
