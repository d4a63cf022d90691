// Leaves features out of an image. `left_out` has a flag for each feature.
import ./features_file { Features, Stub }
import ./image { ClassId, Image, Link, MessageId, MethodId }
import ./mark { Marks }
import ./rows { Rows }
import ./rules { answers }
import ./same_answers { answers_as_before }
import ./strip

// Returns the stub that replaces a method, if one does.
pub fn stub_for(features: Features, left_out: [Bool], id: MethodId) -> read Stub? {
  proved require left_out.size == features.names.size

  stub = try features.stubs.get(id)
  if left_out[stub.feature] { stub } else { none }
}

// Rule 10: whether the left-out features' methods have become stubs, and nothing else has changed.
pub spec fn has_stubs(stubbed: Image, source: Image, features: Features, left_out: [Bool]) -> Bool {
  identical(stubbed, Image { ..source, links: stubbed.links, code: stubbed.code })
    and every id: MethodId {
      if Int(id) < source.methods.size {
        has_right_body(stubbed.links, stubbed.code, source, features, left_out, id)
      }
    }
}

spec fn has_right_body(
  links: Rows<Link>,
  code: Rows<u8>,
  source: Image,
  features: Features,
  left_out: [Bool],
  id: MethodId,
) -> Bool {
  if features.stubs.get(id) is some(stub) and left_out.get(stub.feature) == true {
    links.at(Int(id)).size == 0 and code.at(Int(id)) == stub.code
  } else {
    links.at(Int(id)) == source.links.at(Int(id)) and code.at(Int(id)) == source.code.at(Int(id))
  }
}

// Returns the image with its stubs in place, or none if nothing is left out, since `source` is that
// image already. It's the usual case, and this saves copying a large image and marking it twice.
pub fn leave_out(source: Image, features: Features, left_out: [Bool]) -> Image? {
  proved require source.is_well_formed() and left_out.size == features.names.size

  // Rule 10 holds either way.
  claim has_stubs(result else source, source, features, left_out)

  if left_out.has(true) { with_stubs(source, features, left_out) } else { none }
}

// Everything keeps its number, and a stub keeps its place, so it still overrides.
pub fn with_stubs(source: Image, features: Features, left_out: [Bool]) -> Image {
  proved require source.is_well_formed() and left_out.size == features.names.size
  claim never panics
  claim result.is_well_formed() and has_stubs(result, source, features, left_out)

  var links = Rows<Link>(), code = Rows<u8>()
  for id: MethodId, _ in source.methods {
    invariant links.row_count() == code.row_count() == Int(id)
    invariant links.open_row().size == 0 and code.open_row().size == 0
    invariant every done: MethodId {
      if Int(done) < links.row_count() {
        has_right_body(links, code, source, features, left_out, done)
      }
    }

    if stub_for(features, left_out, id) is some(stub) {
      code.extend(stub.code)
    } else {
      links.extend(source.links.row(Int(id)))
      code.extend(source.code.row(Int(id)))
    }

    links.end_row()
    code.end_row()
  }

  Image { ..source, links, code }
}

// Rule 1: a class that's still live answers a message that's still live with the method that it did
// in the original. That has its own code, or its stub's.
pub proof fn stubs_keep_answers(
  source: Image,
  features: Features,
  left_out: [Bool],
  class: ClassId,
  message: MessageId,
) {
  require source.is_well_formed(), left_out.size == features.names.size
  claim if with_stubs(source, features, left_out) returns stubbed
      and strip.strip(stubbed) returns found
      and found.marks.has(:class(class))
      and found.marks.has(:message(message)) {
    answers_as_before(found.plan, source, found.small, Int(class), Int(message))
  }

  if with_stubs(source, features, left_out) returns stubbed {
    bodies_dont_change_answers(source, stubbed, Int(class), Int(message))
  }
}

proof fn bodies_dont_change_answers(source: Image, stubbed: Image, class: Int, message: Int) {
  require identical(stubbed.classes, source.classes), identical(stubbed.methods, source.methods)
  claim every method: Int {
    answers(stubbed, class, message, method) == answers(source, class, message, method)
  }

  decreases class

  if source.classes.get(class)?.parent is some(parent) and Int(parent) < class {
    bodies_dont_change_answers(source, stubbed, Int(parent), message)
  }
}

// The methods that leaving features out has changed.
pub data Losses {
  stubbed: Set<MethodId> = Set(),  // these stay, as stubs
  lost: Set<MethodId> = Set(),     // these go, but would stay with nothing left out
}

// Whether each method that would stay with nothing left out either has a mark, or is lost.
pub spec fn Losses.account_for(self, source: Image, marks: Marks) -> Bool {
  every id: MethodId {
    if source.is_well_formed() and mark.mark(source) returns whole and whole.has(:method(id)) {
      marks.has(:method(id)) or @lost.has(id)
    }
  }
}

// `marks` are those of the image with its stubs in place.
pub fn losses(source: Image, features: Features, left_out: [Bool], marks: Marks) -> Losses {
  proved require source.is_well_formed() and left_out.size == features.names.size
  proved require marks.source.methods.size == source.methods.size
  claim result.account_for(source, marks)

  whole = mark.mark(source)
  var found = Losses {}
  for id: MethodId, _ in source.methods {
    invariant every done: MethodId {
      if Int(done) < Int(id) and whole.has(:method(done)) {
        marks.has(:method(done)) or found.lost.has(done)
      }
    }

    if marks.is_live(:method(id)) {
      if stub_for(features, left_out, id) is not none { found.stubbed.add(id) }
    } else if whole.is_live(:method(id)) {
      found.lost.add(id)
    }
  }

  found
}
