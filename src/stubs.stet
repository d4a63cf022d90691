// Leaves features out of an image. `left_out` has a flag for each feature.
import ./features { Features, Stub }
import ./image { Image, Link, MethodId }
import ./mark { Marks }
import ./rows { Rows }

// Returns the stub that replaces a method, if one does.
pub fn stub_for(spare: Features, left_out: [Bool], id: MethodId) -> read Stub? {
  proved require left_out.size == spare.names.size

  stub = try spare.stubs.get(id)
  if left_out[stub.feature] { stub } else { none }
}

// Everything keeps its number, and a stub keeps its place, so it still overrides.
pub fn with_stubs(source: Image, spare: Features, left_out: [Bool]) -> Image {
  proved require source.is_well_formed() and left_out.size == spare.names.size

  var links = Rows<Link>(), code = Rows<u8>()
  for id: MethodId, _ in source.methods {
    if stub_for(spare, left_out, id) is some(stub) {
      code.extend(stub.code)
    } else {
      links.extend(source.links.row(Int(id)))
      code.extend(source.code.row(Int(id)))
    }

    links.end_row()
    code.end_row()
  }

  Image { ..source, links, code }
}

// The methods that leaving features out has changed.
pub data Losses {
  stubbed: Set<MethodId> = Set(),  // these stay, as stubs
  lost: Set<MethodId> = Set(),     // these go, but would stay with nothing left out
}

// `marks` are those of the image with its stubs in place.
pub fn losses(source: Image, spare: Features, left_out: [Bool], marks: Marks) -> Losses {
  proved require source.is_well_formed() and left_out.size == spare.names.size
  proved require marks.source.methods.size == source.methods.size

  var found = Losses {}
  if not left_out.has(true) { return found }

  whole = mark.mark(source)
  for id: MethodId, _ in source.methods {
    if marks.is_live(:method(id)) {
      if stub_for(spare, left_out, id) is not none { found.stubbed.add(id) }
    } else if whole.is_live(:method(id)) {
      found.lost.add(id)
    }
  }

  found
}
