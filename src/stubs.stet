// Leaves features out of an image. `left_out` has a flag for each feature.
import ./features { Features, Stub }
import ./image { Image, Link, MethodId }
import ./rows { Rows }

// Returns the stub that replaces a method, if one does.
pub fn stub_for(spare: Features, left_out: [Bool], id: MethodId) -> read Stub? {
  proved require left_out.size == spare.names.size

  stub = try spare.stubs.get(id)
  if left_out[stub.feature] { stub } else { none }
}

// Everything keeps its number, and a stub keeps its place, so it still overrides.
pub fn with_stubs(source: Image, spare: Features, left_out: [Bool]) -> Image {
  proved require source.is_well_formed() and left_out.size == spare.names.size

  var links = Rows<Link>(), code = Rows<u8>()
  for id: MethodId, _ in source.methods {
    if stub_for(spare, left_out, id) is some(stub) {
      code.extend(stub.code)
    } else {
      links.extend(source.links.row(Int(id)))
      code.extend(source.code.row(Int(id)))
    }

    links.end_row()
    code.end_row()
  }

  Image { ..source, links, code }
}
