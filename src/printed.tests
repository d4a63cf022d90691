// What the commands print in pieces, gathered into one text.
import ./explain
import ./image { MethodId, World }
import ./mark { Marks }
import ./show
import ./stubs { Losses }

pub fn listing_of(world: World) -> Text {
  var text = ""
  show.listing(world, piece => text.add(piece))
  text
}

pub fn why(world: World, marks: Marks, id: MethodId) -> Text {
  var text = ""
  explain.why(world, marks, Losses {}, id, line => text.add(line))
  text
}
