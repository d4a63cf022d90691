// SPEC.md's rules, as the claims use them. None of this is in the program, or calls any that is.
import ./image { Image }

pub spec fn defines(world: Image, class: Int, message: Int, method: Int) -> Bool {
  0 <= method < world.methods.size
    and Int(world.methods[method].owner) == class
    and Int(world.methods[method].message) == message
}

// Whether an instance of the class runs this method when it's sent the message.
pub spec fn answers(world: Image, class: Int, message: Int, method: Int) -> Bool {
  claim if result {
    0 <= method < world.methods.size and Int(world.methods[method].message) == message
  }

  decreases class

  if not 0 <= class < world.classes.size { return false }
  if any own in 0..world.methods.size { defines(world, class, message, own) } {
    return defines(world, class, message, method)
  }

  world.classes[class].parent is some(parent)
    and Int(parent) < class
    and answers(world, Int(parent), message, method)
}

// Whether the class answers the method's own message with it.
pub spec fn receives(world: Image, class: Int, method: Int) -> Bool {
  0 <= method < world.methods.size
    and answers(world, class, Int(world.methods[method].message), method)
}
