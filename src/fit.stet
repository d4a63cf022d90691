// Fits a stripped image into the controller.
import ./image { Image }
import ./packed
import ./strip

// The most bytes that the stripped image may have.
pub data Limit { bytes: Size }

Limit is Shown {
  fn text(self) -> Text { "{@bytes}" }
}

pub Limit is FromText {
  misfit = "has to be a whole number, 0 or more"

  // A number that's too large for a Size is still a good limit, and every image is within it.
  fn read(text: Str) -> Limit? { Limit { bytes: try text.parse_size_clamped() } }
}

pub data TooLarge { size: Size, limit: Limit }

pub fn check(source: Image, limit: Limit?) fails TooLarge {
  proved require source.is_well_formed()

  most = limit else return
  size = packed.encode(strip.strip(source).small).size
  if size > most.bytes { fail TooLarge { size, limit: most } }
}
