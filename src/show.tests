import ./listing
import ./printed { listing_of }

const table_listing: [u8] = embed "../examples/table.txt"

test "a listing reads back as the same world" {
  world = listing.read(table_listing)
  expect listing.read(listing_of(world)) == world
}

test "objects with no labels go by their numbers" {
  source =
    listing.read("controller\nuses b\nclass A\nobject a A\nobject b A\nslots @a #m\nend").image
  expect listing_of(World { image: source })
    == "messages m\n\ncontroller\n  uses 1\n\nclass A\n\nobject 0 A\n\nobject 1 A\n  slots @0 #m\n\nend\n"
}

test "long rows are split over lines, and lose nothing" {
  world = listing.read(
    "controller\nclass A\nobject a A\n" + "slots 1 nil\ndata 00ff\n".repeat(50) + "end"
  )
  expect listing.read(listing_of(world)) == world
}
