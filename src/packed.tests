import ./listing

const table_listing: [u8] = embed "../examples/table.txt"

// Adds a header and a correct checksum, so that the decoder has to look at the contents.
fn sealed(contents: [u8]) -> List<u8> {
  var file = concat([magic, [version], contents])
  file.put_le32(crc.crc32(0, file))
  file
}

test "the format, worked by hand" {
  source = listing.read("""
    class A
      method m
        creates B
        code ff
    class B < A
    object b B
      slots nil -2 @b #m
      data 07
    controller
      sends m
      builds m
      calls A.m
      uses b
    end
    """).image
  expected = sealed(concat([
    [1, 2, 1, 1],  // the totals
    [1, 'm'],
    [1, 'A', 0, 1],
    [0, 1, 8 + 2, 1, 0xff],  // A.m
    [1, 'B', 1, 0],
    [1, 4, 0, 1, 3, 2, 3, 1, 7],  // b
    [4, 0, 1, 3, 4],              // the roots
  ]))
  expect encode(source) == expected
  expect decode(expected) == source
}

test "decoding undoes encoding" {
  source = listing.read(table_listing).image
  expect decode(encode(source)) == source
  expect decode(encode(Image {})) == Image {}
}

test "any number survives in a slot" (number: Int) {
  source = listing.read("controller\nclass A\nobject a A\nslots {number}\nend").image
  expect decode(encode(source)).slots.row(0) == [:number(number)]
}

test "an image that's cut short, or has any one bit flipped, is refused" {
  var file = encode(listing.read(table_listing).image)
  for at in 0..file.size {
    expect decode(file[..at]) fails Damaged { .. }
    for bit in 0..8 {
      file[at] ^= u8(1) << bit
      expect decode(file) fails Damaged { .. }
      file[at] ^= u8(1) << bit
    }
  }
}

fn refusal(contents: [u8]) -> (Int, Problem)? {
  _ = decode(sealed(contents)) catch e { return (e.offset, e.problem) }
  none
}

test "a correct checksum doesn't excuse impossible contents" {
  expect refusal([0, 0, 0, 0, 0]) is none
  expect refusal([0, 0, 0, 0]) == (9, :bad_number)
  expect refusal([0, 0, 0, 0, 0, 0]) == (10, :wrong_total)
  expect refusal([0, 0, 1, 0, 0]) == (10, :wrong_total)
  expect refusal([0xff, 0xff, 0xff, 0x7f, 0, 0, 0, 0]) == (5, :wrong_total)
  expect refusal([1, 0, 0, 0, 1, ' ', 0]) == (9, :bad_name)
  expect refusal([2, 0, 0, 0, 1, 'm', 1, 'm', 0]) == (11, :repeated_name)
  expect refusal([0, 2, 0, 0, 1, 'A', 0, 0, 1, 'A', 0, 0, 0]) == (13, :repeated_name)
  expect refusal([0, 1, 0, 0, 1, 'A', 1, 0, 0]) == (11, :bad_parent)
  expect refusal([1, 1, 2, 0, 1, 'm', 1, 'A', 0, 2, 0, 0, 0, 0, 0, 0, 0]) == (18, :repeated_method)
  expect refusal([0, 0, 0, 0, 1, u8(each(0..8))]) == (10, :bad_reference)
  expect refusal([0, 1, 0, 1, 1, 'A', 0, 0, 0, 1, u8(each(3, 4)), 0, 0]) == (15, :bad_reference)
  expect decode([0x89, 'W', 'N', 'W', 2, 0, 0, 0, 0]) fails Damaged {
    problem: :unknown_version,
    ..,
  }
}
