// Gives new numbers to the things of one kind that are kept: from 0, in order, and with no gaps.

pub type Numbering {
  pub readonly old_numbers: List<u32>,   // for each thing that's kept
  pub readonly new_numbers: List<u32?>,  // for each thing in the original
}

pub fn Numbering.new(is_kept: [Bool]) -> Numbering {
  require is_kept.size <= u32.max_value()

  var old_numbers = List<u32>(), new_numbers = List<u32?>()
  for index, keep in is_kept {
    if keep {
      new_numbers.push(u32(old_numbers.size))
      old_numbers.push(u32(index))
    } else {
      new_numbers.push(none)
    }
  }

  Numbering { old_numbers, new_numbers }
}

pub fn Numbering.of(self, old_number: u32) -> u32 {
  @new_numbers[old_number] else panic("whatever a kept thing refers to is kept too")
}

test "the gaps close, and the order stays" {
  numbering = Numbering([false, true, false, true])
  expect numbering.old_numbers == [1, 3] and numbering.new_numbers == [none, 0, none, 1]
  expect numbering.of(3) == 1
}
