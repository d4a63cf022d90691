// Gives new numbers to the things of one kind that are kept: from 0, in order, and with no gaps.

pub type Numbering {
  pub readonly old_numbers: List<u32>,   // for each thing that's kept
  pub readonly new_numbers: List<u32?>,  // for each thing in the original
}
  // Each list undoes the other, so no two things share a new number, and no number goes unused.
  claim every new_number, old_number in @old_numbers {
    old_number < @new_numbers.size and @new_numbers[old_number] is some(n) and n == new_number
  }
  claim every old_number, entry in @new_numbers {
    if entry is some(new_number) {
      new_number < @old_numbers.size and @old_numbers[new_number] == old_number
    }
  }

  claim @old_numbers.size <= @new_numbers.size

  // The order stays, so parents still come before their subclasses.
  claim every i in 0..@old_numbers.size {
    every j in i + 1..@old_numbers.size { @old_numbers[i] < @old_numbers[j] }
  }

pub fn Numbering.new(is_kept: [Bool]) -> Numbering {
  require is_kept.size <= u32.max_value()
  claim result.new_numbers.size == is_kept.size
  claim every index, keep in is_kept { keep == result.keeps(index) }

  var old_numbers = List<u32>(), new_numbers = List<u32?>()
  for index, keep in is_kept {
    if keep {
      new_numbers.push(u32(old_numbers.size))
      old_numbers.push(u32(index))
    } else {
      new_numbers.push(none)
    }
  }

  Numbering { old_numbers, new_numbers }
}

pub spec fn Numbering.keeps(self, old_number: Int) -> Bool {
  0 <= old_number < @new_numbers.size and @new_numbers[old_number] is not none
}

pub fn Numbering.of(self, old_number: u32) -> u32 {
  proved require @keeps(old_number)
  claim never panics
  claim result < @old_numbers.size and @old_numbers[result] == old_number

  @new_numbers[old_number] else panic("whatever a kept thing refers to is kept too")
}

test "the gaps close, and the order stays" {
  numbering = Numbering([false, true, false, true])
  expect numbering.old_numbers == [1, 3] and numbering.new_numbers == [none, 0, none, 1]
  expect numbering.of(3) == 1
}
