// A list of lists in two allocations. An image has millions of short lists, such as the links of
// each method, and a List for each would cost more than the items do.

pub type Rows<T> {
  pub readonly items: List<T> = [],
  pub readonly ends: List<Size> = [],  // where each finished row ends in `items`
}
  claim every i, end in @ends {
    end <= @items.size and every j in 0..i { @ends[j] <= end }
  }

pub spec fn Rows.row_count(self) -> Int { @ends.size }

// A finished row. Unlike `row`, this has a value for any index.
pub spec fn Rows.at(self, index: Int) -> [T] {
  opaque

  claim every item in result { @items.has(item) }

  if not 0 <= index < @ends.size { return [] }
  @items[(if index == 0 { 0 } else { @ends[index - 1] })..@ends[index]]
}

// The row that's being built.
pub spec fn Rows.open_row(self) -> [T] {
  opaque

  @items[(if @ends.size == 0 { 0 } else { @ends[@ends.size - 1] })..]
}

pub fn Rows.new<T>() -> Rows<T> {
  claim result.items.size == 0 and result.row_count() == 0 and result.open_row().size == 0

  Rows {}
}

// Adds to the row that's being built.
pub fn Rows.push(edit self, take item: T) {
  claim @items == old @items + [item] and @open_row() == (old self).open_row() + [item]
  claim @row_count() == (old self).row_count()
  claim every index in 0..@row_count() { @at(index) == (old self).at(index) }

  @items.push(item)
}

pub fn Rows.extend<T: Plain>(edit self, items: [T]) {
  claim @open_row() == (old self).open_row() + items
  claim @row_count() == (old self).row_count()
  claim every index in 0..@row_count() { @at(index) == (old self).at(index) }

  @items.extend(items)
}

// Finishes the row that's being built, which may be empty, and begins the next.
pub fn Rows.end_row(edit self) {
  spec finished = (old self).row_count()
  claim @row_count() == finished + 1 and @open_row().size == 0
  claim @at(finished) == (old self).open_row()
  claim every index in 0..finished { @at(index) == (old self).at(index) }

  @ends.push(@items.size)
}

pub fn Rows.row(self, index: Int) -> [T] {
  require 0 <= index < @ends.size
  claim never panics
  claim result == @at(index)

  start = if index == 0 { 0 } else { @ends[index - 1] }
  @items[start..@ends[index]]
}

// An item, and the row that it belongs in.
pub data Entry<T> { row: u32, item: T }

// The items that the first `count` entries put in a row.
spec fn items_in<T: Plain>(entries: [Entry<T>], count: Int, row: Int) -> [T] {
  require 0 <= count <= entries.size
  claim every i in 0..count {
    if entries[i].row == row { result.has(entries[i].item) }
  }

  claim every item in result {
    any i in 0..count { entries[i].row == row and entries[i].item == item }
  }

  claim result.size <= count
  decreases count

  if count == 0 { return [] }
  before = items_in(entries, count - 1, row)
  if entries[count - 1].row == row { before + [entries[count - 1].item] } else { before }
}

// How many of the first `count` entries belong in earlier rows.
spec fn start_of<T: Plain>(entries: [Entry<T>], count: Int, row: Int) -> Int {
  require 0 <= count <= entries.size
  claim 0 <= result <= count
  claim if row <= 0 { result == 0 }
  claim if every entry in entries { entry.row < row } { result == count }
  decreases count

  if count == 0 { return 0 }
  start_of(entries, count - 1, row) + Int(entries[count - 1].row < row)
}

proof fn rows_are_apart<T: Plain>(entries: [Entry<T>], count: Int, row: Int, later: Int) {
  require 0 <= count <= entries.size, row < later

  spec end = start_of(entries, count, row) + items_in(entries, count, row).size
  claim end <= start_of(entries, count, later)
  claim if later == row + 1 { end == start_of(entries, count, later) }

  decreases count

  if count > 0 { rows_are_apart(entries, count - 1, row, later) }
}

proof fn row_only_grows<T: Plain>(entries: [Entry<T>], count: Int, more: Int, row: Int) {
  require 0 <= count <= more <= entries.size
  claim items_in(entries, count, row).size <= items_in(entries, more, row).size
  decreases more

  if count < more { row_only_grows(entries, count, more - 1, row) }
}

// Sorts items into rows by counting, and keeps their order within a row.
pub fn grouped<T: Plain>(row_count: Size, entries: [Entry<T>]) -> Rows<T> {
  proved require every entry in entries { entry.row < row_count }
  claim never panics
  claim result.row_count() == row_count
  claim every entry in entries { result.at(entry.row).has(entry.item) }
  claim every row in 0..row_count {
    every item in result.at(row) {
      any entry in entries { entry.row == row and entry.item == item }
    }
  }

  spec all = entries.size
  var ends = row_starts(row_count, entries), items = entries.map(entry => entry.item)
  for at, entry in entries {
    invariant every row, end in ends {
      end == start_of(entries, all, row) + items_in(entries, at, row).size
    }

    invariant every row in 0..row_count {
      every k, item in items_in(entries, at, row) {
        items.get(start_of(entries, all, row) + k) == item
      }
    }

    spec place = ends[entry.row]
    prove place < start_of(entries, all, entry.row + 1) by {
      row_only_grows(entries, at + 1, all, entry.row)
      rows_are_apart(entries, all, entry.row, entry.row + 1)
    }

    prove every row in 0..entry.row { ends[row] <= place } by {
      row_only_grows(entries, at, all, row)
      rows_are_apart(entries, all, row, entry.row)
    }

    prove every row in entry.row + 1..row_count { place < start_of(entries, all, row) } by {
      row_only_grows(entries, at + 1, all, entry.row)
      rows_are_apart(entries, all, entry.row, row)
    }

    items[ends[entry.row]] = entry.item
    ends[entry.row] += 1
  }

  prove every row, end in ends { end == start_of(entries, all, row + 1) } by {
    rows_are_apart(entries, all, row, row + 1)
  }

  prove every row, end in ends {
    every earlier in 0..row { ends[earlier] <= end }
  } by {
    rows_are_apart(entries, all, earlier, row)
  }

  rows = Rows { items, ends }
  prove every row in 0..row_count { rows.at(row) == items_in(entries, all, row) } by {
    unfold rows.at(row)
  }

  rows
}

// Returns where each row will start.
fn row_starts<T: Plain>(row_count: Size, entries: [Entry<T>]) -> List<Size> {
  proved require every entry in entries { entry.row < row_count }
  claim never panics
  claim result.size == row_count
  claim every row, start in result { start == start_of(entries, entries.size, row) }

  var sizes = List<Size>.filled(row_count, 0)
  for at, entry in entries {
    invariant every row, size in sizes { size == items_in(entries, at, row).size }

    sizes[entry.row] += 1
  }

  var total: Size = 0
  for row in 0..row_count {
    invariant total == start_of(entries, entries.size, row)
    invariant every done in 0..row { sizes[done] == start_of(entries, entries.size, done) }
    invariant every left in row..row_count {
      sizes[left] == items_in(entries, entries.size, left).size
    }

    proof rows_are_apart(entries, entries.size, row, row + 1)
    total += replace(edit sizes[row], total)
  }

  sizes
}

test "rows read back as they were built" (lists: List<List<u8>>) {
  var rows = Rows<u8>()
  for list in lists {
    rows.extend(list)
    rows.push(7)
    rows.end_row()
    rows.end_row()
  }

  for index, list in lists {
    expect rows.row(2 * index) == list + [7]
    expect rows.row(2 * index + 1).is_empty()
  }
}

test "grouping keeps each row's items in order" (items: List<u8>) {
  rows = grouped(4, items.map(item => Entry { row: item % 4, item }))
  for row in 0..4 {
    expect rows.row(row) == items.filter(item => item % 4 == row)
  }
}
