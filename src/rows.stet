// A list of lists in two allocations. An image has millions of short lists, such as the links of
// each method, and a List for each would cost more than the items do.

part proofs/rows

pub type Rows<T> {
  pub readonly items: List<T> = [],
  pub readonly ends: List<Size> = [],  // where each finished row ends in `items`
}
  claim every i, end in @ends {
    end <= @items.size and every j in 0..i { @ends[j] <= end }
  }

pub spec fn Rows.row_count(self) -> Int { @ends.size }

// A finished row. Unlike `row`, this has a value for any index.
pub spec fn Rows.at(self, index: Int) -> [T] {
  opaque

  claim every item in result { @items.has(item) }

  if not 0 <= index < @ends.size { return [] }
  @items[(if index == 0 { 0 } else { @ends[index - 1] })..@ends[index]]
}

// The row that's being built.
pub spec fn Rows.open_row(self) -> [T] {
  opaque

  @items[(if @ends.size == 0 { 0 } else { @ends[@ends.size - 1] })..]
}

pub fn Rows.new<T>() -> Rows<T> {
  claim result.items.size == 0 and result.row_count() == 0 and result.open_row().size == 0

  Rows {}
}

// Adds to the row that's being built.
pub fn Rows.push(edit self, take item: T) {
  claim @items == old @items + [item] and @open_row() == (old self).open_row() + [item]
  claim @row_count() == (old self).row_count()
  claim every index in 0..@row_count() { @at(index) == (old self).at(index) }

  @items.push(item)
}

pub fn Rows.extend<T: Plain>(edit self, items: [T]) {
  claim @items == old @items + items and @open_row() == (old self).open_row() + items
  claim @row_count() == (old self).row_count()
  claim every index in 0..@row_count() { @at(index) == (old self).at(index) }

  @items.extend(items)
}

// Finishes the row that's being built, which may be empty, and begins the next.
pub fn Rows.end_row(edit self) {
  spec finished = (old self).row_count()
  claim @row_count() == finished + 1 and @open_row().size == 0
  claim @at(finished) == (old self).open_row()
  claim every index in 0..finished { @at(index) == (old self).at(index) }

  @ends.push(@items.size)
}

pub fn Rows.row(self, index: Int) -> [T] {
  require 0 <= index < @ends.size
  claim never panics
  claim result == @at(index)

  start = if index == 0 { 0 } else { @ends[index - 1] }
  @items[start..@ends[index]]
}

// An item, and the row that it belongs in.
pub data Entry<T> { row: u32, item: T }

// Sorts items into rows by counting, and keeps their order within a row. It's given the entries
// twice, first to count them and then to place them, so that nobody has to store them.
pub type Grouping<T: Plain> {
  pub readonly entries: ProofOnly<List<Entry<T>>>,
  pub readonly given: ProofOnly<Size> = proof_only(0),  // how many of them, in this pass
  pub readonly is_placing: Bool = false,
  // Each row begins empty at its start, and grows to its end as the items are placed.
  pub readonly ends: List<Size>,
  items: List<T> = [],
}
  claim @given <= @entries.size <= max_entries
  claim every entry in @entries { entry.row < @ends.size }
  claim every row, end in @ends {
    end
      == items_in(@entries, @given, row).size
        + if @is_placing { start_of(@entries, @entries.size, row) } else { 0 }
  }
  claim if @is_placing {
    @items.size == @entries.size and every row in 0..@ends.size {
      every k, item in items_in(@entries, @given, row) {
        @items.get(start_of(@entries, @entries.size, row) + k) == item
      }
    }
  }

// The most that a List can hold.
pub const max_entries = 1 << 48

pub fn Grouping.new<T: Plain>(row_count: Size, entries: ProofOnly<List<Entry<T>>>) -> Grouping<T> {
  proved require entries.size <= max_entries and every entry in entries { entry.row < row_count }
  claim identical(result.entries, entries) and result.ends.size == row_count
  claim result.given == 0 and not result.is_placing

  Grouping { entries, ends: List.filled(row_count, 0) }
}

pub inline fn Grouping.add<T: Plain>(edit self, entry: Entry<T>) {
  proved require @given < @entries.size and identical(@entries[@given], entry)
  claim never panics
  claim @given == old @given + 1 and @ends.size == old @ends.size

  if @is_placing {
    spec (all, place) = (@entries.size, @ends[entry.row])

    // The item's place is inside its own row, and so in no other.
    prove place < start_of(@entries, all, entry.row + 1) by {
      row_only_grows(@entries, @given + 1, all, entry.row)
      rows_are_apart(@entries, all, entry.row, entry.row + 1)
    }

    prove every row in 0..entry.row { @ends[row] <= place } by {
      row_only_grows(@entries, @given, all, row)
      rows_are_apart(@entries, all, row, entry.row)
    }

    @items[@ends[entry.row]] = entry.item
  }

  @ends[entry.row] += 1
  @given = proof_only(@given + 1)
}

// Ends the first pass. `blank` only fills the space until the items are placed.
pub fn Grouping.start_placing<T: Plain>(edit self, blank: T) {
  proved require not @is_placing and @given == @entries.size
  claim never panics
  claim @is_placing and @given == 0 and @ends.size == old @ends.size

  var total: Size = 0
  for row in 0..@ends.size {
    invariant total == start_of(@entries, @given, row)

    // The rows that are still to come hold their sizes.
    invariant every left in row..@ends.size { @ends[left] == items_in(@entries, @given, left).size }

    proof rows_are_apart(@entries, @given, row, row + 1)
    total += replace(edit @ends[row], total)
  }

  @items = List.filled(total, blank)
  @is_placing = true
  @given = proof_only(0)
}

pub fn Grouping.finish<T: Plain>(take self) -> Rows<T> {
  spec entries = old @entries
  proved require @is_placing and @given == entries.size
  claim never panics
  claim result.row_count() == old @ends.size
  claim every entry in entries { result.at(entry.row).has(entry.item) }
  claim every row in 0..result.row_count() {
    every item in result.at(row) {
      any entry in entries { entry.row == row and entry.item == item }
    }
  }

  prove every row, end in @ends { end == start_of(entries, entries.size, row + 1) } by {
    rows_are_apart(entries, entries.size, row, row + 1)
  }

  Grouping { items, ends, .. } = take self
  rows = Rows { items, ends }

  rows
}

test "rows read back as they were built" (lists: List<List<u8>>) {
  var rows = Rows<u8>()
  for list in lists {
    rows.extend(list)
    rows.push(7)
    rows.end_row()
    rows.end_row()
  }

  for index, list in lists {
    expect rows.row(2 * index) == list + [7]
    expect rows.row(2 * index + 1).is_empty()
  }
}

test "grouping keeps each row's items in order" (items: List<u8>) {
  entries = items.map(item => Entry { row: item % 4, item })
  var grouping = Grouping<u8>(4, proof_only(entries))
  for entry in entries { grouping.add(entry) }
  grouping.start_placing(0)
  for entry in entries { grouping.add(entry) }

  rows = grouping.finish()
  for row in 0..4 {
    expect rows.row(row) == items.filter(item => item % 4 == row)
  }
}
