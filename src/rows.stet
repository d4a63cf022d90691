// A list of lists in two allocations. An image has millions of short lists, such as the links of
// each method, and a List for each would cost more than the items do.

pub type Rows<T> {
  items: List<T> = [],
  ends: List<Size> = [],  // where each finished row ends in `items`
}

pub fn Rows.new<T>() -> Rows<T> { Rows {} }

// Sorts items into rows by counting, and keeps their order within a row. `produce` is called twice,
// and has to give the same rows and items both times. `blank` only fills the space at first.
pub fn grouped<T: Plain>(row_count: Size, blank: T, produce: fn(fn(Int, T))) -> Rows<T> {
  var ends = List<Size>.filled(row_count, 0)
  produce((row, _) => { ends[row] += 1 })

  // Each row begins empty at its start, and grows to its end as the items are placed.
  var total: Size = 0
  for edit end in ends { total += replace(edit end, total) }

  var items = List.filled(total, blank)
  produce((row, item) => {
    items[ends[row]] = item
    ends[row] += 1
  })

  Rows { items, ends }
}

// Adds to the row that's being built.
pub fn Rows.push(edit self, take item: T) { @items.push(item) }

pub fn Rows.extend<T: Plain>(edit self, items: [T]) { @items.extend(items) }

// Finishes the row that's being built, which may be empty, and begins the next.
pub fn Rows.end_row(edit self) { @ends.push(@items.size) }

pub fn Rows.row(self, index: Int) -> [T] {
  start = if index == 0 { 0 } else { @ends[index - 1] }
  @items[start..@ends[index]]
}

test "rows read back as they were built" (lists: List<List<u8>>) {
  var rows = Rows<u8>()
  for list in lists {
    rows.extend(list)
    rows.push(7)
    rows.end_row()
    rows.end_row()
  }

  for index, list in lists {
    expect rows.row(2 * index) == list + [7]
    expect rows.row(2 * index + 1).is_empty()
  }
}

test "grouping keeps each row's items in order" (items: List<u8>) {
  rows = grouped(4, u8(0), add => for item in items { add(item % 4, item) })
  for row in 0..4 {
    expect rows.row(row) == items.filter(item => item % 4 == row)
  }
}
