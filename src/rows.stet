// A list of lists in two allocations. An image has millions of short lists, such as the links of
// each method, and a List for each would cost more than the items do.

pub type Rows<T> {
  items: List<T> = [],
  ends: List<Size> = [],  // where each finished row ends in `items`
}

pub fn Rows.new<T>() -> Rows<T> { Rows {} }

// Adds to the row that's being built.
pub fn Rows.push(edit self, take item: T) { @items.push(item) }

pub fn Rows.extend<T: Plain>(edit self, items: [T]) { @items.extend(items) }

// Finishes the row that's being built, which may be empty, and begins the next.
pub fn Rows.end_row(edit self) { @ends.push(@items.size) }

pub fn Rows.row(self, index: Int) -> [T] {
  start = if index == 0 { 0 } else { @ends[index - 1] }
  @items[start..@ends[index]]
}

test "rows read back as they were built" (lists: List<List<u8>>) {
  var rows = Rows<u8>()
  for list in lists {
    rows.extend(list)
    rows.push(7)
    rows.end_row()
    rows.end_row()
  }

  for index, list in lists {
    expect rows.row(2 * index) == list + [7]
    expect rows.row(2 * index + 1).is_empty()
  }
}
