// Why sorting by counting gives each row its own items.
part of rows

// The items that the first `count` entries put in a row.
spec fn items_in<T: Plain>(entries: [Entry<T>], count: Int, row: Int) -> [T] {
  require 0 <= count <= entries.size
  claim every i in 0..count {
    if entries[i].row == row { result.has(entries[i].item) }
  }

  claim every item in result {
    any i in 0..count { entries[i].row == row and entries[i].item == item }
  }

  claim result.size <= count
  decreases count

  if count == 0 { return [] }
  before = items_in(entries, count - 1, row)
  if entries[count - 1].row == row { before + [entries[count - 1].item] } else { before }
}

// How many of the first `count` entries belong in earlier rows.
spec fn start_of<T: Plain>(entries: [Entry<T>], count: Int, row: Int) -> Int {
  require 0 <= count <= entries.size
  claim 0 <= result <= count
  claim if row <= 0 { result == 0 }
  claim if every entry in entries { entry.row < row } { result == count }
  decreases count

  if count == 0 { return 0 }
  start_of(entries, count - 1, row) + Int(entries[count - 1].row < row)
}

proof fn rows_are_apart<T: Plain>(entries: [Entry<T>], count: Int, row: Int, later: Int) {
  require 0 <= count <= entries.size, row < later

  spec end = start_of(entries, count, row) + items_in(entries, count, row).size
  claim end <= start_of(entries, count, later)
  claim if later == row + 1 { end == start_of(entries, count, later) }

  decreases count

  if count > 0 { rows_are_apart(entries, count - 1, row, later) }
}

proof fn row_only_grows<T: Plain>(entries: [Entry<T>], count: Int, more: Int, row: Int) {
  require 0 <= count <= more <= entries.size
  claim items_in(entries, count, row).size <= items_in(entries, more, row).size
  decreases more

  if count < more { row_only_grows(entries, count, more - 1, row) }
}
