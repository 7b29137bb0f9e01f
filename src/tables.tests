test "a table's bytes, worked by hand" {
  memory = Memory.new(TableSet.of(:quarter_squares).union(TableSet.of(:upper_quarter_squares)))
  expect memory.bytes_of(:quarter_squares)[..12] == [0, 0, 0, 0, 1, 0, 2, 0, 4, 0, 6, 0]
  expect memory.bytes_of(:upper_quarter_squares).last_items(2) == [0x01, 0xfe]  // 255 squared
}

test "only the chosen tables are built, and they take the bytes that were promised" (
  set: TableSet,
) {
  memory = Memory.new(set)
  expect Table.all.filter(table => not memory.bytes_of(table).is_empty()) == set.list()
  expect Table.all.sum(table => memory.bytes_of(table).size) == set.bytes()
}

test "a shared table is counted once" {
  lower = TableSet.of(:squares)
  both = lower.union(TableSet.of(:upper_squares))
  expect lower.bytes() == 258 and both.bytes() == 512 and both.union(lower).bytes() == 512
}

test "every entry reads back, and counts a lookup for each of its bytes" {
  table = each(Table.all)
  memory = Memory.new(TableSet.of(table))
  var cpu = Cpu.new()
  for index in table.first..=table.last {
    expect memory.look_up(edit cpu, table, index) == table.entry(index)
  }

  expect cpu.counts.lookups == table.bytes()
}

test "each table starts where the one before it ends" {
  var end = 0
  for table in Table.all {
    expect table.start == end
    end += table.bytes()
  }

  expect end == memory_size
}
