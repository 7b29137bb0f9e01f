import ./helpers { number_in }

test "a table's bytes, worked by hand" {
  memory = Memory.new(TableSet.of(:quarter_squares).union(TableSet.of(:upper_quarter_squares)))
  lower = memory.runs_of(:quarter_squares)
  upper = memory.runs_of(:upper_quarter_squares)
  expect lower.low[..6] == [0, 0, 1, 2, 4, 6] and lower.high[..6] == [0, 0, 0, 0, 0, 0]
  expect upper.low.last() == 0x01 and upper.high.last() == 0xfe  // 255 squared
}

test "only the chosen tables are built, and they take the bytes that were promised" (
  set: TableSet,
) {
  memory = Memory.new(set)
  expect Table.all.filter(table => memory.runs_of(table).bytes() > 0) == set.list()
  expect Table.all.sum(table => memory.runs_of(table).bytes()) == set.bytes()
}

test "a shared table is counted once" {
  lower = TableSet.of(:squares)
  both = lower.union(TableSet.of(:upper_squares))
  expect lower.bytes() == 258 and both.bytes() == 512 and both.union(lower).bytes() == 512
}

test "every entry reads back, and counts a lookup for each of its bytes" {
  table = each(Table.all)
  memory = Memory.new(TableSet.of(table))
  var cpu = Cpu.new()
  for index in table.first..=table.last {
    expect number_in(memory.look_up(edit cpu, table, Register(index))) == table.entry(index)
  }

  expect cpu.counts.lookups == table.bytes()
}

test "each table's slots follow those of the one before it" {
  var end = 0
  for table in Table.all {
    expect table.start == end
    end += table.size()
  }

  expect end == entry_count
}

// These were worked out apart from the code, since the claim on `runs_of` takes the entries as
// given. A row has the first and last few bytes of the low run, and then of the high one.
test "each table's first and last bytes" {
  ends: List<(Table, List<u8>, List<u8>)> = [
    (:squares, [0, 1, 0x01, 0x00], [0, 0, 0x3f, 0x40]),
    (:upper_squares, [0x01, 0x04, 0x04, 0x01], [0x41, 0x42, 0xfc, 0xfe]),
    (:quarter_squares, [0, 0, 0x80, 0x00], [0, 0, 0x3f, 0x40]),
    (:upper_quarter_squares, [0x80, 0x01, 0x02, 0x01], [0x40, 0x41, 0xfd, 0xfe]),
    (:byte_reciprocals, [128, 86, 64, 52, 3, 3, 3, 2], []),
    (:leading_reciprocals, [252, 248, 244, 240, 3, 2, 1, 0], []),
    (:coarse_logs, [0, 18, 29, 36, 125, 126, 126, 126], []),
    (:coarse_antilogs, [1, 1, 1, 1, 119, 123, 128, 133], []),
    (:upper_coarse_antilogs, [138, 144, 0x95, 0x00], [0, 0, 0x3d, 0x40]),
    (:fine_logs, [0, 36, 57, 72, 251, 251, 252, 252], []),
    (:fine_antilogs, [1, 1, 1, 1, 128, 130, 133, 136], []),
    (:upper_fine_antilogs, [138, 141, 0xc8, 0x00], [0, 0, 0x3e, 0x40]),
  ]

  for (table, low, high) in ends {
    memory = Memory.new(TableSet.of(table))
    runs = memory.runs_of(table)
    count = low.size / 2
    expect concat([runs.low.first_items(count), runs.low.last_items(count)]) == low
    expect concat([runs.high.first_items(count), runs.high.last_items(count)]) == high
  }
}

// README.md's table, for the runs that a maker may put anywhere: their tables, the index of their
// first byte, and the bytes in the low run and in the high one.
const placings: List<(List<Table>, Int, Int, Int)> = [
  ([:squares, :upper_squares], 0, 129 + 127, 129 + 127),
  ([:quarter_squares, :upper_quarter_squares], 0, 257 + 254, 257 + 254),
  ([:byte_reciprocals], 2, 127, 0),
  ([:leading_reciprocals], 128, 128, 0),
  ([:coarse_logs], 1, 128, 0),
  ([:coarse_antilogs], 0, 128, 0),
  ([:upper_coarse_antilogs], 128, 125, 125),
  ([:fine_logs], 1, 128, 0),
  ([:fine_antilogs], 0, 256, 0),
  ([:upper_fine_antilogs], 256, 249, 249),
]

test "with the runs placed as README.md says, the index alone finds each entry that's used" {
  (tables, first, low_size, high_size) = each(placings)
  memory = Memory.new(TableSet { bits: set_count - 1 })
  low = tables.flat_map(table => copy memory.runs_of(table).low)
  high = tables.flat_map(table => copy memory.runs_of(table).high)
  expect low.size == low_size and high.size == high_size

  var cpu = Cpu.new()
  for table in tables {
    for index in table.first..=table.last {
      entry = Int(low[index - first])
        + if high_size > 0 { 256 * Int(high[index - first]) } else { 0 }
      read = match tables {
        [lower, upper] => memory.look_up_across(edit cpu, lower, upper, Register(index))
        else => memory.look_up(edit cpu, table, Register(index))
      }

      expect number_in(read) == entry and memory.entry_at(table.slot(index)) == entry
    }
  }

  expect cpu.counts == Counts { lookups: low_size + high_size }
}
