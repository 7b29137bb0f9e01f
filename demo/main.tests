import system { FakeLog, FakeStdout }

test "the demo reports its plans, and calculates with the last" {
  var stdout = FakeStdout.new()
  code = with Console = edit stdout, Log = FakeLog.new() { main() }
  expect code == 0
  printed = stdout.out.utf8_lossy()

  // 120 × 105 + 60 × 82 + 12 × 1432 + 400 × 51 + 90 × 110
  expect printed.contains("""
    With 512 bytes to spare: at most 65004 cycles, with 512 bytes of tables
      squares: 258 bytes
      upper_squares: 254 bytes
      multiply 16 by 8 bits: whole squares, in 105 cycles (8 lookups, 21 additions, 2 shifts), exact
    """)

  expect printed.contains(
    "fine logarithms, in 21 cycles (3 lookups, 3 additions, 0 shifts), off by"
  )
  expect printed.contains("2000000000 / -54321 = -36818 (")
  expect printed.contains("100 * 7 is about 697 (4 lookups, 1 addition, 0 shifts)")
}

test "the demo's needs, planned for an address" {
  (spare_bytes, cycles, table_bytes, image_bytes) =
    each((1024, 53_262, 767, 1024), (2048, 41_002, 1522, 1785))
  plan = Planner(needs).plan_at(spare_bytes, 0x2000)
  expect plan.cycles == cycles and plan.tables.bytes() == table_bytes
  expect Calculator(plan).image(0x2000).bytes.size == image_bytes
}
