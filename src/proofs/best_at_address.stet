// Why no combination of offers whose image fits at an address beats the plan for that address.
part of planner

// A set that has an image has a part among the rungs, and that part has an image too.
proof fn part_fits_too(
  rungs: [Rung],
  fitting: [Rung],
  menus: [Menu],
  tables: TableSet,
  start: Int,
  spare_bytes: Int,
) {
  require are_rungs(rungs, menus), has_image(tables, start, spare_bytes)
  require every rung in rungs {
    if has_image(rung.tables, start, spare_bytes) { fitting.has(rung) }
  }

  claim is_matched(fitting, tables.bytes(), least_cycles(menus, tables))

  prove every rung in rungs {
    if tables.has_all(rung.tables) { fitting.has(rung) and rung.bytes <= tables.bytes() }
  } by {
    part_is_smaller(rung.tables, tables)
    fewer_tables_fit(rung.tables, tables, start, spare_bytes)
  }
}
