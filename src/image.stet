// Lays out a plan's runs as one block of bytes, lined up with the handheld's pages.
import ./tables { Memory, Runs, Table, TableSet }

const page_size = 256
const address_count = 65_536
const erased: u8 = 255

// Every run that isn't empty, in the order of an image. Its name is its label for an assembler.
pub table Run                | table: Table           | is_high: Bool {
  squares_low                | :squares               | false
  upper_squares_low          | :upper_squares         | false
  squares_high               | :squares               | true
  upper_squares_high         | :upper_squares         | true
  quarter_squares_low        | :quarter_squares       | false
  upper_quarter_squares_low  | :upper_quarter_squares | false
  quarter_squares_high       | :quarter_squares       | true
  upper_quarter_squares_high | :upper_quarter_squares | true
  byte_reciprocals_low       | :byte_reciprocals      | false
  leading_reciprocals_low    | :leading_reciprocals   | false
  coarse_logs_low            | :coarse_logs           | false
  coarse_antilogs_low        | :coarse_antilogs       | false
  upper_coarse_antilogs_low  | :upper_coarse_antilogs | false
  upper_coarse_antilogs_high | :upper_coarse_antilogs | true
  fine_logs_low              | :fine_logs             | false
  fine_antilogs_low          | :fine_antilogs         | false
  upper_fine_antilogs_low    | :upper_fine_antilogs   | false
  upper_fine_antilogs_high   | :upper_fine_antilogs   | true
}

const run_count = Run.all.size

// No table's run is missing from that list.
claim every table: Table {
  Run.all.count(run => run.table == table and not run.is_high) == 1
    and Run.all.count(run => run.table == table and run.is_high) == table.entry_bytes - 1
}

pub spec fn Run.size(self) -> Int { @table.last - @table.first + 1 }

pub spec fn Run.bytes_in(self, runs: Runs) -> [u8] {
  if @is_high { runs.high } else { runs.low }
}

// The first free address once so many of the runs have been placed or left out.
pub spec fn free_after(count: Int, tables: TableSet, start: Int) -> Int {
  claim start <= result <= start + 512 * max(count, 0)

  run = Run.all.get(count - 1) else return start
  free = free_after(count - 1, tables, start)
  if tables.has(run.table) { run.first_address_from(free) + run.size() } else { free }
}

pub spec fn Run.first_address_from(self, free: Int) -> Int {
  claim free <= result < free + 256 and result.floor_mod(256) == @table.first % 256

  in_this_page = free - free.floor_mod(256) + @table.first % 256
  if in_this_page >= free { in_this_page } else { in_this_page + 256 }
}

spec fn Run.address_in(self, tables: TableSet, start: Int) -> Int {
  @first_address_from(free_after(Int(self), tables, start))
}

// The bytes to copy to the handheld at `start`, and where each run then is, in order.
pub type Image {
  pub readonly start: Int,
  pub readonly bytes: List<u8>,
  pub readonly addresses: Map<Run, Int>,
}
  claim are_apart(@addresses)

// Each run ends before any later one begins.
pub spec fn are_apart(addresses: Map<Run, Int>) -> Bool {
  every run, address in addresses {
    every later, later_address in addresses {
      if Int(run) < Int(later) { address + run.size() <= later_address }
    }
  }
}

// Whether the handheld has these bytes at an address, once the image is copied to it.
pub spec fn Image.holds(self, run: [u8], address: Int) -> Bool {
  has_at(@bytes, run, address - @start)
}

// Whether each run of upper squares begins right after the lower one, if the image has both.
pub spec fn Image.joins_squares(self) -> Bool {
  every lower, below in @addresses {
    every upper, above in @addresses {
      if upper.table.is_placed_after(lower.table) and upper.is_high == lower.is_high {
        above == below + lower.size()
      }
    }
  }
}

spec fn has_at(bytes: [u8], run: [u8], offset: Int) -> Bool {
  0 <= offset <= bytes.size - run.size and every at in 0..run.size { bytes[offset + at] == run[at] }
}

// A line for each run, to paste into an assembler.
Image is Shown {
  fn text(self) -> Text {
    @addresses.map((run, address) => "{run.name} = ${address.hex(4).upper_ascii()}").join("\n")
  }
}

pub type ImageRefusal =
  | outside_addresses
  | too_large(Size)  // It has the bytes that the image would take, with its gaps.

ImageRefusal is Shown {
  fn text(self) -> Text {
    match self {
      :outside_addresses => "the image must lie within addresses 0 to 65535"
      :too_large(bytes) =>
        "the image takes {bytes} bytes with its gaps, which is more than is spare"
    }
  }
}

// Whether some tables' image lies within the handheld's addresses, and within the spare memory.
pub spec fn has_image(tables: TableSet, start: Int, spare_bytes: Int) -> Bool {
  end = free_after(Run.all.size, tables, start)
  0 <= start <= 65_535 and end <= 65_536 and end - start <= spare_bytes
}

// Where an image's runs go, worked out from their sizes alone. Both planning for an address and
// building an image go by this, so it's the only code that knows the layout or its limits.
type Placement {
  tables: TableSet,
  start: u16,
  addresses: [Int; run_count],  // By each run's position. Only those of the tables mean anything.
  end: Int,                     // It may be past the spare memory, or the handheld's last address.
}
  claim @end == free_after(Run.all.size, @tables, @start)
  claim every run: Run {
    if @tables.has(run.table) { @addresses[Int(run)] == run.address_in(@tables, @start) }
  }

inline fn Placement.new(tables: TableSet, start: u16) -> Placement {
  claim result.tables == tables and result.start == start

  var addresses = [0; run_count], free = Int(start)
  for count, run in Run.all {
    invariant free == free_after(count, tables, start)
    invariant every done: Run {
      if Int(done) < count and tables.has(done.table) {
        addresses[Int(done)] == done.address_in(tables, start)
      }
    }

    if not tables.has(run.table) { continue }

    // The gap gives the run's address the low byte of its table's first index.
    addresses[count] = free + (run.table.first - free).floor_mod(page_size)
    free = addresses[count] + run.table.size()
  }

  Placement { tables, start, addresses, end: free }
}

// The image's bytes, with its gaps.
fn Placement.size(self) -> Size { @end - @start }

fn Placement.refusal(self, spare_bytes: Size) -> ImageRefusal? {
  if @end > address_count { return :outside_addresses }
  if @size() > spare_bytes { :too_large(@size()) } else { none }
}

pub fn image_fits(tables: TableSet, start: u16, spare_bytes: Size) -> Bool {
  claim result == has_image(tables, start, spare_bytes)

  Placement(tables, start).refusal(spare_bytes) is none
}

internal fn Image.new(memory: Memory, start: Int, spare_bytes: Size) -> Image fails ImageRefusal {
  address = u16.of(start) else fail :outside_addresses

  // With no tables, placing the runs would be most of the work.
  if memory.tables == TableSet {} { return Image { start, bytes: [], addresses: Map() } }

  placement = Placement(memory.tables, address)
  if placement.refusal(spare_bytes) is some(refusal) { fail refusal }
  fill(placement, memory)
}

// Copies each run to its address.
fn fill(placement: Placement, memory: Memory) -> Image {
  proved require placement.tables == memory.tables

  spec start = placement.start
  claim result.start == start
  claim start + result.bytes.size == free_after(Run.all.size, memory.tables, start)
  claim every run: Run { result.addresses.has(run) == memory.tables.has(run.table) }
  claim every run, address in result.addresses {
    address == run.address_in(memory.tables, start)
      and result.holds(run.bytes_in(memory.runs_of(run.table)), address)
  }

  claim result.joins_squares()

  var bytes = List<u8>(), addresses = Map<Run, Int>()
  bytes.reserve(placement.size())
  for count, run in Run.all {
    invariant start + bytes.size == free_after(count, memory.tables, start)
    invariant every done: Run {
      addresses.has(done) == (Int(done) < count and memory.tables.has(done.table))
    }

    invariant every done, address in addresses { address == done.address_in(memory.tables, start) }
    invariant every done, address in addresses { address + done.size() <= start + bytes.size }
    invariant every done, address in addresses {
      has_at(bytes, done.bytes_in(memory.runs_of(done.table)), address - start)
    }

    invariant are_apart(addresses)

    if not memory.tables.has(run.table) { continue }
    address = placement.addresses[count]
    runs = memory.runs_of(run.table)
    bytes.grow_to(address - placement.start, erased)
    bytes.extend(if run.is_high { runs.high } else { runs.low })
    addresses[run] = address
  }

  prove every lower, below in addresses {
    every upper, above in addresses {
      if upper.table.is_placed_after(lower.table) and upper.is_high == lower.is_high {
        above == below + lower.size()
      }
    }
  } by {
    no_gap_between(lower, upper, memory.tables, start)
  }

  Image { start: placement.start, bytes, addresses }
}

proof fn no_gap_between(lower: Run, upper: Run, tables: TableSet, start: Int) {
  spec below = lower.address_in(tables, start)
  spec above = upper.address_in(tables, start)
  claim if upper.table.is_placed_after(lower.table)
      and upper.is_high == lower.is_high
      and tables.has(lower.table) {
    above == below + lower.size()
  }
}

// Leaving a table out never gives a run a higher address.
pub proof fn fewer_tables_fit(fewer: TableSet, tables: TableSet, start: Int, spare_bytes: Int) {
  require tables.has_all(fewer), has_image(tables, start, spare_bytes)
  claim has_image(fewer, start, spare_bytes)

  ends_no_later(Run.all.size, fewer, tables, start)
}

proof fn ends_no_later(count: Int, fewer: TableSet, tables: TableSet, start: Int) {
  require tables.has_all(fewer)
  claim free_after(count, fewer, start) <= free_after(count, tables, start)

  if Run.all.get(count - 1) is some(run) { ends_no_later(count - 1, fewer, tables, start) }
}

pub proof fn image_holds_tables(tables: TableSet, start: Int, spare_bytes: Int) {
  require has_image(tables, start, spare_bytes)
  claim tables.bytes() <= spare_bytes

  ends_after_runs(Run.all.size, tables, start)
}

proof fn ends_after_runs(count: Int, tables: TableSet, start: Int) {
  require 0 <= count <= Run.all.size
  claim free_after(count, tables, start) - start
    >= Run.all[..count].sum(run => if tables.has(run.table) { run.size() } else { 0 })

  if count > 0 { ends_after_runs(count - 1, tables, start) }
}
