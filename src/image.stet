// Lays out a plan's runs as one block of bytes, lined up with the handheld's pages.
import ./tables { Memory, Table }

const page_size = 256
const address_count = 65_536
const erased: u8 = 255

// Every run that isn't empty, in the order of an image. Its name is its label for an assembler.
pub table Run                | table: Table           | is_high: Bool {
  squares_low                | :squares               | false
  upper_squares_low          | :upper_squares         | false
  squares_high               | :squares               | true
  upper_squares_high         | :upper_squares         | true
  quarter_squares_low        | :quarter_squares       | false
  upper_quarter_squares_low  | :upper_quarter_squares | false
  quarter_squares_high       | :quarter_squares       | true
  upper_quarter_squares_high | :upper_quarter_squares | true
  byte_reciprocals_low       | :byte_reciprocals      | false
  leading_reciprocals_low    | :leading_reciprocals   | false
  coarse_logs_low            | :coarse_logs           | false
  coarse_antilogs_low        | :coarse_antilogs       | false
  upper_coarse_antilogs_low  | :upper_coarse_antilogs | false
  upper_coarse_antilogs_high | :upper_coarse_antilogs | true
  fine_logs_low              | :fine_logs             | false
  fine_antilogs_low          | :fine_antilogs         | false
  upper_fine_antilogs_low    | :upper_fine_antilogs   | false
  upper_fine_antilogs_high   | :upper_fine_antilogs   | true
}

// The bytes to copy to the handheld at `start`, and where each run then is, in order.
pub type Image {
  pub readonly start: Int,
  pub readonly bytes: List<u8>,
  pub readonly addresses: Map<Run, Int>,
}

// A line for each run, to paste into an assembler.
Image is Shown {
  fn text(self) -> Text {
    @addresses.map((run, address) => "{run.name} = ${address.hex(4).upper_ascii()}").join("\n")
  }
}

pub type ImageRefusal =
  | outside_addresses
  | too_large(Size)  // It has the bytes that the image would take, with its gaps.

ImageRefusal is Shown {
  fn text(self) -> Text {
    match self {
      :outside_addresses => "the image must lie within addresses 0 to 65535"
      :too_large(bytes) =>
        "the image takes {bytes} bytes with its gaps, which is more than is spare"
    }
  }
}

internal fn Image.new(memory: Memory, start: Int, spare_bytes: Size) -> Image fails ImageRefusal {
  image = lay_out(memory, u16.of(start) else fail :outside_addresses)
  if start + image.bytes.size > address_count { fail :outside_addresses }

  // A plan is chosen by its tables' bytes alone, so their gaps may not fit.
  if image.bytes.size > spare_bytes { fail :too_large(image.bytes.size) }
  image
}

// This may run past the spare memory, or the handheld's last address.
fn lay_out(memory: Memory, start: u16) -> Image {
  var bytes = List<u8>(), addresses = Map<Run, Int>()
  for run in Run.all {
    if not memory.tables.has(run.table) { continue }
    free = Int(start) + bytes.size
    gap = (run.table.first - free).floor_mod(page_size)
    runs = memory.runs_of(run.table)
    bytes.grow_by(gap, erased)
    bytes.extend(if run.is_high { runs.high } else { runs.low })
    addresses[run] = free + gap
  }

  Image { start, bytes, addresses }
}
