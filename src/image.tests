import ./helpers { plain_image_size, plain_layout }
import ./tables { TableSet, set_count }

// The image may run past the handheld's last address.
fn lay_out(memory: Memory, start: u16) -> Image { fill(Placement(memory.tables, start), memory) }

test "a layout, worked by hand" {
  image = lay_out(Memory.new(TableSet.of(:squares).union(TableSet.of(:coarse_logs))), 0x0aff)
  expect "{image}" == "squares_low = $0B00\nsquares_high = $0C00\ncoarse_logs_low = $0D01"
  expect image.bytes[..5] == [255, 0, 1, 4, 9] and image.bytes.size == 1 + 256 + 256 + 1 + 128
}

fn expect_plain_layout(memory: Memory, start: u16) {
  image = lay_out(memory, start)
  (bytes, labels) = plain_layout(memory, start)
  expect image.start == start and image.bytes == bytes
  expect image.addresses.map((run, address) => ("{run.name}", address)) == labels
}

test "any tables are laid out as they are the plain way" (tables: TableSet, start: u16) {
  expect_plain_layout(Memory.new(tables), start)
}

test "so are all of the tables, from every place in a page" {
  memory = Memory.new(TableSet { bits: set_count - 1 })
  for start in 0x2000..0x2100 { expect_plain_layout(memory, u16(start)) }
}

test "an image is said to fit just when it can be made" (tables: TableSet, start: u16) {
  memory = Memory.new(tables)
  size = plain_layout(memory, start).0.size

  // The second start is the last one with the same gaps that leaves room for them.
  last = Int(start) + (address_count - max(size, 1) - start).floor_div(page_size) * page_size
  for address in [Int(start), last, last + page_size].filter_map(at => u16.of(at)) {
    for spare_bytes in [max(size - 1, 0), size, 1 << 56] {
      is_made = (Image.new(memory, address, spare_bytes).start == address) catch _ { false }
      expect image_fits(tables, address, spare_bytes) == is_made
      expect is_made == (plain_image_size(tables, address, spare_bytes) is not none)
    }
  }
}
