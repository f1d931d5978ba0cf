import system { FakeDisk }

with Fs, Disk, FileInfo, FileControl = FakeDisk.new()

fn new_pager() -> Pager { Pager(io.open_to_write("pages"), 64, Space {}) }

test "bytes of any size read back" {
  var pager = new_pager()
  contents = List.filled_by(each(1, 63, 64, 65, 1000), i => u8(i % 251))
  extent = pager.write(contents)
  _ = pager.write("something else")
  expect pager.read(extent) == contents
  expect extent.pages.size == contents.size.ceil_div(64)
}

test "a changed byte is noticed" {
  var pager = new_pager()
  extent = pager.write("ramp".repeat(20))
  pager.file.write_at(each(0..80), "?")
  expect pager.read(extent) fails Damage { problem: "the checksum of pages [0, 1] is wrong" }
}

test "a file that was cut short is noticed" {
  var pager = new_pager()
  extent = pager.write("ramp".repeat(20))
  pager.file.resize(70)
  expect pager.read(extent) fails Damage { problem: "page 1 is missing" }
}
