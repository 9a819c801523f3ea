fn sample() -> Catalog {
  var catalog = Catalog { page_size: 64 }
  catalog.add_table("records", [Column { name: "id", kind: :int }])
  catalog
}

// The one file of a database from before there were two.
fn older_file() -> List<u8> { encode(sample()) + encode(sample()) }

test "a catalog that's damaged in any one byte, or cut short, isn't read" {
  intact = encode(sample())
  expect decode(intact) == sample()
  for at in 0..intact.size {
    var file = copy intact
    file[at] ^= 0x81
    expect decode(file) is none and decode(intact[..at]) is none
  }
}

test "an older catalog survives damage to any one byte" {
  intact = older_file()
  expect has_both_halves(intact)
  for at in 0..intact.size {
    var file = copy intact
    file[at] ^= 0x81
    expect decode(file) == sample() and not has_both_halves(file)
  }
}

test "an older catalog that's cut short is read only while a whole half is left" {
  file = older_file()
  for size in 0..file.size {
    expect (decode(file[..size]) is none) == (size < file.size / 2)
  }
}
