fn sample() -> Catalog {
  var catalog = Catalog { page_size: 64 }
  catalog.add_table("records", [Column { name: "id", kind: :int }])
  catalog
}

test "a catalog survives damage to any one byte" {
  intact = encode(sample())
  expect has_both_copies(intact)
  for at in 0..intact.size {
    var file = copy intact
    file[at] ^= 0x81
    expect decode(file) == sample() and not has_both_copies(file)
  }
}

test "a catalog that's cut short is read only while a whole copy is left" {
  file = encode(sample())
  for size in 0..file.size {
    expect (decode(file[..size]) is none) == (size < file.size / 2)
  }
}
