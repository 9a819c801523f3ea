const layout = Layout { key: [:int], value: [:text] }

fn entry(key: Int, value: Str) -> Entry {
  Entry { key: cells.encode(:int(key)), value: cells.encode(:text(copy value)) }
}

fn ref_to(entries: [Entry]) -> PageRef {
  bytes = encode(entries)
  PageRef {
    keys: Span.everything(),
    offset: 0,
    size: bytes.size,
    count: entries.size,
    checksum: checksum(bytes),
  }
}

test "a page reads back, and finds its keys" {
  entries = [entry(1, "a"), entry(5, ""), entry(300, "c")]
  page = try verify(encode(entries), ref_to(entries), layout)
  expect page.entries() == entries
  expect page.find(entries[2].key) == 2 and page.find(entry(2, "").key) is none
}

test "any flipped bit fails the page" {
  entries = [entry(1, "a"), entry(5, "b")]
  var bytes = encode(entries)
  bytes[each(0..14)] ^= u8(1) << each(0..8)
  expect verify(bytes, ref_to(entries), layout) is none
}

test "a page that was written wrongly fails despite its checksum" {
  passes = [entry(1, "a"), entry(5, "b")]
  for wrong in [[passes[1], passes[0]], [passes[0], passes[0]]] {
    expect verify(encode(wrong), ref_to(wrong), layout) is none
  }

  ref = ref_to(passes)
  expect verify(encode(passes), ref, Layout { key: [:int], value: [:int] }) is none
  expect verify(encode(passes), PageRef { ..ref, count: 3 }, layout) is none
  expect verify(encode(passes), PageRef { ..ref, keys: Span.point(passes[0].key) }, layout) is none
}

test "entries are cut into even pages" {
  entries = List.filled_by(11, n => entry(n + 1, "abcd"))  // Each takes 10 bytes.
  expect page_ends(entries[..10], 100) == [10]
  expect page_ends(entries, 100) == [6, 11]
  expect page_ends(entries[..2], 5) == [1, 2]
  expect page_ends([], 100) == [0]
}
