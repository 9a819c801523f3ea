// The page: the unit that's read, written and checksummed, in tables, indexes and summaries alike.
import cursor
import xxh
import ./cells { Kind }
import ./spans { Span }

pub data Entry { key: List<u8>, value: List<u8> }

pub spec fn are_sorted(entries: [Entry]) -> Bool {
  every j in 0..entries.size {
    every i in 0..j { not entries[j].key.less(entries[i].key) }
  }
}

// Returns the part of a sorted list whose keys are in a range.
pub fn entries_within(entries: [Entry], keys: Span) -> [Entry] {
  from entries
  claim if are_sorted(entries) {
    every entry in result { spans.is_within(entry.key, keys) }
  }

  rest = entries[entries.partition_point(entry => entry.key.less(keys.low))..]
  rest[..rest.partition_point(entry => entry.key.less(keys.high))]
}

// The kinds of the cells in every entry of one table, index or summary.
pub data Layout { key: List<Kind>, value: List<Kind> }

// Where a page is, and what it should hold. The checksum is kept here and not in the page, so that
// a write that was lost or went to the wrong place fails it too.
pub data PageRef { keys: Span, offset: Size, size: Size, count: Size, checksum: u64 }

// Where an entry's key and value are in a page's bytes.
data Slot { key_start: Int, key_end: Int, value_start: Int, value_end: Int }

// A page that has passed its checks. Only `verify` makes one.
pub type Page { bytes: List<u8>, slots: List<Slot> }

pub fn checksum(bytes: [u8]) -> u64 { xxh.xxh64(bytes) }

// The sum of these stands for several entries, in any order.
pub fn entry_checksum(key: [u8], value: [u8]) -> u64 { xxh.xxh64(value, seed: xxh.xxh64(key)) }

pub fn encode(entries: [Entry]) -> List<u8> {
  var bytes = List<u8>()
  for entry in entries {
    cursor.put_length_prefixed(edit bytes, entry.key)
    cursor.put_length_prefixed(edit bytes, entry.value)
  }

  bytes
}

// A page passes if it has the right checksum and number of entries, and its entries fit the layout
// and are in order, within the page's range of keys.
pub fn verify(take bytes: List<u8>, ref: PageRef, layout: Layout) -> Page? {
  claim if result is some(passed) { passed.matches(ref) }

  if checksum(bytes) != ref.checksum { return none }
  slots = find_slots(bytes) catch _ { return none }
  page = Page { bytes, slots }
  if page.count() != ref.count { return none }
  for at in 0..page.count() {
    key = page.key(at)
    if not cells.has_kinds(key, layout.key) { return none }
    if not cells.has_kinds(page.value(at), layout.value) { return none }
    if at > 0 and not page.key(at - 1).less(key) { return none }
    if not ref.keys.has(key) { return none }
  }

  page
}

// Whether this is the page that `ref` describes: it has its checksum, and no key out of its range.
pub spec fn Page.matches(self, ref: PageRef) -> Bool {
  xxh.xxh64(@bytes) == ref.checksum
    and every at in 0..@slots.size { spans.is_within(@key(at), ref.keys) }
}

fn find_slots(bytes: [u8]) -> List<Slot> {
  var input = cursor.new(bytes), slots = List<Slot>()
  while not input.is_at_end() {
    key_size = input.length_prefixed().size
    key_end = input.position()
    value_size = input.length_prefixed().size
    value_end = input.position()
    slots.push(Slot {
      key_start: key_end - key_size,
      key_end,
      value_start: value_end - value_size,
      value_end,
    })
  }

  slots
}

pub fn Page.count(self) -> Size { @slots.size }

pub fn Page.key(self, at: Int) -> [u8] { @bytes[@slots[at].key_start..@slots[at].key_end] }

pub fn Page.value(self, at: Int) -> [u8] { @bytes[@slots[at].value_start..@slots[at].value_end] }

pub fn Page.entry(self, at: Int) -> Entry { Entry { key: copy @key(at), value: copy @value(at) } }

pub fn Page.entries(self) -> List<Entry> { List.filled_by(@count(), at => @entry(at)) }

// Returns the position of a key's entry.
pub fn Page.find(self, key: [u8]) -> Int? {
  at = @slots.partition_point(slot => @bytes[slot.key_start..slot.key_end].less(key))
  if at < @count() and @key(at) == key { at } else { none }
}

// Returns where to cut entries into pages of about `page_size` bytes, as the end of each page. The
// pages come out even, so that adding one entry to a full page doesn't leave a tiny one behind.
pub fn page_ends(entries: [Entry], page_size: Int) -> List<Int> {
  total = entries.sum(stored_size)
  target = total.ceil_div(max(1, total.ceil_div(page_size)))
  var ends = List<Int>(), size = 0
  for at, entry in entries {
    if size > 0 and size + stored_size(entry) > page_size or size >= target {
      ends.push(at)
      size = 0
    }

    size += stored_size(entry)
  }

  ends.push(entries.size)
  ends
}

// This is an estimate, which is exact for an entry of ordinary size.
fn stored_size(entry: Entry) -> Int { entry.key.size + entry.value.size + 2 }
