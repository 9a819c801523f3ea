// Changes runs by copy-on-write. A changed page goes to a part of the file that the saved catalog
// doesn't refer to, so nothing has changed for anyone until a new catalog is saved.
import io
import ./pages { Entry, PageRef }
import ./runs { Run }
import ./spans { Span, SpanSet }

// Pages start on a disk block, so that a torn write can't reach a neighbor.
const disk_block_size = 4096

// Sets a key's value, or removes the key if the value is none.
pub data Edit { key: List<u8>, value: List<u8>? }

pub fn setting(take entries: List<Entry>) -> List<Edit> {
  claim result == (old entries).map(entry => Edit { key: entry.key, value: entry.value })

  var edits = List<Edit>()
  for entry in take entries { edits.push(Edit { key: entry.key, value: entry.value }) }
  edits
}

pub data Change {
  edits: List<Edit>,                     // In order of their keys, with no key twice.
  cleared: SpanSet = SpanSet.of([]),     // The entries to remove before the edits are made.
  expendable: SpanSet = SpanSet.of([]),  // An unreadable page in here may be replaced.
}

// The unused parts of a file: the gaps between its pages, last one first, and all from `end` on.
data FreeSpace { gaps: List<(Int, Int)>, end: Int }

// Writes the pages of one transaction.
pub type RunWriter {
  folder: Path,
  page_size: Int,
  may_reuse_space: Bool,  // False if a query may still be reading the pages of an older catalog.
  free_by_file: Map<Text, FreeSpace> = Map(),
}

pub fn RunWriter.new(folder: Path, page_size: Int, may_reuse_space: Bool) -> RunWriter {
  RunWriter { folder, page_size, may_reuse_space }
}

// Makes the change and syncs it. A page that fails its checks is left as it is unless it's
// expendable, and the ranges of those that were left are returned.
pub fn RunWriter.apply(edit self, edit run: Run, change: Change) -> List<Span> {
  claim if succeeds {
    after io.File.write_at(_, _, _) returned _ { io.File.sync returned _ }
  }

  if change.edits.is_empty() and change.cleared.is_empty() and change.expendable.is_empty() {
    return []
  }

  // It's opened only for a page to write, so one that the disk can't open stops no other work.
  var file: io.File? = none
  reader = run.open(@folder)
  var refs = List<PageRef>(), skipped = List<Span>(), rest = change.edits[..]
  for position, ref in run.pages {
    edits = rest[..rest.partition_point(one => one.key.less(ref.keys.high))]
    rest = rest[edits.size..]
    is_expendable = change.expendable.covers(ref.keys)
    if edits.is_empty() and not change.cleared.overlaps(ref.keys) and not is_expendable {
      add_ref(edit refs, ref)
      continue
    }

    page = reader.page(position)
    if page is none and not is_expendable {
      skipped.push(ref.keys)
      add_ref(edit refs, ref)
      continue
    }

    if file is none { file = @open_file(run) }
    some(opened) = file else never
    var stored = page?.entries() else []
    stored.retain(entry => not change.cleared.has(entry.key))
    for written in @write_pages(opened, run.file_name, ref.keys, merge(stored, edits)) {
      add_ref(edit refs, written)
    }
  }

  if not runs.cover_every_key(refs) { panic("the edits are in order, so the new pages are") }
  if file is some(opened) { opened.sync() }
  run.pages = refs
  for ref in refs { run.file_size = max(run.file_size, ref.offset + ref.size) }
  skipped
}

fn RunWriter.open_file(edit self, run: Run) -> io.File {
  file = io.open_to_write("{@folder}/{run.file_name}")

  // This is worked out once for each file, since the pages that this transaction replaces are still
  // in use until it's saved.
  if not @free_by_file.has(run.file_name) {
    @free_by_file[run.file_name] = @free_space(run)

    // Space that the file gained before a sync failed may never be saved, until it's cut off.
    if file.size() > run.file_size { file.resize(run.file_size) }
  }

  file
}

// Only empty pages are joined. Any other keeps its range until it's rewritten, so a range that was
// found to be unreadable always matches its page.
fn add_ref(edit refs: List<PageRef>, ref: PageRef) {
  if ref.count == 0 and refs.last()?.count == 0 {
    refs[refs.size - 1].keys.high = ref.keys.high
  } else {
    refs.push(ref)
  }
}

fn merge(take stored: List<Entry>, edits: [Edit]) -> List<Entry> {
  var merged = List<Entry>(), next = 0
  for entry in take stored {
    var is_replaced = false
    while next < edits.size and not entry.key.less(edits[next].key) {
      is_replaced = edits[next].key == entry.key
      add_edit(edit merged, edits[next])
      next += 1
    }

    if not is_replaced { merged.push(entry) }
  }

  for one in edits[next..] { add_edit(edit merged, one) }
  merged
}

fn add_edit(edit entries: List<Entry>, one: Edit) {
  if one.value is some(value) { entries.push(Entry { key: one.key, value }) }
}

// Writes the entries as one or more pages, which share the range `keys` between them.
fn RunWriter.write_pages(
  edit self,
  file: io.File,
  file_name: Str,
  keys: Span,
  entries: [Entry],
) -> List<PageRef> {
  var refs = List<PageRef>(), start = 0
  for end in pages.page_ends(entries, @page_size) {
    bytes = pages.encode(entries[start..end])
    offset = if bytes.is_empty() { 0 } else { @allocate(file_name, bytes.size) }
    if not bytes.is_empty() { file.write_at(offset, bytes) }
    low = if start == 0 { keys.low } else { entries[start].key }
    high = if end == entries.size { keys.high } else { entries[end].key }
    checksum = pages.checksum(bytes)
    refs.push(PageRef {
      keys: Span { low, high },
      offset,
      size: bytes.size,
      count: end - start,
      checksum,
    })

    start = end
  }

  refs
}

fn RunWriter.in_blocks(self, size: Int) -> Int { size.round_up(min(@page_size, disk_block_size)) }

fn RunWriter.free_space(self, run: Run) -> FreeSpace {
  var used = run.pages.map(ref => (Int(ref.offset), @in_blocks(ref.offset + ref.size)))
  used.sort()
  var gaps = List<(Int, Int)>(), end = 0
  for (start, stop) in used {
    if start > end { gaps.push((end, start)) }
    end = max(end, stop)
  }

  if @may_reuse_space { return FreeSpace { gaps: gaps.reversed(), end } }
  FreeSpace { gaps: [], end: @in_blocks(run.file_size) }
}

// A gap that's too small is passed over until the next transaction, which keeps this quick.
fn RunWriter.allocate(edit self, file_name: Str, size: Int) -> Int {
  needed = @in_blocks(size)
  edit free = @free_by_file.get(file_name) else panic("`open_file` has found the file's free space")
  while free.gaps.pop() is some((start, end)) {
    if end - start < needed { continue }
    free.gaps.push((start + needed, end))
    return start
  }

  free.end += needed
  free.end - needed
}
