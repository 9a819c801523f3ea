// Opens a database's folder to read it or to change it.
//
// Changes take turns, by a lock on writer.lock. A query never waits for one: it reads the pages of
// the catalog that it started with. It shares a lock on the folder meanwhile, which tells a writer
// not to reuse the space of older pages.
import io
import ./catalog { Catalog }
import ./failure { Failure }
import ./run_writer { RunWriter }

pub fn create(folder: Path, empty: Catalog) {
  io.make_folders(folder)

  // Even with no catalog there, a new table could overwrite the file of an old one.
  if io.list_names(folder).any(name => not name.starts_with(".")) {
    fail Failure.invalid("the folder isn't empty")
  }

  io.save_new("{folder}/catalog", catalog.encode(empty))
}

pub fn read<T: Owned, E>(folder: Path, query: fn(Catalog) -> T fails E) -> T {
  require_database(folder)
  _reading = io.lock("{folder}/", shared: true)
  query(load(folder))
}

// Runs one transaction. If it fails, nothing has changed.
pub fn change<T: Owned, E>(folder: Path, work: fn(edit Catalog, edit RunWriter) -> T fails E) -> T {
  // It starts from a catalog that's durable, and succeeds only once its own is.
  claim before load(_) { io.sync(folder) returned _ }
  claim if succeeds { io.save returned _ }

  require_database(folder)
  _writing = io.lock("{folder}/writer.lock")

  // The last writer may have been killed before its catalog was durable. A power cut could then
  // bring back the one before, whose pages this writer is about to overwrite.
  io.sync(folder)

  var current = load(folder)
  var writer = RunWriter.new(folder, current.page_size, may_reuse_space: has_no_readers(folder))
  outcome = work(edit current, edit writer)
  io.save("{folder}/catalog", catalog.encode(current))
  outcome
}

fn require_database(folder: Path) {
  if not io.exists("{folder}/catalog") {
    fail Failure.invalid("there's no database in that folder")
  }
}

fn has_no_readers(folder: Path) -> Bool {
  _alone = io.lock("{folder}/", 0s) catch io.Error { reason: :busy, .. } { return false }
  true
}

fn load(folder: Path) -> Catalog {
  file = io.read("{folder}/catalog")
  loaded = catalog.decode(file) else fail Failure.damaged("both copies of the catalog are damaged")
  if not catalog.has_both_copies(file) {
    io.print_error("candor: one of the catalog's two copies is damaged, until it's next saved")
  }

  loaded
}
