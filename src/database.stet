// Opens a database's folder to read it or to change it.
//
// Changes take turns, by a lock on writer.lock. A query never waits for one: it reads the pages of
// the catalog that it started with. It shares a lock on the folder meanwhile, which tells a writer
// not to reuse the space of older pages.
import io
import ./catalog { Catalog }
import ./catalog_files
import ./failure { Failure }
import ./run_writer { RunWriter }

pub fn create(folder: Path, empty: Catalog) {
  io.make_folders(folder)

  // Even with no catalog there, a new table could overwrite the file of an old one.
  if io.list_names(folder).any(name => not name.starts_with(".")) {
    fail Failure.invalid("the folder isn't empty")
  }

  catalog_files.create(folder, empty)
}

pub fn read<T: Owned, E>(folder: Path, query: fn(Catalog) -> T fails E) -> T {
  require_database(folder)
  _reading = io.lock("{folder}/", shared: true)
  query(catalog_files.load(folder))
}

// Runs one transaction. If it fails, nothing has changed.
pub fn change<T: Owned, E>(folder: Path, work: fn(edit Catalog, edit RunWriter) -> T fails E) -> T {
  // It starts from a catalog that's durable, and succeeds only once its own is.
  claim before catalog_files.load_to_change(_) { io.sync(folder) returned _ }
  claim if succeeds { catalog_files.save returned _ and io.save returned _ }

  require_database(folder)
  _writing = io.lock("{folder}/writer.lock")

  // The last writer may have been killed before its catalog was durable. A power cut could then
  // bring back the one before, whose pages this writer is about to overwrite.
  io.sync(folder)

  var current = catalog_files.load_to_change(folder)
  var writer = RunWriter.new(folder, current.page_size, may_reuse_space: has_no_readers(folder))
  outcome = work(edit current, edit writer)
  catalog_files.save(folder, current)
  outcome
}

fn require_database(folder: Path) {
  if not catalog_files.exist(folder) { fail Failure.invalid("there's no database in that folder") }
}

fn has_no_readers(folder: Path) -> Bool {
  _alone = io.lock("{folder}/", 0s) catch io.Error { reason: :busy, .. } { return false }
  true
}
