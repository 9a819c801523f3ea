// Keeps the catalog in two files, so that either can be lost.
//
// A save writes the spare first, and is committed by the main file. So whatever a query has seen is
// in both. Meanwhile the next main file waits under another name, which shows that the spare is one
// save ahead for that reason. Otherwise a main file that's behind has gone back, and is damaged.
import io
import ./catalog { Catalog }
import ./failure { Failure }

table CatalogFile | file_name: Str {
  main            | "catalog"
  spare           | "catalog.copy"
}

fn path_of(folder: Path, which: CatalogFile) -> Path { "{folder}/{which.file_name}" }

fn unfinished_path(folder: Path) -> Path { "{folder}/.unfinished" }

pub fn create(folder: Path, empty: Catalog) {
  file = catalog.encode(Catalog { ..empty, generation: 1 })
  io.save_new(path_of(folder, :spare), file)
  io.save_new(path_of(folder, :main), file)
}

// A file that the disk fails to look at is there, though it's damaged.
pub fn exist(folder: Path) -> Bool {
  CatalogFile.all.any(
    which => io.exists(path_of(folder, which)) catch io.Error { reason: :other, .. } { true }
  )
}

pub fn save(folder: Path, take current: Catalog) {
  // The main file gets the bytes that the spare was saved with, and only once it has been.
  claim before io.rename(from, to, _) {
    from == unfinished_path(folder)
      and to == path_of(folder, :main)
      and any prepare_main(folder_prepared, file) returned _ {
        folder_prepared == folder and write(folder, :spare, file) returned _
      }
  }

  claim if succeeds { io.rename returned _ }

  // Nothing else is written.
  claim never uses files except [prepare_main, write, io.rename]
  claim before write(_, which, _) { which is :spare }
  claim prepare_main.calls.size <= 1 and write.calls.size <= 1 and io.rename.calls.size <= 1

  current.generation += 1
  file = catalog.encode(current)
  prepare_main(folder, file)
  write(folder, :spare, file)
  io.rename(unfinished_path(folder), path_of(folder, :main))
}

fn prepare_main(folder: Path, file: [u8]) {
  // It writes these bytes to the unfinished file, once, and writes nothing else.
  claim never uses files except [
    io.exists,
    io.save,
    io.create_new,
    io.File.add,
    io.File.sync,
    io.sync,
  ]
  claim before io.save(saved, bytes, _) { saved == unfinished_path(folder) and bytes == file }
  claim before io.create_new(created, _) { created == unfinished_path(folder) }
  claim before io.File.add(opened, bytes) {
    opened.name == unfinished_path(folder).display() and bytes == file
  }

  claim io.File.add.calls.size <= 1
  claim if succeeds { io.save returned _ or io.File.add returned _ }

  path = unfinished_path(folder)

  // One that's there already may be all that speaks for the main file, so it's replaced in one
  // step.
  if io.exists(path) { return io.save(path, file) }
  draft = io.create_new(path, replacing: path_of(folder, :main))
  draft.add(file)
  draft.sync()
  io.sync(folder)
}

fn write(folder: Path, which: CatalogFile, file: [u8]) {
  claim never uses files except [io.save]
  claim before io.save(saved, bytes, _) { saved == path_of(folder, which) and bytes == file }
  claim if succeeds { io.save returned _ }

  io.save(path_of(folder, which), file)
}

pub fn load(folder: Path) -> Catalog { choose(folder).current }

// Also brings the other file into line. If that has another catalog, as after a save that was cut
// off, the change is about to overwrite its pages.
pub fn load_to_change(folder: Path) -> Catalog {
  Choice { current, state } = choose(folder)

  // Whatever the spare has is now in force, even if its save was cut off.
  if state.to_rewrite is some(:main) { io.remove(unfinished_path(folder)) }
  if state.to_rewrite is some(which) { write(folder, which, catalog.encode(current)) }
  current
}

// How the two files stand. The last two are of a database from before there was a spare, which gets
// one when it's next saved.
table State          | to_rewrite: CatalogFile? | to_warn_of: CatalogFile? {
  in_step            | none                     | none
  save_is_unfinished | :spare                   | none
  spare_is_lost      | :spare                   | :spare
  main_is_lost       | :main                    | :main
  main_is_behind     | :main                    | :main
  one_file           | none                     | none
  one_file_half_lost | none                     | :main
}

data Choice { current: Catalog, state: State }

// What the two files held when they were read.
data Contents { main: List<u8>, spare: List<u8> }

// Returns the catalog that's in force, and warns if a file is damaged.
fn choose(folder: Path) -> Choice {
  seen = Contents { main: read(folder, :main), spare: read(folder, :spare) }
  var choice = compare(folder, seen)

  // A query takes no turn, so a save may have gone on since it read the files.
  if choice.state is :main_is_behind and has_changed(folder, seen) { return choose(folder) }
  if one_file_state(seen, choice.current) is some(older) { choice.state = older }
  if choice.state.to_warn_of is some(which) { warn(which) }
  choice
}

fn compare(folder: Path, seen: Contents) -> Choice {
  main = catalog.decode(seen.main) else {
    survivor =
      catalog.decode(seen.spare) else fail Failure.damaged("both copies of the catalog are damaged")
    return Choice { current: survivor, state: :main_is_lost }
  }

  if seen.spare == seen.main { return Choice { current: main, state: :in_step } }
  match take catalog.decode(seen.spare) {
    some(spare) if is_unfinished(folder, main, spare) => Choice {
      current: main,
      state: :save_is_unfinished,
    }
    some(spare) if spare.generation > main.generation => Choice {
      current: spare,
      state: :main_is_behind,
    }
    else => Choice { current: main, state: :spare_is_lost }
  }
}

fn has_changed(folder: Path, seen: Contents) -> Bool {
  read(folder, :main) != seen.main or read(folder, :spare) != seen.spare
}

// An older build kept just the main file, and wrote the catalog in it twice.
fn one_file_state(seen: Contents, current: Catalog) -> State? {
  if current.generation != 0 or not seen.spare.is_empty() { return none }
  if catalog.has_both_halves(seen.main) { :one_file } else { :one_file_half_lost }
}

// Whether the spare is one save ahead, and that save's main file is still waiting.
fn is_unfinished(folder: Path, main: Catalog, spare: Catalog) -> Bool {
  if spare.generation != main.generation + 1 { return false }
  waiting = io.read(unfinished_path(folder)) catch io.Error { reason: :missing, .. } { [] }
  catalog.decode(waiting)?.generation == spare.generation
}

// A file that's missing, or that the disk fails to read, comes back empty, and can't be decoded.
fn read(folder: Path, which: CatalogFile) -> List<u8> {
  io.read(path_of(folder, which)) catch io.Error { reason: :missing | :other, .. } { [] }
}

fn warn(lost: CatalogFile) {
  io.print_error(
    "candor: one of the catalog's two copies is missing or damaged, until it's next saved: "
      + lost.file_name
  )
}
