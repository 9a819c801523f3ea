// Keeps the catalog in two files, so that either can be lost.
//
// A save writes the spare first, and is committed by the main file. So whatever a query has seen is
// in both. Meanwhile the next main file waits under another name, which shows that the spare is one
// save ahead for that reason. Otherwise a main file that's behind has gone back, and is damaged.
import io
import ./catalog { Catalog }
import ./failure { Failure }

table Copy | file_name: Str {
  main     | "catalog"
  spare    | "catalog.copy"
}

fn path_of(folder: Path, which: Copy) -> Path { "{folder}/{which.file_name}" }

fn unfinished_path(folder: Path) -> Path { "{folder}/.unfinished" }

pub fn create(folder: Path, empty: Catalog) {
  file = catalog.encode(Catalog { ..empty, generation: 1 })
  io.save_new(path_of(folder, :spare), file)
  io.save_new(path_of(folder, :main), file)
}

// A file that the disk fails to look at is there, though it's damaged.
pub fn exist(folder: Path) -> Bool {
  Copy.all.any(which => io.exists(path_of(folder, which)) catch io.Error { reason: :other, .. } {
    true
  })
}

pub fn save(folder: Path, take current: Catalog) {
  claim before io.rename(_, _, _) {
    any prepare_main(_, file) returned _ { write(_, :spare, file) returned _ }
  }

  claim never uses files except [prepare_main, write, io.rename]
  claim before write(_, which, _) { which is :spare }
  claim if succeeds { io.rename returned _ }

  current.generation += 1
  file = catalog.encode(current)
  prepare_main(folder, file)
  write(folder, :spare, file)
  io.rename(unfinished_path(folder), path_of(folder, :main))
}

fn prepare_main(folder: Path, file: [u8]) {
  path = unfinished_path(folder)

  // One that's there already may be all that speaks for the main file, so it's replaced in one
  // step.
  if io.exists(path) { return io.save(path, file) }
  draft = io.create_new(path, replacing: path_of(folder, :main))
  draft.add(file)
  draft.sync()
  io.sync(folder)
}

fn write(folder: Path, which: Copy, file: [u8]) {
  claim if succeeds { io.save returned _ }

  io.save(path_of(folder, which), file)
}

pub fn load(folder: Path) -> Catalog { choose(folder).0 }

// Also brings the other file into line. If that has another catalog, as after a save that was cut
// off, the change is about to overwrite its pages.
pub fn load_to_change(folder: Path) -> Catalog {
  (current, other) = choose(folder)

  // Whatever the spare has is now in force, even if its save was cut off.
  if other is some(:main) { io.remove(unfinished_path(folder)) }
  if other is some(which) { write(folder, which, catalog.encode(current)) }
  current
}

// Returns the catalog that's in force, and the file that doesn't have it, if there is one.
fn choose(folder: Path) -> (Catalog, Copy?) {
  main_file = read(folder, :main)
  spare_file = read(folder, :spare)
  main = catalog.decode(main_file) else return only(catalog.decode(spare_file), lost: :main)
  if spare_file == main_file { return (main, none) }

  // A database from before there was a spare gets one when it's next saved.
  if main.generation == 0 and spare_file.is_empty() {
    if not catalog.has_both_copies(main_file) { warn(:main) }
    return (main, none)
  }

  spare = catalog.decode(spare_file) else return only(main, lost: :spare)
  if spare.generation <= main.generation { return only(main, lost: :spare) }
  if spare.generation == main.generation + 1 and unfinished_generation(folder) == spare.generation {
    return (main, :spare)
  }

  // A query takes no turn, so a save may have gone on since it read the files.
  if read(folder, :main) != main_file or read(folder, :spare) != spare_file {
    return choose(folder)
  }

  only(spare, lost: :main)
}

fn unfinished_generation(folder: Path) -> Size? {
  waiting = io.read(unfinished_path(folder)) catch io.Error { reason: :missing, .. } { [] }
  catalog.decode(waiting)?.generation
}

// A file that's missing, or that the disk fails to read, comes back empty, and can't be decoded.
fn read(folder: Path, which: Copy) -> List<u8> {
  io.read(path_of(folder, which)) catch io.Error { reason: :missing | :other, .. } { [] }
}

fn only(take survivor: Catalog?, lost: Copy) -> (Catalog, Copy?) {
  current = take survivor else fail Failure.damaged("both copies of the catalog are damaged")
  warn(lost)
  (current, lost)
}

fn warn(lost: Copy) {
  io.print_error(
    "candor: one of the catalog's two copies is missing or damaged, until it's next saved: "
      + lost.file_name
  )
}
