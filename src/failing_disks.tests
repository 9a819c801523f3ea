// Runs main on a disk that a command's variables set up, as in `STRICT=1 db check`. Tests get
// the one whose reads fail through `helpers.run_failing`.
import io
import system { At, Disk, FileAccess, FsError, OpenFile, OpenMode, Stat }
import ./main as program

// Fails the reads of one file, or just the one that has this number. Number 0 fails its opening.
type FailingDisk { file: Stat, only: Int?, reason: FsError, reads: Int = 0 }

FailingDisk is Disk {
  forward open_like, open_to_change, open_above, save_target, draft, draft_in_turn, draft_like
  forward create_to_replace, publish, copy_range, read_at_yielding, write_at, sync, sync_yielding
  forward resize, reserve, truncate_and_reopen, size, stat_file, lock, is_locked, sync_parent
  forward unlink, keep_open, free_space, close, real_path

  fn open(self, at: At, mode: OpenMode, access: FileAccess) -> Disk.open {
    opened = Disk.open(at, mode, access)
    if @only == 0 and opened is :ok(file) and @is_failing(file) { return :failed(@reason) }
    opened
  }

  fn read_at(edit self, file: OpenFile, at: Int, edit into: [u8]) -> Disk.read_at {
    if @is_failing(file) {
      @reads += 1
      if @only is none or @only == @reads { return :failed(@reason) }
    }

    Disk.read_at(file, at, edit into)
  }
}

fn FailingDisk.is_failing(self, file: OpenFile) -> Bool {
  Disk.stat_file(file) is :ok(stat) and stat.is_same_file(@file)
}

// Gives a failed open or read a reason that stops the command. Otherwise the command would record a
// bad page and go on, which is neither the state before it nor the one after a run with no fault.
type StrictDisk {}

StrictDisk is Disk {
  forward open_like, open_to_change, open_above, save_target, draft, draft_in_turn, draft_like
  forward create_to_replace, publish, copy_range, read_at_yielding, write_at, sync, sync_yielding
  forward resize, reserve, truncate_and_reopen, size, stat_file, lock, is_locked, sync_parent
  forward unlink, keep_open, free_space, close, real_path

  fn open(self, at: At, mode: OpenMode, access: FileAccess) -> Disk.open {
    opened = Disk.open(at, mode, access)
    if opened is :failed(:other) { :failed(:denied) } else { opened }
  }

  fn read_at(self, file: OpenFile, at: Int, edit into: [u8]) -> Disk.read_at {
    outcome = Disk.read_at(file, at, edit into)
    if outcome is :failed(:other) { :failed(:denied) } else { outcome }
  }
}

pub fn main() -> u8 {
  if Env.get("STRICT") is not none {
    return with Disk = StrictDisk {} { program.main() }
  }

  name = Env.get("FAIL") else return program.main()
  file = (io.stat("db/{name}") catch _ { none }) else panic("the test names a file that's there")
  only = Env.get("ONLY")?.to_int()
  reason = FsError.from_name(Env.get("REASON") else "other") else panic("the test names a reason")
  with Disk = FailingDisk { file, only, reason } { program.main() }
}
