// Tests for a disk that fails to read.
import io
import system { Disk, FsError, OpenFile, Stat }
import server/scenarios { CommandResult, run_command }
import ./helpers { ann_and_bob, candor, ok }
import ./main

// Fails the reads of one file, or just the one that has this number.
type FailingDisk { file: Stat, only: Int?, reason: FsError, reads: Int = 0 }

FailingDisk is Disk {
  forward open, open_like, open_to_change, open_above, save_target, draft, draft_in_turn, draft_like
  forward create_to_replace, publish, copy_range, read_at_yielding, write_at, sync, sync_yielding

  forward resize,
    reserve,
    truncate_and_reopen,
    size,
    stat_file,
    lock,
    is_locked,
    sync_parent,
    unlink

  forward keep_open, free_space, close, real_path

  fn read_at(edit self, file: OpenFile, at: Int, edit into: [u8]) -> Disk.read_at {
    if Disk.stat_file(file) is :ok(stat) and stat.is_same_file(@file) {
      @reads += 1
      if @only is none or @only == @reads { return :failed(@reason) }
    }

    Disk.read_at(file, at, edit into)
  }
}

// The variables FAIL, ONLY and REASON set up the disk for one command.
fn main_on_failing_disk() -> u8 {
  name = Env.get("FAIL") else return main.main()
  file = (io.stat("db/{name}") catch _ { none }) else panic("the test names a file that's there")
  only = Env.get("ONLY")?.to_int()
  reason = FsError.from_name(Env.get("REASON") else "other") else panic("the test names a reason")
  with Disk = FailingDisk { file, only, reason } { main.main() }
}

fn failing(file: Str, command: Str, input: Str = "") -> CommandResult {
  run_command("FAIL={file} db {command}", input: input)
}

fn with_index(scene: fn()) {
  scenarios.run(main_on_failing_disk, autostart: false, () => {
    _ = ok("init --practice")
    _ = ok("create-table t id:int owner:text year:int")
    _ = ok("create-index i t year")
    _ = ok("put t -", ann_and_bob)
    scene()
  })
}

test "an index that the disk fails to read doesn't stop the work on its table" with scenarios {
  with_index(() => {
    expect failing("i.index", "find t --by year") == CommandResult {
      stdout: "id,owner,year\n2,bob,2029\n1,ann,2031\n",
      stderr: "candor: went around a page of i that fails its checks\n",
    }

    expect failing("i.index", "put t -", "id,owner,year\n3,cy,2040\n")
      == CommandResult { stdout: "1 added, 0 replaced\n" }
    checked = failing("i.index", "check")
    expect checked.exit_code == 1
    expect checked.stdout.contains("  bad page 1 of i: 2 entries, all keys -> repair i\n")
    expect failing("i.index", "repair").exit_code == 0
    expect candor("check").exit_code == 0
  })
}
