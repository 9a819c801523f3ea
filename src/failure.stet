// The program's own failures, and the refusals that several modules share.
import ./cells

// Why a command didn't do all its work, with the message for the user.
pub type Failure =
  | invalid(Text)     // The request is wrong.
  | damaged(Text)     // The request is fine, but it would have to rely on damaged data.
  | unreported(Text)  // Rows were changed, but the output that says so was lost.

pub fn fail_bad_page(name: Str) -> never {
  fail Failure.damaged("a page of {name} fails its checks")
}

pub fn fail_row_in_bad_page(table_name: Str, key: [u8]) -> never {
  fail Failure.damaged(
    "row {cells.quoted_text(key)} belongs in a page of {table_name} that fails its checks"
  )
}

// For a page that this command has already read, and that fails now.
pub fn fail_unsteady(name: Str) -> never {
  fail Failure.damaged("a page of {name} read differently the second time; run check again")
}
