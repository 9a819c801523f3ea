// Why a command didn't do all its work, with the message for the user.
pub type Failure =
  | invalid(Text)     // The request is wrong.
  | damaged(Text)     // The request is fine, but it would have to rely on damaged data.
  | unreported(Text)  // Rows were changed, but the output that says so was lost.
