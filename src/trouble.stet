import system

// A failure that's the user's to mend, other than a file that can't be read or written.
pub data Trouble { message: Text }

pub Trouble is Shown {
  fn text(self) -> LogLine { "{system.unquoted_line(@message)}" }
}
