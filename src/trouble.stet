import system

// A failure that's the user's to mend, other than a file that can't be read or written.
pub data Trouble { message: Text }

pub Trouble is Shown {
  fn text(self) -> LogLine { "{system.unquoted_line(@message)}" }
}

// A log or a design changed or went after the round read it. That's ordinary work and no error, so
// the step that relied on it is just left for a later round.
pub data Outdated {}
