// What the publisher says on standard error.
import io
import printf

// A file's name may hold anything, so it mustn't be able to add a line or drive the terminal.
pub fn complain(message: Str) {
  io.print_error("sitepub: {printf.replace_control_chars(message)}")
}

pub fn warn_unreadable(failure: io.Error) { complain("warning: can't read {failure.unquoted()}") }
