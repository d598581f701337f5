// Prints the trace, the report and any complaint, and keeps them out of the joined table.
import io
import system

// Says what went wrong, in one line on standard error.
pub fn complain(message: Str) { Log.line("starjoin: {system.unquoted_line(message)}") }

// Where the trace and the report go.
pub type Stream = stdout | stderr

// Standard output, unless the table goes there. A terminal or /dev/null keeps no table to spoil.
pub fn stream_apart_from(out: Path) -> Stream {
  is_device = io.stat(out) is some(found) and found.kind == :char_device
  if io.is_same_file(out, "/dev/stdout") and not is_device { :stderr } else { :stdout }
}

// Prints a line, and carries on if it's lost.
pub fn Stream.print_unchecked(self, line: Str) {
  match self {
    :stdout => Console.print(line)
    :stderr => io.print_error(line)
  }
}

// Prints whole lines, each with its newline. Fails if any of standard output was lost, including
// what was printed unchecked before. A loss on standard error may not change the exit code.
pub fn Stream.print_checked(self, lines: Str) {
  match self {
    :stdout => io.with_stdout(add => add(lines))
    :stderr => io.print_error(lines.trim_suffix("\n"))
  }
}
