// Writes the user's output files, so that a failure leaves every one of them as it was.
import file_changes
import io

pub data SameFile {}

// Writes what `fill` adds to a file, a pipe or a device.
pub fn save(path: Path, fill: fn(fn([u8]) fails io.Error) fails io.Error) {
  with_undo((edit earlier) => {
    io.save_or_print(path, add => {
      fill(add)
      remember(path, edit earlier)
    })
  })
}

// Writes two outputs, or changes neither. What went to a pipe or a device can't be taken back, so
// that's written first.
pub fn save_both(
  first: Path,
  second: Path,
  fill_first: fn(fn([u8]) fails io.Error) fails io.Error,
  fill_second: fn(fn([u8]) fails io.Error) fails io.Error,
) {
  if io.is_same_file(first, second) { fail SameFile {} }
  (is_first_file, is_second_file) = (is_replaceable(first), is_replaceable(second))
  if not is_first_file {
    save(first, fill_first)
    save(second, fill_second)
  } else if not is_second_file {
    save(second, fill_second)
    save(first, fill_first)
  } else {
    // Both drafts are whole on the disk before either takes its name.
    with_undo((edit earlier) => {
      file_changes.save_by_writer(first, draft => {
        fill_first(bytes => draft.add(bytes))
        draft.sync()
        io.save_with(second, add => {
          fill_second(add)
          remember(first, edit earlier)
          remember(second, edit earlier)
        })

        // Two names for a new file only show as the same once it exists.
        if io.is_same_file(first, second) { fail SameFile {} }
      })
    })
  }
}

data DraftDropped {}

// Whether a draft can be written for this path, and renamed over it. Only trying tells, since a
// name such as /dev/stdout can lead to an ordinary file.
fn is_replaceable(path: Path) -> Bool {
  file_changes.save_by_writer(path, _ => fail DraftDropped {}) catch e {
    match e {
      DraftDropped(_) => {}
      io.Error(problem) if problem.reason is :invalid | :not_file | :denied => return false
      io.Error(problem) => fail problem
    }
  }

  true
}

// The file that a path had just before a draft took its name, or none if it had none. An open file
// can still be read after it's been replaced.
type Earlier { path: Path, file: io.File? }

// A save can still fail at its rename, or just after. So if `change` fails, this puts back what it
// remembered.
fn with_undo<E>(change: fn(edit List<Earlier>) fails E) {
  var earlier = List<Earlier>()
  change(edit earlier) catch e {
    for each in earlier {
      each.put_back() catch problem { io.print_error("starjoin: couldn't undo a write: {problem}") }
    }

    fail e
  }
}

// Passes over what couldn't be put back: a pipe, a device, or a file that may not be read.
fn remember(path: Path, edit earlier: List<Earlier>) {
  if io.stat_no_follow(path) is none {
    earlier.push(Earlier { path, file: none })
  } else if io.stat(path) is some(found) and found.kind == :file {
    file = io.open(path) catch io.Error { reason: :denied, .. } { return }
    earlier.push(Earlier { path, file })
  }
}

fn Earlier.put_back(self) {
  if @file is some(file) {
    is_in_place = io.stat(@path) is some(found) and found.is_same_file(file.stat())
    if not is_in_place { io.save_with(@path, add => file.read_with(add)) }
  } else {
    io.remove(@path)
  }
}
