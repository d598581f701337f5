// Writes the user's output files, so that a failure leaves every one of them as it was.
import file_changes { Writer }
import io
import ./printing

pub data SameFile {}

// Passes an output's bytes, a few at a time, to the function that it's given.
pub type Fill = fn(fn([u8]) fails io.Error) fails io.Error

// Writes one output to a file, a pipe or a device. A file is written as a draft, which takes the
// file's name once the closure has returned.
pub fn save(path: Path, fill: Fill) {
  with_undo((edit earlier) => {
    io.save_or_print(path, add => {
      fill(add)
      remember(path, edit earlier)
    })
  })
}

// Writes two outputs, or changes neither.
pub fn save_both(first: Path, second: Path, fill_first: Fill, fill_second: Fill) {
  if io.is_same_file(first, second) { fail SameFile {} }
  (is_first_file, is_second_file) = (is_replaceable(first), is_replaceable(second))
  if is_first_file and is_second_file {
    return replace_both(first, second, fill_first, fill_second)
  }

  // What goes to a pipe or a device can't be taken back. So if one output is a file it goes last,
  // when only its own save can still fail.
  if not is_first_file { save(first, fill_first) }
  save(second, fill_second)
  if is_first_file { save(first, fill_first) }
}

// The second file is replaced while the first one's draft waits, so both drafts are whole on the
// disk before either takes its name.
fn replace_both(first: Path, second: Path, fill_first: Fill, fill_second: Fill) {
  with_undo((edit earlier) => {
    replace_file(first, fill_first, (edit first_draft) => {
      first_draft.sync()
      replace_file(second, fill_second, _ => {
        remember(first, edit earlier)
        remember(second, edit earlier)
      })

      // Two names for a new file only show as the same once it exists.
      if io.is_same_file(first, second) { fail SameFile {} }
    })
  })
}

// Fills a draft, and renames it over the file unless `before_rename` fails.
fn replace_file<E>(path: Path, fill: Fill, before_rename: fn(edit Writer) fails E) {
  file_changes.save_by_writer(path, draft => {
    fill(bytes => draft.add(bytes))
    before_rename(edit draft)
  })
}

data DraftDropped {}

// Whether a draft can be written for this path, and renamed over it. Only trying tells, since a
// name such as /dev/stdout can lead to an ordinary file.
fn is_replaceable(path: Path) -> Bool {
  file_changes.save_by_writer(path, _ => fail DraftDropped {}) catch e {
    match e {
      DraftDropped(_) => {}
      io.Error(problem) if problem.reason is :invalid | :not_file => return false
      // A link to a standard stream is denied a draft, though `save` can write to it. If the path
      // really is forbidden, `save` fails too, and does so before any file is replaced.
      io.Error(problem) if problem.reason is :denied => return false
      io.Error(problem) => fail problem
    }
  }

  true
}

// The file that a path had just before a draft took its name, or none if it had none. An open file
// can still be read after it's been replaced.
type Earlier { path: Path, file: io.File? }

// A save can still fail at its rename, or just after. So if `change` fails, this puts back what it
// remembered.
fn with_undo<E>(change: fn(edit List<Earlier>) fails E) {
  var earlier = List<Earlier>()
  change(edit earlier) catch e {
    for each in earlier {
      each.put_back() catch problem { printing.complain("couldn't undo a write: {problem}") }
    }

    fail e
  }
}

// Notes what a path holds, for `with_undo` to put back. Passes over what couldn't be: a pipe, a
// device, or a file that may not be read.
//
// Call it as late as possible, after the last fill and before the first rename. Until then a
// failure has changed nothing, and a fill takes long enough for another run to save the same file.
// To put back what was there before the fill would throw that run's table away.
fn remember(path: Path, edit earlier: List<Earlier>) {
  if io.stat_no_follow(path) is none {
    earlier.push(Earlier { path, file: none })
  } else if io.stat(path) is some(found) and found.kind == :file {
    file = io.open(path) catch io.Error { reason: :denied, .. } { return }
    earlier.push(Earlier { path, file })
  }
}

fn Earlier.put_back(self) {
  if @file is some(file) {
    is_in_place = io.stat(@path) is some(found) and found.is_same_file(file.stat())
    if not is_in_place { io.save_with(@path, add => file.read_with(add)) }
  } else {
    io.remove(@path)
  }
}
