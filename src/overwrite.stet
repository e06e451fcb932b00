// Recognizes output that would go to the file that has the marks.
import io

// Without --out, the shell may still have sent the output to the marks, as with `>> room.txt`. This
// path leads to whatever file that is. It's only looked up, and is why package.stet lists it.
const printed_to: Path = "/dev/stdout"

// Whether the output would go to the ordinary file that has the marks, however either is named.
pub fn would_overwrite(file: Path, out: Path?) -> Bool {
  source = io.stat(file) else return false
  if source.kind is not :file { return false }

  // A path that can't be followed can't be saved to either, and the save reports that.
  target = io.stat(out else printed_to) catch io.Error { reason: :invalid | :denied, .. } { none }
  target is some(found) and found.is_same_file(source)
}

pub fn overwrite_message(out: Path?) -> LogLine {
  if out is none {
    return "printing to the file that --keep reads would change the marks"
  }

  "--out would replace the marks"
}
