// The lines of a plan's file, whether they're strips, titles or other comments.

pub data Line { number: Int, letters: [u8] }

// Some editors start a file with this.
pub const byte_order_mark: [u8; 3] = [0xef, 0xbb, 0xbf]

// The lines that aren't blank, without the spaces around them.
pub fn written_lines(file: [u8]) -> List<Line> {
  var lines = List<Line>(), number = 0
  for line in (file.strip_prefix(byte_order_mark) else file).split('\n') {
    number += 1
    letters = line.trim()
    if not letters.is_empty() { lines.push(Line { number, letters }) }
  }

  lines
}
