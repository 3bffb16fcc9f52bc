// Where the answer goes on a page. The naming screen and the verdict share this, so that each line
// stays in its place when the answer is submitted.
import extra/tui { Frame, Run }
import ./paint { muted, words }

const label_column = 2
const middle_column = 12
const last_column = 22

const heading_row = 5
const first_row = 7

pub fn put_headings(edit frame: Frame, middle: Str, last: Str) {
  headings = middle.pad_end(last_column - middle_column) + last
  frame.put_row(middle_column, heading_row, [words(headings, muted)])
}

// `at` is the line's position in the answer. There's a blank row between lines.
pub fn put_line(edit frame: Frame, at: Int, label: [Run], middle: [Run], last: [Run]) {
  row = first_row + 2 * at
  frame.put_row(label_column, row, label)
  frame.put_row(middle_column, row, middle)
  frame.put_row(last_column, row, last)
}
