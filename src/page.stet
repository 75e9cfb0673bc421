// The sheet of 80 by 24 cells that every page is drawn on, and the parts that pages share.
import extra/tui { Frame, Run, Style }
import ./notebook { Estimate }

pub const columns = 80
pub const rows = 24

pub const plain = Style {}
pub const faint = Style { dim: true }
pub const strong = Style { bold: true }
pub const selection = Style { reverse: true }
pub const accent = Style { color: :yellow, bold: true }

pub fn new(title: Str, corner: Str) -> Frame {
  var frame = Frame.new((columns, rows))
  frame.put(0, 0, " {title}".pad_end(columns), Style { reverse: true, bold: true })
  frame.put(columns - 1 - corner.char_count(), 0, corner, Style { reverse: true })
  frame
}

// Returns the row below the paragraph.
pub fn paragraph(edit frame: Frame, top: Int, text: Str, style: Style = plain) -> Int {
  lines = tui.wrap([Run { text, style }], columns - 2)
  for at, line in lines { frame.put_row(1, top + at, line) }
  top + lines.size
}

// Lists each key, and what it does, on one row.
pub fn key_help(edit frame: Frame, keys: [(Str, Str)], row: Int = rows - 1) {
  frame.put(1, row, "", plain)
  for (key, action) in keys {
    frame.append(key, accent)
    frame.append(" {action}  ", faint)
  }
}

// The figures line up in a column that's 9 cells wide.
pub fn estimate_text(estimate: Estimate) -> Text {
  "{estimate.metres}".pad_start(4) + " ±" + "{estimate.doubt}".pad_end(3)
}

pub fn signed(number: Int) -> Text {
  if number > 0 { "+{number}" } else { "{number}" }
}

// The positions in a list of `count` that fit in `room` rows, as a first and an end, with the
// selected one near the middle.
pub fn window(selected: Size, count: Size, room: Size) -> (Size, Size) {
  first = max(min(selected - room / 2, count - room), 0)
  (first, min(first + room, count))
}

expect window(0, 3, 8) == (0, 3) and window(10, 20, 8) == (6, 14) and window(19, 20, 8) == (12, 20)
