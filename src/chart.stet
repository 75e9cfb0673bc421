// A chart of drift against time. Its curves are drawn in Braille, which has 2 by 4 dots to a cell.
import extra/tui { Color, Frame, Style }
import ./calendar
import ./page { faint }

const margin = 7
const plot_columns = 71
const plot_rows = 8

// The rows that a chart takes, with its axis.
pub const height = plot_rows + 1

const first_hour = calendar.dawn / 60
const band_color: Color = :rgb(44, 58, 80)

// The bit for each dot of a Braille cell, by its row and column.
const dot_bits = [[0x01, 0x08], [0x02, 0x10], [0x04, 0x20], [0x40, 0x80]]

// `metres` has an entry for each hour since the survey's first midnight.
pub data Curve { metres: List<Int>, color: Color, is_dotted: Bool = false }

// Where hours and metres fall on the plot.
pub type Scale { last_hour: Int, bottom: Int, top: Int }
  where last_hour > first_hour and top > bottom

// Fits the curves, with room for at least a day, and ends on round numbers.
pub fn Scale.new(curves: [Curve]) -> Scale {
  var last_hour = first_hour + 24, low = Int.max_value(), high = Int.min_value()
  for curve in curves {
    last_hour = max(last_hour, curve.metres.size - 1)
    for metres in curve.metres[first_hour..] { (low, high) = (min(low, metres), max(high, metres)) }
  }

  Scale { last_hour, bottom: (low - 20).floor_div(20) * 20, top: (high + 39).floor_div(20) * 20 }
}

// The column of the page where this hour is drawn.
pub fn Scale.column(self, hour: Int) -> Int {
  margin + (hour - first_hour) * (2 * plot_columns - 1) / (@last_hour - first_hour) / 2
}

// Returns none past the end of `metres`.
fn Scale.sample(self, metres: [Int], dot_x: Int) -> Int? {
  span = 2 * plot_columns - 1
  position = dot_x * (@last_hour - first_hour)
  hour = first_hour + position / span
  before = try metres.get(hour)
  if position % span == 0 { return before }
  before + (try metres.get(hour + 1) - before) * (position % span) / span
}

fn Scale.dot_y(self, metres: Int) -> Int {
  span = @top - @bottom
  ((@top - metres) * (4 * plot_rows - 1) + span / 2).floor_div(span)
}

// `doubts` is shaded on both sides of the first curve. Later curves are drawn over earlier ones.
pub fn draw(curves: [Curve], doubts: [Int]) -> Frame {
  scale = Scale(curves)
  var frame = Frame.new((page.columns, height))
  draw_axes(edit frame, scale)
  for column in 0..plot_columns {
    for row in 0..plot_rows {
      background: Color = if is_shaded(scale, curves[0], doubts, column, row) {
        band_color
      } else {
        :usual
      }

      frame.put(margin + column, row, " ", Style { background })
      for curve in curves {
        if braille(scale, curve, column, row) is some(dots) {
          frame.put(margin + column, row, "{dots}", Style {
            color: curve.color,
            background,
            bold: true,
          })
        }
      }
    }
  }

  frame
}

fn is_shaded(scale: Scale, curve: Curve, doubts: [Int], column: Int, row: Int) -> Bool {
  middle = scale.sample(curve.metres, 2 * column) else return false
  doubt = scale.sample(doubts, 2 * column) else return false
  scale.dot_y(middle + doubt).floor_div(4) <= row <= scale.dot_y(middle - doubt).floor_div(4)
}

// Returns none if the curve misses this cell.
fn braille(scale: Scale, curve: Curve, column: Int, row: Int) -> Char? {
  var bits = 0
  for side in 0..(if curve.is_dotted { 1 } else { 2 }) {
    y = scale.dot_y(scale.sample(curve.metres, 2 * column + side) else continue)
    if y / 4 == row { bits |= dot_bits[y % 4][side] }
  }

  if bits == 0 { none } else { Char.of(u32(0x2800 + bits)) }
}

fn draw_axes(edit frame: Frame, scale: Scale) {
  for row in 0..plot_rows { frame.put(margin - 1, row, "│", faint) }
  frame.put(0, 0, "{page.signed(scale.top)} m┤".pad_start(margin), faint)
  frame.put(0, plot_rows - 1, "{page.signed(scale.bottom)} m┤".pad_start(margin), faint)
  frame.put(margin - 1, plot_rows, "└" + "─".repeat(plot_columns), faint)
  for day in 0..calendar.days {
    hour = first_hour + 24 * day
    if hour + 8 <= scale.last_hour {
      frame.put(scale.column(hour), plot_rows, "┴Day {day + 1}", faint)
    }
  }
}

test "a rising curve runs from the bottom left to the top right" {
  rows = draw([Curve { metres: List.filled_by(31, hour => 10 * hour), color: :cyan }], [])
    .text()
    .lines()
    .map(line => Text(line))
  expect rows[0].starts_with("+320 m┤  ")
    and rows[0].trim_end().char_count() == margin + plot_columns
  expect rows[7].starts_with(" +40 m┤⠒") and rows[8].starts_with("      └┴Day 1─")
}

test "the shading reaches as far as the doubt, above and below the curve" {
  curve = Curve { metres: List.filled_by(31, hour => 10 * hour), color: :cyan }
  (scale, doubts) = (Scale([curve]), List.filled(31, 50))

  // Each row is about 36 m, down from 320 m, and the curve is at 180 m in the middle column.
  shaded = List.filled_by(plot_rows, row => is_shaded(scale, curve, doubts, 35, row))
  expect shaded == [false, false, true, true, true, true, false, false]
}
