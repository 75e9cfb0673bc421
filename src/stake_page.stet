// Compares the passes, and asks which one she'll recommend.
import extra/tui { Frame, Style }
import ./expedition { Expedition }
import ./land { Pass }
import ./notebook { Estimate }
import ./page { accent, faint, plain }
import ./prospects
import ./standings { Standing, widest_safe_doubt }

const table_row = 5
const legend_row = 18
const advice_row = 20

// The bars are drawn from `axis_left` to the edge, with no difference at `zero_column`.
const axis_left = 38
const zero_column = 52
const axis_right = 78
const metres_per_column = 6

pub fn draw(trip: Expedition, choice: Pass) -> Frame {
  var frame = page.new("Stake your reputation", "")
  _ = page.paragraph(
    edit frame,
    2,
    "The road will cross the pass that you name. Each bar shows how far above your choice the notebook thinks that another pass lies, and covers the truth about 19 times in 20.",
  )
  frame.put(1, table_row + 1, "  Pass         Corrected  Difference", accent)
  frame.put(zero_column - 8, table_row + 1, "← lower ┊ higher →", faint)
  for number, pass in Pass.all {
    draw_pass(edit frame, table_row + 3 + 2 * number, trip, choice, pass)
  }

  draw_legend(edit frame)
  _ = page.paragraph(edit frame, advice_row, advice(trip, choice))
  page.key_help(edit frame, [
    ("↑↓", "or 1-5 choose"),
    ("Enter", "stake on {choice.title}, for good"),
    ("Esc", "not yet"),
  ])
  frame
}

fn draw_pass(edit frame: Frame, row: Int, trip: Expedition, choice: Pass, pass: Pass) {
  // A bar is green by the very rule that makes her name.
  claim before draw_bar(_, _, _, style) {
    (style.color is :green) == standings.is_clearly_above(trip, choice, pass)
      and (style.color is :red) == standings.is_clearly_below(trip, choice, pass)
      and style.color is :green | :red | :yellow
  }

  frame.put(zero_column, row - 1, "┊", faint)
  frame.put(
    zero_column,
    row,
    if pass == choice { "◆" } else { "┊" },
    if pass == choice { accent } else { faint },
  )
  frame.put(
    1,
    row,
    "{Int(pass) + 1} {pass.title}".pad_end(13),
    if pass == choice { page.selection } else { plain },
  )
  height =
    trip.notebook().height(trip.land.place_of(pass)) else return frame.append("  no reading", faint)
  frame.append("  {page.estimate_text(height)}", plain)
  if pass != choice and standings.rise(trip, choice, pass) is some(rise) {
    style = style_of(standings.standing_of(rise))
    frame.append("  {page.signed(rise.metres).pad_start(4)} ±{rise.doubt}", style)
    draw_bar(edit frame, row, rise, style)
  }
}

table style_of(standing: Standing) -> Style {
  :above           => Style { color: :green }
  :below           => Style { color: :red }
  :close or :shaky => Style { color: :yellow }
}

fn draw_legend(edit frame: Frame) {
  frame.put(1, legend_row, "Green: higher   ", style_of(:above))
  frame.append("Red: lower   ", style_of(:below))
  frame.append("Yellow: too close to tell, or a doubt over {widest_safe_doubt} m", style_of(:close))
}

// An arrow stands for whatever runs off the page.
fn draw_bar(edit frame: Frame, row: Int, rise: Estimate, style: Style) {
  low = column_of(rise.metres - rise.doubt)
  high = column_of(rise.metres + rise.doubt)
  for column in max(low, axis_left)..=min(high, axis_right) {
    glyph = if column == column_of(rise.metres) {
      "●"
    } else if column == low {
      "├"
    } else if column == high {
      "┤"
    } else {
      "─"
    }

    frame.put(column, row, glyph, style)
  }

  if low < axis_left { frame.put(axis_left, row, "←", style) }
  if high > axis_right { frame.put(axis_right, row, "→", style) }
}

fn column_of(metres: Int) -> Int {
  zero_column + (metres + metres_per_column / 2).floor_div(metres_per_column)
}

fn advice(trip: Expedition, choice: Pass) -> Text {
  if trip.notebook().height(trip.land.place_of(choice)) is none {
    return "You haven't boiled on {choice.title}, so naming it would be a guess."
  }

  rivals = standings.rivals(trip, choice)
  if rivals.is_empty() {
    return "Your readings put every other pass clearly above {choice.title}."
  }

  names = rivals.map(pass => Text(pass.title)).join(", ")
  var sentences: List<Text> = ["Your readings haven't ruled out: {names}."]
  if standings.has_shaky_lead(trip, choice) {
    sentences.push("With doubts this wide the weather alone could have made the lead.")
  }

  sentences.push(next_step(trip))
  sentences.join(" ")
}

fn next_step(trip: Expedition) -> Text {
  if not prospects.can_walk_again(trip) { return "There's no time left to walk to another pass." }

  "To compare two passes closely, boil on one, then the other, then the first again."
}
