// Reads the page as a player would, and checks each figure, bar and color against the notebook.
import ./surveyors

fn row_of(pass: Pass) -> Size { 8 + 2 * Int(pass) }

fn words_of(line: Str) -> Text { line.words().map(word => Text(word)).join(" ") }

// The bar has 6 m to a column, with no difference in column 52.
fn expect_bar(cells: [Char], rise: Estimate) {
  marks = [('├', rise.metres - rise.doubt), ('●', rise.metres), ('┤', rise.metres + rise.doubt)]
  for (glyph, metres) in marks {
    column = 52 + ((F64(metres) / 6.0 + 0.5).floor().to_int() else panic("it's finite"))
    if column < 38 {
      expect cells[38] == '←'
    } else if column > 78 {
      expect cells[78] == '→'
    } else if 38 < column < 78 {
      // The dot hides an end that shares its column.
      expect cells[column] == glyph or (rise.doubt < 6 and cells[column] == '●')
    }
  }
}

fn expect_figures(trip: Expedition, choice: Pass) {
  frame = draw(trip, choice)
  screen = frame.text()
  notebook = trip.notebook()
  base = trip.land.place_of(choice)
  base_height = notebook.height(base) else panic("she boiled on every pass")
  var not_ruled_out = List<Text>()
  for pass in Pass.all {
    line = screen.lines()[row_of(pass)]
    place = trip.land.place_of(pass)
    height = notebook.height(place) else panic("she boiled on every pass")
    start = "{Int(pass) + 1} {pass.title} {height.metres} ±{height.doubt}"
    if pass == choice {
      expect words_of(line) == "{start} ◆"
      continue
    }

    // The difference is this pass less the chosen one, give or take their rounding.
    rise = notebook.rise(base, place) else panic("she boiled on every pass")
    expect (rise.metres - (height.metres - base_height.metres)).abs() <= 1
    sign = if rise.metres > 0 { "+" } else { "" }
    expect words_of(line).starts_with("{start} {sign}{rise.metres} ±{rise.doubt} ")
    expect_bar(line.char_list(), rise)

    is_higher = rise.metres - rise.doubt > 0
    is_lower = rise.metres + rise.doubt < 0
    colors = frame.runs()[row_of(pass)].map(run => run.style.color)
    expect colors.has(:green) == is_higher and colors.has(:red) == is_lower
    expect colors.has(:yellow) == not (is_higher or is_lower)
    if not is_higher { not_ruled_out.push(pass.title) }
  }

  expect words_of(screen).contains(
    if not_ruled_out.is_empty() {
      "Your readings put every other pass"
    } else {
      "Your readings haven't ruled out: {not_ruled_out.join(", ")}."
    }
  )
  expect screen.contains("stake on {choice.title}, for good")
}

test "each figure, bar and color follows from the notebook, whichever pass is chosen" {
  set_time_limit(120s)
  seed = each(0..12)
  for trip in [surveyors.hasty_survey(seed), surveyors.shrewd_survey(seed)] {
    for choice in Pass.all { expect_figures(trip, choice) }
  }
}

test "a lead is only called clear if no doubt is over 100 m" {
  (seed, widest) = each((5211, 100), (5949, 101))
  trip = surveyors.shrewd_survey(seed)
  choice = surveyors.favorite(trip)
  expect standings.rivals(trip, choice).is_empty()
  expect Pass.all.filter_map(pass => standings.rise(trip, choice, pass)?.doubt).max() == widest
  expect advice(trip, choice).contains("clearly") == (widest == 100)
}

test "a lower pass has a minus sign and a bar to the left" {
  screen = draw(surveyors.shrewd_survey(2), :ibex).text()
  expect Pass.all.map(pass => Text(screen.lines()[row_of(pass)])) == [
    " 1 Raven Col    2431 ±143   -57 ±40   ←────●─────┤  ┊",
    " 2 Wind Gap     2529 ±148   +41 ±20                 ┊   ├──●──┤",
    " 3 Ibex Pass    2487 ±152                           ◆",
    " 4 Monk's Way   2458 ±142   -29 ±33       ├────●─────┤",
    " 5 The Notch    2503 ±141   +16 ±51           ├────────●───────┤",
  ]
}

test "a pass where she hasn't boiled has no figure, and is never ruled out" {
  start = Expedition(1)
  var trip = expedition.moved_to(start, start.land.place_of(:wind))
  _ = trip.boil()
  measured = draw(trip, :wind).text()
  expect measured.count("no reading") == 4 and measured.count("±") == 1
  expect measured.contains("haven't ruled out: Raven Col, Ibex Pass, Monk's Way, The Notch.")
  guessed = draw(trip, :ibex).text()
  expect guessed.count("±") == 1 and guessed.contains("naming it would be a guess")
}
