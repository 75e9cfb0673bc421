// Reads the page as a player would, and checks each figure, bar and color against the notebook.
import ./calendar
import ./player { game_after, screen_after, tour, words_of }
import ./surveyors
import ./view

const warning = "With doubts this wide the weather alone could have made the lead."
const hint = "To compare two passes closely, boil on one, then the other, then the first again."
const last_hint = "There's no time left to walk to another pass."

fn row_of(pass: Pass) -> Size { 8 + 2 * Int(pass) }

// The bar has 6 m to a column, with no difference in column 52.
fn expect_bar(cells: [Char], rise: Estimate) {
  marks = [('├', rise.metres - rise.doubt), ('●', rise.metres), ('┤', rise.metres + rise.doubt)]
  for (glyph, metres) in marks {
    column = 52 + ((F64(metres) / 6.0 + 0.5).floor().to_int() else panic("it's finite"))
    if column < 38 {
      expect cells[38] == '←'
    } else if column > 78 {
      expect cells[78] == '→'
    } else if 38 < column < 78 {
      // The dot hides an end that shares its column.
      expect cells[column] == glyph or (rise.doubt < 6 and cells[column] == '●')
    }
  }
}

fn expect_figures(trip: Expedition, choice: Pass) {
  frame = draw(trip, choice)
  screen = frame.text()
  notebook = trip.notebook()
  base = trip.land.place_of(choice)
  base_height = notebook.height(base) else panic("she boiled on every pass")
  var not_ruled_out = List<Text>(), needs_warning = false
  for pass in Pass.all {
    line = screen.lines()[row_of(pass)]
    place = trip.land.place_of(pass)
    height = notebook.height(place) else panic("she boiled on every pass")
    start = "{Int(pass) + 1} {pass.title} {height.metres} ±{height.doubt}"
    if pass == choice {
      expect words_of(line) == "{start} ◆"
      continue
    }

    // The difference is this pass less the chosen one, give or take their rounding.
    rise = notebook.rise(base, place) else panic("she boiled on every pass")
    expect (rise.metres - (height.metres - base_height.metres)).abs() <= 1
    sign = if rise.metres > 0 { "+" } else { "" }
    expect words_of(line).starts_with("{start} {sign}{rise.metres} ±{rise.doubt} ")
    expect_bar(line.char_list(), rise)

    is_higher = rise.metres - rise.doubt > 0 and rise.doubt <= 100
    is_lower = rise.metres + rise.doubt < 0 and rise.doubt <= 100
    colors = frame.runs()[row_of(pass)].map(run => run.style.color)
    expect colors.has(:green) == is_higher and colors.has(:red) == is_lower
    expect colors.has(:yellow) == not (is_higher or is_lower)
    if not is_higher { not_ruled_out.push(pass.title) }
    if colors.has(:yellow) and rise.metres.abs() > rise.doubt { needs_warning = true }
  }

  names = "Your readings haven't ruled out: {not_ruled_out.join(", ")}."
  next = if calendar.is_past_last_dusk(trip.time) { last_hint } else { hint }
  expected = if not_ruled_out.is_empty() {
    "Your readings put every other pass clearly above {choice.title}."
  } else if needs_warning {
    "{names} {warning} {next}"
  } else {
    "{names} {next}"
  }

  // The advice is whole, and stops short of the row of keys.
  expect words_of(screen.lines()[19..23].join(" ")) == expected
  expect screen.contains("stake on {choice.title}, for good")
}

test "each figure, bar and color follows from the notebook, whichever pass is chosen" {
  set_time_limit(120s)
  seed = each(0..12)
  for trip in [surveyors.hasty_survey(seed), surveyors.shrewd_survey(seed)] {
    for choice in Pass.all { expect_figures(trip, choice) }
  }
}

test "so do they at the edges of the rule, on either side of the choice" {
  (seed, low, high, metres, doubt) = each(
    (56, Pass.wind, Pass.monk, 132, 100),
    (114, Pass.wind, Pass.raven, 121, 101),
    (24, Pass.monk, Pass.wind, 59, 59),
    (82, Pass.ibex, Pass.raven, 126, 126),
  )

  trip = surveyors.round_trip_survey(seed)
  expect standings.rise(trip, low, high) == Estimate { metres, doubt }
  for choice in [low, high] { expect_figures(trip, choice) }
}

test "a lead is only called clear if no doubt is over 100 m" {
  (seed, widest) = each((5211, 100), (5949, 101))
  trip = surveyors.shrewd_survey(seed)
  choice = surveyors.favorite(trip)
  leads =
    Pass.all.filter(pass => pass != choice).filter_map(pass => standings.rise(trip, choice, pass))
  expect leads.size == 4 and leads.all(lead => lead.metres > lead.doubt)
  expect leads.map(lead => lead.doubt).max() == widest
  expect standings.rivals(trip, choice).is_empty() == (widest == 100)
  expect advice(trip, choice).contains("clearly") == (widest == 100)
}

test "a lower pass has a minus sign and a bar to the left" {
  screen = draw(surveyors.shrewd_survey(2), :ibex).text()
  expect Pass.all.map(pass => Text(screen.lines()[row_of(pass)])) == [
    " 1 Raven Col    2431 ±143   -57 ±40   ←────●─────┤  ┊",
    " 2 Wind Gap     2529 ±148   +41 ±20                 ┊   ├──●──┤",
    " 3 Ibex Pass    2487 ±152                           ◆",
    " 4 Monk's Way   2458 ±142   -29 ±33       ├────●─────┤",
    " 5 The Notch    2503 ±141   +16 ±51           ├────────●───────┤",
  ]
}

test "a pass where she hasn't boiled has no figure, and is never ruled out" {
  start = Expedition(1)
  var trip = expedition.moved_to(start, start.land.place_of(:wind))
  _ = trip.boil()
  measured = draw(trip, :wind).text()
  expect measured.count("no reading") == 4 and measured.count("±") == 1
  expect measured.contains("haven't ruled out: Raven Col, Ibex Pass, Monk's Way, The Notch.")
  guessed = draw(trip, :ibex).text()
  expect guessed.count("±") == 1 and guessed.contains("naming it would be a guess")
}

// The difference and its bar are all that's colored to the right of the pass's height.
fn expect_difference(frame: Frame, pass: Pass, figures: Str, color: tui.Color) {
  runs = frame.runs()[row_of(pass)].filter(run => run.style.color is not :usual)
  expect words_of(runs[0].text).starts_with(figures)
  expect runs.all(run => run.style.color == color)
}

test "a lead with a wide doubt is yellow, and doesn't rule out the lowest pass" {
  frame = view.current_page(game_after(1000, "{tour}s"))
  expect frame.text().contains("stake on The Notch")
  expect_difference(frame, :raven, "+381 ±263", :yellow)
  expect_difference(frame, :wind, "+267 ±229", :yellow)
  expect_difference(frame, :ibex, "+276 ±198", :yellow)
  expect_difference(frame, :monk, "+90 ±39", :green)
  expect words_of(frame.text())
    .contains("haven't ruled out: Raven Col, Wind Gap, Ibex Pass. {warning} {hint}")

  verdict = screen_after(1000, "{tour}s\r")
  expect verdict.contains("A near miss.") and verdict.contains("18 m higher than Wind Gap")
}

test "a lower pass is only red if its doubt is narrow, and is named either way" {
  frame = view.current_page(game_after(1000, "{tour}s1"))
  expect_difference(frame, :wind, "-114 ±67", :red)
  expect_difference(frame, :ibex, "-105 ±112", :yellow)
  expect_difference(frame, :monk, "-291 ±245", :yellow)
  expect_difference(frame, :notch, "-381 ±263", :yellow)
  expect words_of(frame.text())
    .contains("haven't ruled out: Wind Gap, Ibex Pass, Monk's Way, The Notch. {warning} {hint}")
}

test "a doubt of 103 m is too wide for green" {
  keys = "llklllkkkklkkkkbkkkhkhhkhhhjjjjjbjjjjhjjllghhhhhgrhkhkkhkkkkbkkkkhkhhhjgjhhjjjjbkkkkhkhhhjjjjbs"
  frame = view.current_page(game_after(22, keys))
  expect frame.text().contains("stake on Raven Col")
  expect_difference(frame, :wind, "+114 ±49", :green)
  expect_difference(frame, :ibex, "+126 ±103", :yellow)
  expect words_of(frame.text())
    .contains("haven't ruled out: Ibex Pass, Monk's Way, The Notch. {warning} {hint}")
}

test "there's no warning if every difference is within its doubt" {
  keys = "hhhhkkklkkkkkkkkbjjjjllllllkkkbkkkkkklklllljjjjhjjjrjbjkkkkklkllllljjjjjbjjjjhglklllllllkkkkkbs"
  frame = view.current_page(game_after(11, keys))
  expect frame.text().contains("stake on Raven Col")
  expect_difference(frame, :wind, "+3 ±49", :yellow)
  expect_difference(frame, :ibex, "+87 ±184", :yellow)
  expect_difference(frame, :monk, "+39 ±223", :yellow)
  expect_difference(frame, :notch, "+45 ±259", :yellow)
  expect words_of(frame.text())
    .contains("haven't ruled out: Wind Gap, Ibex Pass, Monk's Way, The Notch. {hint}")
}

test "the page says what each color means, in that color" {
  legend = draw(Expedition(1), :raven).runs()[18].filter(run => not run.text.is_blank())
  expect legend.map(run => (words_of(run.text), run.style.color)) == [
    ("Green: higher", :green),
    ("Red: lower", :red),
    ("Yellow: too close to tell, or a doubt over 100 m", :yellow),
  ]
}

test "the longest advice fits, whichever passes it names" {
  var names = List<Text>()
  choice = each(Pass.all)
  for pass in Pass.all {
    if pass != choice and each(true, false) { names.push(pass.title) }
  }

  var frame = page.new("", "")
  text = "Your readings haven't ruled out: {names.join(", ")}. {warning} {hint}"
  expect page.paragraph(edit frame, advice_row, text) < page.rows
}
