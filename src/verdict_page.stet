// The end of a survey: what becomes of her name, and the truth beside her notebook.
import extra/tui { Frame, Style }
import ./calendar { hour_of }
import ./chart { Curve }
import ./expedition { Expedition }
import ./land { Pass }
import ./notebook_page
import ./page { accent, faint, plain }
import ./standings
import ./thermometer
import ./verdict { Verdict }

const table_row = 6
const chart_row = 13

// A miss by no more than this many metres is forgiven.
const near_miss = 30

table Reputation | title: Str                   | color: tui.Color | story: Str {
  made           | "Your name is made."         | :green           | "Your notebook had shown it beyond doubt, and the Geographical Society prints every page."
  sound          | "You were right."            | :green           | "The road is built, though your notebook had left some room for luck."
  dented         | "A near miss."               | :yellow          | "The road is built, and the carters grumble about you on every cold morning."
  ruined         | "Your reputation is ruined." | :red             | "The road is snowed shut half the year, and they name it after you."
}

fn reputation(trip: Expedition, verdict: Verdict) -> Reputation {
  claim (result is :made | :sound) == verdict.is_right()
  claim (result is :dented) == (0 < verdict.extra_climb <= 30)
  claim if verdict.is_right() {
    (result is :made) == every pass: Pass {
      pass == verdict.staked or standings.is_clearly_above(trip, verdict.staked, pass)
    }
  }

  if not verdict.is_right() {
    return if verdict.extra_climb <= near_miss { :dented } else { :ruined }
  }

  if standings.is_clearly_lowest(trip, verdict.staked) { :made } else { :sound }
}

pub fn draw(trip: Expedition, verdict: Verdict) -> Frame {
  var frame = page.new("The levellers report", "Range {trip.seed}")
  outcome = reputation(trip, verdict)
  frame.put(1, 2, outcome.title, Style { color: outcome.color, bold: true })
  _ = page.paragraph(edit frame, 3, "{finding(verdict)} {outcome.story}")
  frame.put(1, table_row, "  Pass        First reading  Corrected   True height", accent)
  for number, pass in Pass.all {
    draw_pass(edit frame, table_row + 1 + number, trip, verdict, pass)
  }

  draw_weather(edit frame, trip, verdict)
  page.key_help(edit frame, [("n", "notebook"), ("a", "the next range"), ("q", "quit")])
  frame
}

fn finding(verdict: Verdict) -> Text {
  if verdict.is_right() { return "{verdict.staked.title} is the lowest pass." }
  "{verdict.staked.title} is {verdict.extra_climb} m higher than {verdict.lowest.title}."
}

fn draw_pass(edit frame: Frame, row: Int, trip: Expedition, verdict: Verdict, pass: Pass) {
  place = trip.land.place_of(pass)
  frame.put(1, row, "{Int(pass) + 1} {pass.title}", plain)
  if trip.readings.first_where(entry => entry.place == place) is some(entry)
      and trip.notebook().height(place) is some(height) {
    frame.put(22, row, "{entry.raw_height()} m  {page.estimate_text(height)}", plain)
  } else {
    frame.put(24, row, "none", faint)
  }

  frame.put(47, row, "{verdict.heights[Int(pass)]} m", page.strong)
  if pass == verdict.lowest { frame.append("  lowest", Style { color: :green }) }
  if pass == verdict.staked { frame.append("  your choice", Style { color: :yellow }) }
}

fn draw_weather(edit frame: Frame, trip: Expedition, verdict: Verdict) {
  now = hour_of(trip.time)
  metres =
    verdict.weather.pressures[..=now].map(pressure => thermometer.false_decimetres(pressure) / 10)
  truth = Curve { metres, color: :magenta }
  believed = Curve { ..notebook_page.drift_curve(trip.notebook(), now), is_dotted: true }
  frame.put(1, chart_row, "The weather's false height  ", page.strong)
  frame.append("⠒⠒⠒ in truth  ", Style { color: truth.color })
  frame.append("⠂⠂⠂ in your notebook", Style { color: believed.color })
  frame.put_frame(0, chart_row + 1, chart.draw([believed, truth], []))
}
