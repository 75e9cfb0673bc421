import colors { ColorSupport }
import extra/tui { Run }
import ./expedition { with_all_seen, with_future }

test "the map shows nothing of the ground that she hasn't seen" (seed: Int) {
  trip = Expedition(seed)
  screen = draw(trip).text()
  rows = screen.lines().map(line => line.pad_end(width).char_list())
  for place in places.filter(place => not trip.has_seen(place)) {
    expect rows[place.y][2 * place.x] is '·' | ' ' and rows[place.y][2 * place.x + 1] == ' '
  }
}

// She has made a camp beside the Station, and has rested there until it's `hour` under this sky.
fn camping(seed: Int, sky: Sky, hour: Int) -> Expedition {
  start = Expedition(seed)
  var trip = with_future(start, start, sky, 10_130)
  trip.step_for_good(:east)
  _ = trip.boil()
  while trip.time < hour * 60 { trip.rest() }
  trip
}

// The style that a terminal with these colors is told to use.
fn shown(run: Run, palette: ColorSupport) -> Style {
  var screen = tui.Pane.new(width, 1, 0)
  _ = screen.push(tui.format_runs([run], palette))
  screen.row(0)[0].style
}

test "no mark is drawn in the color of its background, in any light or on any terminal" {
  set_time_limit(120s)
  trip = camping(each(1, 2), each(Sky.all), each(12, 20))
  palette = each(ColorSupport.ansi16, :ansi256, :true_color)
  for map in [draw(trip), draw(with_all_seen(trip), [:east])] {
    for run in map.runs().flat_map(row => row.filter(run => not run.text.is_blank())) {
      style = shown(run, palette)
      expect (run.text, style.color) != (run.text, style.background)
    }
  }
}

fn brightness(color: Color) -> Int {
  :rgb(red, green, blue) = color else panic("the map is drawn in true color")
  Int(red) + Int(green) + Int(blue)
}

// The marks and the backgrounds of the whole map, each added up.
fn brightnesses(sky: Sky, hour: Int) -> (Int, Int) {
  runs = draw(with_all_seen(camping(1, sky, hour))).runs().flat_map(row => row)
  (
    runs.sum(run => run.text.char_count() * brightness(run.style.color)),
    runs.sum(run => run.text.char_count() * brightness(run.style.background)),
  )
}

test "the map darkens as the weather worsens, and is darkest at night" {
  lights = Sky.all.map(sky => brightnesses(sky, 12)) + [brightnesses(each(Sky.all), 20)]
  for at in 1..lights.size {
    expect lights[at].0 < lights[at - 1].0 and lights[at].1 < lights[at - 1].1
  }
}
