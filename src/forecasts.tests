// Presses the same keys in games that have had the same weather so far, and differ from the next
// hour on. Until she stakes, she has to see the same in all of them.
import ./app { App, playing, with_trip }
import ./expedition { Expedition, moved_to, with_future }
import ./land { Pass }
import ./player { Move, escape, play_watching, render }
import ./surveyors
import ./thermometer { Pressure }
import ./travel
import ./weather { Sky }

// Each sky, with pressures from far above any real one to far below.
const futures: List<(Sky, Pressure)> = [
  (:clear, 10_700),
  (:fair, 10_300),
  (:overcast, 10_130),
  (:rain, 9_950),
  (:storm, 9_550),
]

// There's a twin for each future. Each plays on, so a forecast that's kept for later would show
// too.
data Games { real: App, twins: List<App> }

fn Games.new(real: App) -> Games { Games { real, twins: List.filled(futures.size, real) } }

fn Games.play(edit self, keys: Str) {
  play_watching(edit @real, keys, (before, key, real) => {
    // Otherwise a screen that she has already seen would become a forecast.
    expect real.trip.time / 60 >= before.trip.time / 60

    var shown = copy real
    screen = render(edit shown, "").runs()
    for at, (sky, pressure) in futures {
      edit twin = @twins[at]
      twin = with_trip(twin, with_future(twin.trip, real.trip, sky, pressure))
      twin.press(key)
      expect render(edit twin, "").runs() == screen
    }
  })
}

// Opens each page and closes it again, and looks at each way that she could travel.
fn Games.browse(edit self) {
  for opener in "tpns?q".chars {
    @play("{opener}")
    if @real.page is :travel(_) { @play("j".repeat(travel.destinations(@real.trip).size - 1)) }

    @play(escape)
  }
}

// Boils until the fuel is gone, makes a camp, gathers or is refused, travels near and far, and
// tries to take back steps, a rest and a boiling.
const errands = ["bbbbb", "jb", "g", "t\rgg", "tjjjjj\rb", "jkjkuuu", "jrukbu"]

test "no page or message forecasts the weather, at any hour of the five days" {
  set_time_limit(120s)
  var games = Games(each(App(88), playing(surveyors.hasty_survey(3))))
  games.play(" ")
  loop {
    games.browse()
    for keys in errands {
      var branch = copy games
      branch.play(keys)
    }

    if games.real.trip.is_over() { break }
    games.play("r")
  }
}

test "nor does a plan, as she makes it or follows it" {
  set_time_limit(120s)
  var games = Games(each(App(88), playing(surveyors.hasty_survey(3))))
  games.play(" ")
  while not games.real.trip.is_over() {
    var branch = copy games
    branch.play("pbg1r0g5l\rp\rp\rp\r")
    games.play("rr")
  }
}

test "nor does anything that she sees or does on a pass" {
  set_time_limit(120s)
  start = each(Expedition(1), surveyors.hasty_survey(3))
  for pass in Pass.all {
    var games = Games(playing(moved_to(start, start.land.place_of(pass))))
    games.play("jkbrb")
    games.browse()
    games.play("t\rg")
  }
}

test "nor do any other keys, in any range" (seed: Int, moves: List<Move>) {
  set_time_limit(120s)
  var games = Games(playing(Expedition(seed)))
  for move in moves.filter(move => move is not :stake).first_items(10) { games.play(move.keys) }
}
