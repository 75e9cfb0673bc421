// Types at the game, and reads the plan page as a player would.
import extra/term_ui as ui
import ./app { App }
import ./view

// In range 1000, this leaves her on Raven Col at 20:40 on day 2, with 2 bundles.
pub const tour =
  "lllkkkkkkkkkbjjjjhhhhhkkkkbkkjjjjjjjjjlghhhhhhkrkkkkkkbkkkkhhhhhhjjjjbjjjhgjjjjlghhhhhkkkkkkkkb"

const escape = "\x1b"
const backspace = "\x7f"
const ctrl_h = "\x08"
const left = "\x1b[D"
const right = "\x1b[C"

// Returns the screen after these keys.
fn App.send(edit self, keys: Str) -> Text {
  var session = ui.Session.new((80, 24))
  session.send_keys(keys)
  session.render((edit provider) => with ui.View = edit provider { view.show(edit self) }).text()
}

fn game_after(seed: Int, keys: Str) -> App {
  var game = App(seed)
  _ = game.send(" {keys}")
  game
}

fn words_of(line: Str) -> Text { line.words().map(word => Text(word)).join(" ") }

fn today(screen: Str) -> Text { words_of(screen.lines()[5]) }

pub fn rows(screen: Str) -> List<Text> {
  screen.lines()[7..15].map(line => words_of(line)).filter(line => not line.is_empty())
}

fn message(screen: Str) -> Text { screen.lines()[19].trim() }

const no_stops: List<Text> = ["No stops yet. Add up to 8 with the keys below."]
const wind_gap = "Boil at Wind Gap Day 3 10:55 1/5 ±252 ±228 ±197 ±36"
const the_notch = "Boil at The Notch Day 3 19:00 0/5 ±95 ±70 ±51 ±21"

test "each row has the time, fuel and doubts that its stop would leave, and planning is free" {
  var game = game_after(1000, tour)
  map = game.send("")
  screen = game.send("p25")
  expect screen.contains("above  The Notch ,")
  expect words_of(screen.lines()[4]) == "Stop Begins Fuel Raven Col Wind Gap Ibex Pass Monk's Way"
  expect today(screen) == "Now Day 2 20:40 2/5 +381 ±263 +267 ±229 +276 ±198 +90 ±39"
  expect rows(screen) == [wind_gap, the_notch]

  turned = game.send(left.repeat(3))
  expect turned.contains("above  Wind Gap ,")
  expect rows(turned) == [
    "Boil at Wind Gap Day 3 10:55 1/5 ±32 ±38 ±202 ±228",
    "Boil at The Notch Day 3 19:00 0/5 ±28 ±28 ±74 ±70",
  ]

  refused = game.send("5")
  expect message(refused) == "Not added. You'd have no fuel to boil."
    and rows(refused) == rows(turned)
  expect game.send(escape) == map and map.contains("Day 2 of 5, 20:40") and map.contains("2/5")
  expect game.trip.readings.size == 5
}

test "fetching wood between two boilings shows the night and the doubt that it would cost" {
  var game = game_after(1000, tour)
  expect rows(game.send("p25{backspace}g5")) == [
    wind_gap,
    "Deadwood 6N 5E Day 3 13:45 2/5 ±252 ±228 ±197 ±36",
    "Boil at The Notch Day 4 09:55 1/5 ±206 ±178 ±149 ±29",
  ]
}

test "Enter makes the first stop alone, and each gives what its row said" {
  var game = game_after(1000, tour)
  map = game.send("p25\r")
  expect map.contains("@2") and map.contains("Day 3 of 5, 11:25") and map.contains("1/5")
  expect map.contains("The water boils at") and game.trip.readings.size == 6
  expect game.send("n").contains(" 6  Day 3 10:55  Wind Gap")
  expect rows(game.send("np")) == [the_notch]

  later = game.send("\r")
  expect later.contains("Day 3 of 5, 19:30") and later.contains("0/5")
  expect rows(game.send("p")) == no_stops
  stakes = words_of(game.send("ps5"))
  expect ["+35 ±95 ", "-43 ±70 ", "+10 ±51 ", "+52 ±21 "].all(figure => stakes.contains(figure))
}

test "a stop that she has made impossible by hand shows why, and Enter won't start it" {
  var game = game_after(1000, "{tour}p25{escape}")
  screen = game.send("bp")
  expect rows(screen)[0].starts_with("Boil at Wind Gap Day 3 10:55 0/5 ±")
  expect rows(screen)[1..] == ["Boil at The Notch You'd have no fuel to boil."]
  refused = game.send("g")
  expect rows(refused) == rows(screen)
  expect message(refused) == "Not added. Nothing can follow a stop that has become impossible."

  _ = game.send(escape)
  stuck = game.send("bp")
  expect rows(stuck) == ["Boil at Wind Gap You'd have no fuel to boil.", "Boil at The Notch"]
  expect game.send("\r") == stuck
}

test "ground that she sees on the way to one stop can bring the next forward" {
  var game = game_after(18, "bb")
  expect rows(game.send("pgg"))[1].contains("Day 1 09:30 4/5")
  expect rows(game.send("\rp"))[0].contains("Day 1 09:00 4/5")
  expect game.send("\r").contains("Day 1 of 5, 09:30")
}

test "eight stops, each message and all the keys fit the page" {
  game = game_after(1000, "{tour}p4g4gg5rr")
  obstacle = each(Obstacle.all)
  screen = draw(game.trip, game.plan, each(Pass.all), obstacle).text()
  expect rows(screen).size == 8 and rows(screen).all(row => row.count(" ±") == 4)
  expect rows(screen)[0].starts_with("Boil at Monk's Way Day 3 ")
  expect screen.lines().all(line => line.char_count() < 80)
  expect message(screen) == "Not added. {obstacle.message}"
  expect time_column + obstacle.message.size < 80
  expect screen.lines()[17].ends_with("a walk or a gathering.")
  expect screen.lines()[21..] == [
    " 1-5 boil on that pass  0 at the Station  A-Z at that camp  b on the spot",
    " g fetch the nearest deadwood  r rest  Backspace remove the last  x remove all",
    " ←→ compare with another pass  Enter carry out the first stop  Esc back",
  ]
}

test "with no stops, Enter does nothing" {
  var game = game_after(1, each("p", "p1"))
  screen = game.send("")
  expect game.send("\r") == screen
}

test "with no readings every doubt is a dash, and Alt-Enter only closes the page" {
  var game = game_after(1, "p")
  expect message(game.send("1")) == "Not added. You know no way there."
  expect message(game.send("g")) == ""
  expect message(game.send("g")) == "Not added. Your pack would be full."
  screen = game.send("0g")
  expect today(screen) == "Now Day 1 06:00 4/5 - - - -"
  expect rows(screen) == [
    "Deadwood 2W Day 1 06:30 5/5 - - - -",
    "Boil at Station Day 1 07:20 4/5 - - - -",
    "Deadwood 1S 2E Day 1 08:30 5/5 - - - -",
  ]

  map = game.send("{escape}\r")
  expect map.contains("Day 1 of 5, 06:00") and map.contains("4/5")
  expect game.send("p") == screen
}

test "a letter needs a camp, eight stops fill a plan, and x empties it" {
  var game = game_after(1, "llblp")
  refused = game.send("B")
  expect message(refused) == "Not added. You have no camp with that letter."
    and rows(refused) == no_stops
  expect rows(game.send("A0rg")) == [
    "Boil at Camp A Day 1 07:10 2/5 - - - -",
    "Boil at Station Day 1 08:00 1/5 - - - -",
    "Rest at Station Day 1 08:30 1/5 - - - -",
    "Deadwood 5W Day 1 10:00 2/5 - - - -",
  ]

  full = game.send("rrrr")
  expect rows(full).size == 8 and message(full) == ""
  overfull = game.send("r")
  expect message(overfull) == "Not added. A plan holds no more than 8 stops."
    and rows(overfull) == rows(full)
  expect rows(game.send("x")) == no_stops and rows(game.send(backspace)) == no_stops
}

test "a full plan or an impossible stop is the reason, before a letter that has no camp" {
  (keys, reason) = each(
    ("prrrrrrrr", "A plan holds no more than 8 stops."),
    ("pbbbbpbp", "Nothing can follow a stop that has become impossible."),
    ("p", "You have no camp with that letter."),
  )

  var game = game_after(1, keys)
  expect message(game.send("A")) == "Not added. {reason}"
}

// The keys that add a stop, with a letter that may have a camp and two that never do here.
const stop_keys = "012345ABZbgr"

// Every reason that applies to this key, in the order of NOTES.md. From `no_way` on, these only
// hold for the first stop of a plan, on the last night.
fn reasons(game: App, key: Char) -> List<Obstacle> {
  trip = game.trip
  goal = match key {
    '0' => some(trip.land.station)
    '1'..='5' => trip.land.passes[Int(key) - Int('1')]
    'A'..='Z' => narration.camps(trip).get(Int(key) - Int('A'))
    else => trip.place
  }

  checks: List<(Obstacle, Bool)> = [
    (:plan_full, game.plan.stops.size == 8),
    (:blocked, game.plan.schedule(trip).obstacle is not none),
    (:no_camp, goal is none),
    (:no_way, goal is some(place) and not trip.has_seen(place)),
    (:no_fuel, key is not 'g' | 'r' and trip.fuel == 0),
    (:no_room, key == 'g' and trip.fuel == 5),
    (:last_night, key is 'g' | 'r' or goal != trip.place),
  ]

  checks.filter(check => check.1).map(check => check.0)
}

test "whichever key adds a stop, the page gives the first reason that applies" {
  set_time_limit(120s)

  // She has 4 bundles and no camp, no fuel and a camp, or a full pack.
  var game = game_after(1, each("", "lbbbbl", "hhg"))

  // By the last night, a planned rest has become impossible.
  _ = game.send("p{"r".repeat(each(0, 1, 8))}p")
  while game.trip.time < (4 * 24 + 20) * 60 { game.press(:char('r')) }
  game.press(:char('p'))
  for key in stop_keys.chars {
    var tried = copy game
    expected = reasons(game, key).first().map(reason => "Not added. {reason.message}") else ""
    expect message(tried.send("{key}")) == expected
  }
}

test "Ctrl-H removes the last stop, and doesn't walk on the map" {
  var game = game_after(1, "pbb")
  expect rows(game.send(ctrl_h)) == ["Boil at Station Day 1 06:00 3/5 - - - -"]
  map = game.send(escape)
  expect game.send(ctrl_h) == map and map.contains("@S") and map.contains("Day 1 of 5, 06:00")
  expect game.plan.stops.size == 1
}

test "Ctrl-H doesn't choose another pass, and no other key with Ctrl acts on the plan" {
  var game = game_after(1, "plbb"), other = game_after(1, "plbb")
  screen = game.send(ctrl_h)
  expect screen == other.send(backspace)
  expect game.send(each("\x02", "\x0c", "\x18")) == screen  // Ctrl-B, Ctrl-L and Ctrl-X
}

test "on every other page, Ctrl-H is ignored" {
  var game = game_after(1, "pbbpl" + each("", "n", "t", "s", "?", "q", "s\r", "s\rn"))
  screen = game.send("")
  expect game.send(ctrl_h) == screen and game.plan.stops.size == 2
}

test "no stop may mean sleeping through the last night" {
  var game = game_after(1, "r".repeat(73) + "pr")
  refusal = "Not added. It would mean sleeping through the last night."
  expect message(game.send("g")) == refusal
  screen = game.send("br")
  expect message(screen) == refusal
  expect rows(screen)
    == ["Rest at Station Day 5 19:00 4/5 - - - -", "Boil at Station Day 5 20:00 3/5 - - - -"]
}

test "p does nothing on the verdict, and the next range begins with no plan" {
  var game = game_after(1, "pb{escape}")
  verdict = game.send("s\r")
  expect game.send("p") == verdict
  expect rows(game.send("ap")) == no_stops
}

test "she can plan on the last night, but not once her time is up" {
  var game = game_after(1, "r".repeat(74))
  expect rows(game.send("p")) == no_stops
  refused = game.send("prp")
  expect game.page is :field and refused.contains("The mail coach is waiting.")
}

test "Esc, p and q close the page and keep the plan, which opens on the stake page's choice" {
  var game = game_after(1000, tour)
  map = game.send("")
  screen = game.send("p25")
  _ = game.send(left)
  expect game.send(each(escape, "p", "q")) == map
  expect game.send("p") == screen
}

test "left and right choose a pass, and stop at the ends of the ridge" {
  var game = game_after(1, "p")
  expect game.send(left).contains("above  Raven Col ,")
  expect game.send("{right}l").contains("above  Ibex Pass ,")
  expect game.send("hjk").contains("above  Wind Gap ,")
  expect game.send(right.repeat(5)).contains("above  The Notch ,")
}
