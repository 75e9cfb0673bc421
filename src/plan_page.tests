// Types at the game, and reads the plan page as a player would.
import ./app { App }
import ./camps { camps }
import ./player {
  backspace, escape, game_after, plan_message, plan_rows, screen_after, send, tour, words_of,
}

const ctrl_h = "\x08"
const left = "\x1b[D"
const right = "\x1b[C"

fn today(screen: Str) -> Text { words_of(screen.lines()[5]) }

const no_stops: List<Text> = ["No stops yet. Add up to 8 with the keys below."]
const wind_gap = "Boil at Wind Gap Day 3 10:55 1/5 ±252 ±228 ±197 ±36"
const the_notch = "Boil at The Notch Day 3 19:00 0/5 ±95 ±70 ±51 ±21"

test "each row has the time, fuel and doubts that its stop would leave, and planning is free" {
  var game = game_after(1000, tour)
  map = send(edit game, "")
  screen = send(edit game, "p25")
  expect screen.contains("above  The Notch ,")
  expect words_of(screen.lines()[4]) == "Stop Begins Fuel Raven Col Wind Gap Ibex Pass Monk's Way"
  expect today(screen) == "Now Day 2 20:40 2/5 +381 ±263 +267 ±229 +276 ±198 +90 ±39"
  expect plan_rows(screen) == [wind_gap, the_notch]

  turned = send(edit game, left.repeat(3))
  expect turned.contains("above  Wind Gap ,")
  expect plan_rows(turned) == [
    "Boil at Wind Gap Day 3 10:55 1/5 ±32 ±38 ±202 ±228",
    "Boil at The Notch Day 3 19:00 0/5 ±28 ±28 ±74 ±70",
  ]

  refused = send(edit game, "5")
  expect plan_message(refused) == "Not added. You'd have no fuel to boil."
    and plan_rows(refused) == plan_rows(turned)
  expect send(edit game, escape) == map
    and map.contains("Day 2 of 5, 20:40")
    and map.contains("2/5")
  expect game.trip.readings.size == 5
}

test "fetching wood between two boilings shows the night and the doubt that it would cost" {
  var game = game_after(1000, tour)
  expect plan_rows(send(edit game, "p25{backspace}g5")) == [
    wind_gap,
    "Deadwood 6N 5E Day 3 13:45 2/5 ±252 ±228 ±197 ±36",
    "Boil at The Notch Day 4 09:55 1/5 ±206 ±178 ±149 ±29",
  ]
}

test "Enter makes the first stop alone, and each gives what its row said" {
  var game = game_after(1000, tour)
  map = send(edit game, "p25\r")
  expect map.contains("@2") and map.contains("Day 3 of 5, 11:25") and map.contains("1/5")
  expect map.contains("The water boils at") and game.trip.readings.size == 6
  expect send(edit game, "n").contains(" 6  Day 3 10:55  Wind Gap")
  expect plan_rows(send(edit game, "np")) == [the_notch]

  later = send(edit game, "\r")
  expect later.contains("Day 3 of 5, 19:30") and later.contains("0/5")
  expect plan_rows(send(edit game, "p")) == no_stops
  stakes = words_of(send(edit game, "ps5"))
  expect ["+35 ±95 ", "-43 ±70 ", "+10 ±51 ", "+52 ±21 "].all(figure => stakes.contains(figure))
}

test "a stop that she has made impossible by hand shows why, and Enter won't start it" {
  var game = game_after(1000, "{tour}p25{escape}")
  screen = send(edit game, "bp")
  expect plan_rows(screen)[0].starts_with("Boil at Wind Gap Day 3 10:55 0/5 ±")
  expect plan_rows(screen)[1..] == ["Boil at The Notch You'd have no fuel to boil."]
  refused = send(edit game, "g")
  expect plan_rows(refused) == plan_rows(screen)
  expect plan_message(refused) == "Not added. Nothing can follow a stop that has become impossible."

  _ = send(edit game, escape)
  stuck = send(edit game, "bp")
  expect plan_rows(stuck) == ["Boil at Wind Gap You'd have no fuel to boil.", "Boil at The Notch"]
  expect send(edit game, "\r") == stuck
}

test "ground that she sees on the way to one stop can bring the next forward" {
  var game = game_after(18, "bb")
  expect plan_rows(send(edit game, "pgg"))[1].contains("Day 1 09:30 4/5")
  expect plan_rows(send(edit game, "\rp"))[0].contains("Day 1 09:00 4/5")
  expect send(edit game, "\r").contains("Day 1 of 5, 09:30")
}

test "eight stops, each message and all the keys fit the page" {
  game = game_after(1000, "{tour}p4g4gg5rr")
  obstacle = each(Obstacle.all)
  screen = draw(game.trip, game.plan, each(Pass.all), obstacle).text()
  expect plan_rows(screen).size == 8 and plan_rows(screen).all(row => row.count(" ±") == 4)
  expect plan_rows(screen)[0].starts_with("Boil at Monk's Way Day 3 ")
  expect screen.lines().all(line => line.char_count() < 80)
  expect plan_message(screen) == "Not added. {obstacle.message}"
  expect time_column + obstacle.message.size < 80
  expect screen.lines()[17].ends_with("a walk or a gathering.")
  expect screen.lines()[21..] == [
    " 1-5 boil on that pass  0 at the Station  A-Z at that camp  b on the spot",
    " g fetch the nearest deadwood  r rest  Backspace remove the last  x remove all",
    " ←→ compare with another pass  Enter carry out the first stop  Esc back",
  ]
}

test "with no stops, Enter does nothing" {
  var game = game_after(1, each("p", "p1"))
  screen = send(edit game, "")
  expect send(edit game, "\r") == screen
}

test "with no readings every doubt is a dash, and Alt-Enter only closes the page" {
  var game = game_after(1, "p")
  expect plan_message(send(edit game, "1")) == "Not added. You know no way there."
  expect plan_message(send(edit game, "g")) == ""
  expect plan_message(send(edit game, "g")) == "Not added. Your pack would be full."
  screen = send(edit game, "0g")
  expect today(screen) == "Now Day 1 06:00 4/5 - - - -"
  expect plan_rows(screen) == [
    "Deadwood 2W Day 1 06:30 5/5 - - - -",
    "Boil at Station Day 1 07:20 4/5 - - - -",
    "Deadwood 1S 2E Day 1 08:30 5/5 - - - -",
  ]

  map = send(edit game, "{escape}\r")
  expect map.contains("Day 1 of 5, 06:00") and map.contains("4/5")
  expect send(edit game, "p") == screen
}

test "a stop's place that has no name is given from where she stands" {
  (keys, row) = each(
    ("hhhpg", "Deadwood 1E Day 1 07:05 5/5 - - - -"),
    ("hhpg", "Deadwood here Day 1 06:30 5/5 - - - -"),
    ("lpb", "Boil here Day 1 06:10 3/5 - - - -"),
  )

  expect plan_rows(screen_after(1, keys)) == [row]
}

test "if she knows the way to no deadwood, she can't plan to fetch any" {
  screen = screen_after(6, "tpg")
  expect plan_message(screen) == "Not added. You know the way to no more deadwood."
  expect plan_rows(screen) == no_stops
}

test "a letter needs a camp, eight stops fill a plan, and x empties it" {
  var game = game_after(1, "llblp")
  refused = send(edit game, "B")
  expect plan_message(refused) == "Not added. You have no camp with that letter."
    and plan_rows(refused) == no_stops
  expect plan_rows(send(edit game, "A0rg")) == [
    "Boil at Camp A Day 1 07:10 2/5 - - - -",
    "Boil at Station Day 1 08:00 1/5 - - - -",
    "Rest at Station Day 1 08:30 1/5 - - - -",
    "Deadwood 5W Day 1 10:00 2/5 - - - -",
  ]

  full = send(edit game, "rrrr")
  expect plan_rows(full).size == 8 and plan_message(full) == ""
  overfull = send(edit game, "r")
  expect plan_message(overfull) == "Not added. A plan holds no more than 8 stops."
    and plan_rows(overfull) == plan_rows(full)
  expect plan_rows(send(edit game, "x")) == no_stops
    and plan_rows(send(edit game, backspace)) == no_stops
}

test "a full plan or an impossible stop is the reason, before a letter that has no camp" {
  (keys, reason) = each(
    ("prrrrrrrr", "A plan holds no more than 8 stops."),
    ("pbbbbpbp", "Nothing can follow a stop that has become impossible."),
    ("p", "You have no camp with that letter."),
  )

  var game = game_after(1, keys)
  expect plan_message(send(edit game, "A")) == "Not added. {reason}"
}

// The keys that add a stop, with a letter that may have a camp and two that never do here.
const stop_keys = "012345ABZbgr"

// Every reason that applies to this key, in the order of NOTES.md. From `no_way` on, these only
// hold for the first stop of a plan, on the last night.
fn reasons(game: App, key: Char) -> List<Obstacle> {
  trip = game.trip
  goal = match key {
    '0' => some(trip.land.station)
    '1'..='5' => trip.land.passes[Int(key) - Int('1')]
    'A'..='Z' => camps(trip).get(Int(key) - Int('A'))
    else => trip.place
  }

  checks: List<(Obstacle, Bool)> = [
    (:plan_full, game.plan.stops.size == 8),
    (:blocked, game.plan.schedule(trip).obstacle is not none),
    (:no_camp, goal is none),
    (:no_way, goal is some(place) and not trip.has_seen(place)),
    (:no_fuel, key is not 'g' | 'r' and trip.fuel == 0),
    (:no_room, key == 'g' and trip.fuel == 5),
    (:last_night, key is 'g' | 'r' or goal != trip.place),
  ]

  checks.filter(check => check.1).map(check => check.0)
}

test "whichever key adds a stop, the page gives the first reason that applies" {
  set_time_limit(120s)

  // She has 4 bundles and no camp, no fuel and a camp, or a full pack.
  var game = game_after(1, each("", "lbbbbl", "hhg"))

  // By the last night, a planned rest has become impossible.
  _ = send(edit game, "p{"r".repeat(each(0, 1, 8))}p")
  while game.trip.time < (4 * 24 + 20) * 60 { game.press(:char('r')) }
  game.press(:char('p'))
  for key in stop_keys.chars {
    var tried = copy game
    expected = reasons(game, key).first().map(reason => "Not added. {reason.message}") else ""
    expect plan_message(send(edit tried, "{key}")) == expected
  }
}

test "Ctrl-H removes the last stop, and doesn't walk on the map" {
  var game = game_after(1, "pbb")
  expect plan_rows(send(edit game, ctrl_h)) == ["Boil at Station Day 1 06:00 3/5 - - - -"]
  map = send(edit game, escape)
  expect send(edit game, ctrl_h) == map and map.contains("@S") and map.contains("Day 1 of 5, 06:00")
  expect game.plan.stops.size == 1
}

test "Ctrl-H doesn't choose another pass, and no other key with Ctrl acts on the plan" {
  var game = game_after(1, "plbb"), other = game_after(1, "plbb")
  screen = send(edit game, ctrl_h)
  expect screen == send(edit other, backspace)
  expect send(edit game, each("\x02", "\x0c", "\x18")) == screen  // Ctrl-B, Ctrl-L and Ctrl-X
}

test "on every other page, Ctrl-H is ignored" {
  var game = game_after(1, "pbbpl" + each("", "n", "t", "s", "?", "q", "s\r", "s\rn"))
  screen = send(edit game, "")
  expect send(edit game, ctrl_h) == screen and game.plan.stops.size == 2
}

test "no stop may mean sleeping through the last night" {
  var game = game_after(1, "r".repeat(73) + "pr")
  refusal = "Not added. It would mean sleeping through the last night."
  expect plan_message(send(edit game, "g")) == refusal
  screen = send(edit game, "br")
  expect plan_message(screen) == refusal
  expect plan_rows(screen)
    == ["Rest at Station Day 5 19:00 4/5 - - - -", "Boil at Station Day 5 20:00 3/5 - - - -"]
}

test "p does nothing on the verdict, and the next range begins with no plan" {
  var game = game_after(1, "pb{escape}")
  verdict = send(edit game, "s\r")
  expect send(edit game, "p") == verdict
  expect plan_rows(send(edit game, "ap")) == no_stops
}

test "she can plan on the last night, but not once her time is up" {
  var game = game_after(1, "r".repeat(74))
  expect plan_rows(send(edit game, "p")) == no_stops
  refused = send(edit game, "prp")
  expect game.page is :field and refused.contains("The mail coach is waiting.")
}

test "Esc, p and q close the page and keep the plan, which opens on the stake page's choice" {
  var game = game_after(1000, tour)
  map = send(edit game, "")
  screen = send(edit game, "p25")
  _ = send(edit game, left)
  expect send(edit game, each(escape, "p", "q")) == map
  expect send(edit game, "p") == screen
}

test "left and right choose a pass, and stop at the ends of the ridge" {
  var game = game_after(1, "p")
  expect send(edit game, left).contains("above  Raven Col ,")
  expect send(edit game, "{right}l").contains("above  Ibex Pass ,")
  expect send(edit game, "hjk").contains("above  Wind Gap ,")
  expect send(edit game, right.repeat(5)).contains("above  The Notch ,")
}
