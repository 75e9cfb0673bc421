// Plays at random, and checks the rules from the player's side after every key.
import ./field_page
import ./page
import ./surveyors
import ./view

pub table Move | keys: Str {
  north        | "kkkk"
  east         | "lll"
  south        | "jj"
  west         | "hhh"
  slip         | "ku"
  take_back    | "uu"
  boil         | "b"
  gather       | "g"
  rest         | "r"
  idle         | "rrrrrrrrrrrrrrr"
  fetch_wood   | "t\rg"
  revisit      | "tjj\rb"
  browse       | "nkkjn"
  plan_ahead   | "pgbr0A1l\x7fp"
  follow_plan  | "pb\r"
  waver        | "s2js"
  read_help    | "? "
  stake        | "sj\rnn"
  next_range   | "a"
}

// A game that has got as far as `trip`, and shows the map.
pub fn playing(trip: Expedition) -> App { App { trip, page: :field, message: surroundings(trip) } }

// The same page and message, over another survey.
pub fn with_trip(game: App, trip: Expedition) -> App { App { ..game, trip } }

pub fn key_for(char: Char) -> Key {
  match char {
    '\r' => :enter
    '\x7f' => :backspace
    else => :char(char)
  }
}

fn first_map(seed: Int) -> Text { view.current_page(playing(Expedition(seed))).text() }

fn press_and_check(edit app: App, char: Char) {
  before = copy app.trip
  starts_again = char == 'a' and app.page is :field and before.staked is not none
  app.press(key_for(char))
  after = app.trip
  if starts_again {
    expect view.current_page(app).text() == first_map(before.seed +% 1)
  } else {
    expect after.readings.first_items(before.readings.size) == before.readings
    expect after.readings.size - before.readings.size == max(before.fuel - after.fuel, 0)
    expect after.readings.all(entry => entry.time + 30 <= after.time)
  }

  expect after.land.ground(after.place) is not :crag

  // The message never runs into the row of keys.
  var sheet = view.current_page(app)
  message = narration.with_warning(app.trip, app.message)
  expect page.paragraph(edit sheet, field_page.message_row, message) < page.rows
}

test "no keys break a rule or a page" (seed: Int, moves: List<Move>) {
  set_time_limit(120s)
  var app = App { ..App(seed), page: :field }
  for move in moves.first_items(30) {
    for char in move.keys.chars { press_and_check(edit app, char) }
  }
}

test "when the time runs out, she can still stake" {
  var app = App { ..App(1), page: :field }
  for char in ("b" + "r".repeat(80)).chars { press_and_check(edit app, char) }
  expect app.trip.is_over() and app.message.starts_with("The mail coach is waiting.")
  for char in "nns2\r".chars { press_and_check(edit app, char) }
  expect app.trip.verdict() is some(verdict) and verdict.is_right()
}

test "nightfall at a camp with deadwood has room for all that there is to say" {
  var app = App { ..App(0), page: :field }
  for char in ("t\rgt\rgb" + "r".repeat(15)).chars { press_and_check(edit app, char) }
}

test "`a` does nothing until the verdict, and then starts the next range" {
  seed = each(1, -1, Int.max_value())
  var app = playing(Expedition(seed))
  for char in "bananasas?at".chars { press_and_check(edit app, char) }
  expect app.trip.seed == seed and app.trip.readings.size == 1
  for char in "ats\rnana".chars { press_and_check(edit app, char) }
  expect view.current_page(app).text() == first_map(seed +% 1)
}

test "the stake page opens on her favorite, and each digit chooses its own pass" {
  var app = playing(surveyors.shrewd_survey(1))
  app.press(:char('s'))
  expect app.page == :stake(:wind)
  app = playing(surveyors.shrewd_survey(2))
  app.press(:char('s'))
  expect app.page == :stake(:raven)

  pass = each(Pass.all)
  for char in "3{Int(pass) + 1}\r".chars { press_and_check(edit app, char) }
  expect app.trip.staked == pass
}
