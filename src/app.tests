// Plays at random, and checks the rules from the player's side after every key.
import ./field_page
import ./page
import ./player { Move, play_watching }
import ./surveyors
import ./view

// A game that has got as far as `trip`, and shows the map.
pub fn playing(trip: Expedition) -> App { App { trip, page: :field, message: surroundings(trip) } }

// The same page and message, over another survey.
pub fn with_trip(game: App, trip: Expedition) -> App { App { ..game, trip } }

fn first_map(seed: Int) -> Text { view.current_page(playing(Expedition(seed))).text() }

fn expect_rules_kept(earlier: App, key: Key, app: App) {
  (before, after) = (earlier.trip, app.trip)
  starts_again = key is :char('a') and earlier.page is :field and before.staked is not none
  if starts_again {
    expect view.current_page(app).text() == first_map(before.seed +% 1)
  } else {
    expect after.readings.first_items(before.readings.size) == before.readings
    expect after.readings.size - before.readings.size == max(before.fuel - after.fuel, 0)
    expect after.readings.all(entry => entry.time + 30 <= after.time)
  }

  expect after.land.ground(after.place) is not :crag

  // The message never runs into the row of keys.
  var sheet = view.current_page(app)
  message = narration.with_warning(app.trip, app.message)
  expect page.paragraph(edit sheet, field_page.message_row, message) < page.rows
}

fn play_and_check(edit app: App, keys: Str) { play_watching(edit app, keys, expect_rules_kept) }

test "no keys break a rule or a page" (seed: Int, moves: List<Move>) {
  set_time_limit(120s)
  var app = App { ..App(seed), page: :field }
  for move in moves.first_items(30) { play_and_check(edit app, move.keys) }
}

test "when the time runs out, she can still stake" {
  var app = App { ..App(1), page: :field }
  play_and_check(edit app, "b" + "r".repeat(80))
  expect app.trip.is_over()
  expect app.message
    == "The mail coach is waiting. All that's left is to stake your name on a pass (s)."
  play_and_check(edit app, "nns2\r")
  expect app.trip.verdict() is some(verdict) and verdict.is_right()
}

test "nightfall at a camp with deadwood has room for all that there is to say" {
  var app = App { ..App(0), page: :field }
  play_and_check(edit app, "t\rgt\rgb" + "r".repeat(15))
}

test "`a` does nothing until the verdict, and then starts the next range" {
  seed = each(1, -1, Int.max_value())
  var app = playing(Expedition(seed))
  play_and_check(edit app, "bananasas?at")
  expect app.trip.seed == seed and app.trip.readings.size == 1
  play_and_check(edit app, "ats\rnana")
  expect view.current_page(app).text() == first_map(seed +% 1)
}

test "the stake page opens on her favorite, and each digit chooses its own pass" {
  var app = playing(surveyors.shrewd_survey(1))
  app.press(:char('s'))
  expect app.page == :stake(:wind)
  app = playing(surveyors.shrewd_survey(2))
  app.press(:char('s'))
  expect app.page == :stake(:raven)

  pass = each(Pass.all)
  play_and_check(edit app, "3{Int(pass) + 1}\r")
  expect app.trip.staked == pass
}
