// Types at the game, and takes steps back as a player would.
import random
import ./app { App, playing }
import ./expedition { Expedition, is_same_survey, without_trail }
import ./field_page { message_row }
import ./player { beside_map, escape, game_after, map_message, plan_rows, play, send }

const taken_back = "You have taken a step back."
const no_step = "There's no step to take back."
const hour_turned = "You can't take that step back. The hour has turned, and you've seen its sky."

// The time and the place that the map shows on day 1, such as "06:00 Station".
fn when_and_where(screen: Str) -> Text {
  "{beside_map(screen, 2).trim_prefix("Day 1 of 5, ")} {beside_map(screen, 4)}"
}

// Presses `u`, and expects that to change nothing but the message.
fn expect_refusal(edit game: App, reason: Str) {
  before = copy game
  map = send(edit game, "")
  screen = send(edit game, "u")
  expect map_message(screen).starts_with(reason)
  expect screen.lines()[..message_row] == map.lines()[..message_row]
  expect is_same_survey(game.trip, before.trip) and game.plan.stops == before.plan.stops
}

test "u takes back her last step, and then says that there's none" {
  var game = game_after(1, "")
  start = send(edit game, "")
  expect when_and_where(send(edit game, each("l", "\x1b[C"))) == "06:10 Stream bank"
  screen = send(edit game, "u")
  expect when_and_where(screen) == "06:00 Station" and screen.contains("4/5")
  expect map_message(screen).starts_with(taken_back)
  expect screen.lines()[..message_row] == start.lines()[..message_row]
  expect_refusal(edit game, no_step)
}

test "only her last three steps are remembered" {
  var game = game_after(1, "")
  expect send(edit game, "llll").contains("06:40")
  for time in ["06:30", "06:20", "06:10"] { expect send(edit game, "u").contains(time) }
  expect send(edit game, "").contains("⌂S@")
  expect_refusal(edit game, no_step)
  expect send(edit game, "l").contains("06:20")
  expect send(edit game, "u").contains("06:10")
}

test "a key that didn't move her isn't a step" {
  var game = game_after(1, "")
  expect when_and_where(send(edit game, "ljj")) == "06:30 Forest"
  expect when_and_where(send(edit game, "u")) == "06:10 Stream bank"
  expect when_and_where(send(edit game, "k")) == "06:25 Meadow"
}

test "pages in between make no difference, and neither u on them nor Alt-u takes a step back" {
  var game = game_after(1, "ll")
  map = send(edit game, "")
  expect map.contains("06:20")
  for keys in ["nu", "su", "tu", "pu", "?u", "qu"] {
    _ = send(edit game, keys)
    expect send(edit game, escape) == map
  }

  expect send(edit game, "{escape}u") == map
  expect send(edit game, "u").contains("06:10")
}

test "on the other pages, u is like any key that has no use there" {
  opener = each("n", "s", "t", "p", "p1", "?", "q", "s\r", "s\rn")
  var game = game_after(1, "ll{opener}"), other = game_after(1, "ll{opener}")
  expect send(edit game, "u") == send(edit other, "z") and is_same_survey(game.trip, other.trip)
}

test "her plan is kept, and its rows are worked out afresh" {
  var game = game_after(1, "lll")
  expect plan_rows(send(edit game, "p0")) == ["Boil at Station Day 1 07:00 3/5 - - - -"]
  _ = send(edit game, escape)
  expect plan_rows(send(edit game, "up")) == ["Boil at Station Day 1 06:40 3/5 - - - -"]
}

test "a stop whose way she only saw on that step stays in the plan, and says why it's impossible" {
  var game = game_after(1000, "lllkkkk")
  row = plan_rows(send(edit game, "p5"))
  expect row[0].starts_with("Boil at The Notch Day 1 ")
  expect plan_rows(send(edit game, "pup")) == ["Boil at The Notch You know no way there."]
  expect plan_rows(send(edit game, "pkp")) == row
}

test "travel can't be taken back, and nor can the step before it" {
  var game = game_after(1, "l")
  expect when_and_where(send(edit game, "tj\r")) == "06:20 Station"
  expect_refusal(edit game, no_step)
}

test "each range begins with no step to take back" {
  var game = game_after(1, "ls\ra")
  expect_refusal(edit game, no_step)
  expect send(edit game, "").contains("Range 2")
    and when_and_where(send(edit game, "")) == "06:00 Station"
}

test "only the steps since a stop of a plan, a boiling, a gathering or a rest can be taken back" {
  var game = game_after(1, each("llp0\r", "lpb\r", "lb", "hhg", "lr"))
  expect_refusal(edit game, no_step)
  before = copy game.trip
  expect map_message(send(edit game, "lu")).starts_with(taken_back)
    and is_same_survey(game.trip, before)
  expect_refusal(edit game, no_step)
}

test "a boiling or a gathering that's refused makes no difference, and nor does an empty plan" {
  var game = game_after(1, "bbbbl")
  expect when_and_where(send(edit game, each("b", "g", "p\rp") + "u")) == "08:00 Station"
}

test "she can't walk into a storm and go back to the hour before it" {
  var game = game_after(88, "rrrrrlhlhl")
  expect send(edit game, "").contains("11:50") and game.trip.sky() is :rain
  expect send(edit game, "h").contains("12:00") and game.trip.sky() is :storm
  expect_refusal(edit game, hour_turned)

  // The steps that she takes within the new hour can still be taken back.
  expect send(edit game, "lu").contains("12:00")
  expect_refusal(edit game, hour_turned)
}

test "a step into the night stays, and once her time is up the coach is waiting" {
  var game = game_after(1, "r".repeat(13) + "lhlhlh")
  expect send(edit game, "").contains("20:00")
  expect_refusal(edit game, hour_turned)
  _ = send(edit game, "r".repeat(61))
  expect_refusal(edit game, "The mail coach is waiting.")
}

// Steps and `u` are the likeliest.
const errands = "h j k l h j k l k l u u u u u u u b g r t\r pb\r pg\r pxp nn ss".split(' ')
  .map(keys => Text(keys))

// The model keeps the whole survey from before each step. Returns how many were taken back.
fn expect_same_as_model(seed: Int, choices: [u8]) -> Int {
  var game = playing(Expedition(seed)), earlier = List<Expedition>(), count = 0
  for choice in choices {
    keys = errands[choice % errands.size]
    before = copy game.trip
    play(edit game, keys + escape)
    if keys == "u" {
      if earlier.last() is some(last) and last.time / 60 == before.time / 60 {
        expect is_same_survey(without_trail(game.trip), without_trail(last))
        expect game.message.starts_with(taken_back)
        _ = earlier.pop()
        count += 1
      } else {
        expect is_same_survey(game.trip, before) and not game.message.starts_with(taken_back)
      }
    } else if game.trip.time != before.time {
      if keys is "h" | "j" | "k" | "l" { earlier.push(before) } else { earlier.clear() }
      if earlier.size > 3 { _ = earlier.remove(0) }
    }
  }

  count
}

test "whatever she presses, u gives the survey from before her step, or changes nothing" (
  seed: Int,
  choices: List<u8>,
) {
  _ = expect_same_as_model(seed, choices)
}

test "so it does all through the five days" {
  set_time_limit(120s)
  var rng = random.new(1), count = 0
  for seed in 0..12 {
    count += expect_same_as_model(seed, List.filled_by(1000, _ => u8(rng.below(256))))
  }

  expect count >= 120
}
