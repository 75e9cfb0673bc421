// Presses the same keys in two ranges whose true heights and pressures differ, but whose readings
// agree. Until she stakes, she has to see the same in both, down to the messages and the colors.
import random { Rng }
import extra/tui { Run }
import ./app { playing }
import ./expedition { Expedition, is_other_range, moved_to, truth_of, twin_of, with_unseen }
import ./land { Ground, Pass }
import ./player { play_watching }
import ./surveyors
import ./view

// `screens` has the first screen, and then the one after each key.
data Recording { screens: List<List<List<Run>>>, ending: Expedition }

fn record(start: Expedition, keys: Str) -> Recording {
  var game = playing(start)
  var screens: List<List<List<Run>>> = [view.current_page(game).runs()]
  play_watching(edit game, keys, (_, _, after) => screens.push(view.current_page(after).runs()))
  Recording { screens, ending: game.trip }
}

// Returns whether the two ranges had different answers.
fn expect_no_leak(start: Expedition, keys: Str, edit rng: Rng) -> Bool {
  real = record(start, keys)
  twin = twin_of(start, real.ending.readings, edit rng)
  expect is_other_range(twin, start)
  other = record(twin, keys)
  expect real.ending.staked is none and other.ending.readings == real.ending.readings
  expect every at in 0..real.screens.size { other.screens[at] == real.screens[at] }
  truth_of(twin).lowest != truth_of(start).lowest
}

// Steps off a pass and back, boils, opens each page, is refused, rests and travels.
const visit = "jkbnkns12345s?  qnhgrbtj\r"

test "nothing that she does on a pass tells her how it ranks" {
  set_time_limit(120s)
  var rng = random.new(1), other_answers = 0
  for start in [
    Expedition(1),
    Expedition(2),
    surveyors.hasty_survey(3),
    surveyors.hasty_survey(4),
  ] {
    for pass in Pass.all {
      on_pass = moved_to(start, start.land.place_of(pass))
      if expect_no_leak(on_pass, visit, edit rng) { other_answers += 1 }
    }
  }

  expect other_answers >= 10
}

test "nor does stepping on or off a pass, and taking that back" {
  set_time_limit(120s)
  var rng = random.new(4)
  start = Expedition(each(1, 2))
  _ = expect_no_leak(moved_to(start, start.land.place_of(each(Pass.all))), "juujkujbkuu", edit rng)
}

test "nor do returns, the Station, the nights or the end of her time" {
  set_time_limit(120s)
  var rng = random.new(2)
  _ = expect_no_leak(Expedition(5), "bt\rgbrrbtj\rbnkn" + "r".repeat(75) + "bnns1s", edit rng)
  _ = expect_no_leak(surveyors.methodical_survey(6), visit, edit rng)
  _ = expect_no_leak(surveyors.shrewd_survey(7), visit, edit rng)
}

test "nor does any page, late in a long survey" {
  var rng = random.new(99)
  _ = expect_no_leak(surveyors.methodical_survey(each(1..4)), "ttnns3spp", edit rng)
}

// Plans to boil everywhere, to fetch wood and to rest, and compares with each pass.
const planning = "pg1g2lg3lr4lxg5lg0Ahhhhxbgbgbgbg"

test "nor does making a plan, or following it" {
  set_time_limit(120s)
  var rng = random.new(3)
  start = each(Expedition(1), surveyors.hasty_survey(3), surveyors.hasty_survey(4))
  _ = expect_no_leak(start, "{planning}xgg2r4\rp\rp\rp\rp\r", edit rng)
}

test "the plan page tells her nothing of ground that she hasn't seen" {
  set_time_limit(120s)
  seed = each(1..6)
  walk = each("", "bkkkkb", "bbbkkkkkhhhkkkkk", "lllkkkkkkkkkbjjjjhhhhhkkkkb")
  start = record(Expedition(seed), walk).ending

  // The first screen is the map, which isn't the plan's doing.
  screens = record(start, planning).screens
  for ground in [Ground.stream, :forest, :crag] {
    expect record(with_unseen(start, ground), planning).screens[1..] == screens[1..]
  }
}
