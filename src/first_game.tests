// The first game in README.md. If this has to change, change that too.
import ./app { App }
import ./player { send, words_of }

test "the first game runs as shown" {
  var game = App(1)
  expect send(edit game, "").contains("Your commission")
  for (keys, shown) in [
    (" ", "Day 1 of 5, 06:00"),
    ("lllkkkk", "Ibex Pass sighted"),
    ("khkkkk", "You stand on Ibex Pass."),
    ("b", "The water boils at 92.25 °C ±0.02, which reads as 2325 m."),
    ("jjjjjjjjhhhhhhhkkkkkkk", "You stand on Wind Gap."),
    ("b", "which reads as 2199 m."),
    ("p3", "+126 ±58"),
    ("", "Boil at Ibex Pass Day 2 07:50 1/5 - ±31 - -"),
    ("\r", "That's 99 m lower than 22 h 25 min ago."),
    ("s", "Ibex Pass 2275 ±209 +101 ±31"),
    ("\r", "You were right. Wind Gap is the lowest pass."),
  ] {
    expect words_of(send(edit game, keys)).contains(shown)
  }

  verdict = game.trip.verdict() else panic("she has staked")
  expect verdict.heights[2] - verdict.heights[1] == 93
}
