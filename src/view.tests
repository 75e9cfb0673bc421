import ./app { playing }
import ./calendar
import ./expedition { moved_to }
import ./player {
  beside_map, game_after, map_message, plan_message, plan_rows, render, screen_after, send,
  words_of,
}

test "the map starts at the Station, with the passes still to find" {
  screen = screen_after(1, "")
  expect screen.contains("@S") and screen.contains("Day 1 of 5, 06:00")
  expect screen.count("not found") == 5
}

test "the arrows walk, and so do h, j, k and l" {
  expect screen_after(1, "\x1b[C").contains("⌂S@") and screen_after(1, "\x1b[C").contains("06:10")
  expect screen_after(1, "\x1b[A\x1b[D\x1b[D\x1b[B") == screen_after(1, "khhj")
}

test "boiling burns a bundle and makes a camp" {
  screen = screen_after(1, "lb")
  expect screen.contains("3/5") and screen.contains("@A") and screen.contains("The water boils at")
}

test "a refusal says why" {
  expect screen_after(1, "bbbbb").contains("You have no fuel.")
  expect map_message(screen_after(1, "g"))
    == "There's no dry wood here. Look for deadwood in the forests."
  expect screen_after(1, "r".repeat(14) + "l").contains("It's too dark")
}

test "a step onto crags or off the map says why it's refused, and takes no time" {
  (keys, reason, time) = each(
    ("hkk", "The crags are too steep to climb.", "06:20"),
    ("ljj", "Your commission ends at the edge of the map.", "06:30"),
  )

  screen = screen_after(1, keys)
  expect map_message(screen) == reason and screen.contains("Day 1 of 5, {time}")
}

test "with a full pack, she's told of deadwood but can't gather it" {
  var game = game_after(1, "hhg")
  arrived = send(edit game, "t\r")
  expect map_message(arrived) == "There's a bundle of deadwood here (g)."
  refused = send(edit game, "g")
  expect map_message(refused) == "Your pack can't hold another bundle."
  for screen in [arrived, refused] {
    expect screen.contains("Day 1 of 5, 07:50") and screen.contains("5/5")
  }
}

test "a pass is listed as sighted once she sees it, and with its height once she boils there" {
  var game = game_after(1, "")
  sighted = send(edit game, "lllkkkk")
  expect words_of(beside_map(sighted, 10)) == "3 Ibex Pass sighted"
  expect sighted.count("not found") == 4

  on_top = send(edit game, "khkkkk")
  expect on_top.contains("Day 1 of 5, 09:25")
  expect map_message(on_top)
    == "You stand on Ibex Pass. No eye could say how high it is, but a kettle can (b)."
  expect words_of(beside_map(send(edit game, "b"), 10)) == "3 Ibex Pass 2325 ±230"
}

test "a small terminal asks for more room" {
  var app = App(1)
  expect render(edit app, "", each((79, 24), (80, 23), (20, 2))).text().contains("to 80 by 24.")
}

test "she can't burn fuel or stake behind the request for more room" {
  var app = App(1)
  _ = send(edit app, " ")
  expect render(edit app, "bbs\r", (60, 20)).text().contains("Enlarge the window")
  expect app.trip.fuel == 4 and app.trip.staked is none
}

// Windows on both sides of the smallest that will do.
type Width = Int where 78 <= it <= 82
type Height = Int where 22 <= it <= 26

const game_keys = "bgrtpnsu?qyahjkl2\r"

test "a key counts just when she can see the game, however the window changes" (
  steps: List<(Width, Height, u8)>,
) {
  var app = App(1), watched = App(1), session = ui.Session.new((80, 24))
  for (columns, rows, choice) in steps.first_items(30) {
    if watched.has_quit { break }

    // The key comes straight after the resize, before anything is drawn, so this keeps one Session.
    key = game_keys[choice % game_keys.size..][..1]
    session.resize((columns, rows))
    session.send_keys(key)
    frame = session.render((edit provider) => with ui.View = edit provider { show(edit app) })
    is_visible = not frame.text().contains("Enlarge the window")
    expect is_visible == (columns >= 80 and rows >= 24)
    if is_visible { _ = send(edit watched, key) }
    expect current_page(app).text() == current_page(watched).text()
    expect app.trip.readings == watched.trip.readings and app.has_quit == watched.has_quit
  }
}

test "the notebook keeps each original beside its correction" {
  expect screen_after(1, "n").contains("The pages are blank.")
  first = "Day 1 06:00  Station     Clear     96.22 °C    1134 m     -74  1208 ±0"
  expect screen_after(1, "bn").contains(first)
  later = screen_after(1, "blbrrrrrbn")
  expect later.contains(first) and later.contains("3 readings, with 2 measures of the drift.")
  expect screen_after(1, "bnn") == screen_after(1, "b")
}

test "a second boiling in the same hour isn't called a measure of the drift" {
  expect screen_after(1, "lbbn").contains("06:10") and screen_after(1, "lbbn").contains("06:40")
  expect not screen_after(1, "lbb").contains("measure of the drift")
  expect screen_after(1, "lbbn").contains("2 readings, with 0 measures of the drift.")
}

test "each hour in which she boiled at the Station is one measure of the drift" {
  (keys, summary) = each(
    ("bb", "2 readings, with 1 measure"),
    ("bbb", "3 readings, with 2 measures"),
    ("bblbhb", "4 readings, with 2 measures"),
    ("lbbrb", "3 readings, with 1 measure"),
  )

  expect screen_after(1, "{keys}n").contains("{summary} of the drift.")
}

test "travel walks back to a camp, as the arrows would" {
  expect screen_after(1, "lblltjj").contains("You would arrive at 07:20.")
  expect screen_after(1, "lblltjj\r") == screen_after(1, "lbllhh")
  expect screen_after(1, "lblltjjt") == screen_after(1, "lbll")
}

test "with nowhere to go, t leaves her on the map" {
  screen = screen_after(6, "t")
  expect screen.contains("Day 1 of 5, 06:00")
  expect map_message(screen) == "You know the way to nowhere else yet. Walk with the arrow keys."
}

test "the travel page doesn't forecast the storm that she would walk into" {
  var app = App(88)
  screen = send(edit app, " rrrrrt")
  expect screen.contains("It's 11:00") and app.trip.sky() is :rain
  expect screen.lines().has(" You would arrive at 12:00.")
  expect not screen.lower_ascii().contains("storm")
  expect send(edit app, "\r").contains("12:00") and app.trip.sky() is :storm
}

test "nightfall stops a journey, and she can't start one in the dark" {
  late = "r".repeat(13) + "lllltj"
  expect screen_after(1, late).contains("Night will stop you")
  stopped = screen_after(1, late + "\r")
  expect stopped.contains("You stop short. Night has fallen") and stopped.contains("20:00")
  expect screen_after(1, late + "\rt").contains("It's too dark")
}

test "staking ends the survey and shows the truth, but only at Enter" {
  expect screen_after(1, "s3").contains("You haven't boiled on Ibex Pass")
  expect screen_after(1, "sjj") == screen_after(1, "s3")
    and screen_after(1, "s3s") == screen_after(1, "")
  verdict = screen_after(1, "s3\r")
  expect verdict.contains("True height") and verdict.count("your choice") == 1
  expect screen_after(1, "s3\rblgrs1\rnn") == verdict
  expect screen_after(1, "s3\ra").contains("Range 2") and screen_after(1, "s3\ra").contains("4/5")
}

test "the game opens on the commission, and the key that closes it does nothing else" {
  var app = App(1)
  letter = send(edit app, "")
  expect letter.contains("±0.02 °C") and screen_after(1, "?") == letter
  expect send(edit app, "b") == screen_after(1, "")
}

test "the map's keys and the commission mention the plan, and still fit" {
  expect screen_after(1, "").lines().last()
    == " b boil  g gather  r rest  t travel  p plan  n notebook  s stake  ? help  q quit"
  letter = screen_after(1, "?").lines()
  expect letter[21].trim() == "p  plan your next boilings, and see the doubts that they would leave"
  expect letter[23].starts_with(" Press any key.")
}

test "the map and the commission mention u, and still fit" {
  map = screen_after(1, "").lines()
  expect map[15].ends_with("u  takes a step back") and map[19].ends_with("⌂S the Station")
  expect map[20].starts_with(" The Station's height is known")
  letter = screen_after(1, "?").lines()
  expect letter[22].trim() == "u  take back a step, or up to three, until the hour turns"
}

test "quitting a survey asks first" {
  var app = App(1)
  expect send(edit app, " q").contains("Abandon the survey?") and not app.has_quit
  expect send(edit app, "n") == screen_after(1, "") and not app.has_quit
  _ = send(edit app, "qy")
  expect app.has_quit
}

// She has burnt every bundle in range 1, each in a camp of its own, and it's day 5.
fn longest_survey() -> Expedition {
  var trip = game_after(1, "lb".repeat(4)).trip
  for place in copy trip.land.deadwood {
    while calendar.is_dark(trip.time) { trip.rest() }
    trip = moved_to(trip, place)
    trip.gather()
    _ = trip.boil()
    for _ in 0..3 { trip.rest() }
  }

  trip
}

test "the longest survey fits every page, to the end of her time" {
  var game = playing(longest_survey())
  expect send(edit game, "t").contains("Walk to")
  planned = send(edit game, "tprT")
  expect plan_rows(planned)[0].starts_with("Rest at Camp T Day 5 ")
  expect plan_message(planned) == "Not added. You'd have no fuel to boil."

  _ = send(edit game, "p")
  while not game.trip.is_over() { _ = send(edit game, "r") }
  map = send(edit game, "")
  expect map.contains("Coach day, 06:00") and map.contains("0/5")
  notes = send(edit game, "n")
  expect notes.contains("20 readings") and notes.contains("Camp T") and notes.contains("Day 5")
  expect send(edit game, "ns3").contains("stake on Ibex Pass")
}
