// Checks what she's told as her time runs out: at night, on the last night, and once the survey has
// ended.
import ./app { App, playing }
import ./calendar
import ./expedition { Expedition, moved_to }
import ./grid { Place }
import ./narration
import ./player { map_message, play, play_watching, screen_after, words_of }
import ./stake_page
import ./view

const warning = "Sleeping (r) now ends the survey."

test "a key that's refused on the last night leaves the warning" {
  held = "r".repeat(73) + "l".repeat(7)
  screen = screen_after(1, held + each("", "t", "g"))
  expect screen.contains("Day 5 of 5, 20:05") and screen.contains("4/5")
  expect map_message(screen) == "It's too dark for that. You can still boil (b). {warning}"
  expect map_message(screen_after(1, held + "u"))
    == "You can't take that step back. The hour has turned, and you've seen its sky. {warning}"

  morning = screen_after(1, held + "ur")
  expect morning.contains("Coach day, 06:00") and not map_message(morning).contains("Sleeping")
}

test "on the last night, she isn't told to boil again in the morning" {
  dusk = "r".repeat(74)
  expect screen_after(1, dusk).contains("Day 5 of 5, 20:00")
  expect map_message(screen_after(1, dusk)).ends_with("Your last night has fallen. {warning}")
  expect not screen_after(1, dusk).contains("night's drift")
  expect screen_after(1, dusk + "brb").contains("The mail coach is waiting.")
}

test "on the last night with no fuel, she's told neither to gather nor to boil" {
  dusk = "bbbb" + "r".repeat(72)
  expect screen_after(1, dusk).contains("Day 5 of 5, 20:00")
    and screen_after(1, dusk).contains("0/5")
  expect map_message(screen_after(1, dusk + "b")) == "You have no fuel. {warning}"
  expect map_message(screen_after(1, dusk + "g")) == "It's too dark for that. {warning}"
}

test "on the last night, she isn't offered the deadwood that she stands on" {
  screen = screen_after(1, "r".repeat(73) + "lljr")
  expect screen.contains("Day 5 of 5, 20:40") and screen.contains("@≡")
  expect map_message(screen) == "You rest for 1 h. Your last night has fallen. {warning}"
}

test "on an earlier night with no fuel, she's told to sleep and to gather, but not to boil" {
  dusk = "bbbb" + "r".repeat(12)
  screen = screen_after(1, dusk)
  expect screen.contains("Day 1 of 5, 20:00") and screen.contains("0/5")
  expect map_message(screen).ends_with("Night has fallen: sleep until dawn (r).")
  expect map_message(screen_after(1, dusk + "l"))
    == "It's too dark for that. You can sleep until dawn (r)."
  expect map_message(screen_after(1, dusk + "b"))
    == "You have no fuel. Gather a bundle of deadwood (g) in the forests."
  expect map_message(screen_after(1, "r".repeat(14) + "l"))
    == "It's too dark for that. You can still boil (b), or sleep until dawn (r)."
}

test "once her time is up or she has staked, the notebook gives no advice" {
  ending = each("r".repeat(75), "s\r")
  expect screen_after(1, "{ending}n").lines()[2].trim() == "The pages are blank."
  summary = "1 reading, with 1 measure of the drift."
  expect screen_after(1, "b{ending}n").lines()[22].trim() == summary
  expect screen_after(1, "bn").lines()[22].trim() == "{summary} A return in a later hour adds one."
}

type Day = Int where 4 <= it <= 5
type Spot = station | pass | deadwood | stream
type Burnt = Int where 0 <= it <= 4

fn place_of(trip: Expedition, spot: Spot) -> Place {
  match spot {
    :station => trip.land.station
    :pass => trip.land.passes[0]
    :deadwood => trip.land.deadwood[0]
    :stream => trip.land.station.toward(:east) else panic("the river runs east")
  }
}

// Range 1 in the last hour of this day's light. She has boiled `burnt` times at `camp`.
fn evening(day: Day, spot: Spot, burnt: Burnt, camp: Spot) -> App {
  start = Expedition(1)
  var trip = moved_to(start, place_of(start, camp))
  for _ in 0..burnt { _ = trip.boil() }
  while trip.time < ((day - 1) * 24 + 19) * 60 { trip.rest() }
  playing(moved_to(trip, place_of(trip, spot)))
}

table Errand | keys: Str {
  pace       | "lhlhlh"
  climb      | "k"
  take_back  | "u"
  boil       | "b"
  gather     | "g"
  rest       | "r"
  travel     | "t\r"
  go_boiling | "px0\r"
  fetch_wood | "pxg\r"
  browse     | "nn"
  waver      | "ss"
  read_help  | "? "
  stay       | "qn"
  stake      | "s\r"
}

// What's still open to her, which is found by trying it on copies.
data Chances { walk: Bool, boil_now: Bool, boil: Bool, return_later: Bool }

fn has_time_after_rest(trip: Expedition) -> Bool {
  var rested = copy trip
  rested.rest() catch _ { return false }
  not rested.is_over()
}

fn chances(trip: Expedition) -> Chances {
  var boiled = copy trip, has_returned = false
  loop {
    before = boiled.readings.last_where(entry => entry.place == trip.place)?.time
    entry = boiled.boil() catch _ { break }
    if before is some(time) and time / 60 < entry.time / 60 { has_returned = true }
  }

  walk = has_time_after_rest(trip)
  boil_now = boiled.fuel < trip.fuel
  Chances { walk, boil_now, boil: walk or boil_now, return_later: walk or has_returned }
}

fn expect_sound_message(trip: Expedition, said: Str, can: Chances) {
  is_last_night = not trip.is_over() and not can.walk
  expect said.count(warning) == if is_last_night { 1 } else { 0 }
  expect not said.contains("until dawn") or (calendar.is_dark(trip.time) and not is_last_night)
  expect can.walk
    or not ["(g)", "deadwood", "again later", "before and after"].any(offer => said.contains(offer))
  expect can.boil or not ["(b)", "Boil", "boiling"].any(offer => said.contains(offer))
  expect can.boil_now or not ["still boil", "before and after"].any(offer => said.contains(offer))

  // Advice that she can follow stays.
  for (occasion, advice, is_given) in [
    ("too dark", "still boil (b)", can.boil_now),
    ("too dark", "sleep until dawn (r)", can.walk),
    ("Night has fallen", "before and after", can.boil_now),
    ("no fuel", "(g)", can.walk),
    ("You stand on", "(b)", can.boil),
  ] {
    if said.contains(occasion) { expect said.contains(advice) == is_given }
  }

  here = narration.surroundings(trip)
  is_new = not trip.readings.any(entry => entry.place == trip.place)
  expect here.contains("(g)") == (can.walk and trip.has_deadwood(trip.place))
  expect here.contains("before and after")
    == (can.walk and can.boil_now and calendar.is_dark(trip.time))
  if is_new and trip.place == trip.land.station { expect here.contains("(b)") == can.boil }
}

fn expect_sound_advice(game: App) {
  (trip, screen) = (game.trip, view.current_page(game).text())
  can = chances(trip)
  match game.page {
    :field if trip.staked is none => expect_sound_message(trip, map_message(screen), can)
    :notebook(_) if trip.readings.is_empty() => expect screen.contains("(b)") == can.boil
    :notebook(_) => expect screen.contains("A return") == can.return_later
    :plan(_, _) if game.plan.stops.is_empty() => expect screen.contains("Add up to") == can.boil
    else => {}
  }
}

fn run_errands(take game: App, errands: [Errand]) {
  for errand in errands {
    play_watching(edit game, errand.keys, (_, _, after) => expect_sound_advice(after))
    game.press(:escape)
  }
}

test "whatever she does first in the dark, she can rely on what she's told" {
  set_time_limit(120s)
  game = evening(each(4, 5), each(Spot.all), each(0, 3, 4), :stream)
  for errand in Errand.all { run_errands(game, [:rest, errand]) }
}

test "so she can at every hour of the five days, and she's warned before she sleeps the last away" {
  set_time_limit(120s)
  start = Expedition(1)
  var game = playing(moved_to(start, start.land.place_of(:wind)))
  play(edit game, "b".repeat(each(1..4)))
  loop {
    trip = game.trip
    expect_sound_advice(game)
    stakes = words_of(stake_page.draw(trip, :wind).text())
    expect stakes.contains("then the other") == has_time_after_rest(trip)
    if trip.is_over() { break }

    // A return, the Station and a new camp each have their own message.
    for place in [trip.place, trip.land.station, trip.land.deadwood[0]] {
      run_errands(playing(moved_to(trip, place)), [:boil])
    }

    play(edit game, "r")
  }
}

test "so she can as she burns the last of her fuel, and after the survey has ended" {
  set_time_limit(120s)
  game = evening(5, each(Spot.station, :stream), each(0..=4), each(Spot.station, :stream))
  boilings = List.filled(5, [Errand.browse, :boil]).flat_map(pair => copy pair[..])
  for ending in [Errand.rest, :stake] {
    run_errands(game, [Errand.rest] + boilings + [ending, :browse])
    run_errands(game, [:rest, ending, :browse])
  }
}

test "so she can from any evening, whatever she presses" (
  day: Day,
  spot: Spot,
  burnt: Burnt,
  camp: Spot,
  errands: List<Errand>,
) {
  set_time_limit(120s)
  run_errands(evening(day, spot, burnt, camp), errands.first_items(12))
}
