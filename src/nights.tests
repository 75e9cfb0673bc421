// Checks what she's told at night, and once the survey has ended.
import ./app { App, key_for, playing }
import ./calendar
import ./expedition { Expedition, moved_to }
import ./field_page { message_row }
import ./view { screen_after }

const warning = "Sleeping (r) now ends the survey."

// The map's message, without its line breaks.
fn message(screen: Str) -> Text {
  screen.lines()[message_row..23].join(" ").words().map(word => Text(word)).join(" ")
}

test "a key that's refused on the last night leaves the warning" {
  held = "r".repeat(73) + "l".repeat(7)
  screen = screen_after(held + each("", "t", "g"))
  expect screen.contains("Day 5 of 5, 20:05") and screen.contains("4/5")
  expect message(screen) == "It's too dark for that. You can still boil (b). {warning}"
  expect message(screen_after(held + "u"))
    == "You can't take that step back. The hour has turned, and you've seen its sky. {warning}"

  morning = screen_after(held + "ur")
  expect morning.contains("Coach day, 06:00") and not message(morning).contains("Sleeping")
}

test "on the last night with no fuel, she's told neither to gather nor to boil" {
  dusk = "bbbb" + "r".repeat(72)
  expect screen_after(dusk).contains("Day 5 of 5, 20:00") and screen_after(dusk).contains("0/5")
  expect message(screen_after(dusk + "b")) == "You have no fuel. {warning}"
  expect message(screen_after(dusk + "g")) == "It's too dark for that. {warning}"
}

test "on the last night, she isn't offered the deadwood that she stands on" {
  screen = screen_after("r".repeat(73) + "lljr")
  expect screen.contains("Day 5 of 5, 20:40") and screen.contains("@≡")
  expect message(screen) == "You rest for 1 h. Your last night has fallen. {warning}"
}

test "on an earlier night with no fuel, she's told to sleep and to gather, but not to boil" {
  dusk = "bbbb" + "r".repeat(12)
  screen = screen_after(dusk)
  expect screen.contains("Day 1 of 5, 20:00") and screen.contains("0/5")
  expect message(screen).ends_with("Night has fallen: sleep until dawn (r).")
  expect message(screen_after(dusk + "l"))
    == "It's too dark for that. You can sleep until dawn (r)."
  expect message(screen_after(dusk + "b"))
    == "You have no fuel. Gather a bundle of deadwood (g) in the forests."
  expect message(screen_after("r".repeat(14) + "l"))
    == "It's too dark for that. You can still boil (b), or sleep until dawn (r)."
}

test "once her time is up or she has staked, the notebook gives no advice" {
  ending = each("r".repeat(75), "s\r")
  expect screen_after("{ending}n").lines()[2].trim() == "The pages are blank."
  summary = "1 reading, with 1 measure of the drift."
  expect screen_after("b{ending}n").lines()[22].trim() == summary
  expect screen_after("bn").lines()[22].trim() == "{summary} A return in a later hour adds one."
}

type Day = Int where 4 <= it <= 5
type Spot = station | pass | deadwood | stream
type Burnt = Int where 0 <= it <= 4

// Range 1 in the last hour of this day's light. She has boiled `burnt` times at the Station.
fn evening(day: Day, spot: Spot, burnt: Burnt) -> App {
  var trip = Expedition(1)
  for _ in 0..burnt { _ = trip.boil() }
  while trip.time < ((day - 1) * 24 + 19) * 60 { trip.rest() }
  place = match spot {
    :station => trip.land.station
    :pass => trip.land.passes[0]
    :deadwood => trip.land.deadwood[0]
    :stream => trip.land.station.toward(:east) else panic("the river runs east")
  }

  playing(moved_to(trip, place))
}

table Errand | keys: Str {
  pace       | "lhlhlh"
  climb      | "k"
  take_back  | "u"
  boil       | "b"
  gather     | "g"
  rest       | "r"
  travel     | "t\r"
  go_boiling | "px0\r"
  fetch_wood | "pxg\r"
  browse     | "nn"
  waver      | "ss"
  read_help  | "? "
  stay       | "qn"
  stake      | "s\r"
}

// Whether she could do anything but stake after a rest, which is tried on a copy.
fn has_time_after_rest(trip: Expedition) -> Bool {
  var rested = copy trip
  rested.rest() catch _ { return false }
  not rested.is_over()
}

fn expect_sound_advice(game: App) {
  trip = game.trip
  if game.page is :field and trip.staked is none {
    said = message(view.current_page(game).text())
    is_last_night = not trip.is_over() and not has_time_after_rest(trip)
    expect said.count(warning) == if is_last_night { 1 } else { 0 }
    expect not said.contains("until dawn") or (calendar.is_dark(trip.time) and not is_last_night)
  }
}

fn run_errands(take game: App, errands: [Errand]) {
  for errand in errands {
    for char in errand.keys.chars {
      game.press(key_for(char))
      expect_sound_advice(game)
    }

    game.press(:escape)
  }
}

test "whatever she does first in the dark, she can rely on what she's told" {
  set_time_limit(120s)
  game = evening(each(4, 5), each(Spot.all), each(0, 3, 4))
  for errand in Errand.all { run_errands(game, [:rest, errand]) }
}

test "so she can from any evening, whatever she presses" (
  day: Day,
  spot: Spot,
  burnt: Burnt,
  errands: List<Errand>,
) {
  set_time_limit(120s)
  run_errands(evening(day, spot, burnt), errands.first_items(12))
}
