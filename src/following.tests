// Makes plans, and follows each one twice: with Enter, and by hand with the map's keys. The two
// have to leave the same survey, and give the figures that the page showed beforehand.
import random
import extra/tui { Key }
import ./app { App, playing }
import ./calendar { clock_text, day_of }
import ./camps { camps }
import ./expedition { Expedition, is_same_survey, with_all_seen }
import ./grid { Direction }
import ./land { Pass }
import ./player { plan_rows, play }
import ./routes { Routes }
import ./standings
import ./surveyors
import ./view

table Wish | key: Char {
  raven    | '1'
  wind     | '2'
  ibex     | '3'
  monk     | '4'
  notch    | '5'
  station  | '0'
  camp_a   | 'A'
  camp_b   | 'B'
  boil     | 'b'
  gather   | 'g'
  rest     | 'r'
}

table arrow(direction: Direction) -> Key {
  :north => :up
  :east  => :right
  :south => :down
  :west  => :left
}

// Returns false if that took her through the last night.
fn App.await_daylight(edit self) -> Bool {
  if calendar.is_dark(@trip.time) { play(edit self, "r") }
  not @trip.is_over()
}

// Does what a key on the plan page stands for, and returns when the boiling, gathering or rest
// began. Returns none if she couldn't do it with time to spare.
fn App.do_by_hand(edit self, wish: Wish) -> Int? {
  ways = Routes(@trip)
  woods = @trip.land.deadwood.filter(place => @trip.has_seen(place) and @trip.has_deadwood(place))
  goal = match wish {
    :raven | :wind | :ibex | :monk | :notch => @trip.land.passes[Int(wish)]
    :station => @trip.land.station
    :camp_a => try camps(@trip).get(0)
    :camp_b => try camps(@trip).get(1)
    :gather => try ways.nearest(woods)
    :boil | :rest => @trip.place
  }

  route = try ways.to(goal)
  for direction in route.steps {
    if not @await_daylight() { return none }
    @press(arrow(direction))
  }

  if wish is :gather and not @await_daylight() { return none }
  began = @trip.time
  @press(:char(if wish is :gather | :rest { wish.key } else { 'b' }))
  if @trip.time == began or @trip.is_over() { none } else { began }
}

// Each row's figures, from its day onward, with `choice` chosen.
fn promised(game: App, choice: Pass) -> List<Text> {
  var browsing = copy game
  play(edit browsing, "phhhh" + "l".repeat(Int(choice)))
  plan_rows(view.current_page(browsing).text()).map(row => Text(row.cut_text("Day ").1 else ""))
}

// The same figures, for an action that has been done.
fn achieved(trip: Expedition, began: Int, choice: Pass) -> Text {
  doubts = Pass.all.filter(pass => pass != choice).map(pass => {
    standings.rise(trip, choice, pass).map(rise => "±{rise.doubt}") else "-"
  })

  "{day_of(began)} {clock_text(began)} {trip.fuel}/5 {doubts.join(" ")}"
}

fn seen_count(trip: Expedition) -> Int { grid.places.count(place => trip.has_seen(place)) }

// Plans each wish that the page takes, and then follows the plan to its end.
fn expect_plan_comes_true(start: Expedition, wishes: [Wish], choice: Pass) {
  var game = playing(start), planned = List<Wish>()
  play(edit game, "p")
  for wish in wishes {
    game.press(:char(wish.key))
    if game.plan.stops.size > planned.size { planned.push(wish) }
  }

  play(edit game, "p")
  expect is_same_survey(game.trip, start)
  at_first = promised(game, choice)
  for at, wish in planned {
    row = promised(game, choice)[0]
    if seen_count(game.trip) == seen_count(start) { expect row == at_first[at] }

    var by_hand = playing(game.trip)
    play(edit game, "p\r")
    began = by_hand.do_by_hand(wish) else {
      // New ground has changed where she fetched wood, and left too little time for this stop.
      expect row == "" and seen_count(game.trip) > seen_count(start)
      expect game.page is :plan(_, _) and game.plan.stops.size == planned.size - at
      return
    }

    expect is_same_survey(game.trip, by_hand.trip) and game.message == by_hand.message
    expect game.page is :field and game.plan.stops.size == planned.size - at - 1
    expect row == achieved(game.trip, began, choice)
  }
}

// With nothing left to see, the page takes just the stops that she could make by hand.
fn expect_no_other_refusal(start: Expedition, wishes: [Wish]) {
  var game = playing(start), by_hand = playing(start), count = 0
  play(edit game, "p")
  for wish in wishes {
    var tried = copy by_hand
    is_camp_to_come =
      wish is :camp_a | :camp_b and camps(start).size <= Int(wish) - Int(Wish.camp_a)
    if count < 8 and not is_camp_to_come and tried.do_by_hand(wish) is not none {
      by_hand = tried
      count += 1
    }

    game.press(:char(wish.key))
    expect game.plan.stops.size == count
  }
}

fn after(start: Expedition, keys: Str) -> Expedition {
  var game = playing(start)
  play(edit game, keys)
  game.trip
}

type Rests = Int where 0 <= it <= 74

test "any plan comes true, as if by hand" (
  seed: Int,
  rests: Rests,
  wishes: List<Wish>,
  choice: Pass,
) {
  set_time_limit(120s)
  start = after(Expedition(seed), "lb" + "r".repeat(rests))
  if start.is_over() { return }
  expect_plan_comes_true(start, wishes, choice)
  expect_plan_comes_true(with_all_seen(start), wishes, choice)
  expect_no_other_refusal(with_all_seen(start), wishes)
}

test "so do long plans among the passes, from any hour that's left of a survey" {
  set_time_limit(120s)
  seed = each(0..4)
  var rng = random.new(seed), trip = after(surveyors.hasty_survey(seed), "rt\rgb")
  while not trip.is_over() {
    wishes = List.filled_by(16, _ => {
      if rng.below(3) == 0 { Wish.gather } else { Wish.all[rng.below(Wish.all.size)] }
    })

    choice = Pass.all[rng.below(5)]
    expect_plan_comes_true(trip, wishes, choice)
    expect_plan_comes_true(with_all_seen(trip), wishes, choice)
    expect_no_other_refusal(with_all_seen(trip), wishes)
    trip.rest()
  }
}
