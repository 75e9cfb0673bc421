// The rules that App.press is proved to keep. Each compares the game `before` a key with the game
// `after` it. They spell out their own keys, so that a slip in app.stet can't change them too.
import extra/tui { Key }
import ./app { App }
import ./expedition { Expedition }
import ./grid { Place }
import ./plan { Leg }

spec fn has_staked(game: App) -> Bool { game.trip.staked is not none }

spec fn is_on_map(game: App) -> Bool { game.page is :field }

spec fn is_planning(game: App) -> Bool { game.page is :plan(_, _) }

// Enter on the plan page.
pub spec fn follows_plan(game: App, key: Key) -> Bool { is_planning(game) and key is :enter }

// One bundle has been burnt for one reading, of this place and time.
spec fn has_boiled_once(before: Expedition, after: Expedition, place: Place, time: Int) -> Bool {
  after.fuel == before.fuel - 1
    and after.readings.size == before.readings.size + 1
    and after.readings.last() is some(entry)
    and entry.place == place
    and entry.time == time
}

// She's where and when the leg ends, having taken one reading at most, and used or gained one
// bundle at most.
spec fn has_made_stop(before: Expedition, after: Expedition, leg: Leg) -> Bool {
  after.place == leg.place
    and after.time == leg.ends
    and after.fuel == leg.fuel
    and match leg.stop {
      :boil_at(_) | :boil => has_boiled_once(before, after, leg.place, leg.begins)
      :gather => after.fuel == before.fuel + 1 and after.readings == before.readings
      :rest => after.fuel == before.fuel and after.readings == before.readings
    }
}

// After the verdict, `a` starts the next range, and no other key changes the survey.
pub spec fn verdict_is_final(before: App, key: Key, after: App) -> Bool {
  if not has_staked(before) { return true }

  if is_on_map(before) and key is :char('a') {
    after.trip.is_start_of(before.trip.seed +% 1) and after.plan.stops.is_empty()
  } else {
    identical(after.trip, before.trip)
  }
}

// Enter on the plan page makes the first stop, if that has a row of figures, which is `first_leg`.
pub spec fn enter_makes_first_stop(before: App, key: Key, after: App, first_leg: Leg?) -> Bool {
  if has_staked(before) or not follows_plan(before, key) { return true }

  leg = first_leg else return identical(after, before)
  is_on_map(after)
    and before.plan.stops == [leg.stop] + after.plan.stops
    and has_made_stop(before.trip, after.trip, leg)
}

// Apart from a plan, `b` on the map boils once if she can, and no other key takes a reading or any
// fuel.
pub spec fn only_b_boils(before: App, key: Key, after: App) -> Bool {
  if has_staked(before) or follows_plan(before, key) { return true }

  trip = before.trip
  if is_on_map(before) and key is :char('b') and trip.fuel > 0 and not trip.is_over() {
    has_boiled_once(trip, after.trip, trip.place, trip.time)
  } else {
    after.trip.fuel >= trip.fuel and after.trip.readings == trip.readings
  }
}

// Only `g` on the map or a plan adds fuel, and no more than one bundle.
pub spec fn only_gathering_adds_fuel(before: App, key: Key, after: App) -> Bool {
  if has_staked(before) { return true }

  may_gather = (is_on_map(before) and key is :char('g')) or follows_plan(before, key)
  after.trip.fuel <= before.trip.fuel + if may_gather { 1 } else { 0 }
}

// Enter on the stake page stakes on the pass that's chosen, and no other key stakes.
pub spec fn only_enter_stakes(before: App, key: Key, after: App) -> Bool {
  if has_staked(before) { return true }

  if before.page is :stake(choice) and key is :enter {
    after.trip.staked == choice
  } else {
    not has_staked(after)
  }
}

// Opening the plan page, and any key on it but Enter, leaves the survey alone.
pub spec fn planning_is_free(before: App, key: Key, after: App) -> Bool {
  opens_plan = is_on_map(before) and key is :char('p')
  edits_plan = is_planning(before) and key is not :enter
  if opens_plan or edits_plan { identical(after.trip, before.trip) } else { true }
}

// Following a plan never sleeps away the last of her time.
pub spec fn plan_spares_last_night(before: App, after: App) -> Bool {
  if not (is_planning(before) and after.trip.is_over()) { return true }

  after.trip.time <= before.trip.time + 30
}

// `u` on the map takes back her last step if it can be, and only a walking key there adds one. No
// other key turns the clock back, and one that passes time leaves no step to take back.
pub spec fn only_steps_are_taken_back(before: App, key: Key, after: App) -> Bool {
  if has_staked(before) { return true }

  is_walking_key = key is :up | :down | :left | :right | :char('h' | 'j' | 'k' | 'l')
  is_unchanged = identical(after.trip, before.trip)
  if is_on_map(before) and key is :char('u') {
    is_on_map(after)
      and identical(after.plan, before.plan)
      and if before.trip.can_take_back() {
        after.trip.is_step_before(before.trip)
      } else {
        is_unchanged
      }
  } else if is_on_map(before) and is_walking_key {
    after.trip.is_step_after(before.trip) or is_unchanged
  } else {
    after.trip.has_no_step_since(before.trip)
  }
}
