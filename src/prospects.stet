// What she may yet do in this survey, so that no page advises what she never can. While there's
// daylight to come, she's taken to be able to find fuel and to walk back to a camp.
import ./calendar
import ./expedition { Expedition, boiling_minutes }

// She gathers by day too.
pub fn can_walk_again(trip: Expedition) -> Bool {
  trip.staked is none and not calendar.is_past_last_dusk(trip.time)
}

// She still has time, but sleeping would end it.
pub fn is_last_night(trip: Expedition) -> Bool {
  calendar.is_past_last_dusk(trip.time) and not trip.is_over()
}

pub fn can_boil_now(trip: Expedition) -> Bool {
  trip.staked is none and not trip.is_over() and trip.fuel > 0
}

pub fn can_boil_again(trip: Expedition) -> Bool { can_boil_now(trip) or can_walk_again(trip) }

// Whether she may yet boil at a camp in a later hour than she last did there. On the last night,
// only her fires pass the time, so the last of them has to be lit in such an hour.
pub fn can_return(trip: Expedition) -> Bool {
  if can_walk_again(trip) { return true }
  since = trip.readings.last_where(entry => entry.place == trip.place)?.time else trip.time
  last_fire = trip.time + (trip.fuel - 1) * boiling_minutes
  can_boil_now(trip) and last_fire / 60 > since / 60
}
