// The names of places, and the words that tell the player what has just happened.
import ./calendar
import ./camps { camp_letter, camps }
import ./expedition { Expedition, Refusal }
import ./grid { Place }
import ./prospects { can_boil_again, can_boil_now, can_walk_again, is_last_night }
import ./reading { Reading }
import ./thermometer { stated_error }

pub fn place_name(trip: Expedition, place: Place) -> Text {
  proper_name(trip, place) else trip.land.ground(place).title
}

// Only the Station, the passes and her camps have one.
pub fn proper_name(trip: Expedition, place: Place) -> Text? {
  if place == trip.land.station { return "Station" }
  if trip.land.pass_at(place) is some(pass) { return pass.title }
  "Camp {camp_letter(try camps(trip).find(place))}"
}

// The one character that stands for a place where she has boiled.
pub fn place_mark(trip: Expedition, place: Place) -> Text {
  if place == trip.land.station { return "S" }
  if trip.land.pass_at(place) is some(pass) { return "{Int(pass) + 1}" }
  "{camp_letter(camps(trip).find(place) else panic("she boiled there"))}"
}

pub fn degrees(temperature: Int) -> Text { "{temperature / 100}.{(temperature % 100).zero_pad(2)}" }

pub fn duration(minutes: Int) -> Text {
  if minutes < 60 { return "{minutes} min" }
  if minutes % 60 == 0 { "{minutes / 60} h" } else { "{minutes / 60} h {minutes % 60} min" }
}

// A message as the map shows it. On the last night, each one ends with the warning.
pub fn with_warning(trip: Expedition, message: Str) -> Text {
  if not is_last_night(trip) { return message }
  "{message} Sleeping (r) now ends the survey."
}

// Why a key was refused, and what she can do about it.
pub fn refusal(trip: Expedition, reason: Refusal) -> Text {
  advice = remedy(reason, can_boil_now(trip), can_walk_again(trip)) else return reason.message
  "{reason.message} {advice}"
}

table remedy(reason: Refusal, can_boil: Bool, can_walk: Bool) -> Str? {
  :too_late    | _     | _     => "All that's left is to stake your name on a pass (s)."
  :too_dark    | true  | true  => "You can still boil (b), or sleep until dawn (r)."
  :too_dark    | true  | false => "You can still boil (b)."
  :too_dark    | false | true  => "You can sleep until dawn (r)."
  :no_deadwood | _     | true  => "Look for deadwood in the forests."
  :no_fuel     | _     | true  => "Gather a bundle of deadwood (g) in the forests."
  _            | _     | _     => none
}

// What's worth saying about where she stands, if anything.
pub fn surroundings(trip: Expedition) -> Text {
  if trip.is_over() { return refusal(trip, :too_late) }

  var notes = List<Text>()
  if trip.readings.last_where(entry => entry.place == trip.place) is some(entry) {
    notes.push(
      "{place_name(trip, trip.place)}: you last boiled here {duration(trip.time - entry.time)} ago."
    )
  } else if trip.land.pass_at(trip.place) is some(pass) {
    notes.push("You stand on {pass.title}.")
    if can_boil_again(trip) {
      notes.push("No eye could say how high it is, but a kettle can (b).")
    }
  } else if trip.place == trip.land.station and can_boil_again(trip) {
    notes.push("The Station's height is known, so boiling here (b) measures the weather alone.")
  }

  if trip.has_deadwood(trip.place) and can_walk_again(trip) {
    notes.push("There's a bundle of deadwood here (g).")
  }

  if is_last_night(trip) {
    notes.push("Your last night has fallen.")
  } else if calendar.is_dark(trip.time) {
    notes.push("Night has fallen: sleep until dawn (r).")
    if can_boil_now(trip) {
      notes.push("Boiling before and after measures the night's drift.")
    }
  }

  notes.join(" ")
}

// Describes the latest reading, which is `entry`.
pub fn boiling(trip: Expedition, entry: Reading) -> Text {
  "The water boils at {degrees(entry.temperature)} °C ±{degrees(stated_error)}, which reads as {entry.raw_height()} m. {lesson(trip, entry)}"
}

fn lesson(trip: Expedition, entry: Reading) -> Text {
  if entry.place == trip.land.station {
    known = trip.notebook().benchmark.height
    return "The Station stands at {known} m, so in this weather the kettle reads {shift(entry.raw_height() - known, "too high", "too low", "true")}."
  }

  earlier =
    trip.readings.last_where(other => other.place == entry.place and other.time < entry.time)
  if earlier is some(before) {
    change =
      shift(entry.raw_height() - before.raw_height(), "higher than", "lower than", "the same as")
    meaning = if before.hour() == entry.hour() {
      "The weather holds within the hour, so this only checks the thermometer."
    } else {
      "The ground hasn't moved, so the notebook (n) has a new measure of the drift."
    }

    return "That's {change} {duration(entry.time - before.time)} ago. {meaning}"
  }

  if not can_walk_again(trip) { return "Some of that may be weather." }
  "Some of that may be weather. Boil at {place_name(trip, entry.place)} again later to see how it has drifted."
}

fn shift(metres: Int, up: Str, down: Str, level: Str) -> Text {
  if metres == 0 { level } else { "{metres.abs()} m {if metres > 0 { up } else { down }}" }
}

expect degrees(9205) == "92.05" and degrees(2) == "0.02"
expect duration(45) == "45 min" and duration(120) == "2 h" and duration(135) == "2 h 15 min"
