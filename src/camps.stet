// Her camps, and the letters that they go by.
import ./expedition { Expedition }
import ./grid { Place }

// The places where she has boiled, apart from the Station and the passes, oldest first.
pub fn camps(trip: Expedition) -> List<Place> {
  var found = List<Place>()
  for entry in trip.readings {
    if entry.place != trip.land.station and trip.land.pass_at(entry.place) is none {
      found.push_unique(entry.place)
    }
  }

  found
}

// The first camp is A. A range has too little fuel for the letters to run out.
pub fn camp_letter(number: Size) -> Char { Char(u8('A') + u8(number)) }

pub fn camp_with_letter(trip: Expedition, letter: Char) -> Place? {
  camps(trip).get(Int(letter) - Int('A'))
}
