// The true heights of a range.
import random { Rng }
import ./grid { Place, places, square_count }
import ./land { Land, Pass, pass_count }
import ./thermometer { Height }

pub data Relief { heights: [Height; square_count] }

// Every square beside the ridge is lower than every pass, and every crag is higher.
const shoulder_height = 2250
const fall_per_row = 130
const crag_height = 3200

// The passes are far enough apart for the thermometer to tell, and close enough for the weather to
// shuffle them.
const min_gap = 15
const max_gap = 28

pub fn Relief.new(land: Land, edit rng: Rng) -> Relief {
  var heights: [Height; square_count] = [crag_height; square_count]
  for place in places.filter(place => land.ground(place) is not :crag) {
    fall = fall_per_row * land.rows_from_crest(place)
    heights[place.index()] = shoulder_height - fall + rng.between(-40, 40)
  }

  var height = rng.between(2300, 2500)
  for pass in rng.sample(Pass.all, pass_count) {
    heights[land.place_of(pass).index()] = height
    height += rng.between(min_gap, max_gap)
  }

  Relief { heights }
}

pub fn Relief.height(self, place: Place) -> Height { @heights[place.index()] }
