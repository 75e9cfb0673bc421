// The true heights of a range.
import random { Rng }
import ./grid { Place, places, square_count }
import ./land { Land, Pass, pass_count, runs_west_to_east }
import ./thermometer { Height }

pub data Relief { heights: [Height; square_count] }

// Every square beside the ridge is lower than every pass, and every crag is higher.
const shoulder_height = 2250
const fall_per_row = 130
const crag_height = 3200

// The passes are far enough apart for the thermometer to tell, and close enough for the weather to
// shuffle them.
const min_gap = 15
const max_gap = 28

// Any two passes differ in height by at least this much.
pub spec fn Relief.parts_passes_by(self, metres: Int, land: Land) -> Bool {
  every east in 0..pass_count {
    every west in 0..east {
      (@heights[land.passes[east].index()] - @heights[land.passes[west].index()]).abs() >= metres
    }
  }
}

pub fn Relief.new(land: Land, edit rng: Rng) -> Relief {
  proved require runs_west_to_east(land.passes)
  claim result.parts_passes_by(15, land)

  var heights: [Height; square_count] = [crag_height; square_count]
  for place in places.filter(place => land.ground(place) is not :crag) {
    fall = fall_per_row * land.rows_from_crest(place)
    heights[place.index()] = shoulder_height - fall + rng.between(-40, 40)
  }

  var height = rng.between(2300, 2500)
  order = rng.sample(Pass.all, pass_count)
  for rank, pass in order {
    invariant every at in 0..rank { heights[land.place_of(order[at]).index()] + 15 <= height }
    invariant every at in 0..rank {
      every below in 0..at {
        heights[land.place_of(order[below]).index()] + 15
          <= heights[land.place_of(order[at]).index()]
      }
    }

    heights[land.place_of(pass).index()] = height
    height += rng.between(min_gap, max_gap)
  }

  proof pigeonhole_in_range(order, pass => Int(pass), 0, pass_count)
  Relief { heights }
}

pub fn Relief.height(self, place: Place) -> Height { @heights[place.index()] }
