import random
import ./landscape

fn range_of(seed: Int) -> (Land, Relief) {
  var rng = random.new(seed)
  land = landscape.generate(edit rng)
  (land, Relief(land, edit rng))
}

// That no gap is under 15 m is proved for every range. This adds the upper limit, and that each gap
// between the two turns up.
test "each pass is from 15 to 28 m above the next lower one" {
  var gaps = Set<Int>()
  for seed in 0..100 {
    (land, relief) = range_of(seed)
    heights = land.passes.map(place => relief.height(place)).sorted()
    for rank in 1..pass_count { gaps.add(heights[rank] - heights[rank - 1]) }
  }

  expect gaps.keys().sorted() == List.filled_by(14, at => 15 + at)
}

test "a pass is the top of any road over it, and the foot of the crags beside it" (seed: Int) {
  (land, relief) = range_of(seed)
  for pass in land.passes {
    for place in places.filter(place => land.ground(place) is not :saddle) {
      expect (relief.height(place) > relief.height(pass)) == (land.ground(place) is :crag)
    }
  }
}

test "each pass is the lowest in its share of ranges" {
  var wins = [0; pass_count]
  for seed in 0..200 {
    (land, relief) = range_of(seed)
    lowest = land.passes.find_min_by(place => relief.height(place)) else panic("there are passes")
    wins[lowest] += 1
  }

  expect wins.all(count => 20 <= count <= 60)
}
