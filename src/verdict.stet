// What the road builders find when they level the passes.
import ./land { Pass, pass_count }
import ./thermometer { Height }
import ./weather { Weather }

// `extra_climb` is how far the staked pass is above the lowest.
pub type Verdict {
  pub readonly staked: Pass,
  pub readonly lowest: Pass,
  pub readonly extra_climb: Int,
  pub readonly heights: [Height; pass_count],
  pub readonly weather: Weather,
}
  claim every height in @heights { @heights[Int(@lowest)] <= height }
  claim @extra_climb == @heights[Int(@staked)] - @heights[Int(@lowest)]

pub fn Verdict.new(staked: Pass, heights: [Height; pass_count], weather: Weather) -> Verdict {
  claim result.staked == staked and result.heights == heights and result.weather == weather

  var lowest = staked
  for pass in Pass.all {
    if heights[Int(pass)] < heights[Int(lowest)] { lowest = pass }
  }

  extra_climb = heights[Int(staked)] - heights[Int(lowest)]
  Verdict { staked, lowest, extra_climb, heights, weather }
}

pub fn Verdict.is_right(self) -> Bool {
  claim result == every height in @heights { @heights[Int(@staked)] <= height }

  @extra_climb == 0
}
