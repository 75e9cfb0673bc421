// One survey, and all that the surveyor can do in it. The true heights and pressures are private
// to this module.
import random { Rng }
import ./calendar { Minute, deadline, hour_of }
import ./grid { Direction, Place, square_count }
import ./land { Ground, Land, Pass, pass_count }
import ./landscape
import ./notebook { Benchmark, Notebook }
import ./reading { Reading }
import ./relief { Relief }
import ./sight
import ./thermometer { Height, is_true_reading, max_slip }
import ./verdict { Verdict }
import ./walks
import ./weather { Sky, Weather }

pub const starting_fuel = 4
pub const pack_size = 5
pub const gathering_minutes = 30
pub const boiling_minutes = 30
pub const resting_minutes = 60
const remembered_steps = 3

// How many squares further she sees from a pass.
const view_from_pass = 3

// Each message only says why. What she can do about it depends on her prospects, so all of that is
// in narration.remedy.
pub table Refusal | message: Str {
  too_late        | "The mail coach is waiting."
  too_dark        | "It's too dark for that."
  off_the_map     | "Your commission ends at the edge of the map."
  too_steep       | "The crags are too steep to climb."
  no_deadwood     | "There's no dry wood here."
  pack_full       | "Your pack can't hold another bundle."
  no_fuel         | "You have no fuel."
  already_staked  | "Your report has been sent."
  no_step         | "There's no step to take back. Only your last three are remembered, and none from before you last travelled, boiled, gathered or rested."
  hour_turned     | "You can't take that step back. The hour has turned, and you've seen its sky."
}

// All that a step changes, as it was before the step.
pub data Footprint { place: Place, time: Minute, seen: [Bool; square_count] }

// `gathered` lists the places whose deadwood she has taken. `trail` has her last steps, oldest
// first, since she did anything else.
pub type Expedition {
  pub readonly seed: Int,
  pub readonly land: Land,
  relief: Relief,
  weather: Weather,
  slips: Rng,
  pub readonly place: Place,
  pub readonly time: Minute = calendar.dawn,
  pub readonly fuel: Int = starting_fuel,
  pub readonly readings: List<Reading> = [],
  gathered: List<Place> = [],
  seen: [Bool; square_count] = [false; square_count],
  pub readonly trail: List<Footprint> = [],
  pub readonly staked: Pass? = none,
}
  // Every reading follows from the true height of its place and the pressure of its hour.
  claim every entry in @readings {
    is_true_reading(
      entry.temperature,
      @relief.heights[entry.place.index()],
      @weather.pressures[entry.time / 60],
    )
  }

  // Each reading cost one bundle that she set out with or gathered, and no deadwood is gathered
  // twice.
  claim 0 <= @fuel <= pack_size and @fuel + @readings.size == starting_fuel + @gathered.size
  claim every place in @gathered {
    @land.deadwood.has(place) and @gathered.count(other => other == place) == 1
  }

  // Deadwood never grows back, and she only takes it by spending half an hour where it lies.
  claim every method {
    @gathered == old @gathered
      or (@gathered == old @gathered + [old @place]
        and @place == old @place
        and @time == old @time + 30)
  }

  // The range is fair: there's a way from the Station to each pass, and the passes are far
  // enough apart for the thermometer to tell.
  claim every pass in @land.passes { walks.can_walk(@land.grounds, @land.station, pass) }
  claim @relief.parts_passes_by(15, @land)

  // Nothing that she does changes the mountains or the weather, or turns the clock back to before
  // an hour whose sky she has seen.
  claim every method {
    @land == old @land
      and @relief == old @relief
      and @weather == old @weather
      and @time / 60 >= old @time / 60
  }

  // Readings are only ever added.
  claim every method {
    @readings.size >= old @readings.size and @readings[..old @readings.size] == old @readings
  }

  // No step back leaves her with a reading from a boiling that hasn't ended.
  claim every entry in @readings {
    entry.time + 30 <= @time and every footprint in @trail { entry.time + 30 <= footprint.time }
  }

  claim @trail.size <= 3

  // Staking is final.
  claim every pub method {
    if old @staked is not none { identical(self, old self) }
  }

// This is the same survey as `earlier`, in the same mountains and weather, with all its readings.
pub spec fn Expedition.continues(self, earlier: Expedition) -> Bool {
  @seed == earlier.seed
    and @land == earlier.land
    and @relief == earlier.relief
    and @weather == earlier.weather
    and @time / 60 >= earlier.time / 60
    and @readings.size >= earlier.readings.size
    and @readings[..earlier.readings.size] == earlier.readings
}

// She has yet to do anything in this range.
pub spec fn Expedition.is_start_of(self, seed: Int) -> Bool {
  @seed == seed
    and @place == @land.station
    and @time == 6 * 60
    and @fuel == 4
    and @readings.is_empty()
    and @trail.is_empty()
    and @staked is none
}

// She has moved on from `earlier` and done nothing else, and remembers that with the two steps
// before it.
pub spec fn Expedition.is_step_after(self, earlier: Expedition) -> Bool {
  footprint = Footprint { place: earlier.place, time: earlier.time, seen: earlier.seen }
  @trail == earlier.trail[max(earlier.trail.size - 2, 0)..] + [footprint]
    and @time > earlier.time
    and identical(earlier, Expedition {
      ..self,
      place: earlier.place,
      time: earlier.time,
      seen: earlier.seen,
      trail: earlier.trail,
    })
}

pub spec fn Expedition.can_take_back(self) -> Bool {
  @has_time() and @trail.last() is some(footprint) and footprint.time / 60 == @time / 60
}

// She's back on the last footprint of `later`, which is forgotten, and nothing else has changed.
pub spec fn Expedition.is_step_before(self, later: Expedition) -> Bool {
  later.trail == @trail + [Footprint { place: @place, time: @time, seen: @seen }]
    and identical(later, Expedition {
      ..self,
      place: later.place,
      time: later.time,
      seen: later.seen,
      trail: later.trail,
    })
}

// Either she hasn't stirred since `earlier`, or time has passed and no step can be taken back.
pub spec fn Expedition.has_no_step_since(self, earlier: Expedition) -> Bool {
  if @time == earlier.time {
    @place == earlier.place and @trail == earlier.trail
  } else {
    @time > earlier.time and @trail.is_empty()
  }
}

pub fn Expedition.new(seed: Int) -> Expedition {
  claim result.is_start_of(seed)

  var rng = random.new(seed)
  land = landscape.generate(edit rng)
  relief = Relief(land, edit rng)
  weather = Weather(edit rng)
  var expedition = Expedition { seed, land, relief, weather, slips: rng, place: land.station }
  expedition.look_around()
  expedition
}

pub fn Expedition.sky(self) -> Sky {
  claim result == @weather.skies[@time / 60]

  @weather.skies[hour_of(@time)]
}

pub fn Expedition.has_seen(self, place: Place) -> Bool { @seen[place.index()] }

pub fn Expedition.has_deadwood(self, place: Place) -> Bool {
  @land.deadwood.has(place) and not @gathered.has(place)
}

pub fn Expedition.is_over(self) -> Bool { @time >= deadline }

// The claims below spell out the figures in NOTES.md and README.md, so that changing a constant
// breaks them.
spec fn Expedition.has_time(self) -> Bool { @staked is none and @time < 5 * 24 * 60 + 6 * 60 }

spec fn Expedition.has_daylight(self) -> Bool { @has_time() and 6 <= @time / 60 % 24 < 20 }

spec fn minutes_to_enter(ground: Ground) -> Int? {
  match ground {
    :stream => 10
    :meadow => 15
    :forest => 20
    :scree | :saddle => 30
    :crag => none
  }
}

// Where and when a step this way would end, or none if she can't take it.
spec fn Expedition.end_of_step(self, direction: Direction) -> (Place, Int)? {
  if not @has_daylight() { return none }
  next = try @place.toward(direction)
  minutes = try minutes_to_enter(@land.grounds[next.index()])
  (next, @time + minutes)
}

// Walks one square as travel and plans do. Neither this step nor any before it can be taken back.
pub fn Expedition.step_for_good(edit self, direction: Direction) {
  claim (old self).end_of_step(direction) == if succeeds { some((@place, @time)) } else { none }
  claim if fails { identical(self, old self) }

  @need_daylight()
  next = @place.toward(direction) else fail Refusal.off_the_map
  minutes = @land.ground(next).minutes else fail Refusal.too_steep
  @place = next
  @time += minutes
  @trail.clear()
  @look_around()
}

// Walks one square, and remembers it so that it can be taken back.
pub fn Expedition.step_undoably(edit self, direction: Direction) {
  claim if succeeds { @is_step_after(old self) } else { identical(self, old self) }
  claim (old self).end_of_step(direction) == if succeeds { some((@place, @time)) } else { none }

  footprint = Footprint { place: @place, time: @time, seen: @seen }
  trail = @trail.last_items(remembered_steps - 1) + [footprint]
  @step_for_good(direction)
  @trail = trail
}

// A step into a new hour has shown her its sky, which would be a forecast if she went back.
pub fn Expedition.take_back(edit self) {
  claim succeeds == (old self).can_take_back()
  claim if succeeds { @is_step_before(old self) } else { identical(self, old self) }

  @need_time()
  footprint = @trail.last() else fail Refusal.no_step
  if hour_of(footprint.time) != hour_of(@time) { fail Refusal.hour_turned }
  @place = footprint.place
  @time = footprint.time
  @seen = footprint.seen
  _ = @trail.pop()
}

// Taking back a step gives the whole survey from before it, less any fourth step that was
// forgotten.
pub proof fn taking_back_undoes_a_step(before: Expedition, after: Expedition, back: Expedition) {
  require after.is_step_after(before) and back.is_step_before(after)
  claim identical(before, Expedition { ..back, trail: before.trail })
  claim back.trail == before.trail[max(before.trail.size - 2, 0)..]
}

pub fn Expedition.gather(edit self) {
  claim succeeds
    == (old @has_daylight()
      and old @fuel < 5
      and @land.deadwood.has(old @place)
      and not (old @gathered).has(old @place))
  claim if succeeds { @place == old @place and @time == old @time + 30 }
  claim if fails {
    identical(self, old self)
  } else {
    @fuel == old @fuel + 1 and @gathered == old @gathered + [@place]
  }

  @need_daylight()
  if not @has_deadwood(@place) { fail Refusal.no_deadwood }
  if @fuel == pack_size { fail Refusal.pack_full }
  @gathered.push(@place)
  @fuel += 1
  @time += gathering_minutes
  @trail.clear()
}

pub fn Expedition.boil(edit self) -> Reading {
  claim succeeds == (old @has_time() and old @fuel > 0)
  claim if succeeds { @place == old @place and @time == old @time + 30 }
  claim if fails {
    identical(self, old self)
  } else {
    @fuel == old @fuel - 1
      and @readings == old @readings + [result]
      and result.place == old @place
      and result.time == old @time
  }

  @need_time()
  if @fuel == 0 { fail Refusal.no_fuel }
  slip = @slips.between(-max_slip, max_slip)
  temperature =
    thermometer.measure(@relief.height(@place), @weather.pressures[hour_of(@time)], slip)
  entry = Reading { place: @place, time: @time, temperature, sky: @sky() }
  @readings.push(entry)
  @fuel -= 1
  @time += boiling_minutes
  @trail.clear()
  entry
}

// Waits for an hour by day, and sleeps until dawn by night.
pub fn Expedition.rest(edit self) {
  claim succeeds == old @has_time()
  claim @place == old @place
  claim if old @has_daylight() {
    @time == old @time + 60
  } else if succeeds {
    @time % (24 * 60) == 6 * 60 and 0 < @time - old @time <= 10 * 60
  }

  claim if fails { identical(self, old self) }

  @need_time()
  @time = if calendar.is_dark(@time) { calendar.next_dawn(@time) } else { @time + resting_minutes }
  @trail.clear()
  @look_around()
}

// She may name any pass at any time, even one that she never found.
pub fn Expedition.stake(edit self, pass: Pass) {
  claim if old @staked is none { succeeds and @staked == pass }

  if @staked is not none { fail Refusal.already_staked }
  @staked = pass
}

// The true heights of the passes, and the true weather, are kept from her until she has staked.
pub fn Expedition.verdict(self) -> Verdict? {
  claim (result is none) == (@staked is none)
  claim if result is some(found) {
    found.staked == @staked
      and found.weather == @weather
      and every at, place in @land.passes { found.heights[at] == @relief.heights[place.index()] }
  }

  // Just one pass is the lowest, and she's right only if she named that one.
  claim if result is some(found) {
    found.is_right() == (found.staked == found.lowest) and every pass: Pass {
      pass == found.lowest or found.heights[Int(pass)] > found.heights[Int(found.lowest)]
    }
  }

  staked = try @staked
  var heights: [Height; pass_count] = [0; pass_count]
  for at, place in @land.passes { heights[at] = @relief.height(place) }
  Verdict(staked, heights, @weather)
}

// The Station was levelled from the coast before she came.
pub fn Expedition.notebook(self) -> Notebook {
  claim result.readings == @readings
  claim result.benchmark.place == @land.station
  claim result.benchmark.height == @relief.heights[@land.station.index()]

  Notebook(@readings, Benchmark { place: @land.station, height: @relief.height(@land.station) })
}

// Whatever the mountains and the weather really are, the same readings get the same corrections.
pub proof fn corrections_use_only_readings(one: Expedition, other: Expedition) {
  require one.readings == other.readings and one.land.station == other.land.station
  require one.relief.height(one.land.station) == other.relief.height(other.land.station)
  claim if one.notebook() returns first and other.notebook() returns second {
    identical(first, second)
  }
}

pub fn Expedition.need_time(self) {
  if @staked is not none { fail Refusal.already_staked }
  if @is_over() { fail Refusal.too_late }
}

pub fn Expedition.need_daylight(self) {
  @need_time()
  if calendar.is_dark(@time) { fail Refusal.too_dark }
}

fn Expedition.look_around(edit self) {
  radius = @sky().sight + if @land.ground(@place) is :saddle { view_from_pass } else { 0 }
  for place in sight.visible_from(@land, @place, radius) { @seen[place.index()] = true }
}
