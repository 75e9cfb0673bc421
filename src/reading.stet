// What she writes down at a boiling.
import ./calendar { Hour, Minute, hour_of }
import ./grid { Place }
import ./thermometer { Temperature }
import ./weather { Sky }

// `time` is when she lit the fire.
pub data Reading { place: Place, time: Minute, temperature: Temperature, sky: Sky }

pub fn Reading.hour(self) -> Hour { hour_of(@time) }

pub fn Reading.raw_height(self) -> Int { thermometer.raw_height(@temperature) }
