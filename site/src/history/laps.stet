// The nine nights that the telescope can reach. Lap 0 is tonight, and the last lap is the picnic.

pub const last_lap = 8
pub const this_year = 2027
pub const years_per_lap = 10

pub type Lap = Int where 0 <= it <= last_lap
pub type Year = Int where 1900 <= it <= this_year

pub fn year_of(lap: Lap) -> Year { this_year - years_per_lap * lap }

expect year_of(0) == 2027 and year_of(1) == 2017 and year_of(last_lap) == 1947
