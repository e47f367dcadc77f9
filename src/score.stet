// How fair a map is for one character.
import ./arena { Arena, Team }
import ./grid { Cell }
import ./race { Arrivals, Race }

// A tilt is in tenths of a percent. It's positive if it favors Red, and negative if it favors Blue.
pub const full_tilt = 1000
const largest_even_tilt = 30

pub type Tilt = Int where -full_tilt <= it <= full_tilt

pub data Score {
  // The difference between the teams' shares of the ground that anyone reaches.
  ground: Tilt,
  // The average tilt of the prizes that anyone reaches.
  prizes: Tilt,
}

// A map is split if the ground favors one team and the prizes favor the other.
pub type Verdict = even | favors(Team) | split

pub fn Score.of(arena: Arena, race: Race) -> Score {
  claim never panics

  Score {
    ground: average_tilt(race, arena.terrain.cells(), :ground),
    prizes: average_tilt(race, arena.prize_cells(), :prize),
  }
}

pub type Stake = ground | prize

pub fn average_tilt(race: Race, cells: [Cell], stake: Stake) -> Int {
  claim never panics
  claim -full_tilt <= result <= full_tilt

  reached = cells.count(cell => race.at(cell).outcome() != :unreached)
  if reached == 0 { 0 } else { cells.sum(cell => tilt(race.at(cell), stake)) / reached }
}

// Ground counts in full for whoever is first. A prize counts by the gap's share of the two times
// together, so ten ticks matter more in a short race than in a long one.
pub fn tilt(arrivals: Arrivals, stake: Stake) -> Int {
  claim never panics
  claim -full_tilt <= result <= full_tilt

  // Nothing ever counts for the team that's second, and all ground counts for the one that's first.
  claim if result > 0 { arrivals.outcome() == :won(:red) }
  claim if result < 0 { arrivals.outcome() == :won(:blue) }
  claim if stake is :ground and arrivals.outcome() is :won(_) { result.abs() == full_tilt }

  if stake is :prize and arrivals.red is some(red) and arrivals.blue is some(blue) and red != blue {
    return full_tilt * (blue - red) / (blue + red)
  }

  match arrivals.outcome() {
    :won(:red) => full_tilt
    :won(:blue) => -full_tilt
    :tie | :unreached => 0
  }
}

pub fn Score.verdict(self) -> Verdict {
  // Calling every map even would keep the rule about mirrored ones, but not this.
  claim (result == :even) == (-30 <= @ground <= 30 and -30 <= @prizes <= 30)

  // A team is never called ahead while the ground or the prizes are clearly the other's.
  claim if result == :favors(:red) { @ground >= -30 and @prizes >= -30 }
  claim if result == :favors(:blue) { @ground <= 30 and @prizes <= 30 }

  favors_red = max(@ground, @prizes) > largest_even_tilt
  favors_blue = min(@ground, @prizes) < -largest_even_tilt
  match (favors_red, favors_blue) {
    (false, false) => :even
    (true, false) => :favors(:red)
    (false, true) => :favors(:blue)
    (true, true) => :split
  }
}

// How far the two tilts go past even, together. It's in tenths of a point, as they are.
pub fn Score.imbalance(self) -> Int {
  claim result >= 0, (result == 0) == (@verdict() == :even)

  max(@ground.abs() - largest_even_tilt, 0) + max(@prizes.abs() - largest_even_tilt, 0)
}
