// One character's race: both teams set out at once, and each cell goes to whichever is there first.
import ./arena { Arena, Team }
import ./arrival { Ticks, Times, arrival_times }
import ./grid { Cell }
import ./movement { Character }

// When each team reaches one cell, if it can.
pub data Arrivals { red: Ticks?, blue: Ticks? }

pub type Outcome = unreached | tie | won(Team)

// The team arrives, and its rival arrives later or never.
spec fn is_first(team: Ticks?, rival: Ticks?) -> Bool {
  team is some(ticks) and not (rival is some(other) and other <= ticks)
}

pub fn Arrivals.outcome(self) -> Outcome {
  claim (result == :won(:red)) == is_first(@red, @blue)
  claim (result == :won(:blue)) == is_first(@blue, @red)
  claim (result == :unreached) == (@red is none and @blue is none)

  match (@red, @blue) {
    (none, none) => :unreached
    (some(_), none) => :won(:red)
    (none, some(_)) => :won(:blue)
    (some(red), some(blue)) if red == blue => :tie
    (some(red), some(blue)) => :won(if red < blue { :red } else { :blue })
  }
}

// The ticks between the two arrivals, or none unless both teams arrive.
pub fn Arrivals.gap(self) -> Int? { ((try @red) - (try @blue)).abs() }

// A race that only one team finishes is further from even than any that both do.
pub fn Arrivals.is_closer_than(self, other: Arrivals) -> Bool {
  gap = @gap() else return false
  if other.gap() is some(other_gap) { gap < other_gap } else { true }
}

// Both teams arrive afterward, and before they were further apart or only one of them arrived.
pub spec fn narrows_gap(before: Arrivals, after: Arrivals) -> Bool {
  (some(red), some(blue)) = (after.red, after.blue) else return false
  match (before.red, before.blue) {
    (some(old_red), some(old_blue)) =>
      max(red - blue, blue - red) < max(old_red - old_blue, old_blue - old_red)
    (none, none) => false
    else => true
  }
}

pub fn drops_a_team(before: Arrivals, after: Arrivals) -> Bool {
  (before.red is not none and after.red is none) or (before.blue is not none and after.blue is none)
}

// Each team that arrived before still does.
pub spec fn loses_no_team(before: Arrivals, after: Arrivals) -> Bool {
  (before.red is none or after.red is not none) and (before.blue is none or after.blue is not none)
}

// A team's times are shared by the maps that differ only in what they don't depend on.
pub type Race { pub readonly red: Frozen<Times>, pub readonly blue: Frozen<Times> }

pub spec fn Race.is_exact(self, arena: Arena, character: Character) -> Bool {
  @red.is_exact(arena.terrain, character, arena.starts(:red))
    and @blue.is_exact(arena.terrain, character, arena.starts(:blue))
}

pub fn Race.run(arena: Arena, character: Character) -> Race {
  claim result.is_exact(arena, character)

  Race { red: team_times(arena, character, :red), blue: team_times(arena, character, :blue) }
}

// The race on an edited map. A team is only timed again if the terrain or its starts have changed.
pub fn Race.rerun(self, arena: Arena, edited: Arena, character: Character) -> Race {
  proved require @is_exact(arena, character)
  claim result.is_exact(edited, character)

  Race {
    red: if keeps_times(arena, edited, :red) { @red } else { team_times(edited, character, :red) },
    blue: if keeps_times(arena, edited, :blue) {
      @blue
    } else {
      team_times(edited, character, :blue)
    },
  }
}

fn keeps_times(arena: Arena, edited: Arena, team: Team) -> Bool {
  arena.terrain == edited.terrain and arena.starts(team) == edited.starts(team)
}

fn team_times(arena: Arena, character: Character, team: Team) -> Frozen<Times> {
  Frozen.of(arrival_times(arena.terrain, character, arena.starts(team)))
}

pub fn Race.at(self, cell: Cell) -> Arrivals {
  Arrivals { red: @red.at(cell), blue: @blue.at(cell) }
}
