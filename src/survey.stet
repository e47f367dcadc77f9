// A map together with what's been worked out from it. Neither can change without the other, so the
// results are never out of date.
import ./arena { Arena, Team }
import ./arrival { exact_times_agree }
import ./front { Meeting, first_meeting, is_first_meeting }
import ./grid { Cell }
import ./movement { Character }
import ./race { Race }
import ./score { Score }

pub data Report { character: Character, race: Race, meeting: Meeting?, score: Score }

pub spec fn Report.is_about(self, arena: Arena, character: Character) -> Bool {
  @character == character
    and @race.is_exact(arena, character)
    and is_first_meeting(@meeting, @race, arena.terrain)
    and @score == Score.of(arena, @race)
}

fn Report.of(arena: Arena, character: Character, take race: Race) -> Report {
  proved require race.is_exact(arena, character)
  claim result.is_about(arena, character)

  Report {
    character,
    meeting: first_meeting(race, arena.terrain),
    score: Score.of(arena, race),
    race,
  }
}

// There's a report for each of the arena's characters, in the same order.
pub type Survey { pub readonly arena: Arena, pub readonly reports: List<Report> }
  claim @reports.size == @arena.characters.size
  claim every i, report in @reports { report.is_about(@arena, @arena.characters[i]) }

pub fn Survey.of(take arena: Arena) -> Survey {
  // Any map at all can be timed and scored, for any characters.
  claim never panics
  claim terminates
  claim identical(result.arena, arena)

  reports =
    arena.characters.map(character => Report.of(arena, character, Race.run(arena, character)))
  Survey { arena, reports }
}

// How far the map is from being even for everyone, in tenths of a point.
pub fn Survey.imbalance(self) -> Int {
  claim never panics
  claim result >= 0
  claim (result == 0) == every report in @reports { report.score.verdict() == :even }

  total_imbalance(@reports)
}

fn total_imbalance(reports: [Report]) -> Int { reports.sum(report => report.score.imbalance()) }

// A survey of an edited map that's made one character at a time, so that keys can be read between.
pub type Resurvey {
  pub readonly earlier: Frozen<Survey>,
  pub readonly arena: Arena,
  reports: List<Report> = [],
}
  claim @arena.characters == @earlier.arena.characters, @reports.size <= @arena.characters.size
  claim every i, report in @reports { report.is_about(@arena, @arena.characters[i]) }

pub fn Resurvey.new(take earlier: Frozen<Survey>, take edited: Arena) -> Resurvey {
  require edited.characters == earlier.arena.characters

  Resurvey { earlier, arena: edited }
}

pub fn Resurvey.is_done(self) -> Bool { @reports.size == @arena.characters.size }

pub fn Resurvey.add_character(edit self) {
  require not @is_done()
  claim identical(@arena, old @arena), identical(@earlier, old @earlier)

  character = @arena.characters[@reports.size]
  race = @earlier.reports[@reports.size].race.rerun(@earlier.arena, @arena, character)
  @reports.push(Report.of(@arena, character, race))
}

// The characters that are still to come can only add to this.
pub fn Resurvey.imbalance_so_far(self) -> Int { total_imbalance(@reports) }

pub fn Resurvey.finish(take self) -> Survey {
  require @is_done()
  claim identical(result.arena, old @arena)

  Survey { arena: @arena, reports: @reports }
}

// Prizes are in nobody's way, so moving one changes no times.
pub proof fn same_times(a: Survey, b: Survey, index: Size, cell: Cell) {
  require identical(a.arena.terrain, b.arena.terrain), a.arena.characters == b.arena.characters
  require every at: Cell {
    every team: Team {
      (a.arena.markers.get(at) == :start(team)) == (b.arena.markers.get(at) == :start(team))
    }
  }

  require index < a.reports.size
  claim a.reports[index].race.at(cell) == b.reports[index].race.at(cell)

  first = a.reports[index].race
  second = b.reports[index].race
  map = a.arena.terrain
  character = a.arena.characters[index]
  exact_times_agree(
    first.red.value,
    second.red.value,
    map,
    character,
    a.arena.starts(:red),
    b.arena.starts(:red),
    cell,
  )
  exact_times_agree(
    first.blue.value,
    second.blue.value,
    map,
    character,
    a.arena.starts(:blue),
    b.arena.starts(:blue),
    cell,
  )
}
