// A tweak that lowers the imbalance and cuts nobody off. One can only be made by passing a trial.
import ./grid { Cell }
import ./race { drops_a_team, loses_no_team }
import ./survey { Resurvey, Survey }
import ./tweak { Kind, Tweak, kind_at }

// It keeps the survey of the map that it leaves, so showing or taking it needs no timing.
pub type Fix {
  pub readonly tweak: Tweak,
  pub readonly before: Frozen<Survey>,
  pub readonly after: Frozen<Survey>,
}
  claim @tweak.change().leads(@before.arena, @after.arena)
  claim @after.imbalance() < @before.imbalance()
  claim cuts_nobody_off(@tweak, @before.value, @after.value)

pub fn Fix.kind(self) -> Kind { kind_at(@before.arena, @tweak.old_cell()) }

// Each character on each team still reaches every prize and cell that they did, apart from the cell
// that's painted or that a start leaves.
pub spec fn cuts_nobody_off(tweak: Tweak, before: Survey, after: Survey) -> Bool {
  after.reports.size == before.reports.size and every i, report in before.reports {
    every cell: Cell {
      is_prize = before.arena.markers.get(cell) is some(:prize(_))
      had = report.race.at(cell)
      has = after.reports[i].race.at(cell)
      match tweak {
        :move(from, to) if from == cell and is_prize =>
          loses_no_team(had, has) and loses_no_team(had, after.reports[i].race.at(to))
        :move(left, _) | :paint(left, _) =>
          (left == cell and not is_prize) or loses_no_team(had, has)
      }
    }
  }
}

// A tweak that's being timed, to see whether it's a fix.
pub type Trial { pub readonly tweak: Tweak, pub readonly resurvey: Resurvey }
  claim @tweak.change().leads(@resurvey.earlier.arena, @resurvey.arena)

pub fn Trial.new(take before: Frozen<Survey>, tweak: Tweak) -> Trial {
  require tweak.change().fits(before.arena)
  claim identical(result.resurvey.earlier, before), result.tweak == tweak

  edited = tweak.change().applied_to(before.arena) catch _ {
    panic("a tweak never paints under a marker")
  }

  Trial { tweak, resurvey: Resurvey.new(before, edited) }
}

pub fn Trial.add_character(edit self) {
  require not @resurvey.is_done()
  claim identical(@resurvey.earlier, old @resurvey.earlier), @tweak == old @tweak

  @resurvey.add_character()
}

// Returns none if the tweak isn't a fix.
pub fn Trial.finish(take self) -> Fix? {
  require @resurvey.is_done()
  claim if result is some(fix) {
    identical(fix.before, old @resurvey.earlier) and fix.tweak == old @tweak
  }

  before = copy @resurvey.earlier
  after = @resurvey.finish()
  if after.imbalance() >= before.imbalance() or not keeps_reach(@tweak, before.value, after) {
    return none
  }

  Fix { tweak: @tweak, before, after: Frozen.of(after) }
}

fn keeps_reach(tweak: Tweak, before: Survey, after: Survey) -> Bool {
  require after.reports.size == before.reports.size
  claim if result { cuts_nobody_off(tweak, before, after) }

  from = tweak.old_cell()
  moves_prize = kind_at(before.arena, from) is :prize
  cells = before.arena.terrain.cells()
  for i, report in before.reports {
    (had, has) = (report.race, after.reports[i].race)
    if moves_prize and drops_a_team(had.at(from), has.at(tweak.new_cell())) { return false }
    if cells.any(
      cell => (cell != from or moves_prize) and drops_a_team(had.at(cell), has.at(cell))
    ) {
      return false
    }
  }

  true
}
