// Looks for the best fix of each kind, a little at a time so that it can be stopped.
import ./distance { squared_distance }
import ./fix { Fix, Trial }
import ./grid { Cell }
import ./survey { Survey }
import ./tweak { Kind, Tweak, kind_at, tweaks_at }

pub type Search {
  pub readonly survey: Frozen<Survey>,
  character_index: Size,
  cursor: Cell,
  // Every cell of the map, in the order that they're tried. The first `cells_begun` have been.
  cells: Frozen<List<Cell>>,
  cells_begun: Size = 0,
  // The rest of the latest cell's tweaks, with the next one last.
  waiting: List<Tweak> = [],
  trial: Trial? = none,
  tweaks_begun: Size = 0,
  // The best so far of each kind that has one, in the order of the kinds.
  best: List<Fix> = [],
}
  claim @character_index < @survey.reports.size
  claim every tweak in @waiting { @allows(tweak) }
  claim if @trial is some(trial) {
    identical(trial.resurvey.earlier, @survey) and @allows(trial.tweak)
  }
  claim every fix in @best { identical(fix.before, @survey) and @allows(fix.tweak) }

pub spec fn Search.allows(self, tweak: Tweak) -> Bool {
  tweak.is_allowed(@survey.arena, @survey.reports[@character_index].race)
}

pub fn Search.new(take survey: Frozen<Survey>, character_index: Size, cursor: Cell) -> Search {
  require character_index < survey.reports.size
  claim identical(result.survey, survey)

  var cells = survey.arena.terrain.cells()
  cells.sort_by(cell => (Int(kind_at(survey.arena, cell)), squared_distance(cursor, cell)))
  Search { survey, character_index, cursor, cells: Frozen.of(cells) }
}

pub fn Search.is_done(self) -> Bool {
  @trial is none and @waiting.is_empty() and @cells_begun == @cells.size
}

// Timing this many cells for one character takes about 25 ms, which a key can wait for.
const cells_at_a_time = 100_000

// Goes on for a moment, or on a large map for one step.
pub fn Search.advance(edit self) {
  claim identical(@survey, old @survey)

  for _ in 0..=cells_at_a_time / @cells.size {
    if @is_done() { return }
    @step()
  }
}

// Does the next piece of the work, which is at most to time one character on one map.
fn Search.step(edit self) {
  require not @is_done()
  claim identical(@survey, old @survey)

  if @trial.take() is some(trial) {
    @continue_trial(trial)
  } else if @waiting.pop() is some(tweak) {
    @trial = Trial.new(@survey, tweak)
    @tweaks_begun += 1
  } else {
    race = @survey.reports[@character_index].race
    tweaks = tweaks_at(@survey.arena, race, @cells[@cells_begun])
    @waiting = tweaks.sorted_by(tweak => squared_distance(@cursor, tweak.new_cell())).reversed()
    @cells_begun += 1
  }
}

fn Search.continue_trial(edit self, take trial: Trial) {
  proved require identical(trial.resurvey.earlier, @survey), @allows(trial.tweak)
  claim identical(@survey, old @survey)

  trial.add_character()
  if not @can_be_best(trial) { return }
  if not trial.resurvey.is_done() {
    @trial = trial
  } else if trial.finish() is some(fix) {
    @best.retain(other => other.kind() != fix.kind())
    @best.push(fix)
  }
}

// The imbalance only grows as a trial goes on, so one that has fallen behind can be dropped.
fn Search.can_be_best(self, trial: Trial) -> Bool {
  so_far = trial.resurvey.imbalance_so_far()
  kind = kind_at(@survey.arena, trial.tweak.old_cell())
  rival = @best.first_where(fix => fix.kind() == kind) else return so_far < @survey.imbalance()
  (so_far, trial.tweak.rank()) < (rival.after.imbalance(), rival.tweak.rank())
}

// The best so far of each kind, by least imbalance.
pub fn Search.fixes(self) -> List<Fix> {
  claim every fix in result { identical(fix.before, @survey) and @allows(fix.tweak) }

  @best.sorted_by(fix => (fix.after.imbalance(), Int(fix.kind())))
}

pub data Progress { kind: Kind, cells_begun: Size, cells: Size, tweaks_begun: Size }

pub fn Search.progress(self) -> Progress {
  Progress {
    kind: kind_at(@survey.arena, @cells[max(@cells_begun - 1, 0)]),
    cells_begun: @cells_begun,
    cells: @cells.size,
    tweaks_begun: @tweaks_begun,
  }
}
