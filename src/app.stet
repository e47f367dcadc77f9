// The editor's state, and how it goes from one map to another. The parts in app/ have the rest of
// what the designer can do. None of it knows about the screen.
import ./arena { Arena, Team }
import ./change { Change, leads_to_one_map }
import ./fix { Fix, cuts_nobody_off }
import ./grid { Cell }
import ./movement { Footing }
import ./race { loses_no_team, narrows_gap }
import ./search { Search }
import ./suggest { is_candidate, suggestions }
import ./survey { Report, Survey, same_times }
import ./terrain { Heading, Terrain, clockwise }

part app/editing, app/suggesting, app/fixing

// A dialog that's open over the map.
pub type Dialog = help | paces(selected: Footing)

// A load keeps both maps whole, since they may have nothing in common, but not their times.
type Step = change(undo: Change, redo: Change) | load(before: Frozen<Arena>, after: Frozen<Arena>)

spec fn Step.joins(self, earlier: Arena, later: Arena) -> Bool {
  opaque

  match self {
    :change(undo, redo) => redo.leads(earlier, later) and undo.leads(later, earlier)
    :load(before, after) => before.value == earlier and after.value == later
  }
}

pub type App {
  // The state is copied at every key, so what's large is shared.
  pub readonly survey: Frozen<Survey>,
  pub readonly character_index: Size = 0,
  pub readonly cursor: Cell,
  pub readonly brush: Terrain = :wall,
  // While the pen is down, the cursor paints each cell that it moves onto.
  pub readonly is_pen_down: Bool = false,
  // Every step that undo and redo can reach, in order. The first `done` of them are on the map.
  steps: List<Frozen<Step>> = [],
  done: Size = 0,
  // The maps that those steps lead through. They're only for the claims, and take no memory.
  timeline: ProofOnly<List<Arena>>,
  pub dialog: Dialog? = none,
  // A fix stays in here, away from the map and the cursor, until it's taken.
  pub readonly fixing: Fixing? = none,
  // What came of the last key, such as why it did nothing.
  pub notice: Text = "",
}
  // The cursor is on the map and a character is selected, wherever undo and redo lead.
  claim @survey.arena.terrain.has(@cursor), @character_index < @survey.arena.characters.size
  claim @timeline.size == @steps.size + 1, @done <= @steps.size
  // The map on the screen is the timeline's, and each step leads both ways between two of those.
  claim @survey.arena == @timeline[@done]
  claim every i, step in @steps { step.joins(@timeline[i], @timeline[i + 1]) }
  // A fix that's been found is for the map as it is now.
  claim if @fixing is some(fixing) { fixing.is_for(@survey) }
  // Whatever is done, undoing all of it leads to the map that was opened.
  claim every method { identical(@timeline[0], (old @timeline)[0]) }

pub fn App.new(take arena: Arena) -> App {
  claim identical(result.timeline, [arena]), identical(result.survey.arena, arena)

  cursor = Cell { x: arena.terrain.width / 2, y: arena.terrain.height / 2 }
  App { timeline: proof_only([arena]), survey: Frozen.of(Survey.of(arena)), cursor }
}

// Undo leads back through the map that was on the screen then, and all of those before it.
pub spec fn App.can_undo_to(self, earlier: App) -> Bool {
  earlier.done <= @done
    and every i in 0..=earlier.done { identical(@timeline[i], earlier.timeline[i]) }
}

// The cursor, the character and the brush are as near to what they were as this map allows, and the
// pen is up.
spec fn App.keeps_place_of(self, earlier: App) -> Bool {
  arena = @survey.arena
  name = earlier.survey.arena.characters[earlier.character_index].name

  // No cell of the map is nearer to where the cursor was, either across or down.
  is_nearest = every cell: Cell {
    if arena.terrain.has(cell) {
      (@cursor.x - earlier.cursor.x).abs() <= (cell.x - earlier.cursor.x).abs()
        and (@cursor.y - earlier.cursor.y).abs() <= (cell.y - earlier.cursor.y).abs()
    }
  }

  keeps_character = if arena.characters.any(character => character.name == name) {
    arena.characters[@character_index].name == name
  } else {
    @character_index == 0
  }

  is_nearest and keeps_character and @brush == earlier.brush and not @is_pen_down
}

// The map, the history, the cursor and the brush are all as they were.
pub spec fn App.has_same_work(self, earlier: App) -> Bool {
  identical(@survey, earlier.survey)
    and identical(@steps, earlier.steps)
    and (@done, @cursor, @brush) == (earlier.done, earlier.cursor, earlier.brush)
}

// It shows this map, with her place kept. That took one step and cleared redo, unless it's the map
// that she had.
pub spec fn App.has_loaded(self, arena: Arena, earlier: App) -> Bool {
  has_right_steps = if arena == earlier.survey.arena {
    identical(@steps, earlier.steps) and @done == earlier.done
  } else {
    @steps.size == @done == earlier.done + 1
  }

  identical(@survey.arena, arena) and @keeps_place_of(earlier) and has_right_steps
}

// Puts the file's map in place of hers.
pub fn App.load(edit self, take arena: Arena) {
  claim never panics
  claim @has_loaded(old arena, old self), @can_undo_to(old self)

  if arena == @survey.arena { return @switch_to(arena, @done) }
  step = Step.load(Frozen.of(@survey.arena), Frozen.of(arena))
  @timeline = proof_only(@timeline[..=@done] + [arena])
  @steps.truncate(@done)
  @steps.push(Frozen.of(step))
  @switch_to(arena, @done + 1)
}

// Goes to a map of the history that may have another size or cast, and keeps her place.
fn App.switch_to(edit self, take arena: Arena, done: Size) {
  proved require done <= @steps.size, arena == @timeline[done]
  claim never panics
  claim identical(@survey.arena, old arena), @keeps_place_of(old self)
  claim identical(@timeline, old @timeline), identical(@steps, old @steps), @done == done

  name = @report().character.name
  @character_index = arena.characters.find_where(character => character.name == name) else 0
  @cursor = Cell {
    x: min(@cursor.x, arena.terrain.width - 1),
    y: min(@cursor.y, arena.terrain.height - 1),
  }

  @is_pen_down = false
  @survey = Frozen.of(Survey.of(arena))
  @fixing = none
  @done = done
}

// The results for the selected character.
pub fn App.report(self) -> read Report {
  claim never panics
  claim result.is_about(@survey.arena, @survey.arena.characters[@character_index])

  @survey.reports[@character_index]
}

// Selects the character that's this many places further on, going around at the ends.
pub fn App.select_character(edit self, places: Int) {
  @character_index = (@character_index + places).floor_mod(@survey.reports.size)
}

// Every edit to the map ends here.
fn App.keep(edit self, take change: Change, take edited: Frozen<Survey>) {
  require edited.arena.is_shaped_like(@survey.arena)
  proved require change.leads(@survey.arena, edited.arena)
  claim identical(@timeline, (old @timeline)[..=old @done] + [(old edited).arena])
  claim @done == old @done + 1, identical(@survey, old edited)

  step = Step.change(change.inverse(@survey.arena), change)
  prove step.joins(@timeline[@done], edited.arena)
  @timeline = proof_only(@timeline[..=@done] + [edited.arena])
  @survey = edited
  @fixing = none
  @steps.truncate(@done)
  @steps.push(Frozen.of(step))
  @done += 1
}

pub fn App.undo(edit self) {
  claim never panics
  claim identical(@timeline, old @timeline), @done == max(old @done - 1, 0)
  claim if @done < old @done and @steps[@done].value is :load(_, _) { @keeps_place_of(old self) }

  if @done == 0 {
    @notice = "Nothing to undo."
    return
  }

  match @steps[@done - 1].value {
    :change(undo, _) => @replay(undo, @done - 1)
    :load(before, _) => @switch_to(before.value, @done - 1)
  }
}

pub fn App.redo(edit self) {
  claim never panics
  claim identical(@timeline, old @timeline), @done == min(old @done + 1, @steps.size)
  claim if @done > old @done and @steps[old @done].value is :load(_, _) {
    @keeps_place_of(old self)
  }

  if @done == @steps.size {
    @notice = "Nothing to redo."
    return
  }

  match @steps[@done].value {
    :change(_, redo) => @replay(redo, @done + 1)
    :load(_, after) => @switch_to(after.value, @done + 1)
  }
}

// Goes to a map of the history that's one change away.
fn App.replay(edit self, change: Change, done: Size) {
  proved require done <= @steps.size, change.leads(@survey.arena, @timeline[done])
  claim never panics
  claim identical(@timeline, old @timeline), identical(@steps, old @steps), @done == done

  edited = change.applied_to(@survey.arena) catch _ { panic("undo and redo are never refused") }
  proof leads_to_one_map(change, @survey.arena, edited, @timeline[done])
  @survey = Frozen.of(Survey.of(edited))
  @fixing = none
  @done = done
}
