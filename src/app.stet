// The editor's state, and how it goes from one map to another. The parts in app/ have the rest of
// what the designer can do. None of it knows about the screen.
import ./arena { Arena, Team }
import ./change { Change }
import ./fix { Fix, cuts_nobody_off }
import ./grid { Cell }
import ./history { History }
import ./movement { Footing }
import ./race { loses_no_team, narrows_gap }
import ./search { Search }
import ./suggest { is_candidate, suggestions }
import ./survey { Report, Survey, same_times }
import ./terrain { Heading, Terrain, clockwise }

part app/editing, app/suggesting, app/fixing

// A dialog that's open over the map.
pub type Dialog = help | paces(selected: Footing)

pub type App {
  // The state is copied at every key, so what's large is shared.
  pub readonly survey: Frozen<Survey>,
  pub readonly character_index: Size = 0,
  pub readonly cursor: Cell,
  pub readonly brush: Terrain = :wall,
  // While the pen is down, the cursor paints each cell that it moves onto.
  pub readonly is_pen_down: Bool = false,
  history: History,
  pub dialog: Dialog? = none,
  // A fix stays in here, away from the map and the cursor, until it's taken.
  pub readonly fixing: Fixing? = none,
  // What came of the last key, such as why it did nothing.
  pub notice: Text = "",
}
  // The cursor is on the map and a character is selected, wherever undo and redo lead.
  claim @survey.arena.terrain.has(@cursor), @character_index < @survey.arena.characters.size
  // The map on the screen is the one that the history has reached.
  claim @survey.arena == @history.timeline[@history.position]
  // A fix that's been found is for the map as it is now.
  claim if @fixing is some(fixing) { fixing.is_for(@survey) }
  // Whatever is done, undoing all of it leads to the map that was opened.
  claim every method { identical(@history.timeline[0], (old @history).timeline[0]) }

pub fn App.new(take arena: Arena) -> App {
  claim identical(result.history.timeline, [arena]), identical(result.survey.arena, arena)

  cursor = Cell { x: arena.terrain.width / 2, y: arena.terrain.height / 2 }
  App { history: History.new(arena), survey: Frozen.of(Survey.of(arena)), cursor }
}

// The results for the selected character.
pub fn App.report(self) -> read Report {
  claim never panics
  claim result.is_about(@survey.arena, @survey.arena.characters[@character_index])

  @survey.reports[@character_index]
}

// Selects the character that's this many places further on, going around at the ends.
pub fn App.select_character(edit self, places: Int) {
  @character_index = (@character_index + places).floor_mod(@survey.reports.size)
}

// Undo leads back through the map that was on the screen then, and all of those before it.
pub spec fn App.can_undo_to(self, earlier: App) -> Bool {
  earlier.history.position <= @history.position and every i in 0..=earlier.history.position {
    identical(@history.timeline[i], earlier.history.timeline[i])
  }
}

// The cursor, the character and the brush are as near to what they were as this map allows, and the
// pen is up.
spec fn App.keeps_place_of(self, earlier: App) -> Bool {
  arena = @survey.arena
  name = earlier.survey.arena.characters[earlier.character_index].name

  // No cell of the map is nearer to where the cursor was, either across or down.
  is_nearest = every cell: Cell {
    if arena.terrain.has(cell) {
      (@cursor.x - earlier.cursor.x).abs() <= (cell.x - earlier.cursor.x).abs()
        and (@cursor.y - earlier.cursor.y).abs() <= (cell.y - earlier.cursor.y).abs()
    }
  }

  keeps_character = if arena.characters.any(character => character.name == name) {
    arena.characters[@character_index].name == name
  } else {
    @character_index == 0
  }

  is_nearest and keeps_character and @brush == earlier.brush and not @is_pen_down
}

// The map, the history, the cursor and the brush are all as they were.
pub spec fn App.has_same_work(self, earlier: App) -> Bool {
  identical(@survey, earlier.survey)
    and identical(@history, earlier.history)
    and (@cursor, @brush) == (earlier.cursor, earlier.brush)
}

// It shows this map, with her place kept. That took one step and cleared redo, unless it's the map
// that she had.
pub spec fn App.has_loaded(self, arena: Arena, earlier: App) -> Bool {
  has_right_steps = if arena == earlier.survey.arena {
    identical(@history, earlier.history)
  } else {
    @history.last_position() == @history.position == earlier.history.position + 1
  }

  identical(@survey.arena, arena) and @keeps_place_of(earlier) and has_right_steps
}

// Every edit ends here, and becomes one step of undo.
fn App.apply_edit(edit self, take change: Change, take edited: Frozen<Survey>) {
  proved require change.leads(@survey.arena, edited.arena)
  claim identical(
    @history.timeline,
    (old @history).timeline[..=(old @history).position] + [(old edited).arena],
  )
  claim @history.position == (old @history).position + 1, identical(@survey, old edited)
  claim @cursor == old @cursor, @character_index == old @character_index

  @history.add_edit(change, @survey.arena, edited.arena)
  @go_to(@history.position + 1, edited, is_load: false)
}

// Puts the file's map in place of hers.
pub fn App.load(edit self, take arena: Arena) {
  claim never panics
  claim @has_loaded(old arena, old self), @can_undo_to(old self)

  // Loading the map that she has adds no step, but is still a load. It lifts the pen, and it leaves
  // her with the file's own copy, whose markers may be in another order, since `==` ignores that.
  is_step = arena != @survey.arena
  if is_step { @history.add_load(@survey.arena, arena) }
  @go_to(@history.position + Int(is_step), Frozen.of(Survey.of(arena)), is_load: true)
}

pub fn App.undo(edit self) {
  claim never panics
  claim identical(@history.timeline, (old @history).timeline)
  claim @history.position == max((old @history).position - 1, 0)
  claim if @history.position < (old @history).position and @history.is_load(@history.position) {
    @keeps_place_of(old self)
  }

  if @history.position == 0 {
    @notice = "Nothing to undo."
    return
  }

  survey = Frozen.of(Survey.of(@history.previous_map(@survey.arena)))
  @go_to(@history.position - 1, survey, is_load: @history.is_load(@history.position - 1))
}

pub fn App.redo(edit self) {
  claim never panics
  claim identical(@history.timeline, (old @history).timeline)
  claim @history.position == min((old @history).position + 1, @history.last_position())
  claim if @history.position > (old @history).position
      and @history.is_load((old @history).position) {
    @keeps_place_of(old self)
  }

  if @history.position == @history.last_position() {
    @notice = "Nothing to redo."
    return
  }

  survey = Frozen.of(Survey.of(@history.next_map(@survey.arena)))
  @go_to(@history.position + 1, survey, is_load: @history.is_load(@history.position))
}

// Puts the map at that position of the history on the screen. Nothing else changes the map. A load,
// or undoing or redoing one, may bring another size or cast, so her place is found again.
fn App.go_to(edit self, position: Size, take survey: Frozen<Survey>, is_load: Bool) {
  proved require position <= @history.last_position(), survey.arena == @history.timeline[position]
  proved require is_load or survey.arena.is_shaped_like(@survey.arena)
  claim never panics
  claim identical(@survey, old survey), @history.has_gone_to(position, old @history)
  claim if is_load {
    @keeps_place_of(old self)
  } else {
    @cursor == old @cursor and @character_index == old @character_index
  }

  if is_load {
    arena = survey.arena
    name = @report().character.name
    @character_index = arena.characters.find_where(character => character.name == name) else 0
    @cursor = Cell {
      x: min(@cursor.x, arena.terrain.width - 1),
      y: min(@cursor.y, arena.terrain.height - 1),
    }

    @is_pen_down = false
  }

  @history.go_to(position)
  @survey = survey
  @fixing = none  // Any fixes were for the map before.
}
