// The editor's state, and what the designer can do to it. It knows nothing about the screen.
import ./arena { Arena, Marker, Refusal, Team }
import ./grid { Cell }
import ./movement { Footing }
import ./race { narrows_gap }
import ./suggest { is_candidate, suggestions }
import ./survey { Report, Survey, same_times }
import ./terrain { Heading, Terrain, clockwise }

// A dialog that's open over the map.
pub type Dialog = help | paces(selected: Footing)

pub type App {
  // The state is copied at every key, so what's large is shared.
  pub readonly survey: Frozen<Survey>,
  pub readonly character_index: Size = 0,
  pub readonly cursor: Cell,
  pub readonly brush: Terrain = :wall,
  // While the pen is down, the cursor paints each cell that it moves onto.
  pub readonly is_pen_down: Bool = false,
  // The maps that undo and redo lead to, with the nearest last.
  past: List<Frozen<Arena>> = [],
  future: List<Frozen<Arena>> = [],
  pub dialog: Dialog? = none,
  // What came of the last key, such as why it did nothing.
  pub notice: Text = "",
}
  // The cursor is on the map and a character is selected, wherever undo and redo lead.
  claim @survey.arena.terrain.has(@cursor), @character_index < @survey.arena.characters.size
  claim every arena in @past { arena.is_shaped_like(@survey.arena) }
  claim every arena in @future { arena.is_shaped_like(@survey.arena) }
  // Whatever is done, undoing all of it leads to the map that was opened.
  claim every method {
    identical(oldest_arena(@past, @survey.arena), oldest_arena(old @past, (old @survey).arena))
  }

// The map that's left when there's nothing more to undo.
spec fn oldest_arena(past: [Frozen<Arena>], current: Arena) -> Arena {
  if past.size > 0 { past[0].value } else { current }
}

// Every map that undo and redo can reach, in order. The one on the screen is at `@past.size`.
spec fn App.timeline(self) -> [Arena] {
  @past.map(arena => arena.value) + [@survey.arena] + @future.reversed().map(arena => arena.value)
}

pub fn App.new(take arena: Arena) -> App {
  claim identical(result.timeline(), [arena])

  cursor = Cell { x: arena.terrain.width / 2, y: arena.terrain.height / 2 }
  App { survey: Frozen.of(Survey.of(arena)), cursor }
}

// The results for the selected character.
pub fn App.report(self) -> read Report {
  claim never panics
  claim result.is_about(@survey.arena, @survey.arena.characters[@character_index])

  @survey.reports[@character_index]
}

// Selects the character that's this many places further on, going around at the ends.
pub fn App.select_character(edit self, places: Int) {
  @character_index = (@character_index + places).floor_mod(@survey.reports.size)
}

pub fn App.adjust_pace(edit self, footing: Footing, ticks: Int) {
  index = @character_index
  @change((edit arena) => arena.characters[index].adjust_pace(footing, ticks))
}

// Tries an edit, and says why if it's refused.
fn App.change(edit self, apply: fn(edit Arena) fails Refusal) {
  var edited = @survey.arena
  apply(edit edited) catch refusal {
    @notice = "Not changed: {refusal.message}."
    return
  }

  if edited != @survey.arena { @keep(edited) }
}

// Every edit to the map ends here.
fn App.keep(edit self, take edited: Arena) {
  require edited.is_shaped_like(@survey.arena)
  claim identical(@timeline(), (old self).timeline()[..=old @past.size] + [edited])
  claim @past.size == old @past.size + 1

  @past.push(swap_arena(edit @survey, edited))
  @future.clear()
}

// Surveys the new map, and returns the old one.
fn swap_arena(edit survey: Frozen<Survey>, take arena: Arena) -> Frozen<Arena> {
  previous = Frozen.of(survey.arena)
  survey = Frozen.of(Survey.of(arena))
  previous
}

pub fn App.undo(edit self) {
  claim never panics
  claim identical(@timeline(), (old self).timeline()), @past.size == max(old @past.size - 1, 0)

  if @past.pop() is some(earlier) {
    @future.push(swap_arena(edit @survey, earlier.value))
  } else {
    @notice = "Nothing to undo."
  }
}

pub fn App.redo(edit self) {
  claim never panics
  claim identical(@timeline(), (old self).timeline()), @future.size == max(old @future.size - 1, 0)

  if @future.pop() is some(later) {
    @past.push(swap_arena(edit @survey, later.value))
  } else {
    @notice = "Nothing to redo."
  }
}

// The cursor stops at the edge of the map.
pub fn App.move_cursor(edit self, heading: Heading, distance: Size) {
  for _ in 0..distance {
    next = @cursor.shifted(heading.dx, heading.dy)
    if not @survey.arena.terrain.has(next) { return }
    @cursor = next
    if @is_pen_down { @paint(@brush) }
  }
}

// Paints the cell under the cursor, and keeps that paint on the brush.
pub fn App.paint(edit self, brush: Terrain) {
  @brush = brush
  cell = @cursor
  @change((edit arena) => arena.paint(cell, brush))
}

// Paints a jump pad, or turns the one that's there.
pub fn App.paint_pad(edit self) {
  heading = if @survey.arena.terrain.at(@cursor) is :pad(current) {
    clockwise(current)
  } else {
    :east
  }

  @paint(:pad(heading))
}

pub fn App.toggle_pen(edit self) {
  @is_pen_down = not @is_pen_down
  if @is_pen_down { @paint(@brush) }
}

pub fn App.place_start(edit self, team: Team) { @place(:start(team)) }

pub fn App.place_prize(edit self) { @place(:prize(@survey.arena.unused_prize_name())) }

fn App.place(edit self, marker: Marker) {
  cell = @cursor
  @change((edit arena) => arena.place(cell, marker))
}

pub fn App.remove_marker(edit self) {
  cell = @cursor
  @change((edit arena) => arena.remove_marker(cell))
}

// Moves the cursor to the prize after the one that it's on, or else to the first.
pub fn App.visit_next_prize(edit self) {
  prizes = @survey.arena.prizes()
  if prizes.is_empty() { return }
  next = if prizes.find_where(prize => prize.cell == @cursor) is some(at) { at + 1 } else { 0 }
  @cursor = prizes[next % prizes.size].cell
  @is_pen_down = false
}

// Better spots for the prize under the cursor, for the selected character.
pub fn App.suggestions(self) -> List<Cell> {
  claim never panics
  claim terminates

  // Offering nothing would keep the rule that suggestions narrow the gap, but not this.
  claim if @survey.arena.markers.get(@cursor) is some(:prize(_)) {
    every spot: Cell {
      if is_candidate(@survey.arena, @survey.reports[@character_index].race, @cursor, spot) {
        result.size > 0
      }
    }
  }

  if @survey.arena.markers.get(@cursor) is not some(:prize(_)) { return [] }
  suggestions(@survey.arena, @report().race, @cursor)
}

// Moves the prize under the cursor to one of its suggested spots, and the cursor with it.
pub fn App.take_suggestion(edit self, index: Size) {
  claim never panics

  // The prize's gap on the new map is narrower than it was on the old one.
  claim if index < (old self).suggestions().size {
    @survey.arena.markers.get(@cursor) == (old @survey).arena.markers.get(old @cursor)
      and narrows_gap((old self).report().race.at(old @cursor), @report().race.at(@cursor))
  }

  // It gets there by moving that prize, and by nothing else.
  claim @survey.arena.terrain == (old @survey).arena.terrain
  claim @survey.arena.characters == (old @survey).arena.characters
  claim if index < (old self).suggestions().size {
    @cursor == (old self).suggestions()[index]
      and not (old @survey).arena.markers.has(@cursor)
      and not @survey.arena.markers.has(old @cursor)
  }

  claim every cell: Cell {
    cell == @cursor
      or cell == old @cursor
      or @survey.arena.markers.get(cell) == (old @survey).arena.markers.get(cell)
  }

  spot = @suggestions().get(index) else return
  spec before = @survey.value
  var edited = @survey.arena
  edited.move_marker(@cursor, spot)
  @keep(edited)
  proof same_times(before, @survey.value, @character_index, spot)
  @cursor = spot
}
