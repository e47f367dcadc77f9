// Offering better spots for a prize, and taking one.
part of app

// Better spots for the prize under the cursor, for the selected character.
pub fn App.suggestions(self) -> List<Cell> {
  claim never panics
  claim terminates

  // Offering nothing would keep the rule that suggestions narrow the gap, but not this.
  claim if @survey.arena.markers.get(@cursor) is some(:prize(_)) {
    every spot: Cell {
      if is_candidate(@survey.value, @survey.reports[@character_index].race, @cursor, spot) {
        result.size > 0
      }
    }
  }

  if @survey.arena.markers.get(@cursor) is not some(:prize(_)) { return [] }
  suggestions(@survey.value, @report().race, @cursor)
}

// Moves the prize under the cursor to one of its suggested spots, and the cursor with it.
pub fn App.take_suggestion(edit self, index: Size) {
  claim never panics

  // The prize's gap on the new map is narrower than it was on the old one.
  claim if index < (old self).suggestions().size {
    @survey.arena.markers.get(@cursor) == (old @survey).arena.markers.get(old @cursor)
      and narrows_gap((old self).report().race.at(old @cursor), @report().race.at(@cursor))
  }

  // Everyone who could get the prize still can, whoever is selected.
  claim every i, report in (old @survey).reports {
    loses_no_team(report.race.at(old @cursor), @survey.reports[i].race.at(@cursor))
  }

  // It gets there by moving that prize, and by nothing else.
  claim @survey.arena.terrain == (old @survey).arena.terrain
  claim @survey.arena.characters == (old @survey).arena.characters
  claim if index < (old self).suggestions().size {
    @cursor == (old self).suggestions()[index]
      and not (old @survey).arena.markers.has(@cursor)
      and not @survey.arena.markers.has(old @cursor)
  }

  claim every cell: Cell {
    cell == @cursor
      or cell == old @cursor
      or @survey.arena.markers.get(cell) == (old @survey).arena.markers.get(cell)
  }

  spot = @suggestions().get(index) else return
  spec before = @survey.value
  spec race = before.reports[@character_index].race
  prove is_candidate(before, race, @cursor, spot)
  var edited = @survey.arena
  edited.move_marker(@cursor, spot)
  after = Survey.of(edited)
  prove every i, report in before.reports {
    report.race.at(spot) == after.reports[i].race.at(spot)
  } by {
    same_times(before, after, i, spot)
  }

  prove narrows_gap(race.at(@cursor), after.reports[@character_index].race.at(spot))
  @apply_edit(:move(@cursor, spot), Frozen.of(after))
  @cursor = spot
}
