// Each move has a mirror image that takes as long, and so each path does. Red's time at a cell is
// therefore Blue's at its image, and the tilts cancel in pairs.
part of mirror

proof fn image_is_undone(mirror: Mirror, map: Grid<Terrain>, cell: Cell) {
  require mirror.fits(map)
  claim map.has(mirror.image(map, cell)) == map.has(cell)
  claim mirror.image(map, mirror.image(map, cell)) == cell
}

proof fn move_is_mirrored(
  mirror: Mirror,
  map: Grid<Terrain>,
  character: Character,
  from: Cell,
  to: Cell,
) {
  require mirror.fixes_terrain(map)
  claim move_ticks(map, character, mirror.image(map, from), mirror.image(map, to))
    == move_ticks(map, character, from, to)

  image_is_undone(mirror, map, from)
  image_is_undone(mirror, map, to)
  if map.has(from) and map.has(to) {
    prove mirror.matches_terrain(map.at(from), map.at(mirror.image(map, from)))
    pace_is_mirrored(mirror, map, character, to)
    pace_is_mirrored(mirror, map, character, Cell { x: from.x, y: to.y })
    pace_is_mirrored(mirror, map, character, Cell { x: to.x, y: from.y })
  }
}

proof fn pace_is_mirrored(mirror: Mirror, map: Grid<Terrain>, character: Character, cell: Cell) {
  require mirror.fixes_terrain(map), map.has(cell)
  claim map.has(mirror.image(map, cell))
  claim character.pace_on(map.at(mirror.image(map, cell))) == character.pace_on(map.at(cell))
}

// By induction on the path's ticks.
proof fn path_is_mirrored(
  mirror: Mirror,
  map: Grid<Terrain>,
  character: Character,
  ours: [Cell],
  theirs: [Cell],
  cell: Cell,
  ticks: Int,
) {
  require mirror.fixes_terrain(map)
  require every start in ours { theirs.has(mirror.image(map, start)) }
  claim if can_arrive(map, character, ours, cell, ticks) {
    can_arrive(map, character, theirs, mirror.image(map, cell), ticks)
  }

  decreases ticks

  prove every from: Cell {
    if move_ticks(map, character, from, cell) is some(last)
        and last <= ticks
        and can_arrive(map, character, ours, from, ticks - last) {
      can_arrive(map, character, theirs, mirror.image(map, cell), ticks)
    }
  } by {
    move_is_mirrored(mirror, map, character, from, cell)
    if move_ticks(map, character, from, cell) is some(step) and step <= ticks {
      path_is_mirrored(mirror, map, character, ours, theirs, from, ticks - step)
    }
  }
}

proof fn time_is_mirrored(
  mirror: Mirror,
  map: Grid<Terrain>,
  character: Character,
  ours: [Cell],
  theirs: [Cell],
  our_times: Times,
  their_times: Times,
  cell: Cell,
) {
  require mirror.fixes_terrain(map)
  require every start in ours { theirs.has(mirror.image(map, start)) }
  require every start in theirs { ours.has(mirror.image(map, start)) }
  require our_times.is_exact(map, character, ours), their_times.is_exact(map, character, theirs)
  claim our_times.at(cell) == their_times.at(mirror.image(map, cell))

  image = mirror.image(map, cell)
  image_is_undone(mirror, map, cell)
  if our_times.at(cell) is some(ticks) {
    path_is_mirrored(mirror, map, character, ours, theirs, cell, ticks)
  }

  if their_times.at(image) is some(ticks) {
    path_is_mirrored(mirror, map, character, theirs, ours, image, ticks)
  }
}

spec fn Mirror.swaps_teams(self, map: Grid<Terrain>, race: Race, cell: Cell) -> Bool {
  race.red.at(cell) == race.blue.at(@image(map, cell))
    and race.blue.at(cell) == race.red.at(@image(map, cell))
}

proof fn race_is_mirrored(
  arena: Arena,
  mirror: Mirror,
  character: Character,
  race: Race,
  cell: Cell,
) {
  require is_mirrored(arena, mirror), race.is_exact(arena, character)
  claim mirror.swaps_teams(arena.terrain, race, cell)

  red = arena.starts(:red)
  blue = arena.starts(:blue)
  time_is_mirrored(mirror, arena.terrain, character, red, blue, race.red, race.blue, cell)
  time_is_mirrored(mirror, arena.terrain, character, blue, red, race.blue, race.red, cell)
}

// By induction, taking a cell from `ours` and its image from `theirs`.
proof fn images_cancel(
  mirror: Mirror,
  map: Grid<Terrain>,
  ours: [Cell],
  theirs: [Cell],
  value: fn(Cell) -> Int,
) {
  require mirror.fits(map), ours.all_distinct(cell => cell), theirs.all_distinct(cell => cell)
  require every cell in ours {
    theirs.has(mirror.image(map, cell)) and value(mirror.image(map, cell)) == -value(cell)
  }

  require every cell in theirs { ours.has(mirror.image(map, cell)) }
  claim ours.sum(value) == -theirs.sum(value)
  decreases ours.size

  prove every cell: Cell { mirror.image(map, mirror.image(map, cell)) == cell } by {
    image_is_undone(mirror, map, cell)
  }

  if ours.size == 0 {
    if theirs.size > 0 { prove ours.has(mirror.image(map, theirs[0])) }
  } else if theirs.find(mirror.image(map, ours[0])) is some(at) {
    distinct_without(ours, 0, cell => cell)
    distinct_without(theirs, at, cell => cell)
    sum_without(ours, 0, value)
    images_cancel(mirror, map, ours.without(0), theirs.without(at), value)
  }
}

proof fn tilt_is_mirrored(arrivals: Arrivals, image: Arrivals, stake: Stake) {
  require image.red == arrivals.blue, image.blue == arrivals.red
  claim tilt(image, stake) == -tilt(arrivals, stake)
}

proof fn average_is_level(
  mirror: Mirror,
  map: Grid<Terrain>,
  race: Race,
  cells: [Cell],
  stake: Stake,
) {
  require mirror.fits(map), cells.all_distinct(cell => cell)
  require every cell in cells {
    cells.has(mirror.image(map, cell)) and mirror.swaps_teams(map, race, cell)
  }

  claim average_tilt(race, cells, stake) == 0

  prove every cell in cells {
    tilt(race.at(mirror.image(map, cell)), stake) == -tilt(race.at(cell), stake)
  } by {
    tilt_is_mirrored(race.at(cell), race.at(mirror.image(map, cell)), stake)
  }

  images_cancel(mirror, map, cells, cells, cell => tilt(race.at(cell), stake))
}

proof fn mirrored_race_is_level(arena: Arena, mirror: Mirror, character: Character, race: Race) {
  require is_mirrored(arena, mirror), race.is_exact(arena, character)
  claim Score.of(arena, race) == Score { ground: 0, prizes: 0 }

  prove every cell: Cell { mirror.swaps_teams(arena.terrain, race, cell) } by {
    race_is_mirrored(arena, mirror, character, race, cell)
  }

  average_is_level(mirror, arena.terrain, race, arena.terrain.cells(), :ground)
  average_is_level(mirror, arena.terrain, race, arena.prize_cells(), :prize)
}
