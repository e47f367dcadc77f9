// What it means for a file to describe a map, and why it then opens as that map.
part of map_file

// The file has the arena's terrain, markers and characters, and no others.
spec fn MapFile.describes(self, arena: Arena) -> Bool {
  is_picture_of(@terrain, arena.terrain)
    and has_markers(arena, @starts, @prizes)
    and @characters == arena.characters
}

spec fn is_picture_of(rows: [Text], map: Grid<Terrain>) -> Bool {
  rows.size == map.height and every y, row in rows {
    utf8_chars(row).size == map.width and shows(row, map, y, map.width)
  }
}

// The row starts with the symbols for this many cells of the map's row y.
spec fn shows(row: Str, map: Grid<Terrain>, y: Int, count: Int) -> Bool {
  count <= utf8_chars(row).size and every x in 0..count {
    map.has(Cell { x, y }) and utf8_chars(row)[x] == Int(symbol(map.at(Cell { x, y })))
  }
}

spec fn has_markers(arena: Arena, starts: [StartRow], prizes: [PrizeRow]) -> Bool {
  (every row: StartRow {
    starts.has(row) == (arena.markers.get(Cell { x: row.x, y: row.y }) == :start(row.team))
  })
    and every row: PrizeRow {
      prizes.has(row) == (arena.markers.get(Cell { x: row.x, y: row.y }) == :prize(row.name))
    }
}

// Opening what was saved never gives a different map.
pub fn reopens_unchanged(survey: Survey, cell: Cell) -> ProofOnly<Bool> {
  claim if succeeds { result }

  file = MapFile.of(survey)
  opened = file.arena()
  proof described_maps_agree(file, opened, survey.arena, cell)
  proof_only(agree_at(opened, survey.arena, cell))
}

spec fn agree_at(a: Arena, b: Arena, cell: Cell) -> Bool {
  a.terrain.width == b.terrain.width
    and a.terrain.height == b.terrain.height
    and (not a.terrain.has(cell) or a.terrain.at(cell) == b.terrain.at(cell))
    and a.markers.get(cell) == b.markers.get(cell)
    and a.characters == b.characters
}

proof fn described_maps_agree(file: MapFile, a: Arena, b: Arena, cell: Cell) {
  require file.describes(a), file.describes(b)
  claim agree_at(a, b, cell)

  // The cell has one symbol in the file, and no two terrains share a symbol.
  if a.terrain.has(cell) {
    prove utf8_chars(file.terrain[cell.y])[cell.x] == Int(symbol(a.terrain.at(cell)))
    prove utf8_chars(file.terrain[cell.y])[cell.x] == Int(symbol(b.terrain.at(cell)))
  }

  // A marker on either map is in the file, and so is on the other map too.
  marker_is_kept(file, a, b, cell)
  marker_is_kept(file, b, a, cell)
}

proof fn marker_is_kept(file: MapFile, a: Arena, b: Arena, cell: Cell) {
  require has_markers(a, file.starts, file.prizes), has_markers(b, file.starts, file.prizes)
  claim if a.markers.has(cell) { b.markers.get(cell) == a.markers.get(cell) }

  match a.markers.get(cell) {
    some(:start(team)) => {
      prove file.starts.has(StartRow { team, x: cell.x, y: cell.y })
    }
    some(:prize(name)) => {
      prove file.prizes.has(PrizeRow { name, x: cell.x, y: cell.y })
    }
    none => {}
  }
}
