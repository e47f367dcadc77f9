// The saved form of a map, which is JSON with a line for each row, marker and arrival time.
import json { Json }
import ./arena { Arena, Cast, Marker, Prize, Team }
import ./grid { Cell, Grid, Side }
import ./movement { Pace }
import ./survey { Report, Survey }
import ./terrain { Terrain, from_symbol, symbol }

part proofs/map_file

data MapFile {
  terrain: List<Text>,
  starts: List<StartRow>,
  prizes: List<PrizeRow>,
  characters: Cast,
  // This is for whoever reads the file. The editor only checks it against its own times.
  arrival_times: List<TimeRow> = [],
}

data StartRow { team: Team, x: Int, y: Int }
data PrizeRow { name: Text, x: Int, y: Int }
data TimeRow { character: Text, prize: Text, red: Int?, blue: Int? }

MapFile is Json { is_saved = true }
StartRow is Json
PrizeRow is Json
TimeRow is Json { writes_null = true }

// The table of arrival times that a file had, which may be out of date.
pub type TimeTable { rows: List<TimeRow> }

pub data Invalid { reason: Text }

pub fn encode(survey: Survey) -> Text {
  claim any MapFile.text(file) returned text {
    result == text and file.describes(survey.arena) and is_table_of(file.arrival_times, survey)
  }

  MapFile.of(survey).text()
}

fn MapFile.of(survey: Survey) -> MapFile {
  claim result.describes(survey.arena), is_table_of(result.arrival_times, survey)

  arena = survey.arena
  MapFile {
    terrain: terrain_rows(arena),
    starts: start_rows(arena),
    prizes: arena.prizes()
      .map(prize => PrizeRow { name: prize.name, x: prize.cell.x, y: prize.cell.y }),
    characters: arena.characters,
    arrival_times: time_rows(survey),
  }
}

fn MapFile.text(self) -> Text {
  sections = [
    section("terrain", @terrain),
    section("starts", @starts),
    section("prizes", @prizes),
    section("characters", @characters),
    section("arrival_times", @arrival_times),
  ]

  "\{\n{sections.join(",\n")}\n}\n"
}

// `json.pretty` would give each field a line, and the table would no longer look like one.
fn section<T: Json>(name: Str, rows: [T]) -> Text {
  lines = rows.map(row => "\n    {json.encode(row)}")
  "  {json.quote(name)}: [{lines.join(",")}\n  ]"
}

fn terrain_rows(arena: Arena) -> List<Text> {
  claim is_picture_of(result, arena.terrain)

  List.filled_by(arena.terrain.height, y => terrain_row(arena.terrain, y))
}

fn terrain_row(map: Grid<Terrain>, y: Size) -> Text {
  require y < map.height
  claim utf8_chars(result).size == map.width, shows(result, map, y, map.width)

  var row = ""
  for x in 0..map.width {
    invariant utf8_chars(row).size == x and shows(row, map, y, x)

    char = symbol(map.at(Cell { x, y }))
    row.push_char(char)
  }

  row
}

fn start_rows(arena: Arena) -> List<StartRow> {
  claim every row: StartRow {
    result.has(row) == (arena.markers.get(Cell { x: row.x, y: row.y }) == :start(row.team))
  }

  rows = Team.all.flat_map(team => arena.starts(team)
    .map(cell => StartRow { team, x: cell.x, y: cell.y }))
  rows.sorted_by(row => (Int(row.team), row.y, row.x))
}

// There's a row for each character at each prize and no other, and it has the survey's times, which
// are exact for the survey's map.
spec fn is_table_of(rows: [TimeRow], survey: Survey) -> Bool {
  prizes = survey.arena.prizes()
  rows.size == survey.reports.size * prizes.size and every i, report in survey.reports {
    every j, prize in prizes {
      row = rows[i * prizes.size + j]
      row.character == survey.arena.characters[i].name
        and row.prize == prize.name
        and row.red == report.race.red.at(prize.cell)
        and row.blue == report.race.blue.at(prize.cell)
    }
  }
}

fn time_rows(survey: Survey) -> List<TimeRow> {
  claim is_table_of(result, survey)

  prizes = survey.arena.prizes()
  survey.reports.flat_map(report => prizes.map(prize => time_row(report, prize)))
}

// The table has the rows that a save would write, in any order.
pub spec fn TimeTable.is_exact(self, survey: Survey) -> Bool {
  is_permutation(@rows, time_rows(survey))
}

pub fn TimeTable.matches(self, survey: Survey) -> Bool {
  claim if result { @is_exact(survey) }

  in_name_order(@rows) == in_name_order(time_rows(survey))
}

fn in_name_order(rows: [TimeRow]) -> List<TimeRow> {
  rows.sorted_by(row => (row.character[..], row.prize[..]))
}

fn time_row(report: Report, prize: Prize) -> TimeRow {
  arrivals = report.race.at(prize.cell)
  TimeRow {
    character: report.character.name,
    prize: prize.name,
    red: arrivals.red,
    blue: arrivals.blue,
  }
}

// An unknown field is refused, since the next save would drop it.
pub fn decode(bytes: [u8]) -> (Arena, TimeTable) {
  claim if succeeds {
    any MapFile.arena(file) returned arena {
      identical(result.0, arena) and result.1.rows == file.arrival_times
    }
  }

  file = json.decode_strict<MapFile>(bytes) catch e { fail Invalid { reason: "{e}" } }
  check_water_fields(bytes)
  (file.arena(), TimeTable { rows: file.arrival_times })
}

// A Character reads a missing `water` as null, which means that they can't swim. These tell the two
// apart, in a second reading of the file. MapFile can't do that itself, because it's a saved type,
// and making `water` doubly optional there would need a version number in every file.
data WaterFields is Json { characters: List<WaterField> }
data WaterField is Json { water: Pace?? }

// The reason is worded as the JSON reader's is for any other field that's missing.
fn check_water_fields(bytes: [u8]) {
  fields = json.decode<WaterFields>(bytes) catch e { fail Invalid { reason: "{e}" } }
  if fields.characters.find_where(character => character.water is none) is some(index) {
    fail Invalid { reason: "\"characters[{index}].water\": is needed" }
  }
}

fn MapFile.arena(self) -> Arena {
  claim if succeeds { @describes(result) }

  check_names("prize", @prizes.map(prize => prize.name))
  check_names("character", @characters.map(character => character.name))

  var arena = painted_arena(@terrain)
  for done, start in @starts {
    invariant is_picture_of(@terrain, arena.terrain) and has_markers(arena, @starts[..done], [])

    place(edit arena, start.x, start.y, :start(start.team))
  }

  for done, prize in @prizes {
    invariant is_picture_of(@terrain, arena.terrain)
      and has_markers(arena, @starts, @prizes[..done])

    place(edit arena, prize.x, prize.y, :prize(prize.name))
  }

  arena.characters = @characters
  arena
}

// The table of times tells its rows apart by these names.
fn check_names(kind: Str, names: [Text]) {
  if names.any(name => name.is_blank()) or Set.of(names).size < names.size {
    fail Invalid { reason: "each {kind} needs a name of its own" }
  }
}

fn painted_arena(rows: [Text]) -> Arena {
  claim if succeeds {
    is_picture_of(rows, result.terrain) and result.markers.is_empty()
  }

  bad_size = Invalid { reason: "the terrain needs 1 to 65535 rows and columns" }
  height = Side.of(rows.size) else fail bad_size
  width = Side.of(rows[0].char_count()) else fail bad_size
  if rows.find_where(row => row.char_count() != width) is some(y) {
    fail Invalid { reason: "row {y} of the terrain isn't as long as row 0" }
  }

  var arena = Arena.new(width, height)
  for y, row in rows {
    // Painting a row leaves the rows above it as the file has them.
    invariant every done in 0..y {
      utf8_chars(rows[done]).size == width and shows(rows[done], arena.terrain, done, width)
    }

    proof utf8_chars_size(row)
    for x, char in row.char_list() {
      invariant every done in 0..y { shows(rows[done], arena.terrain, done, width) }
      invariant shows(row, arena.terrain, y, x)

      terrain = from_symbol(char) else fail Invalid { reason: "at {x},{y}: unknown terrain" }
      arena.paint(Cell { x, y }, terrain) catch _ { panic("no marker is in the way yet") }
    }
  }

  arena
}

fn place(edit arena: Arena, x: Int, y: Int, marker: Marker) {
  arena.place(Cell { x, y }, marker) catch refusal {
    fail Invalid { reason: "at {x},{y}: {refusal.message}" }
  }
}
