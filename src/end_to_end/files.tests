// What the end-to-end tests put in arena.json, and find on the disk afterward.
import server/scenarios { main_host, read_file }
import ../map_file
import ../river { river_with }
import ../sketch { sketch }
import ../survey { Survey }

pub fn file_for(picture: Str) -> Text { map_file.encode(Survey.of(sketch(picture))) }

// The cursor begins on the middle cell, so `w` makes the first of these into the second.
pub fn row_file() -> Text { file_for("R.B") }
pub fn walled_row_file() -> Text { file_for("R#B") }

// The river example with prize A renamed, in the table too.
pub fn rocket_file() -> Text { river_with(`"A"`, `"Rocket"`) }

// The river example with a pace changed, which leaves its table out of date.
pub fn quick_soldier_file() -> Text { river_with(`"ground":10`, `"ground":5`) }

// The example map, with one more character at the end of the list.
pub fn river_with_character(fields: Str) -> Text {
  river_with(`"water":5}`, "\"water\":5},\{{fields}}")
}

pub fn saved_file() -> Text { read_file("arena.json") else panic("there's no file") }

pub fn rescued_file() -> Text? { read_file("unsaved-arena-1.json") }

pub fn delete_file() {
  main_host().edit_disk(disk => { _ = disk.files.swap_remove("arena.json") })
}
