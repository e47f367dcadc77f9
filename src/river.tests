// The example map, for tests to open as it is or to edit as a designer might.
import ./arena { Arena }
import ./map_file
import ./movement { Character }

const river_bytes: [u8] = embed "../examples/river.json"

pub fn river_file() -> Text { river_bytes.utf8_lossy() }

pub fn river_map() -> Arena { map_file.decode(river_bytes).0 }

// Just these of its characters, in the file's order.
pub fn river_cast(names: [Str]) -> List<Character> {
  river_map().characters.filter(character => names.has(character.name))
}

// The file, after an edit by hand.
pub fn river_with(from: Str, to: Str) -> Text {
  expect river_file().contains(from)
  river_file().replace(from, to)
}
