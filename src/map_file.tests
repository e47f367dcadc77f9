import random
import ./model { model_team_times }
import ./movement { Character }
import ./sketch { cell, random_marked_picture, random_picture, sketch, swimmer, walker }

const saved = """
  \{
    "terrain": [
      "..~..",
      ">v#^<"
    ],
    "starts": [
      \{"team":"red","x":0,"y":0},
      \{"team":"blue","x":4,"y":0}
    ],
    "prizes": [
      \{"name":"A","x":1,"y":0}
    ],
    "characters": [
      \{"name":"Walker","ground":10,"mud":25,"water":null},
      \{"name":"Swimmer","ground":10,"mud":25,"water":3}
    ],
    "arrival_times": [
      \{"character":"Walker","prize":"A","red":10,"blue":36},
      \{"character":"Swimmer","prize":"A","red":10,"blue":23}
    ]
  }

  """

test "a map is saved with its table of arrival times" {
  expect encode(Survey.of(sketch("RA~.B >v#^<", [walker, swimmer]))) == saved
}

test "a team that never arrives has a null time" {
  expect encode(Survey.of(sketch("RA#B"))).contains(`"prize":"A","red":10,"blue":null`)
}

// This reads the file as another program would, and not through the types that wrote it.
test "the saved table matches a slow model's times" (seed: u64, character: Character) {
  var rng = random.new(seed)
  picture = random_marked_picture(edit rng, 1 + rng.below(9), 1 + rng.below(7), "ZDCARRBB")
  arena =
    sketch(picture, [walker, Character { ..character, name: "new {character.name}" }, swimmer])

  var expected = List<(Text, Text, Int?, Int?)>()
  for runner in arena.characters {
    red = model_team_times(picture, runner, 'R')
    blue = model_team_times(picture, runner, 'B')
    for letter in "ACDZ".bytes {
      for y, row in picture.words().list() {
        x = row.find(letter) else continue
        expected.push((runner.name, "{Char(letter)}", red.get((x, y)), blue.get((x, y))))
      }
    }
  }

  file = json.parse(encode(Survey.of(arena)))
  rows = file.at("arrival_times").list(f: row => {
    (
      row.at("character").text(),
      row.at("prize").text(),
      row.at("red").opt_int(),
      row.at("blue").opt_int(),
    )
  })

  expect rows == expected
}

test "the table in a file is never trusted" {
  expect encode(Survey.of(decode(saved.replace("36", "99")).0)) == saved
}

test "a saved map reads back the same" (seed: u64, name: Text, character: Character) {
  var rng = random.new(seed)
  (width, height) = (1 + rng.below(6), 1 + rng.below(6))
  var arena = sketch(random_picture(edit rng, width, height))
  arena.characters.push(Character { ..character, name: "new {character.name}" })
  for index in 0..rng.below(9) {
    markers: [Marker; 3] = [:start(:red), :start(:blue), :prize("{index} {name}")]
    spot = cell(rng.below(width), rng.below(height))
    if arena.obstacle(spot) is none { arena.place(spot, markers[rng.below(3)]) }
  }

  expect decode(encode(Survey.of(arena))).0 == arena
}

test "a file that isn't a valid map is refused with the reason" {
  (from, to, expected) = each(
    ("..~..", "..?..", "at 2,0: unknown terrain"),
    ("..~..", "..~.", "row 1 of the terrain"),
    ("..~..", "", "1 to 65535"),
    ("..~..", ".#~..", "at 1,0: a start or a prize can't be in a wall"),
    (`"x":4`, `"x":5`, "at 5,0: that's off the map"),
    (`"x":4`, `"x":-9223372036854775808`, "off the map"),
    (`"x":4`, `"x":1`, "at 1,0: there's already"),
    (`"name":"A"`, `"name":" "`, "each prize needs a name"),
    ("Swimmer", "Walker", "each character needs a name"),
    (`"water":3`, `"water":0`, "water"),
    (`"water":3`, `"watr":3`, "watr"),
  )

  expect decode(saved.replace(from, to)) fails Invalid { reason } and reason.contains(expected)
}

// The table isn't part of the map, and is worked out again.
test "no field of a saved map can be left out, and the reason says which it is" {
  file = json.parse(saved)
  for section in file.root().entries() {
    if section.name == "arrival_times" { continue }
    expect_needed([section.name], section.name)
    for index, row in section.value.items().list() {
      for field in row.as_object() else continue {
        expect_needed([section.name, "{index}", field.name], "{section.name}[{index}].{field.name}")
      }
    }
  }
}

fn expect_needed(path: [Str], place: Str) {
  var file = json.parse(saved).tree()
  expect file.remove_at(path) is not none
  expect decode(file.json()) fails Invalid { reason } and reason == "\"{place}\": is needed"
}

test "a file needs terrain and a character" {
  expect decode(`{"terrain":["."],"starts":[],"prizes":[],"characters":[]}`) fails Invalid { .. }
  expect decode(saved.replace("\"..~..\",\n    \">v#^<\"", "")) fails Invalid {
    reason: "the terrain needs 1 to 65535 rows and columns",
  }
}

test "a damaged file never causes a panic" (at: u16, byte: u8) {
  var bytes = copy saved.bytes
  bytes[at % bytes.size] = byte
  _ = Survey.of(decode(bytes).0 catch _ { return })
}
