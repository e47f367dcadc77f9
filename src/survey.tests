import random
import ./sketch { cell, random_marked_picture, sketch }

test "surveying an edited map one character at a time gives the same as surveying it afresh" (
  seed: u64,
) {
  var rng = random.new(seed)
  arena = sketch(random_marked_picture(edit rng, 6, 4, "ACRRBB"))
  var edited = arena
  spot = cell(rng.below(6), rng.below(4))
  marker = rng.choice(arena.markers.keys()) else panic("there's a marker")
  if rng.below(3) == 0 {
    edited.paint(spot, :mud)
  } else if arena.obstacle(spot) is none {
    edited.move_marker(marker, spot)
  }

  var resurvey = Resurvey.new(Frozen.of(Survey.of(arena)), edited)
  while not resurvey.is_done() { resurvey.add_character() }
  expect resurvey.finish() == Survey.of(edited)
}
