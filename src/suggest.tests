import ./movement { Character }
import ./sketch { cell, sketch, swimmer, walker }

fn spots_for(picture: Str, character: Character = walker) -> List<Cell> {
  arena = sketch(picture)
  suggestions(arena, Race.run(arena, character), arena.prizes()[0].cell)
}

test "the most even spots come first, and among equals the nearest" {
  expect spots_for("RA......B") == [cell(4, 0), cell(3, 0), cell(5, 0)]
}

test "a spot that only matches the gap isn't suggested" {
  expect spots_for("R.A.B") == [] and spots_for("R.A..B") == []
}

test "a spot is free, and at most four cells away" {
  expect spots_for("RA.C..B") == [cell(2, 0), cell(4, 0)]
  expect spots_for("RA..............B") == [cell(5, 0), cell(4, 0), cell(3, 0)]
}

test "the spots depend on the character" {
  expect spots_for("R~~~A...B", swimmer) == [cell(5, 0), cell(6, 0)]  // 21 becomes 1 or 19.
  expect spots_for("R~~~A...B", walker) == []
}

test "a prize that one team can't reach is moved to where both can" {
  expect spots_for("RA>###.B") == [] and spots_for("R>A##.B") == [cell(5, 0)]
}

test "a prize that nobody reaches has no gap to narrow" { expect spots_for("R.B#A") == [] }
