import ./sketch { cell, sketch, walker }

fn tweaks_for(picture: Str, x: Int) -> List<Tweak> {
  arena = sketch(picture)
  tweaks_at(arena, Race.run(arena, walker), cell(x, 0))
}

// The columns that the marker in this column can move to.
fn moves_for(picture: Str, x: Int) -> List<Int> {
  tweaks_for(picture, x).map(tweak => tweak.new_cell().x)
}

test "a start moves to empty plain ground within four cells, even across a wall" {
  expect moves_for("..%>~R#A...B", 5) == [1, 8, 9]
}

test "a prize only moves to where its gap is narrower" {
  expect moves_for("R.A...B", 2) == [3] and moves_for("R.A%..B", 2) == []
  expect moves_for("R.B#A", 4) == []
}

test "a cell can be given any other paint, unless it has a pad" {
  at = cell(1, 0)
  expect tweaks_for("R%B", 1) == [:paint(at, :ground), :paint(at, :wall), :paint(at, :water)]
  expect tweaks_for("R>B", 1) == []
}

test "ties go to the shorter move, then the new cell, then the old cell, then the paint" {
  moves: List<Tweak> = [
    :move(cell(9, 9), cell(8, 8)),
    :move(cell(7, 0), cell(9, 2)),
    :move(cell(2, 1), cell(0, 3)),
    :move(cell(5, 1), cell(3, 3)),
    :move(cell(1, 5), cell(3, 3)),
    :move(cell(3, 0), cell(0, 0)),
  ]

  paints: List<Tweak> = [
    :paint(cell(5, 0), :water),
    :paint(cell(0, 1), :ground),
    :paint(cell(0, 1), :wall),
    :paint(cell(0, 1), :mud),
    :paint(cell(0, 1), :water),
  ]

  for tweaks in [moves, paints] {
    expect tweaks.reversed().sorted_by(tweak => tweak.rank()) == tweaks
  }
}
