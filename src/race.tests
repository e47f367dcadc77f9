import ./sketch { cell, sketch, swimmer, walker }

fn race_on(picture: Str, character: Character = walker) -> Race {
  Race.run(sketch(picture), character)
}

test "a cell goes to the team that's there first" {
  race = race_on("R...B#.")
  outcomes = [1, 2, 3, 5, 6].map(x => race.at(cell(x, 0)).outcome())
  expect outcomes == [:won(:red), :tie, :won(:blue), :unreached, :unreached]
  expect race.at(cell(1, 0)).gap() == 20 and race.at(cell(3, 0)).gap() == 20
}

test "a team wins what the other can't reach, however late" {
  arrivals = race_on("R%%%.#B").at(cell(4, 0))
  expect arrivals.outcome() == :won(:red) and arrivals.gap() is none
}

test "the winner depends on the character" {
  expect race_on("R~~A.B").at(cell(3, 0)).outcome() == :won(:blue)
  expect race_on("R~~A.B", swimmer).at(cell(3, 0)).outcome() == :won(:red)
}
