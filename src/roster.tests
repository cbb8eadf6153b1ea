import ./samples { small_day, staff }

fn roster() -> Roster {
  Roster.new(Day { ..small_day(), guides: staff(["Ana", "Ben", "ana ", "Cleo"]) })
}

test "a guide has every shift that spells their name, and an unknown one has none" {
  expect roster().shifts_of("ana") == [0, 2] and roster().shifts_of("dan").is_empty()
}

test "nobody is taken twice, and no more are taken than are needed" {
  expect roster().one_each([2, 0, 3, 1], 4) == [2, 3, 1]
  expect roster().one_each([2, 0, 3, 1], 2) == [2, 3]
}
