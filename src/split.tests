fn cages_with(free: [Count]) -> List<Cage> {
  List.filled_by(free.size, i => Cage { at: Time { minute: i }, free: free[i] })
}

// Returns the adults, children and guides in each cage.
fn loads(party: Party, free: [Count], direction: Direction) -> List<(Int, Int, Int)> {
  parts = divide(party, cages_with(free), direction)
  parts.map(part => (Int(part.adults), Int(part.children), Int(part.guides)))
}

const class = Party { adults: 5, children: 20, guides: 1 }

test "a party takes no more cages than it needs" {
  expect cages_to_descend(cages_with([10, 10, 10, 20]), class) == 2
  expect cages_to_ascend(cages_with([10, 10, 10, 20]), class) == 3
  expect cages_to_ascend(cages_with([26, 10]), class) == 1
  expect cages_to_ascend(cages_with([10, 15]), class) is none
  expect cages_to_descend([], class) is none
}

test "a party can't skip a full cage" {
  expect cages_to_descend(cages_with([20, 0, 20]), class) is none
  expect cages_to_ascend(cages_with([20, 0, 20]), class) is none
}

test "the lead guide's cage needs a seat for an adult too" {
  expect cages_to_descend(cages_with([1, 25]), class) is none
  expect cages_to_descend(cages_with([2, 25]), class) == 2
  expect cages_to_ascend(cages_with([25, 1, 2]), class) == 3
}

test "adults are spread among the children, and a guide is first down and last up" {
  expect loads(class, [10, 10, 10], :down) == [(1, 4, 1), (2, 8, 0), (2, 8, 0)]
  expect loads(class, [10, 10, 10], :up) == [(2, 8, 0), (2, 8, 0), (1, 4, 1)]
}

test "a spare adult rides with the children, and not in a cage that has none" {
  school = Party { adults: 3, children: 18, guides: 1 }
  expect loads(school, [19, 19], :down) == [(1, 1, 1), (2, 17, 0)]
}

test "the largest counts don't overflow" {
  most = 1_000_000_000
  parts = loads(Party { adults: most, children: most, guides: most }, [most, most, most], :up)
  expect parts.all(part => part.0 + part.1 + part.2 == most)
}
