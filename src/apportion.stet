// Shares out whole people among groups, in proportion to the groups' sizes.
import ./day { Count }

// Each group gets its exact share, rounded down, and the rest go to those that this cost the most.
// Of two that it cost as much, the earlier one comes first.
pub fn apportion(people: Count, sizes: [Count]) -> List<Int> {
  proved require people <= sizes.sum()
  claim result.size == sizes.size and result.sum() == people
  claim every i, share in result { 0 <= share <= sizes[i] }
  claim sizes.sum() == 0 or every i, share in result {
    -sizes.sum() < share * sizes.sum() - sizes[i] * people < sizes.sum()
  }

  claim every i in 0..sizes.size {
    every j in 0..sizes.size {
      if sizes[i] > sizes[j] { result[i] >= result[j] }
    }
  }

  if people == 0 { return List.filled(sizes.size, 0) }
  whole: Int = sizes.sum()
  var shares = List<Int>()
  var owed = List<Int>()  // How far each share is below the exact one, times `whole`.
  for i, size in sizes {
    invariant shares.size == i and owed.size == i
    invariant shares.sum() * whole + owed.sum() == sizes[..i].sum() * people
    invariant every j in 0..i {
      shares[j] >= 0 and 0 <= owed[j] < whole and shares[j] * whole + owed[j] == sizes[j] * people
    }

    shares.push(size * people / whole)
    owed.push(size * people % whole)
  }

  for given in shares.sum()..people {
    invariant shares.size == sizes.size and owed.size == sizes.size and shares.sum() == given
    invariant owed.sum() == (people - given) * whole
    invariant every j in 0..sizes.size {
      shares[j] >= 0
        and -whole < owed[j] < whole
        and shares[j] * whole + owed[j] == sizes[j] * people
    }

    invariant every a in owed {
      every b in owed { a - b <= whole }
    }

    next = owed.find_max_by(each => each) else panic("there's a group for the people")
    shares[next] += 1
    owed[next] -= whole
  }

  shares
}

expect apportion(2, [4, 9, 9]) == [0, 1, 1]
expect apportion(1, [9, 1, 9]) == [1, 0, 0]
expect apportion(0, [0, 0]) == [0, 0]
