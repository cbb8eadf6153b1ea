// Who works which shift. Throughout the planner, a shift is a position in `day.guides`, and a guide
// is the person who works every shift that has their name.
import ./day { Day }
import ./names { as_read }
import ./safety { guide_of }

pub type Roster {
  shifts: Map<Text, List<Size>>,  // Each guide's shifts, by how their name reads.
  // An index of `shifts`, since names are slow to compare. It has the number of each shift's guide,
  // which is that guide's first shift.
  pub readonly guide_numbers: List<Size>,
}
  claim every number in @guide_numbers { number < @guide_numbers.size }

// Each of the first `count` shifts is listed under its guide's name, and nothing else is listed.
spec fn lists_shifts(shifts: Map<Text, List<Size>>, day: Day, count: Int) -> Bool {
  (every shift in 0..count {
    shifts.get(guide_of(day, shift)) is some(own) and own.has(shift)
  })
    and every name, own in shifts {
      every shift in own { shift < count and guide_of(day, shift) == name }
    }
}

// Two shifts have the same number just if they're the same guide's.
spec fn are_numbers_for(numbers: [Size], day: Day) -> Bool {
  numbers.size == day.guides.size and every shift, number in numbers {
    every other in 0..numbers.size {
      (numbers[other] == number) == (guide_of(day, other) == guide_of(day, shift))
    }
  }
}

pub spec fn Roster.is_for(self, day: Day) -> Bool {
  lists_shifts(@shifts, day, day.guides.size) and are_numbers_for(@guide_numbers, day)
}

pub fn Roster.new(day: Day) -> Roster {
  claim result.is_for(day)

  var shifts = Map<Text, List<Size>>(), guide_numbers = List<Size>()
  for shift, entry in day.guides {
    invariant lists_shifts(shifts, day, shift) and guide_numbers.size == shift
    invariant every done, number in guide_numbers {
      shifts.get(guide_of(day, done)) is some(own) and own.first() == number
    }

    edit own = shifts.get_or_insert(as_read(entry.name), [])
    own.push(shift)
    guide_numbers.push(own[0])
  }

  Roster { shifts, guide_numbers }
}

// Returns the shifts of the guide whose name reads like this, in the order listed.
pub fn Roster.shifts_of(self, name: Text) -> [Size] {
  from self

  if @shifts.get(name) is some(own) { own } else { [] }
}

// Whoever works one of the `shifts` also works one of the `chosen`.
pub spec fn has_everyone(day: Day, chosen: [Size], shifts: [Size]) -> Bool {
  every shift in shifts {
    chosen.any(each => guide_of(day, each) == guide_of(day, shift))
  }
}

// Returns each guide's first shift among these, until there are `count`.
pub fn Roster.one_each(self, shifts: [Size], count: Size) -> List<Size> {
  proved require every shift in shifts { shift < @guide_numbers.size }
  claim result.size <= count and result.all(shift => shifts.has(shift))
  claim every day: Day {
    if @is_for(day) {
      result.all_distinct(shift => guide_of(day, shift))
        and (result.size == count or has_everyone(day, result, shifts))
    }
  }

  claim if count == shifts.size and shifts.all_distinct(shift => @guide_numbers.get(shift)) {
    result == shifts
  }

  var chosen = List<Size>(), is_chosen = List.filled(@guide_numbers.size, false)
  for shift in shifts {
    invariant every number, taken in is_chosen {
      taken == chosen.any(each => @guide_numbers.get(each) == number)
    }

    if chosen.size == count { break }
    if not replace(edit is_chosen[@guide_numbers[shift]], true) { chosen.push(shift) }
  }

  chosen
}
