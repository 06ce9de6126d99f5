// The middle of some numbers. An even count has two in the middle, and these differ only there.

// It's the lesser of the two, so it's always one of the numbers, as a usual wait has to be.
pub fn lower_median(numbers: [Int]) -> Int? {
  claim (result is none) == numbers.is_empty()
  claim if result is some(middle) { numbers.has(middle) and is_lower_median(numbers, middle) }

  numbers.sorted().get((numbers.size - 1) / 2)
}

// It's midway between the two, so that a shift leans neither way. That's always rounded down, and
// so doesn't depend on where an origin is.
pub fn midway_median(numbers: [Int]) -> Int {
  require not numbers.is_empty()

  in_order = numbers.sorted()
  (in_order[(numbers.size - 1) / 2] + in_order[numbers.size / 2]).floor_div(2)
}

pub spec fn is_lower_median(numbers: [Int], middle: Int) -> Bool {
  2 * numbers.count(it => it < middle) < numbers.size <= 2 * numbers.count(it => it <= middle)
}

expect lower_median([9, 1, 4]) == 4 and midway_median([9, 1, 4]) == 4
expect lower_median([9, 1, 4, 7]) == 4 and midway_median([9, 1, 4, 7]) == 5
expect lower_median([]) is none and midway_median([-2, -1]) == -2
