// How many ants get across a finished bridge.

// A joint carries this many ants for each letter that overlaps.
pub const ants_per_letter = 3

// Returns none if there's no joint yet.
pub fn ants_across(overlaps: [Size], ants_left: Int) -> Int? {
  claim (result is none) == overlaps.is_empty()

  // No joint is overloaded, and no ant crosses that isn't there.
  claim if result is some(across) {
    across <= ants_left and every overlap in overlaps { across <= 3 * overlap }
  }

  // An ant is only left behind if some joint can carry no more.
  claim if result is some(across) {
    across == ants_left or any overlap in overlaps { across == 3 * overlap }
  }

  weakest = try overlaps.min()
  min(ants_per_letter * weakest, ants_left)
}

expect ants_across([3, 2, 4], 20) == 6
expect ants_across([3, 2, 4], 5) == 5
expect ants_across([2, 2], 6) == 6
expect ants_across([1], 0) == 0
expect ants_across([], 9) is none
