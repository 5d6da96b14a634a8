// Returns `part` out of `whole` of an amount, to the nearest whole number. A half is rounded up.
pub fn share_of(amount: Int, part: Int, whole: Int) -> Int {
  require amount >= 0 and 0 <= part <= whole and whole > 0
  claim 0 <= result <= amount and is_nearest(result, part * amount, whole)

  (2 * part * amount + whole) / (2 * whole)
}

// `rounded` is the nearest whole number to the fraction.
pub spec fn is_nearest(rounded: Int, numerator: Int, denominator: Int) -> Bool {
  -denominator < 2 * (rounded * denominator - numerator) <= denominator
}

test share_of {
  60, 1, 12 => 5
  5, 1, 2   => 3
  7, 1, 3   => 2
}
