// The least chance that a policy gives each eligible action.

pub data Floor { numerator: Int, denominator: Int }
  where 0 <= numerator <= denominator and denominator >= 1

// Floor(1, 20) gives each action at least 1 chance in 20, and Floor(0, 1) promises nothing.
pub fn Floor.new(numerator: Int, denominator: Int) -> Floor {
  require 0 <= numerator <= denominator and denominator >= 1
  claim result.numerator == numerator and result.denominator == denominator

  Floor { numerator, denominator }
}

// Whether this many actions can all have the floor without their chances adding up to more than 1.
pub fn Floor.fits(self, actions: Size) -> Bool {
  claim result == (actions * @numerator <= @denominator)

  i128(actions) * @numerator <= @denominator
}
