// Lets composing stop as soon as its result is known to weigh too much.

// A replacement is given up as soon as it's longer than the limit. One of a single character weighs
// nothing, so a limit of 0 would refuse it wrongly.
pub type MaxWeight = Size where it >= 1

pub type WeightLimit = unlimited | at_most(MaxWeight)

pub data TooHeavy {}

// This is `check` for the proofs, whose weights have no bound.
pub spec fn WeightLimit.allows(self, weight: Int) -> Bool {
  if self is :at_most(most) { weight <= most } else { true }
}

pub fn WeightLimit.check(self, weight: i128) fails TooHeavy {
  if self is :at_most(most) and weight > most { fail TooHeavy {} }
}
