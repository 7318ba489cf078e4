// Lets composing stop as soon as it would cost too much.

pub type Budget = unlimited | left(Size)

pub data OverBudget {}

// This is `covers` for the proofs, whose amounts have no bound.
pub spec fn Budget.allows(self, amount: Int) -> Bool {
  if self is :left(left) { amount <= left } else { true }
}

pub fn Budget.covers(self, amount: i128) -> Bool {
  :left(left) = self else return true
  amount <= left
}

pub fn Budget.spend(edit self, amount: Size) fails OverBudget {
  :left(left) = self else return
  if amount > left { fail OverBudget {} }
  self = :left(left - amount)
}
