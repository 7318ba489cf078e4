// Lets composing stop as soon as it would cost too much.

pub type Budget = unlimited | left(Size)

pub data OverBudget {}

pub fn Budget.covers(self, amount: Size) -> Bool {
  :left(left) = self else return true
  amount <= left
}

pub fn Budget.spend(edit self, amount: Size) fails OverBudget {
  :left(left) = self else return
  if amount > left { fail OverBudget {} }
  self = :left(left - amount)
}
