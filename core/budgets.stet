// Lets an attempt at composing be abandoned once it has done too much work.

pub type Budget { pub readonly left: Size }

pub data OutOfWork {}

pub fn Budget.new(work: Size) -> Budget { Budget { left: work } }

pub fn Budget.spend(edit self, work: Size) fails OutOfWork {
  if work > @left { fail OutOfWork {} }
  @left -= work
}
