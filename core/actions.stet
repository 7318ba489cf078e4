// What a range does to its characters. Two kinds are enough, since one action after another is
// again one of these. Deleting is replacing with nothing.

import ./ranks { Bound, Rank, char_count }

pub type Offset = Int where -char_count < it < char_count
pub type Action = shift(Offset) | replace(List<Rank>)

pub const unchanged: Action = :shift(0)

// What the character at `at` becomes.
pub spec fn Action.image(self, at: Int) -> [Int] {
  match self {
    :shift(offset) => [at + offset]
    :replace(replacement) => replacement
  }
}

// Says whether every character in start..end becomes characters that exist.
pub spec fn Action.fits(self, start: Int, end: Int) -> Bool {
  if self is :shift(offset) { 0 <= start + offset and end + offset <= char_count } else { true }
}

// Says whether no character in start..end is left as it is.
pub spec fn Action.changes_all(self, start: Int, end: Int) -> Bool {
  every at in start..end { @image(at) != [at] }
}

pub fn Action.image_size(self) -> Size {
  if self is :replace(replacement) { replacement.size } else { 1 }
}

// What a span with this action adds to its mapping's weight.
pub fn Action.weight(self) -> Size {
  if @image_size() >= 2 { @image_size() } else { 0 }
}

pub fn Action.push_image(self, at: Rank, edit output: List<Rank>) {
  proved require @fits(at, at + 1)
  claim output == old output + @image(at)

  match self {
    :shift(offset) => output.push(at + offset)
    :replace(replacement) => output.extend(replacement)
  }
}

pub fn Action.agrees_at(self, other: Action, at: Rank) -> Bool {
  claim result == (@image(at) == other.image(at))

  match (self, other) {
    (:shift(a), :shift(b)) => a == b
    (:replace(a), :replace(b)) => a == b
    else => @crossing(other) == at
  }
}

// Returns how far two actions go on agreeing, or go on differing, as they do at `start`.
pub fn Action.comparison_end(self, other: Action, start: Rank, end: Bound) -> Bound {
  require start < end
  claim start < result <= end
  claim every at in start..result {
    (@image(at) == other.image(at)) == (@image(start) == other.image(start))
  }

  claim if result < end {
    (@image(result) == other.image(result)) != (@image(start) == other.image(start))
  }

  claim result == end or @turns_after(other, result) < @turns_after(other, start)

  crossing = @crossing(other) else return end
  if crossing == start { start + 1 } else if start < crossing < end { crossing } else { end }
}

// How many more times two actions go from differing to agreeing, or back.
pub spec fn Action.turns_after(self, other: Action, at: Int) -> Int {
  claim 0 <= result <= 2

  crossing = @crossing(other) else return 0
  Int(at < crossing) + Int(at <= crossing)
}

// A shift and a replacement by one character agree in just one place, which this returns.
fn Action.crossing(self, other: Action) -> Int? {
  match (self, other) {
    (:shift(offset), :replace([only])) | (:replace([only]), :shift(offset)) => only - offset
    else => none
  }
}
