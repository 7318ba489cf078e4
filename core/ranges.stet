// Ranges of characters as users see them, and lists of them that stand for sets.

import ./printed { printed_code, printed_range }
import ./ranks { Bound, Rank, char_at, char_count, rank }

// The characters from `first` to `last`, including both.
pub data Range { first: Char, last: Char }

Range is Shown {
  fn text(self) -> Text {
    claim result == printed_range(self)

    if @first == @last { code_of(@first) } else { "{code_of(@first)}..{code_of(@last)}" }
  }
}

// Characters are shown by number, since those that get cleaned up are often invisible or look
// alike.
pub fn code_of(char: Char) -> Text {
  claim result == printed_code(Int(char))

  lower = u64(Int(char)).hex(4)
  digits = lower.upper_ascii()
  proof printed.case_keeps_value(lower, digits)
  proof printed.digits_print_code(digits, Int(char))
  "U+{digits}"
}

pub fn Range.has(self, char: Char) -> Bool {
  claim result == @covers(rank(char))

  @first <= char <= @last
}

pub spec fn Range.covers(self, at: Int) -> Bool { rank(@first) <= at <= rank(@last) }

pub spec fn any_covers(ranges: [Range], at: Int) -> Bool {
  any range in ranges { range.covers(at) }
}

// Says whether the ranges are in order, with none empty and no two touching.
pub spec fn are_tidy(ranges: [Range]) -> Bool {
  (every range in ranges { range.first <= range.last }) and every i in 0..ranges.size {
    every j in i + 1..ranges.size { rank(ranges[i].last) + 1 < rank(ranges[j].first) }
  }
}

pub spec fn end_by(ranges: [Range], bound: Int) -> Bool {
  every range in ranges { rank(range.last) < bound }
}

// Adds start..end, which has to come after all of the ranges.
pub fn include(edit ranges: List<Range>, start: Rank, end: Bound) {
  proved require start < end and are_tidy(ranges) and end_by(ranges, start)
  claim are_tidy(ranges) and end_by(ranges, end)
  claim every at in 0..char_count {
    any_covers(ranges, at) == (start <= at < end or any_covers(old ranges, at))
  }

  if edit ranges.last() is some(previous) and rank(previous.last) + 1 == start {
    previous.last = char_at(end - 1)
  } else {
    ranges.push(Range { first: char_at(start), last: char_at(end - 1) })
  }
}
