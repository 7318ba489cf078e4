// Says what every character becomes, as a sorted list of the spans of characters that change.

import ./actions { Action, unchanged }
import ./ranks { Bound, Rank, char_count, rank, spelling, write, write_all }

pub data Span { start: Bound, end: Bound, action: Action }

pub type Mapping { pub readonly spans: List<Span> }
  claim is_sound(@spans)

// Characters that are treated alike, from the one that was looked up until `end`.
pub data Run { end: Bound, action: read Action }

pub spec fn Span.covers(self, at: Int) -> Bool { @start <= at < @end }

pub spec fn Span.is_sound(self) -> Bool { @start < @end and @action.fits(@start, @end) }

pub spec fn is_sound(spans: [Span]) -> Bool {
  (every span in spans { span.is_sound() }) and every i in 0..spans.size {
    every j in i + 1..spans.size { spans[i].end <= spans[j].start }
  }
}

pub spec fn image_in(spans: [Span], at: Int) -> [Int] {
  last = spans.last() else return [at]
  if last.covers(at) { last.action.image(at) } else { image_in(spans[..spans.size - 1], at) }
}

// What the character at `at` becomes.
pub spec fn Mapping.image(self, at: Int) -> [Int] { image_in(@spans, at) }

// What a text becomes.
pub spec fn Mapping.text_image(self, text: [Int]) -> [Int] { text.flat_map(at => @image(at)) }

// Says whether all the characters that change come before `bound`.
pub spec fn Mapping.ends_by(self, bound: Int) -> Bool {
  every span in @spans { span.end <= bound }
}

pub fn Mapping.identity() -> Mapping { Mapping { spans: [] } }

pub fn Mapping.run_at(self, at: Rank) -> Run {
  claim at < result.end and result.action.fits(at, result.end)
  claim every each in at..result.end { @image(each) == result.action.image(each) }

  index = @spans.partition_point(span => span.end <= at)
  proof images_around(@spans, index)
  span = @spans.get(index) else return Run { end: char_count, action: unchanged }
  if at < span.start { return Run { end: span.start, action: unchanged } }
  Run { end: span.end, action: span.action }
}

pub fn Mapping.apply(self, text: Str) -> Text {
  claim spelling(result) == @text_image(spelling(text))

  var output = ""
  output.reserve(text.size)
  for char in text.chars {
    invariant spelling(output) + @text_image(spelling(_rest)) == @text_image(spelling(text))

    at = rank(char)
    match @run_at(at).action {
      :shift(offset) => write(edit output, at + offset)
      :replace(replacement) => write_all(edit output, replacement)
    }
  }

  output
}

// Gives an action to start..end, which has to come after all the characters that change so far.
pub fn Mapping.add(edit self, start: Bound, end: Bound, action: Action) {
  proved require start < end and @ends_by(start) and action.fits(start, end)
  claim @ends_by(end)
  claim every at in 0..char_count {
    @image(at) == if start <= at < end { action.image(at) } else { (old self).image(at) }
  }

  @spans.push(Span { start, end, action })
}

// The span at `index` decides its own characters, and those in the gap before it are unchanged.
proof fn images_around(spans: [Span], index: Int) {
  require is_sound(spans), 0 <= index <= spans.size
  claim every at in 0..char_count {
    if (index == 0 or spans[index - 1].end <= at)
        and (index == spans.size or at < spans[index].start) {
      image_in(spans, at) == [at]
    }
  }

  claim if index < spans.size {
    every at in spans[index].start..spans[index].end {
      image_in(spans, at) == spans[index].action.image(at)
    }
  }

  if spans.size > 0 {
    images_around(spans[..spans.size - 1], min(index, spans.size - 1))
  }
}
