// Says what every character becomes, as a sorted list of the spans of characters that change.

import ./actions { Action, unchanged }
import ./ranks { Bound, Rank, char_count }

pub data Span { start: Bound, end: Bound, action: Action }

pub type Mapping { pub readonly spans: List<Span> }
  claim is_sound(@spans)
  claim is_compact(@spans)

// Characters that are treated alike, from the one that was looked up until `end`.
pub data Run { end: Bound, action: read Action }

pub spec fn Span.covers(self, at: Int) -> Bool { @start <= at < @end }

pub spec fn Span.is_sound(self) -> Bool { @start < @end and @action.fits(@start, @end) }

pub spec fn is_sound(spans: [Span]) -> Bool {
  (every span in spans { span.is_sound() }) and every i in 0..spans.size {
    every j in i + 1..spans.size { spans[i].end <= spans[j].start }
  }
}

// Says whether every character of the span changes, and the span is written in the standard way.
pub spec fn Span.is_compact(self) -> Bool {
  @action.changes_all(@start, @end) and not (@end - @start == 1 and @action is :replace([_]))
}

// Says whether one action could do what the span does, and give `image` to the character after it.
pub spec fn Span.could_take(self, image: [Int]) -> Bool {
  @action.image(@end) == image or (@end - @start == 1 and @action.image(@start) == image)
}

// Says whether the spans hold only characters that change, and none could take one from the next.
pub spec fn is_compact(spans: [Span]) -> Bool {
  (every span in spans { span.is_compact() }) and every i in 1..spans.size {
    if spans[i - 1].end == spans[i].start {
      not spans[i - 1].could_take(spans[i].action.image(spans[i].start))
    }
  }
}

pub spec fn image_in(spans: [Span], at: Int) -> [Int] {
  last = spans.last() else return [at]
  if last.covers(at) { last.action.image(at) } else { image_in(spans[..spans.size - 1], at) }
}

// What the character at `at` becomes.
pub spec fn Mapping.image(self, at: Int) -> [Int] { image_in(@spans, at) }

// What a text becomes.
pub spec fn Mapping.text_image(self, text: [Int]) -> [Int] { text.flat_map(at => @image(at)) }

// The total length of the replacements of two or more characters.
pub spec fn Mapping.weight(self) -> Int { @spans.sum(span => span.action.weight()) }

// Says whether all the characters that change come before `bound`.
pub spec fn Mapping.ends_by(self, bound: Int) -> Bool {
  every span in @spans { span.end <= bound }
}

// The action that the character at `at` is given.
pub spec fn Mapping.action_at(self, at: Int) -> Action { action_in(@spans, at) }

spec fn action_in(spans: [Span], at: Int) -> Action {
  last = spans.last() else return unchanged
  if last.covers(at) { last.action } else { action_in(spans[..spans.size - 1], at) }
}

// At most how many runs there are: one for each span, and one for each gap.
pub spec fn Mapping.run_limit(self) -> Int { 2 * @spans.size + 1 }

// At most how many runs it takes to get from `at` to the last character. A loop over the characters
// counts this down in its `decreases`, which proves that a wide range takes no more turns than a
// narrow one. Counting the characters that are left would only prove that the loop ends.
pub spec fn Mapping.runs_from(self, at: Int) -> Int {
  claim 0 <= result <= @run_limit()

  Int(at < char_count) + @spans.count(span => at < span.start) + @spans.count(span => at < span.end)
}

pub fn Mapping.identity() -> Mapping { Mapping { spans: [] } }

pub fn Mapping.run_at(self, at: Rank) -> Run {
  claim at < result.end and result.action.fits(at, result.end)
  claim every each in at..result.end { @image(each) == result.action.image(each) }
  claim every each in at..result.end {
    @action_at(each) == result.action and @runs_from(each) == @runs_from(at)
  }

  claim @runs_from(result.end) < @runs_from(at)

  // A run of characters that don't change is a whole gap.
  claim if @image(at) == [Int(at)] {
    result.action == unchanged
      and (result.end == char_count or @image(result.end) != [Int(result.end)])
  }

  index = @spans.partition_point(span => span.end <= at)
  span = @spans.get(index) else return Run { end: char_count, action: unchanged }
  if at < span.start { return Run { end: span.start, action: unchanged } }
  Run { end: span.end, action: span.action }
}

pub fn Mapping.push_image(self, at: Rank, edit output: List<Rank>) {
  claim output == old output + @image(at)

  @run_at(at).action.push_image(at, edit output)
}

// Gives an action to start..end, which has to come after all the characters that change so far.
pub fn Mapping.add(edit self, start: Bound, end: Bound, action: Action) {
  proved require start < end and @ends_by(start) and action.fits(start, end)
  claim @ends_by(end)
  claim every at in 0..char_count {
    @image(at) == if start <= at < end { action.image(at) } else { (old self).image(at) }
  }

  claim @weight()
    == (old self).weight() + if @spans.size > (old @spans).size { action.weight() } else { 0 }

  // Characters that the action leaves as they are stay out of the list.
  var at: Bound = start
  while at < end {
    decreases if at == end { 0 } else { 1 + action.turns_after(unchanged, at) }
    invariant start <= at <= end and @ends_by(at)
    invariant every each in 0..char_count {
      @image(each) == if start <= each < at { action.image(each) } else { (old self).image(each) }
    }

    invariant action.weight() == 0
      or at == end
      or (at == start and @spans.size == (old @spans).size)
    invariant @weight()
      == (old self).weight() + if @spans.size > (old @spans).size { action.weight() } else { 0 }

    next = action.comparison_end(unchanged, at, end)
    if not action.agrees_at(unchanged, at) { @append(at, next, action) }
    at = next
  }
}

// Lets the last span take as many of the new characters as it can, and makes a span of the rest.
// Since every span grows as far as it can, the list is as short as it can be, and it depends only
// on what each character becomes.
fn Mapping.append(edit self, start: Bound, end: Bound, action: Action) {
  proved require start < end and @ends_by(start) and action.fits(start, end)
  proved require action.changes_all(start, end)
  claim @ends_by(end)
  claim every at in 0..char_count {
    @image(at) == if start <= at < end { action.image(at) } else { (old self).image(at) }
  }

  claim @weight()
    == (old self).weight() + if @spans.size > (old @spans).size { action.weight() } else { 0 }

  var rest: Bound = start
  if edit @spans.last() is some(last) and last.end == start {
    last.grow(end, action)
    rest = last.end
  }

  if rest == end { return }

  // One character that becomes one character could be written either way. It's always a shift.
  if end - rest == 1 and action is :replace([only]) {
    @spans.push(Span { start: rest, end, action: :shift(only - rest) })
  } else {
    @spans.push(Span { start: rest, end, action })
  }
}

// Extends the span toward `limit`, for as long as it can do what `action` does.
fn Span.grow(edit self, limit: Bound, action: Action) {
  proved require @is_sound() and @end < limit and action.fits(@end, limit)
  claim @is_sound() and @start == old @start and old @end <= @end <= limit
  claim every at in @start..@end {
    @action.image(at) == if at < old @end { (old @action).image(at) } else { action.image(at) }
  }

  claim @action.weight() == (old @action).weight()
  claim @end == limit or not @could_take(action.image(@end))
  claim if (old self).is_compact() and action.changes_all(old @end, limit) { @is_compact() }

  // A lone character's shift turns into a replacement if the next one has the same result.
  if @end - @start == 1 and @action is :shift(offset) {
    replacement: Action = :replace([@start + offset])
    if replacement.agrees_at(action, @end) { @action = replacement }
  }

  if @action.agrees_at(action, @end) { @end = @action.comparison_end(action, @end, limit) }
}
