// Sets of byte positions, kept as the fewest spans that cover them.

// The positions from `start` up to, but not including, `end`.
pub data Span { start: Size, end: Size } where start < end

pub fn Span.size(self) -> Size { @end - @start }

pub spec fn Span.has(self, at: Int) -> Bool { @start <= at < @end }

// People read a span by its first and last positions, as in 0-99.
pub Span is Shown {
  fn text(self) -> Text {
    if @size() == 1 { "{@start}" } else { "{@start}-{@end - 1}" }
  }
}

pub type Ranges { pub readonly spans: List<Span> }
  // The spans are in order, and no two of them overlap or touch.
  claim are_apart(@spans)

spec fn are_apart(spans: [Span]) -> Bool {
  every j in 0..spans.size {
    every i in 0..j { spans[i].end < spans[j].start }
  }
}

spec fn covers(spans: [Span], at: Int) -> Bool {
  any span in spans { span.has(at) }
}

pub spec fn Ranges.has(self, at: Int) -> Bool { covers(@spans, at) }

pub fn Ranges.empty() -> Ranges { Ranges { spans: [] } }

pub fn Ranges.of(span: Span) -> Ranges {
  claim every at: Size { result.has(at) == span.has(at) }

  Ranges { spans: [span] }
}

pub fn Ranges.is_empty(self) -> Bool {
  claim result == every at: Size { not @has(at) }

  @spans.is_empty()
}

pub fn Ranges.byte_count(self) -> Int { @spans.sum(span => span.size()) }

pub Ranges is Shown {
  fn text(self) -> Text { @spans.map(span => "{span}").join(", ") }
}

pub fn Ranges.add(edit self, added: Span) {
  claim every at: Size { @has(at) == ((old self).has(at) or added.has(at)) }

  // The spans in first..last overlap or touch the new one, and merge with it.
  first = @spans.find_where(span => span.end >= added.start) else @spans.size
  last = @spans.find_where(span => span.start > added.end) else @spans.size
  merged = if first == last {
    added
  } else {
    Span { start: min(added.start, @spans[first].start), end: max(added.end, @spans[last - 1].end) }
  }

  @spans.remove_range(first, last)
  @spans.insert(first, merged)
}

// Returns the positions that are here and aren't in `other`, in one pass over both.
pub fn Ranges.without(self, other: Ranges) -> Ranges {
  claim every at: Size { result.has(at) == (@has(at) and not other.has(at)) }

  // `kept` is the answer for every position below `done`.
  var kept = List<Span>(), own: Size = 0, next_cut: Size = 0, done: Size = 0
  while own < @spans.size {
    decreases (@spans.size - own) + (other.spans.size - next_cut)
    invariant every i in 0..own { @spans[i].end <= done }
    invariant every i in 0..next_cut { other.spans[i].end <= done }
    invariant are_apart(kept)
    invariant every span in kept { span.end < done or not @has(done) or other.has(done) }
    invariant every at: Size {
      covers(kept, at) == (at < done and @has(at) and not other.has(at))
    }

    span = @spans[own]
    done = max(done, span.start)
    if done >= span.end {
      own += 1
    } else if other.spans.get(next_cut) is some(cut) and cut.start < span.end {
      if done < cut.start { kept.push(Span { start: done, end: cut.start }) }
      done = max(done, cut.end)
      next_cut += 1
    } else {
      kept.push(Span { start: done, end: span.end })
      done = span.end
      own += 1
    }
  }

  Ranges { spans: kept }
}
