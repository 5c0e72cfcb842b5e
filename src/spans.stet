// Runs of frames, and sets of them.

// The frames from `start` up to but not including `end`.
pub data Span { start: Int, end: Int } where start < end

// Returns none if there are no frames from `start` to `end`.
pub fn between(start: Int, end: Int) -> Span? {
  if start < end { Span { start, end } } else { none }
}

pub fn Span.size(self) -> Int { @end - @start }

pub spec fn holds(span: Span, frame: Int) -> Bool { span.start <= frame < span.end }

pub spec fn covers(spans: [Span], frame: Int) -> Bool {
  any span in spans { holds(span, frame) }
}

// The spans are in order, and no two overlap or touch.
pub spec fn are_apart(spans: [Span]) -> Bool {
  every j in 0..spans.size {
    every i in 0..j { spans[i].end < spans[j].start }
  }
}

pub fn Span.overlaps(self, other: Span) -> Bool {
  claim result == any frame: Int { holds(self, frame) and holds(other, frame) }

  spec first = max(@start, other.start)
  prove if @start < other.end and other.start < @end { holds(self, first) and holds(other, first) }
  @start < other.end and other.start < @end
}

// The frames of this span that are also in `bounds`.
pub fn Span.trimmed_to(self, bounds: Span) -> Span {
  require @overlaps(bounds)
  claim every frame: Int {
    holds(result, frame) == (holds(self, frame) and holds(bounds, frame))
  }

  Span { start: max(@start, bounds.start), end: min(@end, bounds.end) }
}

// Joins the spans that overlap or touch.
pub fn merge(spans: [Span]) -> List<Span> {
  claim every frame: Int { covers(result, frame) == covers(spans, frame) }
  claim are_apart(result)

  sorted = spans.sorted_by(span => span.start)
  var merged = List<Span>()
  for at, span in sorted {
    invariant every kept in merged {
      every i in at..sorted.size { kept.start <= sorted[i].start }
    }

    invariant every frame: Int { covers(merged, frame) == covers(sorted[..at], frame) }

    if merged.last() is some(last) and span.start <= last.end {
      merged[merged.size - 1] = Span { start: last.start, end: max(last.end, span.end) }
    } else {
      merged.push(span)
    }
  }

  merged
}

// The parts of `whole` that are in none of `holes`.
pub fn subtract(whole: Span, holes: [Span]) -> List<Span> {
  claim every frame: Int {
    covers(result, frame) == (holds(whole, frame) and not covers(holes, frame))
  }

  merged = merge(holes)
  var parts = List<Span>(), start = whole.start
  for at, hole in merged {
    invariant start >= whole.start
    invariant every i in 0..at { merged[i].end <= start }
    invariant every frame: Int {
      covers(parts, frame) == (holds(whole, frame) and frame < start and not covers(merged, frame))
    }

    end = min(hole.start, whole.end)
    if start < end { parts.push(Span { start, end }) }
    start = max(start, hole.end)
  }

  if start < whole.end { parts.push(Span { start, end: whole.end }) }
  parts
}
