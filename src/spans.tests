type Place = Int where 0 <= it < 30
type Length = Int where 1 <= it <= 8

fn span(start: Int, end: Int) -> Span { Span { start, end } }

fn has_frame(spans: [Span], frame: Int) -> Bool { spans.any(one => one.start <= frame < one.end) }

expect merge([span(8, 9), span(0, 5), span(1, 2), span(5, 7)]) == [span(0, 7), span(8, 9)]
expect subtract(span(0, 10), [span(8, 20), span(2, 4)]) == [span(0, 2), span(4, 8)]
expect span(0, 5).trimmed_to(span(4, 9)) == span(4, 5)
expect span(0, 9).trimmed_to(span(2, 4)) == span(2, 4)
expect span(0, 5).overlaps(span(4, 9))
expect not span(0, 5).overlaps(span(5, 9))

test "merging and subtracting agree with a look at each frame" (drawn: List<(Place, Length)>) {
  spans = drawn.map(((start, length)) => span(start, start + length))
  merged = merge(spans)
  rest = subtract(span(5, 25), spans)
  for frame in -1..40 {
    expect has_frame(merged, frame) == has_frame(spans, frame)
    expect has_frame(rest, frame) == (5 <= frame < 25 and not has_frame(spans, frame))
  }

  for at in 1..merged.size { expect merged[at - 1].end < merged[at].start }
}
