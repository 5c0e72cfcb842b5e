fn logged(card: Str, start: Int, end: Int) -> Take {
  span = Span { start, end }
  Take { line: 0, scene: "1", shot: "", number: "1", card, span, is_faulty: false, note: "" }
}

fn used(card: Str, start: Int, end: Int) -> Use { Use { card, span: Span { start, end }, clip: 0 } }

// The ranges with 10 spare frames, as "CARD IN-OUT", and with a ? if they're in no take.
fn kept(uses: [Use], takes: [Take]) -> List<Text> {
  ranges(uses, takes, 10).map(range => {
    "{range.card} {range.span.start}-{range.span.end}{if range.take_at is none { "?" } else { "" }}"
  })
}

test "uses are merged when their spare frames touch" {
  uses = [used("A", 161, 170), used("A", 100, 110), used("A", 130, 140)]
  expect kept(uses, [logged("A", 0, 500)]) == ["A 90-150", "A 151-180"]
}

test "spare frames stop at both ends of a take, even if another take follows" {
  takes = [logged("A", 0, 100), logged("A", 100, 200), logged("A", 200, 300)]
  expect kept([used("A", 100, 195)], takes) == ["A 100-200"]
}

test "a use that crosses the end of a take is kept whole, in a range for each part" {
  takes = [logged("A", 0, 100), logged("A", 100, 200)]
  expect kept([used("A", 95, 205)], takes) == ["A 85-100", "A 100-200", "A 200-205?"]
}

test "the same frames on different cards stay apart" {
  takes = [logged("B", 0, 500), logged("A", 95, 112), logged("D", 0, 500)]
  uses = [used("C", 100, 110), used("B", 105, 115), used("A", 100, 110)]
  expect kept(uses, takes) == ["A 95-112", "B 95-125", "C 100-110?"]
}
