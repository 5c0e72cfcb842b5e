// The source ranges that must be kept.
import ./shooting_log { Take, takes_are_apart }
import ./spans { Span, are_apart, covers, holds }
import ./usage { Use }

// A range lies inside the take at `take_at` in the log, or else outside all of its card's takes.
pub data Range { card: Text, span: Span, take_at: Size? }

pub spec fn is_used(uses: [Use], card: Text, frame: Int) -> Bool {
  any use in uses { use.card == card and holds(use.span, frame) }
}

pub spec fn is_in_a_take(takes: [Take], card: Text, frame: Int) -> Bool {
  any one in takes { one.card == card and holds(one.span, frame) }
}

pub spec fn is_listed(ranges: [Range], card: Text, frame: Int) -> Bool {
  any range in ranges { range.card == card and holds(range.span, frame) }
}

// The frame is in the take, and within `spare` frames of a use of that take.
pub spec fn is_wanted(uses: [Use], one: Take, spare: Int, frame: Int) -> Bool {
  holds(one.span, frame) and any use in uses {
    use.card == one.card and reaches(use.span, one.span, spare, frame)
  }
}

pub spec fn reaches(used: Span, bounds: Span, spare: Int, frame: Int) -> Bool {
  used.start < bounds.end
    and bounds.start < used.end
    and used.start - spare <= frame < used.end + spare
}

// The range has only frames that the cut uses and, inside a take, their spare frames.
pub spec fn is_needed(range: Range, uses: [Use], takes: [Take], spare: Int) -> Bool {
  if range.take_at is some(at) {
    at < takes.size and takes[at].card == range.card and every frame: Int {
      if holds(range.span, frame) { is_wanted(uses, takes[at], spare, frame) }
    }
  } else {
    every frame: Int {
      if holds(range.span, frame) {
        is_used(uses, range.card, frame) and not is_in_a_take(takes, range.card, frame)
      }
    }
  }
}

// The ranges share no frame, and only touch where a take ends or starts.
spec fn are_separate(a: Range, b: Range) -> Bool {
  gap = if a.take_at == b.take_at { 1 } else { 0 }
  a.card != b.card or a.span.end + gap <= b.span.start or b.span.end + gap <= a.span.start
}

spec fn are_merged(ranges: [Range]) -> Bool {
  every j in 0..ranges.size {
    every i in 0..j { are_separate(ranges[i], ranges[j]) }
  }
}

// The list is by card and then by frame, has no frame twice, and has no two ranges that could be
// one.
pub spec fn is_merged_in_order(ranges: [Range]) -> Bool {
  every j in 0..ranges.size {
    every i in 0..j {
      ranges[i].card <= ranges[j].card
        and (ranges[i].card != ranges[j].card or ranges[i].span.end <= ranges[j].span.start)
        and are_separate(ranges[i], ranges[j])
    }
  }
}

// The ranges, by card and then by timecode. Two takes are two recordings, so ranges that touch
// across the end of a take stay separate.
pub fn ranges(uses: [Use], takes: [Take], spare: Size) -> List<Range> {
  // No used frame is lost, and it's listed under its own card.
  claim every use in uses {
    every frame: Int {
      if holds(use.span, frame) { is_listed(result, use.card, frame) }
    }
  }

  // Each use gets all the spare frames that its take has room for.
  claim every one in takes {
    every frame: Int {
      if is_wanted(uses, one, spare, frame) { is_listed(result, one.card, frame) }
    }
  }

  // Nothing else is listed, so no spare frame is outside its take, or comes from another card's
  // use.
  claim every range in result { is_needed(range, uses, takes, spare) }

  claim if takes_are_apart(takes) { is_merged_in_order(result) }

  inside = in_takes(uses, takes, spare)
  outside = outside_takes(uses, takes)
  prove every a in inside {
    every b in outside { are_separate(a, b) }
  } by {
    apart_from_unlogged(a, b, uses, takes, spare)
  }

  all = inside + outside
  all.sorted_by(range => (range.card[..], range.span.start))
}

proof fn apart_from_unlogged(a: Range, b: Range, uses: [Use], takes: [Take], spare: Int) {
  require is_in_its_take(a, takes), b.take_at is none, is_needed(b, uses, takes, 0)
  claim are_separate(a, b)

  frame = max(a.span.start, b.span.start)
  prove if a.card == b.card and holds(a.span, frame) { is_in_a_take(takes, b.card, frame) }
}

spec fn is_in_its_take(range: Range, takes: [Take]) -> Bool {
  range.take_at is some(at)
    and at < takes.size
    and takes[at].card == range.card
    and takes[at].span.start <= range.span.start
    and range.span.end <= takes[at].span.end
}

fn in_takes(uses: [Use], takes: [Take], spare: Size) -> List<Range> {
  claim every one in takes {
    every frame: Int {
      if is_wanted(uses, one, spare, frame) { is_listed(result, one.card, frame) }
    }
  }

  claim every range in result { is_needed(range, uses, takes, spare) }

  claim every range in result { is_in_its_take(range, takes) }
  claim if takes_are_apart(takes) { are_merged(result) }

  var found = List<Range>()
  for at, one in takes {
    invariant every range in found {
      is_in_its_take(range, takes) and range.take_at is some(i) and i < at
    }

    found.append(labeled(in_take(uses, one, spare), one.card, at))
  }

  found
}

fn in_take(uses: [Use], one: Take, spare: Size) -> List<Span> {
  claim every frame: Int { covers(result, frame) == is_wanted(uses, one, spare, frame) }
  claim are_apart(result)
  claim every span in result { one.span.start <= span.start and span.end <= one.span.end } by {
    prove holds(span, span.start) and holds(span, span.end - 1)
  }

  var padded = List<Span>()
  for use in uses {
    if use.span.overlaps(one.span) and use.card == one.card {
      with_spare = Span { start: use.span.start - spare, end: use.span.end + spare }
      padded.push(with_spare.trimmed_to(one.span))
    }
  }

  spans.merge(padded)
}

fn outside_takes(uses: [Use], takes: [Take]) -> List<Range> {
  claim every use in uses {
    every frame: Int {
      if holds(use.span, frame) and not is_in_a_take(takes, use.card, frame) {
        is_listed(result, use.card, frame)
      }
    }
  }

  claim every range in result { range.take_at is none and is_needed(range, uses, takes, 0) }
  claim are_merged(result)

  cards = Set.of(uses.map(use => use.card)).keys()
  var found = List<Range>()
  for at, card in cards {
    invariant every range in found { cards[..at].has(range.card) }
    invariant every i in 0..at {
      every frame: Int {
        if is_used(uses, cards[i], frame) and not is_in_a_take(takes, cards[i], frame) {
          is_listed(found, cards[i], frame)
        }
      }
    }

    found.append(labeled(unlogged(uses, takes, card), card, none))
  }

  found
}

fn unlogged(uses: [Use], takes: [Take], card: Text) -> List<Span> {
  claim every frame: Int {
    covers(result, frame) == (is_used(uses, card, frame) and not is_in_a_take(takes, card, frame))
  }

  claim are_apart(result)

  used = uses.filter_map(use => if use.card == card { use.span } else { none })
  logged = takes.filter_map(one => if one.card == card { one.span } else { none })
  spans.merge(used.flat_map(span => spans.subtract(span, logged)))
}

fn labeled(found: [Span], card: Text, take_at: Size?) -> List<Range> {
  claim every frame: Int { is_listed(result, card, frame) == covers(found, frame) }
  claim every range in result {
    range.card == card and range.take_at == take_at and found.has(range.span)
  }

  claim if are_apart(found) { are_merged(result) }

  found.map(span => Range { card, span, take_at })
}
