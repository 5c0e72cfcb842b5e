// Refuses a log in which two takes on a card share a timecode.
part of shooting_log

pub spec fn are_separate(a: Take, b: Take) -> Bool {
  a.card != b.card or a.span.end <= b.span.start or b.span.end <= a.span.start
}

// No frame of a card is in two takes.
pub spec fn takes_are_apart(takes: [Take]) -> Bool {
  every j in 0..takes.size {
    every i in 0..j { are_separate(takes[i], takes[j]) }
  }
}

// Each card's takes lie within 24 hours, so a timecode names at most one of their frames.
pub spec fn fit_in_a_day(takes: [Take], rate: Rate, countings: Map<Text, Counting>) -> Bool {
  every a in takes {
    every b in takes {
      if a.card == b.card {
        b.span.end - a.span.start <= counting_of(a.card, rate, countings).frames_per_day()
      }
    }
  }
}

// On a card that the cut doesn't use, only the order of the timecodes matters, and non-drop
// counting has them all.
fn counting_of(card: Str, rate: Rate, countings: Map<Text, Counting>) -> Counting {
  countings.get(card) else rate.plain
}

// If two takes shared a frame, nothing would say which of them the cut uses.
fn check_takes_are_apart(takes: [Take], rate: Rate, countings: Map<Text, Counting>) {
  claim if succeeds {
    takes_are_apart(takes) and fit_in_a_day(takes, rate, countings)
  }

  sorted = takes.sorted_by(one => (one.card[..], one.span.start))

  var first = 0  // the first take on this card
  for at, one in sorted {
    invariant at < sorted.size or first == at
    invariant every i in first..min(at + 1, sorted.size) { sorted[i].card == sorted[first].card }
    invariant every i in 0..first {
      every j in first..sorted.size { sorted[i].card < sorted[j].card }
    }

    invariant every i in 0..at {
      every j in i + 1..sorted.size {
        if sorted[i].card == sorted[j].card { sorted[i].span.end <= sorted[j].span.start }
      }
    }

    invariant every i in 0..first {
      every j in 0..first {
        if sorted[i].card == sorted[j].card {
          sorted[j].span.end - sorted[i].span.start
            <= counting_of(sorted[i].card, rate, countings).frames_per_day()
        }
      }
    }

    // After a card's last take comes its first, on the next day.
    is_last = at + 1 == sorted.size or sorted[at + 1].card != one.card
    next = sorted[if is_last { first } else { at + 1 }]
    day = counting_of(one.card, rate, countings).frames_per_day()
    next_start = next.span.start + if is_last { day } else { 0 }
    if next_start < one.span.end {
      fail mistake(next.line, "this take overlaps the one on line {one.line}, on card {one.card}")
    }

    if is_last { first = at + 1 }
  }
}
