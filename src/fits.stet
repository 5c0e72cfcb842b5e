// Which cards fit a line, in the terms that the claims use. None of this runs.
part of tracing

spec fn is_logged_card(takes: [Take], card: Text) -> Bool {
  any one in takes { one.card == card }
}

spec fn has_clip(one: Take, key: Text) -> Bool {
  not one.file.is_empty() and file_key(one.file) == key
}

// A take on the card has that clip, and the timecode of one of those frames.
spec fn has_file(card: Text, takes: [Take], key: Text, frames: Span, rate: Rate) -> Bool {
  opaque
  any one in takes {
    one.card == card and has_clip(one, key) and has_any_time(one.span, frames, rate)
  }
}

spec fn has_any_time(span: Span, frames: Span, rate: Rate) -> Bool {
  opaque
  any frame: Int { holds(frames, frame) and has_time(span, rate.plain, frame) }
}

// The card is the whole name, or begins it and is followed by C or _C and a digit.
spec fn begins(card: [u8], name: [u8]) -> Bool {
  opaque
  at = card.size + if name.get(card.size) == '_' { 1 } else { 0 }
  name.starts_with(card)
    and (name.size == card.size
      or (at + 1 < name.size and name[at] == 'C' and '0' <= name[at + 1] <= '9'))
}

spec fn is_in_name(card: Text, takes: [Take], key: Text) -> Bool {
  opaque
  is_logged_card(takes, card) and begins(file_key(card).bytes, key.bytes)
}

pub spec fn fits(card: Text, clip: Clip, takes: [Take], rate: Rate) -> Bool {
  opaque
  name = clip.name else return false
  if name.has_rival or is_logged_card(takes, clip.reel) { return false }

  key = file_key(name.written)
  frames = source_frames(clip)
  if any other: Text { has_file(other, takes, key, frames, rate) } {
    has_file(card, takes, key, frames, rate)
  } else {
    is_in_name(card, takes, key)
  }
}

pub spec fn alone_fits(card: Text, clip: Clip, takes: [Take], rate: Rate) -> Bool {
  opaque
  fits(card, clip, takes, rate) and every other: Text {
    if fits(other, clip, takes, rate) { other == card }
  }
}

spec fn has_no_repeats(cards: [Text]) -> Bool {
  every j in 0..cards.size {
    every i in 0..j { cards[i] != cards[j] }
  }
}

// A line shows the same frames wherever it's traced, or if it isn't. A report lists them all.
pub proof fn tracing_keeps_frames(list: EditList, a: Cut, b: Cut, rate: Rate, at: Int, frame: Int) {
  require edl.is_cut_of(a, list), edl.is_cut_of(b, list)
  claim is_shown(a, rate, at, frame) == is_shown(b, rate, at, frame)

  edl.same_transitions(a.clips, b.clips, list.program_counting)
}

proof fn one_card_fits(cards: [Text], clip: Clip, takes: [Take], rate: Rate) {
  require has_no_repeats(cards),
    every card: Text { cards.has(card) == fits(card, clip, takes, rate) }
  claim every card: Text {
    alone_fits(card, clip, takes, rate) == (cards.size == 1 and cards[0] == card)
  }

  prove if cards.size > 1 { fits(cards[1], clip, takes, rate) }
}
