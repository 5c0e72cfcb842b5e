// Finds the cards that fit each line's name.
part fits

import ./edl { Clip, Cut, EditList }
import ./file_names { file_key }
import ./playback { high_of, low_of }
import ./shooting_log { Take }
import ./spans { Span, holds }
import ./timecode { Rate, is_same_time }
import ./usage { has_time, is_shown }

// The takes have to be counted as non-drop.
pub fn trace(list: EditList, takes: [Take], rate: Rate) -> Cut {
  // Nothing changes but the lines' cards.
  claim if succeeds { edl.is_cut_of(result, list) }

  // A line is on a card that alone fits its name, and it's moved to no other.
  claim if succeeds {
    every at, line in list.clips {
      every card: Text {
        if alone_fits(card, line, takes, rate) { result.clips[at].card() == card }
      }
    }
  }

  claim if succeeds {
    every at, line in list.clips {
      card = result.clips[at].card()
      card == line.card() or alone_fits(card, line, takes, rate)
    }
  }

  // Whatever its comments or its timecodes say, a line never leaves a logged card.
  claim if succeeds {
    every at, line in list.clips {
      if is_logged_card(takes, line.reel) { identical(result.clips[at], line) }
    }
  }

  index = Index(takes)
  cards = list.clips.map(clip => index.cards_that_fit(clip, rate))
  prove every at, line in list.clips {
    every card: Text {
      alone_fits(card, line, takes, rate) == (cards[at].size == 1 and cards[at][0] == card)
    }
  } by {
    one_card_fits(cards[at], line, takes, rate)
  }

  Cut(list, cards)
}

type Index {
  takes: ProofOnly<List<Take>>,
  card_keys: Map<Text, Text>,    // from each logged card to its key
  files: Map<Text, List<Take>>,  // from each clip's key to its takes
}
  claim every card: Text { @card_keys.has(card) == is_logged_card(@takes, card) }
  claim every card, key in @card_keys { key == file_key(card) }
  claim every one in @takes {
    one.file.is_empty() or (@files.get(file_key(one.file)) is some(group) and group.has(one))
  }
  claim every key, group in @files {
    every one in group { @takes.has(one) and has_clip(one, key) }
  }

fn Index.new(takes: [Take]) -> Index {
  claim result.takes == takes

  Index {
    takes: proof_only(takes),
    card_keys: Map.of(takes, one => (one.card, file_key(one.card))),
    files: takes.filter(one => not one.file.is_empty()).group_by(one => file_key(one.file)),
  }
}

// The cards are sorted. A line whose reel is a logged card has no need of any.
fn Index.cards_that_fit(self, clip: Clip, rate: Rate) -> List<Text> {
  claim has_no_repeats(result)
  claim every card: Text { result.has(card) == fits(card, clip, @takes, rate) }

  name = clip.name else return []
  if name.has_rival or @card_keys.has(clip.reel) { return [] }

  key = file_key(name.written)
  frames = source_frames(clip)
  by_file = in_order(@cards_with_file(key, frames, rate))
  if by_file.is_empty() { return in_order(@cards_in_name(key)) }

  prove has_file(by_file[0], @takes, key, frames, rate)

  by_file
}

fn in_order(cards: Set<Text>) -> List<Text> {
  claim has_no_repeats(result)
  claim every card: Text { result.has(card) == cards.has(card) }

  cards.keys().sorted()
}

fn Index.cards_with_file(self, key: Text, frames: Span, rate: Rate) -> Set<Text> {
  claim every card: Text {
    result.has(card) == has_file(card, @takes, key, frames, rate)
  }

  var cards = Set<Text>()
  group = @files.get(key) else return cards
  for at, one in group {
    invariant every card in cards { has_file(card, @takes, key, frames, rate) }
    invariant every i in 0..at {
      if has_any_time(group[i].span, frames, rate) { cards.has(group[i].card) }
    }

    if share_a_time(frames, one.span, rate) { cards.add(one.card) }
  }

  cards
}

fn Index.cards_in_name(self, key: Text) -> Set<Text> {
  claim every card: Text { result.has(card) == is_in_name(card, @takes, key) }

  var cards = Set<Text>()
  for card, card_key in @card_keys {
    if is_named_after(key, card_key) { cards.add(card) }
  }

  cards
}

// The line's source in and the frames between its source times, counted as non-drop.
fn source_frames(clip: Clip) -> Span {
  claim if not clip.counting.is_drop_frame() {
    every frame: Int {
      holds(result, frame) == (frame == clip.source_in or low_of(clip) <= frame < high_of(clip))
    }
  }

  (low, high) = clip.source_bounds()
  last = max(high - 1, clip.source_in)
  Span { start: clip.counting.as_non_drop(low), end: clip.counting.as_non_drop(last) + 1 }
}

// Either span may cross midnight. If they share a timecode, one of them starts inside the other.
fn share_a_time(a: Span, b: Span, rate: Rate) -> Bool {
  claim result == has_any_time(b, a, rate)

  day = rate.plain.frames_per_day()
  spec in_a = a.start + (b.start - a.start).floor_mod(day)
  spec in_b = b.start + (a.start - b.start).floor_mod(day)
  prove is_same_time(rate.plain, in_a, b.start) and is_same_time(rate.plain, a.start, in_b)
  prove if in_a < a.end { holds(a, in_a) and has_time(b, rate.plain, in_a) }
  prove if in_b < b.end { holds(a, a.start) and has_time(b, rate.plain, a.start) }
  (b.start - a.start).floor_mod(day) < a.size() or (a.start - b.start).floor_mod(day) < b.size()
}

// A camera names a file after its card, as in A001C002 or A001_C002.
fn is_named_after(name: Str, card: Str) -> Bool {
  claim result == begins(card.bytes, name.bytes)

  rest = name.strip_prefix(card) else return false
  rest.bytes is [] | ['C', '0'..='9', ..] | ['_', 'C', '0'..='9', ..]
}
