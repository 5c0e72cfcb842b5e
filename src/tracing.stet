// Finds the cards that fit each line's name.
import ./edl { Clip, Cut, EditList }
import ./input { file_key }
import ./shooting_log { Take }
import ./spans { Span }
import ./timecode { Rate }

// The takes have to be counted as non-drop.
pub fn trace(list: EditList, takes: [Take], rate: Rate) -> Cut {
  index = Index(takes)
  cards = list.clips.map(clip => index.cards_that_fit(clip, rate))
  Cut(list, cards)
}

type Index {
  card_keys: Map<Text, Text>,    // from each logged card to its key
  files: Map<Text, List<Take>>,  // from each clip's key to its takes
}

fn Index.new(takes: [Take]) -> Index {
  Index {
    card_keys: Map.of(takes, one => (one.card, file_key(one.card))),
    files: takes.filter(one => not one.file.is_empty()).group_by(one => file_key(one.file)),
  }
}

// The cards are sorted. A line whose reel is a logged card has no need of any.
fn Index.cards_that_fit(self, clip: Clip, rate: Rate) -> List<Text> {
  name = clip.name else return []
  if name.has_rival or @card_keys.has(clip.reel) { return [] }

  key = file_key(name.written)
  by_file = @cards_with_file(key, source_frames(clip), rate)
  cards = if by_file.is_empty() { @cards_in_name(key) } else { by_file }
  cards.keys().sorted()
}

fn Index.cards_with_file(self, key: Str, frames: Span, rate: Rate) -> Set<Text> {
  var cards = Set<Text>()
  takes = @files.get(key) else return cards
  for one in takes {
    if share_a_time(frames, one.span, rate) { cards.add(one.card) }
  }

  cards
}

fn Index.cards_in_name(self, key: Str) -> Set<Text> {
  var cards = Set<Text>()
  for card, card_key in @card_keys {
    if is_named_after(key, card_key) { cards.add(card) }
  }

  cards
}

// The line's source in and the frames between its source times, counted as non-drop.
fn source_frames(clip: Clip) -> Span {
  (low, high) = clip.source_bounds()
  last = max(high - 1, clip.source_in)
  Span { start: clip.counting.as_non_drop(low), end: clip.counting.as_non_drop(last) + 1 }
}

// Either span may cross midnight. If they share a timecode, one of them starts inside the other.
fn share_a_time(a: Span, b: Span, rate: Rate) -> Bool {
  day = rate.plain.frames_per_day()
  (b.start - a.start).floor_mod(day) < a.size() or (a.start - b.start).floor_mod(day) < b.size()
}

// A camera names a file after its card, as in A001C002 or A001_C002.
fn is_named_after(name: Str, card: Str) -> Bool {
  rest = name.strip_prefix(card) else return false
  rest.bytes is [] | ['C', '0'..='9', ..] | ['_', 'C', '0'..='9', ..]
}
