// Finds the cards that fit each line's name.
import ./edl { Clip, Cut, EditList }
import ./input { file_key }
import ./shooting_log { Take }

pub fn trace(list: EditList, takes: [Take]) -> Cut {
  index = Index(takes)
  cards = list.clips.map(clip => index.cards_that_fit(clip))
  Cut(list, cards)
}

type Index {
  card_keys: Map<Text, Text>,  // from each logged card to its key
}

fn Index.new(takes: [Take]) -> Index {
  Index { card_keys: Map.of(takes, one => (one.card, file_key(one.card))) }
}

// The cards are sorted. A line whose reel is a logged card has no need of any.
fn Index.cards_that_fit(self, clip: Clip) -> List<Text> {
  name = clip.name else return []
  if name.has_rival or @card_keys.has(clip.reel) { return [] }

  key = file_key(name.written)
  var cards = List<Text>()
  for card, card_key in @card_keys {
    if is_named_after(key, card_key) { cards.push(card) }
  }

  cards.sorted()
}

// A camera names a file after its card, as in A001C002 or A001_C002.
fn is_named_after(name: Str, card: Str) -> Bool {
  rest = name.strip_prefix(card) else return false
  rest.bytes is [] | ['C', '0'..='9', ..] | ['_', 'C', '0'..='9', ..]
}
