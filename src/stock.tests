import random

const times = "00:00:00:00 00:00:01:00 01:00:00:00 01:00:01:00"

// Whether a line with that reel and those comments is stock.
fn is_stock(list: Str, reel: Str, names: [Str] = []) -> Bool {
  comments = names.map(name => "* FROM CLIP NAME: {name}\n").join("")
  stock = Stock.parse(list) else panic("{list} has an empty entry")
  stock.has(edl.parse("1 {reel} A C {times}\n{comments}", :fps_24).clips[0])
}

test "an empty entry is refused" {
  expect Stock.parse(each("", " ", ",", "A,", ",A", "A,,B", "A, ,B", "A,\u{3000}")) is none
}

test "an entry matches a whole name or reel, in either case" {
  list =
    each("rain.wav", "RAIN.WAV", "x, rain.wav ,y", "*", "*.wav", "r*", "r*i*.w*v", "*rain.wav**")
  expect is_stock(list, "Rain.Wav") and is_stock(list, "ax", ["Rain.Wav"])
}

test "an entry doesn't match a part of a name, and only * is special" {
  list = each(
    "rain",
    "ain.wav",
    "rain.mp3",
    "*.wa",
    "a*",
    "rain.w*wav",
    "r?in.wav",
    "[r]ain.wav",
    `\rain.wav`,
    "rain .wav",
  )
  expect not is_stock(list, "rain.wav") and not is_stock(list, "AX", ["rain.wav"])
}

expect is_stock(`sfx\*왜?[1].wav`, "AX", [`SFX\문 왜?[1].wav`])

test "only A to Z match their lower case" {
  expect is_stock("café*", "AX", ["CAFé.wav"]) and not is_stock("café*", "AX", ["CAFÉ.wav"])
}

test "Hangul matches whether or not it's composed" {
  list = each("가*", "\u{1100}\u{1161}*")
  name = each("가1", "\u{1100}\u{1161}1")
  expect is_stock(list, name) and is_stock(list, "AX", [name])
}

test "an AX line goes by the name that was written first" {
  expect is_stock("*.wav", "AX", ["rain.wav", "RAIN.mp3"])
  expect not is_stock("*.mp3,AX", "AX", ["rain.wav", "RAIN.mp3"])
}

test "an AX line with no name, or two different ones, is never stock" {
  expect not is_stock("*,AX", "AX") and not is_stock("*,AX", "AX", [""])
  expect not is_stock("*,AX", "AX", ["rain.wav", "wind.wav"])
}

test "a line that isn't AX goes by its reel, whatever its comments say" {
  expect not is_stock("*.wav", "C009", ["door.wav"])
  expect is_stock("C009", "C009", ["rain.wav", "wind.wav"])
}

// Tries every length for each *.
fn model_matches(entry: [Char], name: [Char]) -> Bool {
  first = entry.first() else return name.is_empty()
  if first == '*' {
    return model_matches(entry[1..], name) or (name.size > 0 and model_matches(entry, name[1..]))
  }

  name.first()?.lower_ascii() == first.lower_ascii() and model_matches(entry[1..], name[1..])
}

fn draw_word(edit rng: random.Rng) -> Text {
  pieces = ["a", "A", "b", "*", "*", "?", `\`, ".", "가", "각"]
  List.filled_by(1 + rng.below(5), _ => pieces[rng.below(pieces.size)]).join("")
}

test "entries match as they do in a model" (seed: u32) {
  var rng = random.new(seed)
  for _ in 0..30 {
    entry = draw_word(edit rng)
    for name in [draw_word(edit rng), entry.replace("*", draw_word(edit rng))] {
      expect is_stock(entry, "AX", [name]) == model_matches(entry.char_list(), name.char_list())
    }
  }
}
