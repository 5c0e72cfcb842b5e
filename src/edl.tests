const cut_line = "001 A001 V C 10:00:00:00 10:00:02:00 01:00:00:00 01:00:02:00"

fn read_cut(text: Str, rate: Rate) -> Cut {
  list = parse(text, rate)
  Cut(list, list.clips.map(_ => []))
}

test "a list's title and events are read, and its notes are passed over" {
  cut = parse(
    """
      TITLE:  한강의 밤 5회
      FCM: NON-DROP FRAME

      001  a001     AA/V  C        00:00:01:00 00:00:03:00 01:00:00:00 01:00:02:00
      * FROM CLIP NAME: 12-1
      AUD  3  4
      """,
    :fps_24,
  )

  expect cut.title == "한강의 밤 5회"
  expect cut.clips == [
    Clip {
      line: 4,
      event: "001",
      reel: "A001",
      name: Name { written: "a001" },
      track: "AA/V",
      channels: ["A1", "A2", "V"],
      counting: :plain_24,
      source_in: 24,
      source_length: 48,
      program_in: 86_400,
      program_length: 48,
    },
  ]
}

test "a track is read as its channels" {
  (track, channels) = each(
    ("V", "V"),
    ("v1", "V"),
    ("A", "A1"),
    ("A2", "A2"),
    ("AA", "A1 A2"),
    ("B", "A1 V"),
    ("A/V", "A1 V"),
    ("A2/V", "A2 V"),
    ("NONE", "NONE"),
  )
  expect read_channels(track).join(" ") == channels
}

test "FCM lines say how each card is counted, and the first says how the program is" {
  cut = parse(
    """
      FCM: DROP FRAME
      001 A001 V C 00:00:59:00 00:01:01:00 00:00:59:00 00:01:01:00
      FCM: NON DROP FRAME
      002 B001 V C 00:00:59:00 00:01:01:00 00:01:59:00 00:02:01:00
      """,
    :fps_29_97,
  )

  expect cut.clips.map(clip => (clip.source_length, clip.program_length)) == [(58, 58), (60, 58)]
}

test "semicolons say which of a line's times are drop-frame" {
  cut = read_cut("001 A001 V C 00:00:59:00 00:01:01:00 00:00:59;00 00:01:01;02", :fps_29_97)
  expect cut.countings.get("A001") == :plain_30
  expect cut.program_counting == :drop_30
}

test "each AX line is a card of its own" {
  line = cut_line.replace("A001", "AX")
  expect read_cut("{line}\n{line}", :fps_24).countings.keys() == ["AX (line 1)", "AX (line 2)"]
}

test "a line that can't be understood is refused by its number" {
  line = each(
    "002 A001 V C 10:00:00:00 10:00:02:00 01:00:02:00",
    "O02 A001 V C 10:00:00:00 10:00:02:00 01:00:02:00 01:00:04:00",
    "0O2 A001 V C 10:00:00:00 10:00:02:00 01:00:02:00 01:00:04:00",
    "002 A 01 V C 10:00:00:00 10:00:02:00 01:00:02:00 01:00:04:00",
    "002 A001 V X 10:00:00:00 10:00:02:00 01:00:02:00 01:00:04:00",
    "002 A001 V C 10:00:00:30 10:00:02:00 01:00:02:00 01:00:04:00",
    "002 A001 V C 10:00:00:00 10:00:02:00 01:00:04:00 01:00:02:00",
    "002 A001 V C 10:00:00;00 10:00:02;00 01:00:02:00 01:00:04:00",
    "002 B001 V C 10:00:00:00 10:00:02:00 01:00:02;00 01:00:04;00",
    "FCM: SOMETIMES",
  )
  expect read_cut("{cut_line}\n{line}", :fps_29_97) fails Mistake { line: some(2), .. }
}

expect parse("FCM: DROP FRAME\n{cut_line}", :fps_24) fails Mistake { line: some(2), .. }
expect parse("TITLE: EMPTY", :fps_24) fails Mistake { line: none, .. }

test "a transition needs a length and a clip to come from" {
  line = each(
    "002 B001 V D 10:00:00:00 10:00:02:00 01:00:02:00 01:00:04:00",
    "002 B001 V D -12 10:00:00:00 10:00:02:00 01:00:02:00 01:00:04:00",
    "002 B001 V W 012 10:00:00:00 10:00:02:00 01:00:02:00 01:00:04:00",
    "002 B001 V D 012 10:00:00:00 10:00:02:00 01:00:03:00 01:00:05:00",
  )
  expect parse("{cut_line}\n{line}", :fps_24) fails Mistake { line: some(2), .. }
}

test "an M2 line has to be whole, and about the event above it" {
  line = each(
    "M2 A001 048.0",
    "M2 A001 fast 10:00:00:00",
    "M2 A001 --48 10:00:00:00",
    "M2 A001 048.0 10:00:00:24",
    "M2 B001 048.0 10:00:00:00",
  )
  expect parse("{cut_line}\n{line}", :fps_24) fails Mistake { line: some(2), .. }
}

expect parse("M2 A001 048.0 10:00:00:00\n{cut_line}", :fps_24) fails Mistake { line: some(1), .. }

test "a transition is refused if its outgoing line ends before it starts, or starts after it" {
  program = each("01:00:00:00 01:00:01:23", "00:50:00:00 00:50:00:00", "01:00:02:01 01:00:02:01")
  list = """
    {cut_line}
    002 A001 V C 10:00:02:00 10:00:02:00 {program}
    002 B001 V D 012 10:00:00:00 10:00:02:00 01:00:02:00 01:00:04:00
    """
  expect parse(list, :fps_24) fails Mistake { line: some(3), .. }
}

test "a key's line that has run into the next is refused" {
  background = "002 B001 V K B 10:00:50:00 10:00:52:00 01:00:02:00 01:00:04:00"
  foreground = "002 C001 V K 000 10:00:10:00 10:00:12:00 01:00:02:00 01:00:04:00"
  expect parse("{cut_line}\n{background} {foreground}", :fps_24) fails Mistake { line: some(2), .. }
}

test "each kind of line is accepted, but not with a stray word anywhere in it" {
  kind =
    each("C", "D 012", "W001 012", "K", "K 030", "K B", "KB", "K B (F)", "K O 030", "KO 030", "M2")
  line = if kind == "M2" {
    "M2 A001 048.0 10:00:00:00"
  } else {
    "002 B001 V {kind} 10:00:00:00 10:00:02:00 01:00:02:00 01:00:04:00"
  }

  _ = parse("{cut_line}\n{line}", :fps_24)
  var words = line.words().map(word => "{word}")
  words.insert(each(0..=words.size), each("C001", "V", "10:00:01:00"))
  expect parse("{cut_line}\n{words.join(" ")}", :fps_24) fails Mistake { line: some(2), .. }
}

const times = "10:00:00:00 10:00:02:00 01:00:00:00 01:00:02:00"

// Each line's first name, with a ? if it has another, or - if it has none.
fn names_in(lines: [Str]) -> Text {
  parse(lines.join("\n"), :fps_24).clips
    .map(clip => match clip.name {
      some(name) => "{name.written}{if name.has_rival { "?" } else { "" }}"
      none => "-"
    })
    .join(" ")
}

test "comments name only AX lines, and any other reel but black is its line's name" {
  (reel, name) = each(("ax", "한강 2.mov"), ("a001c002", "a001c002"), ("BL", "-"))
  star = each("", "*", "* ", " *\t ")
  expect names_in(["1 {reel} V C {times}", "{star}FROM CLIP NAME:  한강 2.mov\u{3000}"]) == name
}

test "the edit type says which comment names a line" {
  (kind, name) = each(
    ("C", "from"),
    ("D 012", "to"),
    ("W001 012", "to"),
    ("K", "key"),
    ("K 030", "key"),
    ("K O 030", "key"),
    ("KO 030", "key"),
    ("K B", "from"),
    ("KB", "from"),
    ("K B (F)", "from"),
  )
  event = "1 BL V C {times}\n1 AX V {kind} {times}"
  comments: List<Text> = ["FROM CLIP NAME: from", "TO CLIP NAME: to", "KEY CLIP NAME: key"]
  expect names_in([event, comments.join("\n")]) == "- {name}"
  expect names_in([event, comments.filter(one => not one.ends_with(name)).join("\n")]) == "- -"
}

test "a comment names lines above and below it, but only in its own event" {
  expect names_in([
    "* FROM CLIP NAME: above all",
    "1 AX V C {times}",
    "2 AX V C {times}",
    "* FROM CLIP NAME: b",
    "2 AX A C {times}",
    "3 AX V C {times}",
    "2 AX V C {times}",
  ]) == "- b b - -"
}

test "a second name is a rival, unless it's blank or the same" {
  (first, second, name) = each(
    ("a.mov", "b.mov", "a.mov?"),
    ("a.mov", "A.wav", "a.mov"),
    ("a.mov", "", "a.mov"),
    ("", "b.mov", "b.mov"),
    ("", "\u{3000}", "-"),
  )
  comments = [first, second, first].map(one => "* FROM CLIP NAME: {one}").join("\n")
  expect names_in(["1 AX V C {times}", comments]) == name
}

test "REEL x IS CLIP y is ignored, but other lines that start with REEL are refused" {
  expect names_in(["1 AX V C {times}", "REEL AX IS CLIP my clip.mov"]) == "-"
  line = each("REEL AX", "REEL AX IS a.mov", "REELS AX IS CLIP a.mov", "REEL 2 AX V C {times}")
  expect parse("{cut_line}\n{line}", :fps_24) fails Mistake { line: some(2), .. }
}

// A line's source times, as frame numbers from 10:01:00:00, whether or not those are skipped.
type ModelSide { is_drop: Bool, start: Int, end: Int }

fn label_at(number: Int, rate: Rate) -> Text {
  rate.plain.format(601 * 60 * rate.plain.per_second + number)
}

fn ModelSide.skips(self, number: Int, rate: Rate) -> Bool {
  @is_drop and 0 <= number < rate.plain.per_second / 15
}

// How many frames an M2 timecode is from the line, if it isn't at its source in.
fn ModelSide.gap(self, number: Int, rate: Rate) -> Int {
  if number == @start { return -1 }
  (from, to) = if number < @start { (number, @start) } else { (@end, number) }
  var frames = 0
  for between in from..to {
    if not @skips(between, rate) { frames += 1 }
  }

  frames
}

test "an M2 line is about the nearer side, and only that side has to have its timecode" {
  rate: Rate = each(:fps_29_97, :fps_60)
  (first_is_drop, second_is_drop) = (each(true, false), each(true, false))
  places = [(-900, -800), (-9, -1), (-9, 9), (0, 9), (1, 9), (4, 9), (6, 9), (800, 900)]
  for first in places {
    for second in places {
      sides = [
        ModelSide { is_drop: first_is_drop, start: first.0, end: first.1 },
        ModelSide { is_drop: second_is_drop, start: second.0, end: second.1 },
      ]
      if sides.any(side => side.skips(side.start, rate)) { continue }
      for number in [-1, 0, 1, 3, 4] { expect_nearer_side(sides, number, rate) }
    }
  }
}

test "a drop-frame line that could start just after a skipped M2 timecode is as near as can be" {
  list = """
    1 AX V C 10:01:00;03 10:01:00;03 01:00:00;00 01:00:00;00
    1 AX V D 012 10:01:00:01 10:01:00:09 01:00:00;00 01:00:00;08
    M2 AX -030.0 10:01:00:00
    """
  expect parse(list, :fps_30) fails Mistake {
    line: some(3),
    message: "there's no frame 10:01:00:00 in 30-frame drop-frame timecode",
  }
}

fn expect_nearer_side(sides: [ModelSide], number: Int, rate: Rate) {
  var list = ""
  for at, side in sides {
    source = "{label_at(side.start, rate)} {label_at(side.end, rate)}"
    list.add("FCM: {if side.is_drop { "" } else { "NON-" }}DROP FRAME\n")
    list.add("1 AX V {["C", "D 012"][at]} {source} 01:00:00:00 01:00:02:00\n")
  }

  list.add("M2 AX 012.0 {label_at(number, rate)}")
  least = min(sides[0].gap(number, rate), sides[1].gap(number, rate))
  is_about = sides.map(side => side.gap(number, rate) == least and not side.skips(number, rate))
  if not is_about.has(true) {
    expect parse(list, rate) fails Mistake { line: some(5), .. }
    return
  }

  for at, clip in parse(list, rate).clips {
    entries = clip.speeds.map(speed => clip.counting.format(speed.entry).replace(";", ":"))
    expect entries == if is_about[at] { [label_at(number, rate)] } else { [] }
    expect clip.is_speed_unsure == not is_about.has(false)
  }
}
