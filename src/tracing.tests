import random
import ./stock { Stock }

// Traces a list at 29.97 fps. The log's rows are "CARD,IN,OUT,CLIP".
fn cut_of(list: Str, rows: [Text]) -> Cut {
  log = "scene,take,status,card,in,out,clip\n{rows.map(row => "1,1,OK,{row}\n").join("")}"
  takes = shooting_log.parse(log, :fps_29_97).as_non_drop.takes
  trace(edl.parse(list, :fps_29_97), takes, :fps_29_97)
}

fn cards_in(list: Str, rows: [Text]) -> List<Text> {
  cut_of(list, rows).clips.map(clip => clip.card())
}

const times = "10:00:01:00 10:00:02:00 01:00:00:00 01:00:01:00"

// A take on each card, at other timecodes than `times`.
fn on_cards(cards: [Str]) -> List<Text> { cards.map(card => "{card},12:00:00:00,12:00:01:00,") }

// A line may have its name from its reel or from a comment, and has to be traced either way.
fn expect_card(name: Str, card: Str?, rows: [Text], line_times: Str = times) {
  (reel, untraced) = each((name, name.upper_ascii()), ("AX", "AX (line 1)"))
  expect cards_in("1 {reel} V C {line_times}\n* FROM CLIP NAME: {name}", rows)
    == [card else untraced]
}

test "a name fits a card that's all of it, or is followed in it by C or _C and a digit" {
  name = each("A001.mov", "a001c1", "A001C002_270105.mov", "A001_c002.R3D")
  expect_card(name, "A001", on_cards(["A00", "A001", "B001"]))
}

test "a name doesn't fit a card that's in it in any other way" {
  name = each("A001C", "A001_C", "A001CX1", "A001__C1", "A001-C1", "A0012C1", "XA001C1", "A00")
  expect_card(name, none, on_cards(["A001"]))
}

test "a card is compared without its extension, and with its Hangul composed" {
  expect_card("\u{1100}\u{1161}1C002", "가1.R3D", on_cards(["가1.r3d"]))
  expect_card("가1C002", none, on_cards(["가1.rdm"]))
}

test "a line that two cards fit isn't traced, even if just one has its timecodes" {
  other = each("A001C1", "A001.MOV")
  expect_card("A001C1C2", none, on_cards([other]) + ["A001,10:00:00:00,10:00:09:00,"])
}

test "black and a logged card stay as they are, and so does a line with two names" {
  list = """
    1 BL V C {times}
    1 A001C1 A C {times}
    * FROM CLIP NAME: A001C2
    2 AX V C {times}
    * FROM CLIP NAME: A001C2
    * FROM CLIP NAME: A001C3
    """
  expect cards_in(list, on_cards(["A001", "A001C1", "BL.MOV"])) == ["BL", "A001C1", "AX (line 4)"]
}

test "a take with the name as its clip has to hold the source in, or a frame between the times" {
  (source, card) = each(
    ("09:59:59:00 10:00:00:00", none),
    ("09:59:59:00 10:00:00:01", some("A")),
    ("10:00:09:29 10:00:11:00", some("A")),
    ("10:00:10:00 10:00:11:00", none),
    ("09:59:59:00 10:00:11:00", some("A")),
    ("10:00:00:00 10:00:00:00", some("A")),
    ("10:00:10:00 10:00:10:00", none),
    ("10:00:00:00 09:59:59:00", some("A")),
    ("09:59:59:29 09:59:59:00", none),
    ("10:00:11:00 10:00:09:29", some("A")),
    ("10:00:11:00 10:00:10:00", none),
  )
  rows: List<Text> = ["A,10:00:00:00,10:00:10:00,c1.mp4", "B,09:00:00:00,11:00:00:00,c2.mp4"]
  is_drop = each(false, true)
  written = "{source} 01:00:00:00 01:00:01:00"
  expect_card("C1.MOV", card, rows, if is_drop { written.replace(":", ";") } else { written })
}

test "the line or the take may cross midnight" {
  (source, logged) = each(
    ("00:00:01;00 00:00:02;00", "23:59:50:00,00:00:10:00"),
    ("23:59:59;00 00:00:02;00", "00:00:01:00,00:00:10:00"),
    ("00:00:01;00 23:59:58;00", "23:59:50:00,23:59:59:00"),
  )
  expect_card("C1", "A", ["A,{logged},C1"], "{source} 01:00:00:00 01:00:01:00")
}

test "a clip in the log comes before a card in the name, but only at its own timecodes" {
  expect_card("A001C1", "B001", on_cards(["A001"]) + ["B001,10:00:00:00,10:00:09:00,A001C1"])
  expect_card("A001C1", "A001", on_cards(["A001"]) + ["B001,11:00:00:00,11:00:09:00,A001C1"])
}

test "takes that share a file fit once on one card, and leave the line untraced on two" {
  (second, card) = each(("A", some("A")), ("B", none))
  rows: List<Text> = ["A,10:00:00:00,10:00:01:10,AC1", "{second},10:00:01:10,10:00:09:00,AC1"]
  expect_card("AC1", card, rows)
}

test "a blank clip cell fits no name" { expect_card(".mov", none, ["A,10:00:00:00,10:00:09:00,"]) }

test "one reel may be drop-frame on one card, and non-drop on another" {
  list = "1 C1 V C {times}\n2 C1 V C 11:00:01;00 11:00:02;00 01:00:01:00 01:00:02:00"
  expect cards_in(list, ["A,10:00:00:00,10:00:09:00,C1", "B,11:00:00;00,11:00:09;00,C1"])
    == ["A", "B"]
}

// As the owner listed them. This is kept apart from the program's own list.
const listed =
  "mov mp4 m4v mxf avi mkv mts m2ts r3d braw crm nev ari arx dng dpx exr wav bwf aif aiff mp3"

// An extension, one with a character more or less, any other short ending, or none. No C is added,
// since a C and a digit would name one of the card's files.
fn draw_ending(edit rng: random.Rng) -> Text {
  extensions = listed.words().list()
  extension = extensions[rng.below(extensions.size)]
  pieces = ["a", "B", "f", "M", "v", "0", "1", "3", "_", "가"]
  made_up = List.filled_by(1 + rng.below(4), _ => pieces[rng.below(pieces.size)])
  ending = match rng.below(6) {
    0 => return ""
    1 | 2 => "{extension}"
    3 => "{extension}{made_up[0]}"
    4 => "{extension[..extension.size - 1]}"
    else => made_up.join("")
  }

  ".{if rng.below(2) == 0 { ending.upper_ascii() } else { ending }}"
}

fn is_part_of_the_name(ending: Str) -> Bool {
  ending != "" and not listed.words().has(ending[1..].lower_ascii())
}

test "wherever two names are compared, any ending but an extension tells them apart" (seed: u32) {
  var rng = random.new(seed)
  for _ in 0..10 {
    (ours, theirs) = (draw_ending(edit rng), draw_ending(edit rng))
    are_same = ours.lower_ascii() == theirs.lower_ascii()
      or not (is_part_of_the_name(ours) or is_part_of_the_name(theirs))
    (logged, name) = ("0105{ours}", "0105{theirs}")
    on_reel = "1 {name} V C {times}"
    in_comment = "1 AX V C {times}\n* FROM CLIP NAME: {name}"
    in_both = "{in_comment}\n* FROM CLIP NAME: {logged}"
    var lists: List<Text> = [on_reel, in_comment, in_both]
    if is_part_of_the_name(theirs) { lists.push("{in_comment}.mov") }
    for list in lists {
      for (card, clip) in [(logged, ""), ("A", logged)] {
        found = cards_in(list, ["{card},10:00:00:00,10:00:09:00,{clip}"])
        expect (found == [card.upper_ascii()]) == are_same
      }
    }
  }
}

// A model of which cards fit a line, which calls none of the code that it checks.

// Names that are compared alike have one `file`, and `named_after` has the cards that they are or
// begin with.
table Spelling | written: Str | file: Int | named_after: Str {
  card         | "A1"         | 1         | "A1"
  card_file    | "a1.mov"     | 1         | "A1"
  nested       | "A1C2"       | 2         | "A1 A1C2"
  nested_file  | "a1c2.R3D"   | 2         | "A1 A1C2"
  camera       | "B1_C1.braw" | 3         | "B1"
  counter      | "C1"         | 4         | ""
  counter_file | "c1.mp4"     | 4         | ""
}

const model_cards: List<Text> = ["A1", "A1C2", "B1"]

// Times are in whole seconds, and may be past midnight.
type ModelTake { card: Text, clip: Spelling?, start: Int, end: Int }
type ModelLine { reel: Spelling?, comments: List<Spelling>, source_in: Int, source_out: Int }

// Drop-frame has frame 2 of every second.
fn label(second: Int) -> Text {
  [second / 3600 % 24, second / 60 % 60, second % 60, 2].map(n => n.zero_pad(2)).join(":")
}

fn model_fits(line: ModelLine, takes: [ModelTake]) -> List<Text> {
  logged = model_cards.filter(card => takes.any(one => one.card == card))
  if line.reel is some(reel) and logged.has(reel.written) { return [] }
  names: List<Spelling> = if line.reel is some(reel) { [reel] } else { line.comments }
  name = names.first() else return []
  if names.any(other => other.file != name.file) { return [] }

  var seconds: List<Int> = [line.source_in]
  for second in min(line.source_in, line.source_out)..max(line.source_in, line.source_out) {
    seconds.push(second)
  }

  holders = takes.filter(
    one => one.clip?.file == name.file and seconds.any(second => one.start <= second < one.end)
  )
  if holders.is_empty() {
    return logged.filter(card => name.named_after.words().has(card))
  }

  logged.filter(card => holders.any(one => one.card == card))
}

fn draw_spelling(edit rng: random.Rng) -> Spelling { Spelling.all[rng.below(Spelling.all.size)] }

fn draw_takes(edit rng: random.Rng, origin: Int) -> List<ModelTake> {
  var takes = List<ModelTake>()
  for _ in 0..1 + rng.below(8) {
    card = model_cards[rng.below(3)]
    start = (takes.last_where(one => one.card == card)?.end else origin) + rng.below(2)
    clip: Spelling? = if rng.below(4) == 0 { none } else { draw_spelling(edit rng) }
    takes.push(ModelTake { card, clip, start, end: start + 1 + rng.below(4) })
  }

  takes
}

test "the cards that fit each line match a model" (seed: u32, is_drop: Bool, is_midnight: Bool) {
  var rng = random.new(seed)
  origin = (if is_midnight { 1440 } else { 601 }) * 60 - 4
  takes = draw_takes(edit rng, origin)
  lines = List.filled_by(20, _ => ModelLine {
    reel: if rng.below(2) == 0 { none } else { draw_spelling(edit rng) },
    comments: List.filled_by(rng.below(3), _ => draw_spelling(edit rng)),
    source_in: origin + rng.below(10),
    source_out: origin + rng.below(10),
  })

  var list = if is_drop { "FCM: DROP FRAME\n" } else { "" }
  for at, line in lines {
    source = "{label(line.source_in)} {label(line.source_out)}"
    list.add("{at} {line.reel?.written else "AX"} V C {source} {label(at)} {label(at + 1)}\n")
    for name in line.comments { list.add("* FROM CLIP NAME: {name.written}\n") }
  }

  rows =
    takes.map(one => "{one.card},{label(one.start)},{label(one.end)},{one.clip?.written else ""}")
  expect cut_of(list, rows).clips.map(clip => clip.cards_that_fit)
    == lines.map(line => model_fits(line, takes))
}

// A second model, of which side of a dissolve or a wipe each AX line may be from. It shares nothing
// with the one above, and calls none of the code that it checks.

// Each channel is a bit.
table Track  | written: Str | channels: Int {
  picture    | "V"          | 1
  first      | "A"          | 2
  also_first | "A1"         | 2
  second     | "A2"         | 4
  third      | "A3"         | 8
  stereo     | "AA"         | 6
  both       | "B"          | 3
  all_three  | "AA/V"       | 7
}

table Edit   | written: Str | is_transition: Bool {
  cut        | "C"          | false
  background | "K B"        | false
  dissolve   | "D 012"      | true
  wipe       | "W001 012"   | true
}

type EventLine { reel: Text, track: Track, kind: Edit }

// `from` and `to` have the cards whose files the comments name.
type ModelEvent { lines: List<EventLine>, from: List<Text>, to: List<Text> }

fn draw_event(edit rng: random.Rng) -> ModelEvent {
  var lines = List<EventLine>()
  for at in 0..1 + rng.below(5) {
    kind = Edit.all[if at == 0 or rng.below(4) == 0 { rng.below(2) } else { rng.below(4) }]

    // A transition needs a line to come from.
    track = if kind.is_transition { lines[rng.below(at)].track } else { Track.all[rng.below(8)] }
    lines.push(EventLine { reel: ["AX", "AX", "AX", "BL", "C1"][rng.below(5)], track, kind })
  }

  ModelEvent { lines, from: draw_cards(edit rng), to: draw_cards(edit rng) }
}

fn draw_cards(edit rng: random.Rng) -> List<Text> {
  List.filled_by([0, 1, 1, 1, 2][rng.below(5)], _ => if rng.below(2) == 0 { "A1" } else { "B1" })
}

// The cards that an AX line may really be from. A side that has no name may be from any.
fn ModelEvent.sources_of(self, line: EventLine) -> List<Text> {
  outgoing: List<Text> = if @from.is_empty() { ["A1", "B1"] } else { @from }
  incoming: List<Text> = if @to.is_empty() { ["A1", "B1"] } else { @to }
  if line.kind.is_transition { return incoming }

  transitions = @lines.filter(other => other.kind.is_transition)
  may_be_either = line.kind == :cut
    and transitions.any(other => other.reel == "AX")
    and transitions.all(other => (other.track.channels & line.track.channels) == 0)
  if may_be_either { outgoing + incoming } else { outgoing }
}

test "an AX line has a card, or is stock, just if its event leaves no doubt whose it is" (
  seed: u32,
) {
  var rng = random.new(seed)
  events = List.filled_by(10, _ => draw_event(edit rng))
  var list = ""
  for number, event in events {
    var rows = event.lines.map(
      line => "{number} {line.reel} {line.track.written} {line.kind.written} {times}\n"
    )
    for (side, cards) in [("FROM", event.from), ("TO", event.to)] {
      for card in cards {
        name = "{card}{["C1.mov", "c1.WAV"][rng.below(2)]}"
        rows.insert(1 + rng.below(rows.size), "* {side} CLIP NAME: {name}\n")
      }
    }

    list.add(rows.join(""))
  }

  clips = cut_of(list, on_cards(["A1", "B1", "C1"])).clips
  everything = Stock.parse("*") else panic("* is an entry")
  for number, event in events {
    for at, clip in clips.filter(one => one.event == "{number}") {
      line = event.lines[at]
      if line.reel != "AX" {
        expect clip.card() == line.reel
        continue
      }

      sources = event.sources_of(line)
      is_sure = sources.all(card => card == sources[0])
      expect clip.card() == if is_sure { sources[0] } else { "AX (line {clip.line})" }
      expect everything.has(clip) == is_sure

      // Traced or not, it goes by its own comment.
      own = if line.kind.is_transition { event.to } else { event.from }
      expect if clip.name is some(name) { own.has(name.written[..2]) } else { own.is_empty() }
    }
  }
}
