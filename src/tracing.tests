// The card of each line of a list at 29.97 fps. The log's rows are "CARD,IN,OUT,CLIP".
fn cards_in(list: Str, rows: [Text]) -> List<Text> {
  log = "scene,take,status,card,in,out,clip\n{rows.map(row => "1,1,OK,{row}\n").join("")}"
  takes = shooting_log.parse(log, :fps_29_97, Map()).takes
  trace(edl.parse(list, :fps_29_97), takes, :fps_29_97).clips.map(clip => clip.card())
}

const times = "10:00:01:00 10:00:02:00 01:00:00:00 01:00:01:00"

// A take on each card, at other timecodes than `times`.
fn on_cards(cards: [Str]) -> List<Text> { cards.map(card => "{card},12:00:00:00,12:00:01:00,") }

// A line may have its name from its reel or from a comment, and has to be traced either way.
fn expect_card(name: Str, card: Str?, rows: [Text], line_times: Str = times) {
  (reel, untraced) = each((name, name.upper_ascii()), ("AX", "AX (line 1)"))
  expect cards_in("1 {reel} V C {line_times}\n* FROM CLIP NAME: {name}", rows)
    == [card else untraced]
}

test "a name fits a card that's all of it, or is followed in it by C or _C and a digit" {
  name = each("A001.mov", "a001c1", "A001C002_270105.mov", "A001_c002.R3D")
  expect_card(name, "A001", on_cards(["A00", "A001", "B001"]))
}

test "it fits no other card" {
  name = each("A001C", "A001_C", "A001CX1", "A001__C1", "A001-C1", "A0012C1", "XA001C1", "A00")
  expect_card(name, none, on_cards(["A001"]))
}

test "a card is compared without its extension, and with its Hangul composed" {
  expect_card("\u{1100}\u{1161}1C002", "가1.RDM", on_cards(["가1.rdm"]))
}

test "a line that two cards fit isn't traced, even if just one has its timecodes" {
  other = each("A001C1", "A001.B")
  expect_card("A001C1C2", none, on_cards([other]) + ["A001,10:00:00:00,10:00:09:00,"])
}

test "black and a logged card stay as they are, and so does a line with two names" {
  list = """
    1 BL V C {times}
    1 A001C1 A C {times}
    * FROM CLIP NAME: A001C2
    2 AX V C {times}
    * FROM CLIP NAME: A001C2
    * FROM CLIP NAME: A001C3
    """
  expect cards_in(list, on_cards(["A001", "A001C1", "BL.A"])) == ["BL", "A001C1", "AX (line 4)"]
}

test "a take with the name as its clip has to hold the source in, or a frame between the times" {
  (source, card) = each(
    ("09:59:59:00 10:00:00:00", none),
    ("09:59:59:00 10:00:00:01", some("A")),
    ("10:00:09:29 10:00:11:00", some("A")),
    ("10:00:10:00 10:00:11:00", none),
    ("09:59:59:00 10:00:11:00", some("A")),
    ("10:00:00:00 10:00:00:00", some("A")),
    ("10:00:10:00 10:00:10:00", none),
    ("10:00:00:00 09:59:59:00", some("A")),
    ("09:59:59:29 09:59:59:00", none),
    ("10:00:11:00 10:00:09:29", some("A")),
    ("10:00:11:00 10:00:10:00", none),
  )
  rows: List<Text> = ["A,10:00:00:00,10:00:10:00,c1.mp4", "B,09:00:00:00,11:00:00:00,c2.mp4"]
  is_drop = each(false, true)
  written = "{source} 01:00:00:00 01:00:01:00"
  expect_card("C1.MOV", card, rows, if is_drop { written.replace(":", ";") } else { written })
}

test "the line or the take may cross midnight" {
  (source, logged) = each(
    ("00:00:01;00 00:00:02;00", "23:59:50:00,00:00:10:00"),
    ("23:59:59;00 00:00:02;00", "00:00:01:00,00:00:10:00"),
    ("00:00:01;00 23:59:58;00", "23:59:50:00,23:59:59:00"),
  )
  expect_card("C1", "A", ["A,{logged},C1"], "{source} 01:00:00:00 01:00:01:00")
}

test "a clip in the log comes before a card in the name, but only at its own timecodes" {
  expect_card("A001C1", "B001", on_cards(["A001"]) + ["B001,10:00:00:00,10:00:09:00,A001C1"])
  expect_card("A001C1", "A001", on_cards(["A001"]) + ["B001,11:00:00:00,11:00:09:00,A001C1"])
}

test "takes that share a file fit once on one card, and leave the line untraced on two" {
  (second, card) = each(("A", some("A")), ("B", none))
  rows: List<Text> = ["A,10:00:00:00,10:00:01:10,AC1", "{second},10:00:01:10,10:00:09:00,AC1"]
  expect_card("AC1", card, rows)
}

test "a blank clip cell fits no name" { expect_card(".mov", none, ["A,10:00:00:00,10:00:09:00,"]) }

test "one reel may be drop-frame on one card, and non-drop on another" {
  list = "1 C1 V C {times}\n2 C1 V C 11:00:01;00 11:00:02;00 01:00:01:00 01:00:02:00"
  expect cards_in(list, ["A,10:00:00:00,10:00:09:00,C1", "B,11:00:00;00,11:00:09;00,C1"])
    == ["A", "B"]
}
