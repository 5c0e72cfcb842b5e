import random

const heading = "scene,take,card,in,out,status\n"

fn read(text: Str) -> ShootingLog { parse(text, :fps_24).counted(:fps_24, Map()) }

test "a Korean log is read, with its columns in any order" {
  text = "카드,씬,컷,테이크,렌즈,시작,끝,판정,비고\n a001 ,12,3,2,35mm,00:00:01:00,00:00:02:00,ng,붐 보임\n,,,,,,,,\n"
  expect read(text.replace(",", each(",", "\t"))).takes == [
    Take {
      line: 2,
      scene: "12",
      shot: "3",
      number: "2",
      card: "A001",
      span: Span { start: 24, end: 48 },
      is_faulty: true,
      note: "붐 보임",
    },
  ]
}

test "scenes are listed once each, in the log's order, even with no takes" {
  log = read(
    heading + """
      7A,1,A,00:00:01:00,00:00:02:00,
      3,,,,,
      7a,2,A,00:00:02:00,00:00:03:00,OK
      """
  )
  expect log.scenes.values() == ["7A", "3"]
  expect log.takes.map(one => one.is_faulty) == [false, false]
}

test "takes on different cards may have the same timecodes" {
  log = read("{heading}1,1,A,00:00:01:00,00:00:02:00,OK\n1,1,B,00:00:01:00,00:00:02:00,NG")
  expect log.takes.map(one => (one.card, one.is_faulty)) == [("A", false), ("B", true)]
}

test "a take may cross midnight" {
  expect read("{heading}1,1,A,23:59:59:00,00:00:01:00,OK").takes[0].span.size() == 48
}

// Reads a log at 29.97 fps, for a cut that counts card A in that way.
fn read_with_card_a(text: Str, counting: Counting) -> ShootingLog {
  parse(text, :fps_29_97).counted(:fps_29_97, Map.of_pairs([("A", counting)]))
}

test "a card is counted as the cut counts it, however the log punctuates it" {
  text = "{heading}1,1,A,00:00:59:00,00:01:01{each(":", ";")}00,OK"
  expect read_with_card_a(text, :drop_30).takes[0].span.size() == 58
}

test "a drop-frame take on a card that the cut has as non-drop is refused" {
  text = "{heading}1,1,A,00:00:59;00,00:01:01;00,OK"
  expect read_with_card_a(text, :plain_30) fails Mistake { line: some(2), .. }
}

test "a time that the cut's drop-frame card skips is refused, in the log's own words" {
  text = "{heading}1,1,A,0:00:59:00,0:01:00:00,OK"
  expect read_with_card_a(text, :plain_30).takes[0].span.size() == 30
  expect read_with_card_a(text, :drop_30) fails Mistake {
    line: some(2),
    message: "there's no frame 0:01:00:00 in 30-frame drop-frame timecode",
  }
}

test "a row that can't be trusted is refused by its number" {
  row = each(
    ",2,A,00:00:05:00,00:00:06:00,OK",
    "1,2,,00:00:05:00,00:00:06:00,OK",
    "1,2,BL,00:00:05:00,00:00:06:00,OK",
    "1,2,AX,00:00:05:00,00:00:06:00,OK",
    "1,2,A,00:00:05:00,,OK",
    "1,2,A,00:00:05:00,00:00:05:00,OK",
    "1,2,A,00:00:06:00,00:00:05:00,OK",
    "1,2,A,00:00:05:00,00:00:06:00,soft",
    "1,2,A,00:00:05:00,00:00:06:00",
    "1,2,a,00:00:01:23,00:00:06:00,OK",
  )
  expect read("{heading}1,1,A,00:00:01:00,00:00:02:00,OK\n{row}") fails Mistake {
    line: some(3),
    ..,
  }
}

test "takes that overlap after midnight are refused" {
  text = "{heading}1,1,A,23:59:59:00,00:00:02:00,OK\n1,2,A,00:00:01:00,00:00:03:00,OK"
  expect read(text) fails Mistake { line: some(3), .. }
}

test "a log needs its headings, once each, and a row" {
  text = each("", heading, "scene,take,card,in,out\n1,,,,", "reel,{heading}A,1,,,,,")
  expect read(text) fails Mistake { .. }
}

test "other columns are ignored even if two have one name, and so is a line of spaces" {
  text = each(
    "scene,take,card,in,out,status,lens,lens\n1,1,A,00:00:01:00,00:00:02:00,NG,35,50",
    "{heading}1,1,A,00:00:01:00,00:00:02:00,NG\n \n",
  )
  expect read(text).takes.map(one => one.is_faulty) == [true]
}

test "a column that's read can't be there twice, and a row can't have a cell too many" {
  row = "1,1,A,00:00:01:00,00:00:02:00,OK,NG"
  expect read("status,{heading}{row}") fails Mistake { line: none, .. }
  expect read("{heading}{row}") fails Mistake { line: some(2), .. }
}

// One quote opens a cell, and another ends one on a later line. Either of those lines may have lost
// cells on the side that faces the other, and then it isn't a complete row.
test "wherever two stray quotes are, each complete row is read or the log is refused" {
  var lines: List<List<Text>> = [
    ["scene", "take", "card", "in", "out", "status"],
    ["1", "1", "A", "00:00:01:00", "00:00:02:00", "NG"],
    ["2", "", "", "", "", ""],
    ["3", "1", "B", "00:00:01:00", "00:00:02:00", "OK"],
    ["4", "1", "B", "00:00:03:00", "00:00:04:00", "NG"],
  ]
  truth = read(lines.map(line => line.join(",")).join("\n"))
  (free, name, separator) =
    each((0, "lens", ","), (2, "note", "\t"), (5, "lens", ";"), (6, "note", ","))
  for at in 0..lines.size {
    lines[at].insert(free, if at == 0 { name } else { "" })
  }

  first = each(0..4)
  second = each(first + 1..5)
  opens = each(0..7)
  for closes in 0..7 {
    for (lost_after, lost_before) in [(0, 0), (1, 0), (0, 1), (6 - opens, 0), (0, closes)] {
      var damaged = copy lines
      damaged[first][opens].insert(0, "\"")
      damaged[second][closes].add("\"")
      damaged[first].truncate(7 - lost_after)
      damaged[second].remove_range(0, lost_before)
      log = read(damaged.map(line => line.join(separator)).join("\n")) catch _ { continue }
      for one in truth.takes {
        if damaged[one.line - 1].size < 7 { continue }
        expect log.takes.any(found => found.card == one.card and found.span == one.span)
      }

      if lost_after == 0 and damaged[2].size == 7 {
        expect log.scenes.values().any(scene => scene.starts_with("2"))
      }
    }
  }
}

const times = "00:00:01:00,00:00:02:00"

test "a cell of several lines is refused just if it has a row's separators" {
  (before, after) = (each(0..=6), each(0..=6))
  note = "a{",x".repeat(before)}\n{"y,".repeat(after)}b"
  text = each(
    "note,{heading}\"{note}\",1,1,A,{times},NG",
    "scene,take,note,card,in,out,status\n1,1,\"{note}\",A,{times},NG",
    "scene,take,card,in,out,note,status\n1,1,A,{times},\"{note}\",NG",
    "scene,take,card,in,out,status,note\n1,1,A,{times},NG,\"{note}\"",
  )
  if before + after < 6 {
    expect read(text).takes.map(one => one.note) == [note]
  } else {
    expect read(text) fails Mistake { line: some(2), .. }
  }
}

test "a cell of one line may have any number of separators, and a heading may have two lines" {
  text = "\"lens\n(mm)\",{heading}\"a,b,c,d,e,f,g,h\",1,1,A,{times},NG"
  expect read(text).takes.size == 1
}

test "stray quotes are refused among the headings, and in a row that seems blank" {
  row = "1,1,A,{times},NG"
  expect read("{heading.trim()},\"\n{row},\"\n2,,,,,,") fails Mistake { line: some(1), .. }
  expect read("{heading}{row}\n\",,,,,\n\",,,,,".replace(",", "\t")) fails Mistake {
    line: some(3),
    ..,
  }
}

test "a complete row isn't lost to a stray quote on a row that lacks a cell" {
  rows = each(
    "1,1,\",A,{times},NG\n2,\",B,{times},OK",
    "\"1,2\",1,\",A,{times},NG\n2,\",B,{times},OK",
    "1,1,\",A,{times}\n2,1,\",B,{times},NG",
  )
  expect read("scene,take,note,card,in,out,status\n{rows}") fails Mistake { line: some(2), .. }
}

test "a clip column names each take's file, which may be blank or shared" {
  name = each("clip", "Clip Name", "CLIP_NAME", "클립")
  log = read("{name},{heading} c1.mov ,1,1,A,{times},\n,1,1,B,{times},\nc1.mov,1,1,C,{times},")
  expect log.has_clip_column
  expect log.takes.map(one => one.file) == ["c1.mov", "", "c1.mov"]
}

const name_columns: List<Text> = ["scene", "shot", "take", "card", "clip"]

// A log whose columns start at `first`. The middle one of its three takes starts on line 5, and has
// `cell` under `column`. Its other cells and its neighbours' may be quoted, or have several lines.
fn log_with(cell: Str, column: Str, first: Size, separator: Str, note: Str) -> Text {
  var rows: List<List<Text>> = [
    ["scene", "shot", "take", "card", "in", "out", "status", "note", "clip", "lens"],
    ["1", "1", "1", "A", "00:00:01:00", "00:00:02:00", "OK", "\"a\n\"", "C1", "35"],
    ["1", "1", "2", "A", "00:00:02:00", "00:00:03:00", "NG", note, "C2", "35"],
    ["2", "1", "1", "A", "00:00:03:00", "00:00:04:00", "OK", note, "C3", "35"],
  ]
  rows[2][rows[0].find(column) else panic("no {column}")] = cell
  lines = rows.map(row => (row[first..] + row[..first]).join(separator))
  "{lines[..2].join("\n")}\n\n{lines[2..].join("\n")}"
}

// Each as it may be written in a file. The last is 상동 as a Mac may spell it.
const dittos: List<Text> = [
  "\u{3003}",
  "\"\"\"\"",
  "”",
  "상동",
  "상 동",
  "\"\u{3003}\"",
  "\u{1109}\u{1161}\u{11bc}\u{1103}\u{1169}\u{11bc}",
]

fn is_refused_as_ditto(text: Str, line: Int) -> Bool {
  _ = read(text) catch e { return e.line == line and e.message.contains("ditto") }
  false
}

test "a ditto mark is refused as any name, however it's written and whatever is around it" {
  separator = each(",", "\t")
  note = each("", "\"boom\"", "\"a{separator}\n\"\"b\"\"{separator}\"")
  for mark in dittos + ["\""] {
    // Spaces can't be outside a quoted cell.
    spaced = if mark.size > 1 and mark[0] == '"' { "\" {mark[1..]}" } else { " {mark}\u{3000}" }
    for column in name_columns {
      for first in 0..10 {
        expect is_refused_as_ditto(log_with(mark, column, first, separator, note), 5)
        expect is_refused_as_ditto(log_with(spaced, column, first, separator, note), 5)
      }
    }
  }
}

test "a ditto mark is refused in a row with no take, and in rows that have several" {
  mark = each("\u{3003}", "\"")
  rows = each(
    "{mark},,,,,",
    "{mark},2,{mark},{times},{mark}",
    "{mark},2,B,{times},OK\n{mark},3,C,{times},OK",
  )
  expect is_refused_as_ditto("{heading}1,1,A,{times},OK\n{rows}", 3)
}

test "a row's other faults aren't blamed on a ditto mark in a note" {
  rows = each(
    "1,1,A,{times},OK,,\u{3003},C1",
    "1,1,A,{times},OK,\",C1",
    "1\",1,A,{times},OK,,C1\n2\",B,1,,{times},OK,\u{3003}",
  )
  text = "{heading.trim()},note,clip\n{rows}"
  expect read(text) fails Mistake { line: some(2), .. }
  expect not is_refused_as_ditto(text, 2)
}

test "a note or an ignored column may be a ditto mark, and a name may have one in it" {
  for mark in dittos {
    for column in ["note", "lens"] {
      expect read(log_with(mark, column, 0, ",", "")).takes.size == 3
    }
  }

  name = each("12\u{3003}", "\u{3003}\u{3003}", "\"5\"\"\"", "상동역", "\",1\"", "\"\n1\"")
  expect read(log_with(name, each(name_columns), 0, ",", "")).takes.size == 3
}

const separators: List<Text> = [",", "\t", ";", "|"]

// Up to four lines, with any of the other separators in them.
fn draw_note(edit rng: random.Rng, separator: Str) -> Text {
  others = separators.filter(one => one != separator)
  other = others[rng.below(others.size)]
  lines = List.filled_by(1 + rng.below(4), _ => "a{"{other}b".repeat(rng.below(4))}")
  lines.join("\n")
}

fn written_row(cells: [Text], separator: Str, is_all_quoted: Bool) -> Text {
  cells
    .map(cell => if is_all_quoted or cell.contains(separator) or cell.has('\n') {
      "\"{cell}\""
    } else {
      cell
    })
    .join(separator)
}

test "a good row of headings is found, whatever is in the rows below" (seed: u32) {
  var rng = random.new(seed)
  separator = separators[rng.below(4)]
  (mark, is_all_quoted) = ([":", ";"][rng.below(2)], rng.below(3) == 0)
  first = rng.below(8)
  names: List<Text> = [
    "scene",
    "take",
    "card",
    "in",
    "out",
    "status",
    "note",
    draw_note(edit rng, separator),
  ]
  spaces = " \n".repeat(rng.below(4) / 3)
  top = "{spaces}{written_row(names[first..] + names[..first], separator, is_all_quoted)}\n"

  notes = List.filled_by(1 + rng.below(6), _ => draw_note(edit rng, separator))
  var body = ""
  for at, note in notes {
    (start, end) = ("10:00:0{at}{mark}00", "10:00:0{at + 1}{mark}00")
    cells: List<Text> = ["1", "{at}", "A", start, end, "NG", note, ""]
    body.add(["", "", "\n", " \n", "\u{3000}\n"][rng.below(5)])
    body.add("{written_row(cells[first..] + cells[..first], separator, is_all_quoted)}\n")
  }

  expect read("{top}{body}").takes.map(one => one.note) == notes

  // Where the rows are at fault, it's one of them that's blamed.
  pieces = separators + ["\n", "\n", "a", "\""]
  junk = List.filled_by(rng.below(40), _ => pieces[rng.below(pieces.size)]).join("")
  _ = read("{top}a\n{junk}{body}") catch e {
    expect e.line == top.count("\n") + 1
    return
  }

  panic("a row of one cell was accepted")
}

test "a heading that's missing is the one that's asked for" {
  rows = "1,1,A,10:00:00;00,10:00:01;00\n".repeat(3)
  text = "scene,take,card,in,out\n \n{rows}".replace(",", each(",", "\t", "|"))
  expect read(text) fails Mistake { message: "the first row needs one of: status, 판정, 상태", .. }
}
