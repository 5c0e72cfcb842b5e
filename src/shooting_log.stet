// Reads the script supervisor's log: a CSV file with a row for each take on each card.
import csv
import unicode
import ./input { Mistake, mistake }
import ./spans { Span }
import ./timecode { Counting, Rate, Timecode, is_written_as_drop_frame }

pub data Take {
  line: Int,
  scene: Text,
  shot: Text,
  number: Text,
  card: Text,
  span: Span,  // It starts within the day, and may end after midnight.
  is_faulty: Bool,
  note: Text,
  file: Text = "",  // its cell in the clip column
} where span.start >= 0

pub data ShootingLog {
  // from each scene's key to its name as first written, in the log's order
  scenes: Map<Text, Text>,
  takes: List<Take>,
  has_clip_column: Bool,
}

pub fn scene_key(scene: Str) -> Text { unicode.name_key(scene) }

pub spec fn are_separate(a: Take, b: Take) -> Bool {
  a.card != b.card or a.span.end <= b.span.start or b.span.end <= a.span.start
}

// No frame of a card is in two takes.
pub spec fn takes_are_apart(takes: [Take]) -> Bool {
  every j in 0..takes.size {
    every i in 0..j { are_separate(takes[i], takes[j]) }
  }
}

// Each card's takes lie within 24 hours, so a timecode names at most one of their frames.
pub spec fn fit_in_a_day(takes: [Take], rate: Rate, countings: Map<Text, Counting>) -> Bool {
  every a in takes {
    every b in takes {
      if a.card == b.card {
        b.span.end - a.span.start <= counting_of(a.card, rate, countings).frames_per_day()
      }
    }
  }
}

// Each take's scene is listed, and each scene is under its own key.
pub spec fn has_its_scenes(log: ShootingLog) -> Bool {
  (every one in log.takes { log.scenes.has(scene_key(one.scene)) })
    and every key, name in log.scenes { key == scene_key(name) }
}

table Column | is_required: Bool | headings: Str {
  scene      | true              | "scene, 씬, 신, 장면"
  shot       | false             | "shot, cut, 컷"
  number     | true              | "take, 테이크"
  card       | true              | "card, reel, roll, 카드, 롤"
  start      | true              | "in, tc in, start, 시작"
  end        | true              | "out, tc out, end, 끝, 종료"
  status     | true              | "status, 판정, 상태"
  note       | false             | "note, notes, 비고, 메모"
  file       | false             | "clip, clip name, 클립"
}

fn Column.is_headed(self, name: Str) -> Bool {
  @headings.split_text(", ").has(unicode.name_key(name).replace("_", " "))
}

// Any other word is refused, since it might mean that the take is faulty.
const sound_words: List<Text> = ["", "ok", "good", "keep", "hold", "오케이", "킵"]
const faulty_words: List<Text> = ["ng", "n.g.", "n/g", "faulty", "bad", "엔지", "불량"]

type Row { line: Int, cells: Map<Column, Text> }

fn Row.new(line: Int, written: [Text], positions: Map<Column, Size>) -> Row {
  var cells = Map<Column, Text>()
  for column, at in positions {
    if written.get(at) is some(cell) { cells[column] = unicode.trim(cell) }
  }

  Row { line, cells }
}

fn Row.cell(self, column: Column) -> Str {
  if @cells.get(column) is some(text) { text } else { "" }
}

// `countings` says how the cut counts the frames of each card that it uses.
pub fn parse(text: Str, rate: Rate, countings: Map<Text, Counting>) -> ShootingLog {
  claim if succeeds { takes_are_apart(result.takes) }
  claim if succeeds { fit_in_a_day(result.takes, rate, countings) }
  claim if succeeds { has_its_scenes(result) }

  (rows, has_clip_column) = read_rows(text) catch csv.ParseError(e) {
    fail mistake(e.line, "{e.kind.message()}")
  }

  var log = ShootingLog { scenes: Map(), takes: [], has_clip_column }
  for row in rows {
    scene = row.cell(:scene)
    if scene.is_empty() { fail mistake(row.line, "the scene is missing") }
    _ = log.scenes.get_or_insert(scene_key(scene), scene)
    if not row.is_scene_alone() { log.takes.push(row.read_take(rate, countings)) }
  }

  if log.scenes.is_empty() { fail Mistake { line: none, message: "there are no takes" } }
  check_takes_are_apart(log.takes, rate, countings)
  log
}

// Also returns whether there's a clip column.
fn read_rows(text: Str) -> (List<Row>, Bool) {
  separator = find_separator(text)

  // A named reader would refuse two columns of one name, even if neither is read.
  var reader = csv.reader(text, separator)
  names = read_headings(edit reader)
  check_quotes(names, reader.line, separator, names.size)
  positions = find_columns(names)
  var rows = List<Row>()
  {
    while reader.next() {
      check_quotes(reader.row, reader.line, separator, names.size)
      if reader.row.all(cell => unicode.trim(cell).is_empty()) { continue }
      if reader.row.size != names.size {
        fail mistake(reader.line, "a row has a different number of cells than the header")
      }

      if hides_a_row(reader.row, reader.line, separator, positions) {
        fail mistake(reader.line, stray_quote)
      }

      row = Row(reader.line, reader.row, positions)
      row.check_dittos()
      rows.push(row)
    }
  } catch e {
    // A " that was typed as a ditto mark opens a quoted cell, which may be what spoiled this row.
    typed = cells_as_typed(text.lines()[reader.line - 1..], separator)
    if typed.size == names.size { Row(reader.line, typed, positions).check_dittos() }
    fail e
  }

  (rows, positions.has(:file))
}

// The one that finds the most of the required headings. The rows below can mislead a guess, by
// their drop-frame timecodes or their notes, so that only settles a tie between bad readings.
fn find_separator(text: Str) -> csv.Separator {
  separators: List<csv.Separator> = [csv.guess_separator(text), ',', '\t', ';', '|']
  separators.max_by(separator => {
    var reader = csv.reader(text, separator)
    names = read_headings(edit reader) catch csv.ParseError(_) { return 0 }
    Column.all.count(column => column.is_required and names.any(name => column.is_headed(name)))
  }) else panic("there are separators")
}

// Reads the first row that isn't a line of spaces.
fn read_headings(edit reader: csv.Reader) -> List<Text> {
  while reader.next() {
    if reader.row.size > 1 or not unicode.trim(reader.row[0]).is_empty() { return reader.row }
  }

  []
}

const ditto_marks: List<Text> = ["\u{3003}", "\"", "”", "상동"]

fn Row.check_dittos(self) {
  for column in [Column.scene, :shot, :number, :card, :file] {
    var unspaced = ""
    for one in @cell(column).chars {
      if not one.is_space() { unspaced.push_char(one) }
    }

    if ditto_marks.has(unicode.nfc(unspaced)) {
      fail mistake(@line, "a ditto mark can't be a name, so write out what it stands for")
    }
  }
}

// The cells of the row that those lines begin with, if a quote by itself opens no cell. A quoted
// one keeps its quotes, and is only given up to its first separator or line break.
fn cells_as_typed(lines: [Str], separator: csv.Separator) -> List<Text> {
  var cells = List<Text>(), is_quoted = false
  for line in lines {
    for piece in line.split(separator) {
      if not is_quoted { cells.push(piece) }
      has_quoting = is_quoted or (piece.starts_with("\"") and unicode.trim(piece) != "\"")
      if has_quoting and piece.count("\"") % 2 == 1 { is_quoted = not is_quoted }
    }

    if not is_quoted { break }
  }

  cells
}

const stray_quote = "a quote may be unclosed, since a quoted cell runs into another row"

// Two stray quotes in one column, such as ditto marks, make one cell of all that's between them,
// which has a whole row's separators. Only a quoted cell can have a line break.
fn check_quotes(cells: [Text], line: Int, separator: csv.Separator, width: Size) {
  if cells.any(
    cell => cell.has('\n') and cell.bytes.count(byte => byte == separator) >= width - 1
  ) {
    fail mistake(line, stray_quote)
  }
}

// If one of the two quotes is on a row that lacks cells, there are fewer separators between them.
// So this reads each of the row's lines as if it had no quotes, and looks for a complete one that's
// lost.
fn hides_a_row(
  written: [Text],
  line: Int,
  separator: csv.Separator,
  positions: Map<Column, Size>,
) -> Bool {
  if not written.any(cell => cell.has('\n')) { return false }

  // A cell of one line stays one cell, since its quotes can't have come from two rows.
  mark = "{Char(separator)}"
  unquoted = written.map(cell => if cell.has('\n') { cell } else { cell.replace(mark, " ") })
  lines = unquoted.join(mark).lines().map(text => text.split(separator).map(cell => "{cell}"))
  read = Row(line, unquoted, positions)
  has_two_takes = lines.count(cells => Row(line, cells, positions).has_timecodes()) > 1
  complete = lines.filter(cells => cells.size == written.size)
  complete.any(cells => Row(line, cells, positions).is_lost_from(read, has_two_takes))
}

// Whether this is a take, or a scene alone, and the row that was read isn't that one.
fn Row.is_lost_from(self, read: Row, has_two_takes: Bool) -> Bool {
  if @is_scene_alone() {
    scene = @cell(:scene)
    return scene != "" and not read.cell(:scene).lines().any(part => unicode.trim(part) == scene)
  }

  // Beside a lone take's timecodes, what seems to be a scene or a status may be a piece of a note.
  var columns: List<Column> = [:card, :start, :end]
  if has_two_takes { columns.extend([:scene, :status]) }
  @has_timecodes() and columns.any(column => @cell(column) != read.cell(column))
}

fn Row.has_timecodes(self) -> Bool {
  [Column.start, :end].all(column => Timecode.read(@cell(column)) is not none)
}

fn find_columns(names: [Text]) -> Map<Column, Size> {
  var positions = Map<Column, Size>()
  for column in Column.all {
    for at, name in names {
      if not column.is_headed(name) { continue }
      if positions.get(column) is some(other) {
        fail Mistake {
          line: none,
          message: "the columns \"{names[other]}\" and \"{name}\" mean the same, so rename one",
        }
      }

      positions[column] = at
    }

    if column.is_required and not positions.has(column) {
      fail Mistake { line: none, message: "the first row needs one of: {column.headings}" }
    }
  }

  positions
}

// Such a row lists a scene that wasn't shot.
fn Row.is_scene_alone(self) -> Bool {
  [Column.number, :card, :start, :end].all(column => @cell(column).is_empty())
}

fn Row.read_take(self, rate: Rate, countings: Map<Text, Counting>) -> Take {
  claim if succeeds { result.scene == @cell(:scene) }

  card = input.card_name(@cell(:card))
  if card.is_empty() { fail mistake(@line, "the card is missing") }
  if input.is_black(card) or input.is_auxiliary(card) {
    fail mistake(@line, "{card} has a meaning of its own in an edit list, so it can't name a card")
  }

  is_marked = is_written_as_drop_frame(@cell(:start)) or is_written_as_drop_frame(@cell(:end))
  if is_marked and countings.get(card) is some(in_cut) and not in_cut.is_drop_frame() {
    fail mistake(@line, "card {card} is drop-frame here, but non-drop in the edit list")
  }

  counting = counting_of(card, rate, countings)
  start = input.frame(counting, @cell(:start), @line)
  end = start + counting.length(start, input.frame(counting, @cell(:end), @line))
  Take {
    line: @line,
    scene: @cell(:scene),
    shot: @cell(:shot),
    number: @cell(:number),
    card,
    span: spans.between(start, end) else fail mistake(@line, "the take's out isn't after its in"),
    is_faulty: @is_faulty(),
    note: @cell(:note),
    file: @cell(:file),
  }
}

fn Row.is_faulty(self) -> Bool {
  status = unicode.name_key(@cell(:status))
  if faulty_words.has(status) { return true }
  if sound_words.has(status) { return false }
  fail mistake(@line, "the status \"{@cell(:status)}\" isn't known. Write OK, KEEP or NG")
}

// On a card that the cut doesn't use, only the order of the timecodes matters, and non-drop
// counting has them all.
fn counting_of(card: Str, rate: Rate, countings: Map<Text, Counting>) -> Counting {
  countings.get(card) else rate.plain
}

// If two takes shared a frame, nothing would say which of them the cut uses.
fn check_takes_are_apart(takes: [Take], rate: Rate, countings: Map<Text, Counting>) {
  claim if succeeds {
    takes_are_apart(takes) and fit_in_a_day(takes, rate, countings)
  }

  sorted = takes.sorted_by(one => (one.card[..], one.span.start))

  var first = 0  // the first take on this card
  for at, one in sorted {
    invariant at < sorted.size or first == at
    invariant every i in first..min(at + 1, sorted.size) { sorted[i].card == sorted[first].card }
    invariant every i in 0..first {
      every j in first..sorted.size { sorted[i].card < sorted[j].card }
    }

    invariant every i in 0..at {
      every j in i + 1..sorted.size {
        if sorted[i].card == sorted[j].card { sorted[i].span.end <= sorted[j].span.start }
      }
    }

    invariant every i in 0..first {
      every j in 0..first {
        if sorted[i].card == sorted[j].card {
          sorted[j].span.end - sorted[i].span.start
            <= counting_of(sorted[i].card, rate, countings).frames_per_day()
        }
      }
    }

    // After a card's last take comes its first, on the next day.
    is_last = at + 1 == sorted.size or sorted[at + 1].card != one.card
    next = sorted[if is_last { first } else { at + 1 }]
    day = counting_of(one.card, rate, countings).frames_per_day()
    next_start = next.span.start + if is_last { day } else { 0 }
    if next_start < one.span.end {
      fail mistake(next.line, "this take overlaps the one on line {one.line}, on card {one.card}")
    }

    if is_last { first = at + 1 }
  }
}
