// Makes the rows of the script supervisor's log into scenes and takes.
part overlaps

import unicode
import ./input { Mistake, mistake }
import ./log_rows { Column, Row, Sheet }
import ./spans { Span }
import ./timecode { Counting, Rate, is_written_as_drop_frame }

pub data Take {
  line: Int,
  scene: Text,
  shot: Text,
  number: Text,
  card: Text,
  span: Span,  // It starts within the day, and may end after midnight.
  is_faulty: Bool,
  note: Text,
  file: Text = "",  // its cell in the clip column
} where span.start >= 0

pub data ShootingLog {
  // from each scene's key to its name as first written, in the log's order
  scenes: Map<Text, Text>,
  takes: List<Take>,
  has_clip_column: Bool,
}

pub fn scene_key(scene: Str) -> Text { unicode.name_key(scene) }

// Each take's scene is listed, and each scene is under its own key.
pub spec fn has_its_scenes(log: ShootingLog) -> Bool {
  (every one in log.takes { log.scenes.has(scene_key(one.scene)) })
    and every key, name in log.scenes { key == scene_key(name) }
}

// The log before the cut has said how each card's frames are counted. Until then they're counted as
// non-drop, which has every timecode.
pub type WrittenLog {
  pub readonly as_non_drop: ShootingLog,
  take_rows: List<Row>,  // the one that each take came from
}
  claim has_its_scenes(@as_non_drop)
  claim @take_rows.size == @as_non_drop.takes.size

pub fn parse(text: Str, rate: Rate) -> WrittenLog {
  claim if succeeds { takes_are_apart(result.as_non_drop.takes) }

  Sheet { rows, has_clip_column } = log_rows.read(text)
  var log = ShootingLog { scenes: Map(), takes: [], has_clip_column }
  var take_rows = List<Row>()
  for row in take rows {
    scene = row.cell(:scene)
    if scene.is_empty() { fail mistake(row.line, "the scene is missing") }
    _ = log.scenes.get_or_insert(scene_key(scene), scene)
    if row.is_scene_alone() { continue }

    log.takes.push(read_take(row, rate))
    take_rows.push(row)
  }

  if log.scenes.is_empty() { fail Mistake { line: none, message: "there are no takes" } }
  check_takes_are_apart(log.takes, rate, Map())
  WrittenLog { as_non_drop: log, take_rows }
}

// `countings` says how the cut counts the frames of each card that it uses.
pub fn WrittenLog.counted(take self, rate: Rate, countings: Map<Text, Counting>) -> ShootingLog {
  claim if succeeds { takes_are_apart(result.takes) }
  claim if succeeds { fit_in_a_day(result.takes, rate, countings) }
  claim if succeeds { has_its_scenes(result) }

  WrittenLog { as_non_drop, take_rows } = take self
  var log = as_non_drop
  for at, row in take_rows {
    edit one = log.takes[at]
    counting = countings.get(one.card) else continue
    is_marked = [Column.start, :end].any(column => is_written_as_drop_frame(row.cell(column)))
    if is_marked and not counting.is_drop_frame() {
      fail mistake(one.line, "card {one.card} is drop-frame here, but non-drop in the edit list")
    }

    one.span = read_span(row, counting)
  }

  check_takes_are_apart(log.takes, rate, countings)
  log
}

fn read_take(row: Row, rate: Rate) -> Take {
  claim if succeeds { result.scene == row.cell(:scene) }

  Take {
    line: row.line,
    scene: row.cell(:scene),
    shot: row.cell(:shot),
    number: row.cell(:number),
    card: read_card(row),
    span: read_span(row, rate.plain),
    is_faulty: is_faulty(row),
    note: row.cell(:note),
    file: row.cell(:file),
  }
}

fn read_card(row: Row) -> Text {
  card = input.normalize(row.cell(:card))
  if card.is_empty() { fail mistake(row.line, "the card is missing") }
  if input.is_black(card) or input.is_auxiliary(card) {
    fail mistake(
      row.line,
      "{card} has a meaning of its own in an edit list, so it can't name a card",
    )
  }

  card
}

fn read_span(row: Row, counting: Counting) -> Span {
  start = input.frame(counting, row.cell(:start), row.line)
  end = start + counting.length(start, input.frame(counting, row.cell(:end), row.line))
  spans.between(start, end) else fail mistake(row.line, "the take's out isn't after its in")
}

// Any other word is refused, since it might mean that the take is faulty.
const ok_words: List<Text> = ["", "ok", "good", "keep", "hold", "오케이", "킵"]
const faulty_words: List<Text> = ["ng", "n.g.", "n/g", "faulty", "bad", "엔지", "불량"]

fn is_faulty(row: Row) -> Bool {
  status = unicode.name_key(row.cell(:status))
  if faulty_words.has(status) { return true }
  if ok_words.has(status) { return false }
  fail mistake(row.line, "the status \"{row.cell(:status)}\" isn't known. Write OK, KEEP or NG")
}
