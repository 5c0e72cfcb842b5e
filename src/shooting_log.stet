// Makes the rows of the script supervisor's log into scenes and takes.
import unicode
import ./input { Mistake, mistake }
import ./log_rows { Row, Sheet }
import ./spans { Span }
import ./timecode { Counting, Rate, is_written_as_drop_frame }

pub data Take {
  line: Int,
  scene: Text,
  shot: Text,
  number: Text,
  card: Text,
  span: Span,  // It starts within the day, and may end after midnight.
  is_faulty: Bool,
  note: Text,
  file: Text = "",  // its cell in the clip column
} where span.start >= 0

pub data ShootingLog {
  // from each scene's key to its name as first written, in the log's order
  scenes: Map<Text, Text>,
  takes: List<Take>,
  has_clip_column: Bool,
}

pub fn scene_key(scene: Str) -> Text { unicode.name_key(scene) }

pub spec fn are_separate(a: Take, b: Take) -> Bool {
  a.card != b.card or a.span.end <= b.span.start or b.span.end <= a.span.start
}

// No frame of a card is in two takes.
pub spec fn takes_are_apart(takes: [Take]) -> Bool {
  every j in 0..takes.size {
    every i in 0..j { are_separate(takes[i], takes[j]) }
  }
}

// Each card's takes lie within 24 hours, so a timecode names at most one of their frames.
pub spec fn fit_in_a_day(takes: [Take], rate: Rate, countings: Map<Text, Counting>) -> Bool {
  every a in takes {
    every b in takes {
      if a.card == b.card {
        b.span.end - a.span.start <= counting_of(a.card, rate, countings).frames_per_day()
      }
    }
  }
}

// Each take's scene is listed, and each scene is under its own key.
pub spec fn has_its_scenes(log: ShootingLog) -> Bool {
  (every one in log.takes { log.scenes.has(scene_key(one.scene)) })
    and every key, name in log.scenes { key == scene_key(name) }
}

// `countings` says how the cut counts the frames of each card that it uses.
pub fn parse(text: Str, rate: Rate, countings: Map<Text, Counting>) -> ShootingLog {
  claim if succeeds { takes_are_apart(result.takes) }
  claim if succeeds { fit_in_a_day(result.takes, rate, countings) }
  claim if succeeds { has_its_scenes(result) }

  Sheet { rows, has_clip_column } = log_rows.read(text)
  var log = ShootingLog { scenes: Map(), takes: [], has_clip_column }
  for row in rows {
    scene = row.cell(:scene)
    if scene.is_empty() { fail mistake(row.line, "the scene is missing") }
    _ = log.scenes.get_or_insert(scene_key(scene), scene)
    if not row.is_scene_alone() { log.takes.push(read_take(row, rate, countings)) }
  }

  if log.scenes.is_empty() { fail Mistake { line: none, message: "there are no takes" } }
  check_takes_are_apart(log.takes, rate, countings)
  log
}

fn read_take(row: Row, rate: Rate, countings: Map<Text, Counting>) -> Take {
  claim if succeeds { result.scene == row.cell(:scene) }

  card = input.card_name(row.cell(:card))
  if card.is_empty() { fail mistake(row.line, "the card is missing") }
  if input.is_black(card) or input.is_auxiliary(card) {
    fail mistake(
      row.line,
      "{card} has a meaning of its own in an edit list, so it can't name a card",
    )
  }

  is_marked = is_written_as_drop_frame(row.cell(:start)) or is_written_as_drop_frame(row.cell(:end))
  if is_marked and countings.get(card) is some(in_cut) and not in_cut.is_drop_frame() {
    fail mistake(row.line, "card {card} is drop-frame here, but non-drop in the edit list")
  }

  counting = counting_of(card, rate, countings)
  start = input.frame(counting, row.cell(:start), row.line)
  end = start + counting.length(start, input.frame(counting, row.cell(:end), row.line))
  Take {
    line: row.line,
    scene: row.cell(:scene),
    shot: row.cell(:shot),
    number: row.cell(:number),
    card,
    span: spans.between(start, end)
      else fail mistake(row.line, "the take's out isn't after its in"),
    is_faulty: is_faulty(row),
    note: row.cell(:note),
    file: row.cell(:file),
  }
}

// Any other word is refused, since it might mean that the take is faulty.
const sound_words: List<Text> = ["", "ok", "good", "keep", "hold", "오케이", "킵"]
const faulty_words: List<Text> = ["ng", "n.g.", "n/g", "faulty", "bad", "엔지", "불량"]

fn is_faulty(row: Row) -> Bool {
  status = unicode.name_key(row.cell(:status))
  if faulty_words.has(status) { return true }
  if sound_words.has(status) { return false }
  fail mistake(row.line, "the status \"{row.cell(:status)}\" isn't known. Write OK, KEEP or NG")
}

// On a card that the cut doesn't use, only the order of the timecodes matters, and non-drop
// counting has them all.
fn counting_of(card: Str, rate: Rate, countings: Map<Text, Counting>) -> Counting {
  countings.get(card) else rate.plain
}

// If two takes shared a frame, nothing would say which of them the cut uses.
fn check_takes_are_apart(takes: [Take], rate: Rate, countings: Map<Text, Counting>) {
  claim if succeeds {
    takes_are_apart(takes) and fit_in_a_day(takes, rate, countings)
  }

  sorted = takes.sorted_by(one => (one.card[..], one.span.start))

  var first = 0  // the first take on this card
  for at, one in sorted {
    invariant at < sorted.size or first == at
    invariant every i in first..min(at + 1, sorted.size) { sorted[i].card == sorted[first].card }
    invariant every i in 0..first {
      every j in first..sorted.size { sorted[i].card < sorted[j].card }
    }

    invariant every i in 0..at {
      every j in i + 1..sorted.size {
        if sorted[i].card == sorted[j].card { sorted[i].span.end <= sorted[j].span.start }
      }
    }

    invariant every i in 0..first {
      every j in 0..first {
        if sorted[i].card == sorted[j].card {
          sorted[j].span.end - sorted[i].span.start
            <= counting_of(sorted[i].card, rate, countings).frames_per_day()
        }
      }
    }

    // After a card's last take comes its first, on the next day.
    is_last = at + 1 == sorted.size or sorted[at + 1].card != one.card
    next = sorted[if is_last { first } else { at + 1 }]
    day = counting_of(one.card, rate, countings).frames_per_day()
    next_start = next.span.start + if is_last { day } else { 0 }
    if next_start < one.span.end {
      fail mistake(next.line, "this take overlaps the one on line {one.line}, on card {one.card}")
    }

    if is_last { first = at + 1 }
  }
}
