// Compares whole reports with a model that plays a made-up cut one frame at a time. The model calls
// none of the program's code. It numbers frames from a start that the test chooses, and finds their
// timecodes by ticking a clock.
import csv
import random
import ./layout

// The true rate is in thousandths of a frame each second.
table Format  | label: Str | per_second: Int | thousandths: Int | skipped: Int {
  film_pulled | "23.976"   | 24              | 23_976           | 0
  film        | "24"       | 24              | 24_000           | 0
  pal         | "25"       | 25              | 25_000           | 0
  ntsc        | "29.97"    | 30              | 29_970           | 0
  ntsc_drop   | "29.97"    | 30              | 29_970           | 2
  thirty      | "30"       | 30              | 30_000           | 0
  thirty_drop | "30"       | 30              | 30_000           | 2
  fifty       | "50"       | 50              | 50_000           | 0
  fast        | "59.94"    | 60              | 59_940           | 0
  fast_drop   | "59.94"    | 60              | 59_940           | 4
  sixty       | "60"       | 60              | 60_000           | 0
  sixty_drop  | "60"       | 60              | 60_000           | 4
}

// The minute that starts while the cards are recording. Drop-frame skips numbers only at the first.
table Turn     | minute: Int {
  odd_minute   | 601
  tenth_minute | 610
  midnight     | 1440
}

type Card = a | b
type Few = Int where 0 <= it <= 6
type Length = Int where 1 <= it <= 12
type Place = Int where 0 <= it <= 60
type SceneNumber = Int where 1 <= it <= 4

table Pace | percent: Int {
  normal   | 100
  double   | 200
  half     | 50
  quarter  | 25
  brisk    | 150
  frozen   | 0
  backward | -100
  rewound  | -200
  drifting | -50
}

type DrawnTake { card: Card, gap: Few, length: Length, scene: SceneNumber, is_faulty: Bool }
type ModelTake { drawn: DrawnTake, start: Int, end: Int }

// Either name has the track's own channel, and none of another track's.
table Track | usual: Str | other: Str {
  v         | "V"        | "A3/V"
  a         | "A"        | "A1"
  a2        | "A2"       | "A2/A4"
}

type SourceOut = filler | rounded_up | rounded_down
type OutgoingLine = absent | bare | with_m2

type Shot {
  card: Card?,  // or black
  track: Track,
  has_other_name: Bool,  // for its track
  start: Place,
  length: Length,
  pace: Pace,
  source_out: SourceOut,
  is_ascending: Bool,  // A reversed shot's earlier source time is written first.
  dissolve: Few,
  outgoing: OutgoingLine,  // for the shot that it dissolves from
  is_split: Bool = false,  // It joins the event above it, unless that has its track already.
  lacks_m2: Bool = false,  // Only its source times show its pace.
}

// One numbered line of the list.
type Line {
  event: Int,
  card: Card?,
  track: Track,
  track_name: Text,
  dissolve: Int = 0,
  source_in: Int,
  source_out: Int,
  program_in: Int,
  length: Int,
  pace: Pace,
  entry: Int,
  on_screen: Int,
  fade: Int = 0,  // the length of the dissolve that follows it on its track
  is_unclear: Bool = false,
}

// The timecodes of a run of frames, from four seconds before a minute starts.
fn tick(format: Format, before_minute: Int, count: Int) -> List<Text> {
  var labels = List<Text>(), second = before_minute * 60 - 4
  mark = if format.skipped > 0 { ";" } else { ":" }
  while labels.size < count {
    time = [second / 3600 % 24, second / 60 % 60, second % 60].map(n => n.zero_pad(2)).join(":")
    first = if second % 60 == 0 and second % 600 != 0 { format.skipped } else { 0 }
    for frame in first..format.per_second { labels.push("{time}{mark}{frame.zero_pad(2)}") }
    second += 1
  }

  labels
}

// The speed as an M2 line has it, in tenths of a frame each second.
fn tenths(pace: Pace, format: Format) -> Int {
  (pace.percent.abs() * format.thousandths + 5000) / 10_000
}

fn m2_line(card: Str, pace: Pace, format: Format, entry: Str) -> Text {
  if pace is :normal { return "" }
  sign = if pace.percent < 0 { "-" } else { "" }
  speed = tenths(pace, format)
  "M2 {card} {sign}{(speed / 10).zero_pad(3)}.{speed % 10} {entry}\n"
}

fn lay_out(drawn: [DrawnTake], origin: Int) -> List<ModelTake> {
  var takes = List<ModelTake>()
  for one in drawn {
    start = (takes.last_where(other => other.drawn.card == one.card)?.end else origin) + one.gap
    takes.push(ModelTake { drawn: one, start, end: start + one.length })
  }

  takes
}

// A take's number is its position, so that it names one take.
fn log_text(takes: [ModelTake], labels: [Text]) -> Text {
  var text = "scene,take,card,in,out,status\n1,,,,,\n2,,,,,\n3,,,,,\n4,,,,,\n"
  for at, one in takes {
    status = if one.drawn.is_faulty { "NG" } else { "OK" }
    times = "{labels[one.start]},{labels[one.end]}"
    text.add("{one.drawn.scene},{at},{one.drawn.card.name},{times},{status}\n")
  }

  text
}

// The source frames that pass in that many program frames, in whole or in part.
fn passed(pace: Pace, steps: Int) -> Int { (steps * pace.percent.abs() + 99) / 100 }

// At normal speed in reverse, a filler can't be told from a true out, so that's left to examples.
fn source_times(shot: Shot, entry: Int) -> (Int, Int) {
  if shot.source_out is :filler and shot.pace is not :backward {
    return (entry, entry + shot.length)
  }

  whole = shot.length * shot.pace.percent.abs() / 100
  frames = if shot.source_out is :rounded_down { whole } else { passed(shot.pace, shot.length) }
  if shot.pace.percent >= 0 { return (entry, entry + frames) }
  if shot.is_ascending { (entry + 1 - frames, entry + 1) } else { (entry, entry - frames) }
}

// Each track has its own run of shots, and its first has nothing to dissolve from.
fn lines_of(shots: [Shot], origin: Int) -> List<Line> {
  var lines = List<Line>(), event = 0
  for shot in shots {
    if not shot.is_split or lines.any(line => line.event == event and line.track == shot.track) {
      event += 1
    }

    previous = lines.find_last_where(line => line.track == shot.track)
    now = if previous is some(at) { lines[at].program_in + lines[at].length } else { origin }
    track_name = if shot.has_other_name { shot.track.other } else { shot.track.usual }
    dissolve = if previous is none { 0 } else { shot.dissolve }
    if previous is some(at) and dissolve > 0 {
      lines[at].fade = dissolve
      from = copy lines[at]
      has_speed = readings(lines, from).any(reading => reading.pace is not :normal)
      if shot.outgoing is :absent or has_speed {
        lines[at].on_screen = max(from.on_screen, from.length + dissolve)
      }

      if shot.outgoing is not :absent {
        line = outgoing_line(from, event, dissolve, shot.outgoing)
        is_unclear = (has_speed or is_uneven(from)) and line.pace is :normal
        lines.push(Line { ..line, track_name, is_unclear })
      } else {
        edit above = lines[lines.size - 1]
        if above.event == event and above.program_in <= now <= above.program_in + above.length {
          above.on_screen = max(above.on_screen, now - above.program_in + dissolve)
        }
      }
    }

    entry = origin + shot.start
    (source_in, source_out) = source_times(shot, entry)
    lines.push(Line {
      event,
      card: shot.card,
      track: shot.track,
      track_name,
      dissolve,
      source_in,
      source_out,
      program_in: now,
      length: shot.length,
      pace: if shot.lacks_m2 { :normal } else { shot.pace },
      entry: if shot.lacks_m2 { source_in } else { entry },
      on_screen: max(shot.length, dissolve),
    })
  }

  lines
}

// The line has no M2 line, and yet its source and program lengths differ.
fn is_uneven(line: Line) -> Bool {
  line.pace is :normal and line.source_out - line.source_in != line.length
}

// A line of no length, at the frame that `from` has reached when the dissolve starts.
fn outgoing_line(from: Line, event: Int, dissolve: Int, style: OutgoingLine) -> Line {
  entry = if is_uneven(from) {
    from.source_out
  } else {
    from.entry + from.length * from.pace.percent / 100
  }

  Line {
    event,
    card: from.card,
    track: from.track,
    track_name: from.track_name,
    source_in: entry,
    source_out: entry,
    program_in: from.program_in + from.length,
    length: 0,
    pace: if style is :with_m2 { from.pace } else { :normal },
    entry,
    on_screen: dissolve,
  }
}

// The line as it's written. If it has no M2 line, it may also have the pace of any line of its
// event that's on its card and on another track.
fn readings(lines: [Line], line: Line) -> List<Line> {
  if line.pace is not :normal { return [line] }
  others = lines.filter(
    other => other.event == line.event
      and other.card == line.card
      and other.track != line.track
      and other.pace is not :normal
  )
  [line] + others.map(other => Line { ..line, pace: other.pace })
}

// A list needn't be in program order, but each event's lines stay together.
fn listed_by(seed: u32?, lines: [Line]) -> List<Line> {
  var events: List<List<Line>> = lines.chunks_by(line => line.event).map(event => copy event)
  if seed is some(number) {
    var rng = random.new(number)
    rng.shuffle(edit events)
  }

  events.flat_map(event => event)
}

fn edl_text(
  lines: [Line],
  format: Format,
  labels: [Text],
  has_early_m2: Bool,
  suffix: Str,
) -> Text {
  var text = ""
  for group in lines.chunks_by(
    line => (line.event, if has_early_m2 { Int(line.track) } else { 0 })
  ) {
    for line in group {
      kind = if line.dissolve > 0 { "D {line.dissolve}" } else { "C" }
      times = [line.source_in, line.source_out, line.program_in, line.program_in + line.length]
      text.add("{line.event} {written_reel(line, suffix)} {line.track_name} {kind} ")
      text.add("{times.map(frame => labels[frame]).join(" ")}\n")
    }

    for line in group {
      text.add(m2_line(written_reel(line, suffix), line.pace, format, labels[line.entry]))
    }
  }

  text
}

fn reel(line: Line) -> Text {
  if line.card is some(card) { card.name.upper_ascii() } else { "BL" }
}

fn written_reel(line: Line, suffix: Str) -> Text {
  if line.card is none { reel(line) } else { "{reel(line)}{suffix}" }
}

// The frames from the first that's on screen to the last, a program frame at a time.
fn frames_shown(line: Line, format: Format) -> List<Int> {
  speed = if line.pace is :normal { format.thousandths } else { 100 * tenths(line.pace, format) }
  var frames: List<Int> = [line.entry]
  for step in 1..line.on_screen {
    while frames.size <= step * speed / format.thousandths {
      frames.push(line.entry + line.pace.percent.sign() * frames.size)
    }
  }

  if is_uneven(line) { frames + frames_past_out(line) } else { frames }
}

// What an uneven line plays under a dissolve, going on as it did between its source times.
fn frames_past_out(line: Line) -> List<Int> {
  distance = line.source_out - line.source_in
  var frames = List<Int>()
  for steps in 1..=max(line.fade, line.on_screen - line.length) {
    while frames.size * line.length < steps * distance.abs() {
      frames.push(line.source_out + if distance < 0 { -1 - frames.size } else { frames.size })
    }
  }

  frames
}

// The frames that a line uses, as NOTES.md defines them.
fn frames_used(line: Line, format: Format) -> Set<Int> {
  var frames = Set.of(frames_shown(line, format))
  is_filler = line.source_in == line.entry and line.source_out == line.entry + line.length
  all_passed = passed(line.pace, line.on_screen)
  if is_filler or line.on_screen > line.length {
    for n in 0..all_passed { frames.add(line.entry + line.pace.percent.sign() * n) }
  }

  if not is_filler {
    more = all_passed - passed(line.pace, line.length)
    (before, after) = if line.pace.percent < 0 { (more, 0) } else { (0, more) }
    low = min(line.source_in, line.source_out)
    for frame in low - before..max(line.source_in, line.source_out) + after { frames.add(frame) }
  }

  frames
}

// Whether an M2 line's reel and timecode also fit another line of its event. They can be a frame
// outside their own line, if its length was rounded down to nothing.
fn has_shared_m2(lines: [Line]) -> Bool {
  lines.any(
    line => line.pace is not :normal and lines.any(other => {
      low = min(other.source_in, other.source_out)
      other.event == line.event
        and other != line
        and other.card == line.card
        and low - 1 <= line.entry <= max(other.source_in, other.source_out) + 1
    })
  )
}

fn section_of(report: Str, title: Str) -> Text? {
  try report.split_text("\n\n").first_where(one => one.starts_with(title))
}

// The words of each row in one section of the printed report.
fn rows_of(report: Str, title: Str) -> List<List<Text>> {
  part = section_of(report, title) else panic("no {title}")
  lines = part.lines()
  lines[min(2, lines.size)..].map(line => line.words().map(word => "{word}"))
}

// What the list and the log are made from.
type Episode {
  takes: List<DrawnTake>,
  first: Shot,
  rest: List<Shot>,
  spare: Few,
  format: Format,
  turn: Turn,
  has_semicolons: Bool,
  shuffle: u32?,
  has_early_m2: Bool,  // M2 lines follow their own track's lines, and not the whole event.
  has_file_reels: Bool = false,  // Reels name a file on the card, and have to be traced.
  stock_card: Card? = none,  // Its lines are stock.
}

fn stock_of(list: Str) -> Stock { Stock.parse(list) else panic("{list} has an empty entry") }

fn report_of(episode: Episode, lines: [Line], takes: [ModelTake], labels: [Text]) -> Report {
  is_traceable = Card.all.all(card => takes.any(one => one.drawn.card == card))
  suffix = if episode.has_file_reels and is_traceable { "_C001.mov" } else { "" }
  var list = edl_text(lines, episode.format, labels, episode.has_early_m2, suffix)
  var log = log_text(takes, labels)
  if episode.format.skipped > 0 and not episode.has_semicolons {
    list = "FCM: DROP FRAME\n{list.replace(";", ":")}"
    log = log.replace(";", ":")
  }

  rate = Rate.from_label(episode.format.label) else panic("the model has only known rates")
  Report.read(list, log, rate, episode.spare)
}

fn take_with(takes: [ModelTake], card: Card, frame: Int) -> Size? {
  takes.find_where(one => one.drawn.card == card and one.start <= frame < one.end)
}

fn check_against_model(episode: Episode) {
  Episode { format, spare, .. } = episode
  origin = 4 * format.per_second - 20
  takes = lay_out(episode.takes, origin)
  lines = listed_by(episode.shuffle, lines_of([episode.first] + episode.rest, origin))
  labels = tick(format, episode.turn.minute, origin + 150 + 18 * (takes.size + lines.size))
  report = report_of(episode, lines, takes, labels)
  stock = if episode.stock_card is some(card) { stock_of("{card.name}*") } else { Stock.empty() }
  selection = report.select(stock)
  text = layout.text(report, selection)

  var listed = Map<(Text, Int), Text>()  // from a card and a frame to the take's number
  for row in csv.rows(layout.ranges_csv(report), ',')[1..] {
    start = labels.find(row[1]) else panic("{row[1]} is far from every shot")
    size = row[3].to_int() else panic("the length is a number")
    expect labels[start + size] == row[2]
    for frame in start..start + size {
      expect not listed.has((row[0], frame))
      listed[(row[0], frame)] = row[6]
    }
  }

  // However the list is read, no frame on screen is lost, and no faulty one goes unreported.
  faulty_rows = rows_of(text, "Uses of faulty takes")
  for line in lines {
    card = line.card else continue
    for frame in frames_shown(line, format) {
      expect listed.has((reel(line), frame))
      if take_with(takes, card, frame) is some(at) and takes[at].drawn.is_faulty {
        expect faulty_rows.any(row => row[0] == "{line.event}" and row[4] == "{at}")
      }
    }
  }

  // Such a line may be tried on both, which examples cover.
  if has_shared_m2(lines) { return }

  // They also cover a borrowed pace that may disagree with the line's source times.
  if lines.any(line => is_uneven(line) and readings(lines, line).size > 1) { return }

  var kept = Map<(Text, Int), Text>()
  var used = Map<(Int, Int), List<Int>>()  // from a take and a line to the frames that they share
  var unlogged = Set<(Text, Int)>()
  for line_at, line in lines {
    card = line.card else continue
    for frame in readings(lines, line).flat_map(reading => frames_used(reading, format).keys()) {
      if take_with(takes, card, frame) is some(at) {
        used.get_or_insert((at, line_at), []).push(frame)
        for near in max(frame - spare, takes[at].start)..min(frame + spare + 1, takes[at].end) {
          kept[(reel(line), near)] = "{at}"
        }
      } else {
        kept[(reel(line), frame)] = ""
        if card != episode.stock_card { unlogged.add((reel(line), frame)) }
      }
    }
  }

  expect listed == kept
  expect unlogged == Set.of(rows_of(text, "Used, but").flat_map(row => {
    start = labels.find(row[1]) else panic("{row[1]} is far from every shot")
    end = labels.find(row[2]) else panic("{row[2]} is far from every shot")
    List.filled_by(end - start, n => (row[0], start + n))
  }))

  // No range could have been joined to one before it, unless the card's day ends between them.
  for row in csv.rows(layout.ranges_csv(report), ',')[1..] {
    start = labels.find(row[1]) else panic("it was found above")
    expect kept.get((row[0], start - 1)) != row[6] or (episode.turn is :midnight and row[6] == "")
  }

  var faulty = List<Text>(), events = Set<Text>()
  for (at, line_at), frames in used {
    line = lines[line_at]
    if takes[at].drawn.is_faulty or line.card != episode.stock_card {
      events.add("{at} {line.event}")
    }

    if not takes[at].drawn.is_faulty { continue }
    sorted = frames.sorted()
    place = "{reel(line)} {labels[sorted[0]]} {labels[sorted[sorted.size - 1] + 1]}"
    event = "{line.event} {line.track_name} {labels[line.program_in]}"
    faulty.push("{event} {takes[at].drawn.scene} {at} {place}")
  }

  expect faulty_rows.map(row => row.join(" ")).sorted() == faulty.sorted()
  expect rows_of(text, "Takes used")
      .flat_map(row => row[4..].map(event => "{row[1]} {event}"))
      .sorted()
    == events.keys().sorted()
  scenes_used = used.keys().map(((at, _)) => takes[at].drawn.scene)
  expect rows_of(text, "Scenes left out").map(row => row.join(" "))
    == [1, 2, 3, 4]
      .filter(scene => not scenes_used.has(scene))
      .map(scene => "{scene} {takes.count(one => one.drawn.scene == scene)}")
  unclear =
    lines.filter(line => line.is_unclear or is_uneven(line) or readings(lines, line).size > 1)
  expect rows_of(text, "Unclear").map(row => row[0])
    == unclear
      .filter(line => line.card is not none and line.card != episode.stock_card)
      .map(line => "{line.event}")
  expect report.needs_attention(selection) == (not faulty.is_empty() or not unlogged.is_empty())
}

test "a report matches a frame-by-frame model" (episode: Episode) { check_against_model(episode) }

// Generated episodes are mostly short, so this one has enough shots to crowd every track and take.
fn busy_episode(seed: u32, format: Format, turn: Turn) -> Episode {
  var rng = random.new(seed)
  takes = List.filled_by(12, _ => DrawnTake {
    card: Card.all[rng.below(2)],
    gap: rng.below(3),
    length: 1 + rng.below(12),
    scene: 1 + rng.below(4),
    is_faulty: rng.below(2) == 0,
  })

  shots = List.filled_by(8, _ => Shot {
    card: Card.all[rng.below(2)],
    track: Track.all[rng.below(Track.all.size)],
    has_other_name: rng.below(2) == 0,
    start: rng.below(61),
    length: 1 + rng.below(12),
    pace: Pace.all[rng.below(Pace.all.size)],
    source_out: SourceOut.all[rng.below(SourceOut.all.size)],
    is_ascending: rng.below(2) == 0,
    dissolve: rng.below(7),
    outgoing: OutgoingLine.all[rng.below(OutgoingLine.all.size)],
  })

  Episode {
    takes,
    first: shots[0],
    rest: shots[1..],
    spare: rng.below(3),
    format,
    turn,
    has_semicolons: rng.below(2) == 0,
    shuffle: if rng.below(2) == 0 { seed } else { none },
    has_early_m2: rng.below(2) == 0,
  }
}

test "a busy episode matches the model" (seed: u32, format: Format, turn: Turn) {
  check_against_model(busy_episode(seed, format, turn))
}

test "an episode with split edits matches the model" (seed: u32, format: Format, turn: Turn) {
  var episode = busy_episode(seed, format, turn), rng = random.new(~seed)
  for edit shot in episode.rest {
    shot.is_split = rng.below(3) > 0
    if rng.below(2) == 0 { shot.pace = :normal }
  }

  check_against_model(episode)
}

test "an episode that leaves out M2 lines matches the model" (
  seed: u32,
  format: Format,
  turn: Turn,
) {
  var episode = busy_episode(seed, format, turn), rng = random.new(~seed)
  for edit shot in episode.rest { shot.lacks_m2 = rng.below(3) > 0 }
  check_against_model(episode)
}

test "an episode whose reels name files matches the model" (seed: u32, format: Format, turn: Turn) {
  var episode = busy_episode(seed, format, turn), rng = random.new(~seed)
  for edit shot in episode.rest { shot.is_split = rng.below(3) == 0 }
  check_against_model(Episode { ..episode, has_file_reels: true })
}

test "an episode with a card of stock matches the model" (
  seed: u32,
  format: Format,
  turn: Turn,
  card: Card,
  has_file_reels: Bool,
) {
  check_against_model(Episode {
    ..busy_episode(seed, format, turn),
    stock_card: card,
    has_file_reels,
  })
}

fn text_with_no_stock(report: Report) -> Text { layout.text(report, report.select(Stock.empty())) }

// Here stock lines share their cards with others. Each is a plain cut, which acts on no other line.
test "stock lines might as well be missing, apart from the ranges, scenes and faulty takes" (
  seed: u32,
) {
  var rng = random.new(seed), whole = "", without = ""
  labels = tick(:film, 601, 96)
  for event in 0..12 {
    is_stock = event > 0 and rng.below(2) == 0
    start = rng.below(80)
    times = [start, start + 1 + rng.below(12), event, event + 6].map(frame => labels[frame])
    name = "{["A", "B", "X"][rng.below(3)]}C1.{if is_stock { "wav" } else { "mov" }}"
    lines = "{event} AX V C {times.join(" ")}\n* FROM CLIP NAME: {name}\n"
    whole.add(lines)
    without.add(if is_stock { "\n\n" } else { lines })
  }

  log = """
    scene,take,card,in,out,status
    1,1,A,{labels[20]},{labels[40]},OK
    2,1,B,{labels[30]},{labels[34]},NG
    """
  report = Report.read(whole, log, :fps_24, 2)
  selection = report.select(stock_of("*.wav"))
  text = layout.text(report, selection)
  with_all = text_with_no_stock(report)
  with_others = text_with_no_stock(Report.read(without, log, :fps_24, 2))
  for title in ["Uses of faulty", "Scenes left out", "Ranges to keep"] {
    expect section_of(text, title) == section_of(with_all, title)
  }

  for title in ["Used, but", "Not traced", "Unclear"] {
    expect section_of(text, title) == section_of(with_others, title)
  }

  expect rows_of(text, "Takes used")
    == rows_of(with_others, "Takes used").filter(row => row[3] == "ok")
      + rows_of(with_all, "Takes used").filter(row => row[3] == "faulty")
  expect report.needs_attention(selection)
    == (rows_of(text, "Uses of faulty").size + rows_of(text, "Used, but").size > 0)
}
