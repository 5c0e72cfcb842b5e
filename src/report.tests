// Compares whole reports with a model that plays a made-up cut one frame at a time. The model calls
// none of the program's code. It numbers frames from a start that the test chooses, and finds their
// timecodes by ticking a clock.
import csv

// The true rate is in thousandths of a frame each second.
table Format  | label: Str | per_second: Int | thousandths: Int | skipped: Int {
  film_pulled | "23.976"   | 24              | 23_976           | 0
  film        | "24"       | 24              | 24_000           | 0
  pal         | "25"       | 25              | 25_000           | 0
  ntsc        | "29.97"    | 30              | 29_970           | 0
  ntsc_drop   | "29.97"    | 30              | 29_970           | 2
  thirty      | "30"       | 30              | 30_000           | 0
  thirty_drop | "30"       | 30              | 30_000           | 2
  fifty       | "50"       | 50              | 50_000           | 0
  fast        | "59.94"    | 60              | 59_940           | 0
  fast_drop   | "59.94"    | 60              | 59_940           | 4
  sixty       | "60"       | 60              | 60_000           | 0
  sixty_drop  | "60"       | 60              | 60_000           | 4
}

// The minute that starts while the cards are recording. Drop-frame skips numbers only at the first.
table Turn     | minute: Int {
  odd_minute   | 601
  tenth_minute | 610
  midnight     | 1440
}

type Card = a | b
type Few = Int where 0 <= it <= 6
type Length = Int where 1 <= it <= 12
type Place = Int where 0 <= it <= 60
type SceneNumber = Int where 1 <= it <= 4

table Pace | percent: Int {
  normal   | 100
  double   | 200
  half     | 50
  quarter  | 25
  brisk    | 150
  frozen   | 0
  rewound  | -200
  drifting | -50
}

type DrawnTake { card: Card, gap: Few, length: Length, scene: SceneNumber, is_faulty: Bool }
type Shot { card: Card, start: Place, length: Length, pace: Pace, dissolve: Few }
type ModelTake { drawn: DrawnTake, start: Int, end: Int }

// The timecodes of a run of frames, from four seconds before a minute starts.
fn tick(format: Format, before_minute: Int, count: Int) -> List<Text> {
  var labels = List<Text>(), second = before_minute * 60 - 4
  mark = if format.skipped > 0 { ";" } else { ":" }
  while labels.size < count {
    time = [second / 3600 % 24, second / 60 % 60, second % 60].map(n => n.zero_pad(2)).join(":")
    first = if second % 60 == 0 and second % 600 != 0 { format.skipped } else { 0 }
    for frame in first..format.per_second { labels.push("{time}{mark}{frame.zero_pad(2)}") }
    second += 1
  }

  labels
}

// The speed as an M2 line has it, in tenths of a frame each second.
fn tenths(pace: Pace, format: Format) -> Int {
  (pace.percent.abs() * format.thousandths + 5000) / 10_000
}

fn m2_line(card: Str, pace: Pace, format: Format, entry: Str) -> Text {
  if pace is :normal { return "" }
  sign = if pace.percent < 0 { "-" } else { "" }
  speed = tenths(pace, format)
  "M2 {card} {sign}{(speed / 10).zero_pad(3)}.{speed % 10} {entry}\n"
}

fn lay_out(drawn: [DrawnTake], origin: Int) -> List<ModelTake> {
  var takes = List<ModelTake>()
  for one in drawn {
    start = (takes.last_where(other => other.drawn.card == one.card)?.end else origin) + one.gap
    takes.push(ModelTake { drawn: one, start, end: start + one.length })
  }

  takes
}

// A take's number is its position, so that it names one take.
fn log_text(takes: [ModelTake], labels: [Text]) -> Text {
  var text = "scene,take,card,in,out,status\n1,,,,,\n2,,,,,\n3,,,,,\n4,,,,,\n"
  for at, one in takes {
    status = if one.drawn.is_faulty { "NG" } else { "OK" }
    times = "{labels[one.start]},{labels[one.end]}"
    text.add("{one.drawn.scene},{at},{one.drawn.card.name},{times},{status}\n")
  }

  text
}

// The dissolve into a shot. The first has nothing to come from.
fn dissolve_into(shots: [Shot], at: Int) -> Int {
  if 0 < at < shots.size { shots[at].dissolve } else { 0 }
}

// Every source out is written as if the speed were normal, so it gives no help.
fn edl_text(shots: [Shot], origin: Int, format: Format, labels: [Text]) -> Text {
  var text = "", now = origin
  for at, shot in shots {
    dissolve = dissolve_into(shots, at)
    kind = if dissolve > 0 { "D {dissolve}" } else { "C" }
    start = origin + shot.start
    times = [start, start + shot.length, now, now + shot.length].map(frame => labels[frame])
    text.add("{at} {shot.card.name} V {kind} {times.join(" ")}\n")
    text.add(m2_line(shot.card.name, shot.pace, format, labels[start]))
    now += shot.length
  }

  text
}

// The frames that pass while a shot is on screen, in steps of a quarter of a frame.
fn frames_of(shots: [Shot], at: Int, origin: Int) -> List<Int> {
  shot = shots[at]
  on_screen = max(shot.length + dissolve_into(shots, at + 1), dissolve_into(shots, at))
  var frames: List<Int> = [origin + shot.start]
  for quarter in 0..on_screen * shot.pace.percent.abs() / 25 {
    frames.push_unique(origin + shot.start + shot.pace.percent.sign() * (quarter / 4))
  }

  frames
}

// The words of each row in one section of the printed report.
fn rows_of(report: Str, title: Str) -> List<List<Text>> {
  part =
    report.split_text("\n\n").first_where(one => one.starts_with(title)) else panic("no {title}")
  lines = part.lines()
  lines[min(2, lines.size)..].map(line => line.words().map(word => "{word}"))
}

test "a report matches a frame-by-frame model" (
  drawn: List<DrawnTake>,
  first: Shot,
  rest: List<Shot>,
  spare: Few,
  format: Format,
  turn: Turn,
  has_semicolons: Bool,
) {
  origin = 4 * format.per_second - 20
  takes = lay_out(drawn, origin)
  shots = [first] + rest
  labels = tick(format, turn.minute, origin + 150 + 18 * (drawn.size + shots.size))

  var kept = Map<(Text, Int), Text>()  // from a card and a frame to the take's number
  var used = Set<(Int, Int)>()         // takes, each with an event that uses it
  for event, shot in shots {
    card = shot.card.name.upper_ascii()
    for frame in frames_of(shots, event, origin) {
      found = takes.find_where(one => one.drawn.card == shot.card and one.start <= frame < one.end)
      if found is some(at) {
        used.add((at, event))
        for near in max(frame - spare, takes[at].start)..min(frame + spare + 1, takes[at].end) {
          kept[(card, near)] = "{at}"
        }
      } else {
        kept[(card, frame)] = ""
      }
    }
  }

  var list = edl_text(shots, origin, format, labels), log = log_text(takes, labels)
  if format.skipped > 0 and not has_semicolons {
    list = "FCM: DROP FRAME\n{list.replace(";", ":")}"
    log = log.replace(";", ":")
  }

  rate = Rate.from_label(format.label) else panic("the model has only known rates")
  cut = edl.parse(list, rate)
  report = Report(cut, shooting_log.parse(log, rate, cut.countings), rate, spare)

  var listed = Map<(Text, Int), Text>()
  for row in csv.rows(report.ranges_csv(), ',')[1..] {
    start = labels.find(row[1]) else panic("{row[1]} is far from every shot")
    size = row[3].to_int() else panic("the length is a number")
    expect labels[start + size] == row[2]
    for frame in start..start + size {
      expect not listed.has((row[0], frame))
      listed[(row[0], frame)] = row[6]
    }

    // The range couldn't have been joined to one before it, unless the card's day ends between
    // them.
    expect kept.get((row[0], start - 1)) != row[6] or (turn is :midnight and row[6] == "")
  }

  expect listed == kept

  text = report.text()
  faulty = used.filter(((at, _)) => takes[at].drawn.is_faulty)
  expect rows_of(text, "Uses of faulty takes").map(row => "{row[4]} {row[0]}").sorted()
    == faulty.map(((at, event)) => "{at} {event}").sorted()
  expect rows_of(text, "Takes used")
      .flat_map(row => row[4..].map(event => "{row[1]} {event}"))
      .sorted()
    == used.map(((at, event)) => "{at} {event}").sorted()
  left_out = [1, 2, 3, 4].filter(scene => not used.any(((at, _)) => takes[at].drawn.scene == scene))
  expect rows_of(text, "Scenes left out").map(row => row[0]) == left_out.map(scene => "{scene}")
  expect rows_of(text, "Unclear").is_empty()
  expect report.needs_attention() == (not faulty.is_empty() or kept.values().has(""))
}
