// Compares whole reports with a model that plays a made-up cut one frame at a time. The model calls
// none of the program's code. It counts frames at 24 fps from an origin that the test chooses.
import csv

const day = 24 * 3600 * 24

type Card = a | b
type Few = Int where 0 <= it <= 6
type Length = Int where 1 <= it <= 12
type Place = Int where 0 <= it <= 60
type SceneNumber = Int where 1 <= it <= 4

table Pace | halves: Int | m2: Str? {
  normal   | 2           | none
  double   | 4           | "048.0"
  half     | 1           | "012.0"
  frozen   | 0           | "000.0"
  rewound  | -4          | "-048.0"
}

type DrawnTake { card: Card, gap: Few, length: Length, scene: SceneNumber, is_faulty: Bool }
type Shot { card: Card, start: Place, length: Length, pace: Pace, dissolve: Few }
type ModelTake { drawn: DrawnTake, start: Int, end: Int }

fn written(frame: Int) -> Text {
  n = frame.floor_mod(day)
  [n / 86_400, n / 1440 % 60, n / 24 % 60, n % 24].map(part => part.zero_pad(2)).join(":")
}

fn frame_of(text: Str) -> Int {
  parts = text.split(':').map(part => part.to_int() else panic("a timecode has numbers"))
  ((parts[0] * 60 + parts[1]) * 60 + parts[2]) * 24 + parts[3]
}

fn lay_out(drawn: [DrawnTake], origin: Int) -> List<ModelTake> {
  var takes = List<ModelTake>()
  for one in drawn {
    start = (takes.last_where(other => other.drawn.card == one.card)?.end else origin) + one.gap
    takes.push(ModelTake { drawn: one, start, end: start + one.length })
  }

  takes
}

// A take's number is its position, so that it names one take.
fn log_text(takes: [ModelTake]) -> Text {
  var text = "scene,take,card,in,out,status\n1,,,,,\n2,,,,,\n3,,,,,\n4,,,,,\n"
  for at, one in takes {
    status = if one.drawn.is_faulty { "NG" } else { "OK" }
    times = "{written(one.start)},{written(one.end)}"
    text.add("{one.drawn.scene},{at},{one.drawn.card.name},{times},{status}\n")
  }

  text
}

// The dissolve into a shot. The first has nothing to come from.
fn dissolve_into(shots: [Shot], at: Int) -> Int {
  if 0 < at < shots.size { shots[at].dissolve } else { 0 }
}

// Every source out is written as if the speed were normal, so it gives no help.
fn edl_text(shots: [Shot], origin: Int) -> Text {
  var text = "", now = 86_400
  for at, shot in shots {
    dissolve = dissolve_into(shots, at)
    kind = if dissolve > 0 { "D {dissolve}" } else { "C" }
    start = origin + shot.start
    times = [start, start + shot.length, now, now + shot.length].map(frame => written(frame))
    text.add("{at} {shot.card.name} V {kind} {times.join(" ")}\n")
    if shot.pace.m2 is some(speed) { text.add("M2 {shot.card.name} {speed} {written(start)}\n") }
    now += shot.length
  }

  text
}

// The frames that pass while a shot is on screen, in steps of half a frame.
fn frames_of(shots: [Shot], at: Int, origin: Int) -> List<Int> {
  shot = shots[at]
  on_screen = max(shot.length + dissolve_into(shots, at + 1), dissolve_into(shots, at))
  var frames: List<Int> = [origin + shot.start]
  for half in 0..on_screen * shot.pace.halves.abs() {
    frames.push_unique(origin + shot.start + shot.pace.halves.sign() * (half / 2))
  }

  frames
}

// The words of each row in one section of the printed report.
fn rows_of(report: Str, title: Str) -> List<List<Text>> {
  part =
    report.split_text("\n\n").first_where(one => one.starts_with(title)) else panic("no {title}")
  lines = part.lines()
  lines[min(2, lines.size)..].map(line => line.words().map(word => "{word}"))
}

test "a report matches a frame-by-frame model" (
  drawn: List<DrawnTake>,
  first: Shot,
  rest: List<Shot>,
  spare: Few,
  is_at_midnight: Bool,
) {
  origin = if is_at_midnight { day - 20 } else { 864_000 }
  takes = lay_out(drawn, origin)
  shots = [first] + rest

  var kept = Map<(Text, Int), Text>()  // from a card and a time of day to the take's number
  var used = Set<(Int, Int)>()         // takes, each with an event that uses it
  for event, shot in shots {
    card = shot.card.name.upper_ascii()
    for frame in frames_of(shots, event, origin) {
      found = takes.find_where(one => one.drawn.card == shot.card and one.start <= frame < one.end)
      if found is some(at) {
        used.add((at, event))
        for near in max(frame - spare, takes[at].start)..min(frame + spare + 1, takes[at].end) {
          kept[(card, near % day)] = "{at}"
        }
      } else {
        kept[(card, frame % day)] = ""
      }
    }
  }

  cut = edl.parse(edl_text(shots, origin), :fps_24)
  report = Report(cut, shooting_log.parse(log_text(takes), :fps_24, cut.countings), :fps_24, spare)

  var listed = Map<(Text, Int), Text>()
  for row in csv.rows(report.ranges_csv(), ',')[1..] {
    start = frame_of(row[1])
    size = row[3].to_int() else panic("the length is a number")
    expect written(start + size) == row[2]
    for frame in start..start + size {
      expect not listed.has((row[0], frame % day))
      listed[(row[0], frame % day)] = row[6]
    }

    // The range couldn't have been joined to one before it, unless the card's day ends between
    // them.
    expect kept.get((row[0], (start - 1).floor_mod(day))) != row[6]
      or (is_at_midnight and row[6] == "")
  }

  expect listed == kept

  text = report.text()
  faulty = used.filter(((at, _)) => takes[at].drawn.is_faulty)
  expect rows_of(text, "Uses of faulty takes").map(row => "{row[4]} {row[0]}").sorted()
    == faulty.map(((at, event)) => "{at} {event}").sorted()
  expect rows_of(text, "Takes used")
      .flat_map(row => row[4..].map(event => "{row[1]} {event}"))
      .sorted()
    == used.map(((at, event)) => "{at} {event}").sorted()
  left_out = [1, 2, 3, 4].filter(scene => not used.any(((at, _)) => takes[at].drawn.scene == scene))
  expect rows_of(text, "Scenes left out").map(row => row[0]) == left_out.map(scene => "{scene}")
  expect rows_of(text, "Unclear").is_empty()
  expect report.needs_attention() == (not faulty.is_empty() or kept.values().has(""))
}
