// What each clip of a list plays, as "CARD IN-OUT" in frames, with a ? if that's unclear.
fn plays(list: Str, rate: Rate = :fps_24) -> List<Text> {
  edl.parse(list, rate).clips.map(clip => {
    playback = of(clip, rate)
    runs = playback.spans.map(span => " {span.start}-{span.end}").join("")
    "{clip.card()}{runs}{if playback.is_unclear { "?" } else { "" }}"
  })
}

expect plays("001 A V C 00:00:01:00 00:00:03:00 01:00:00:00 01:00:02:00") == ["A 24-72"]

test "the outgoing clip plays on under a dissolve or a wipe" {
  list = """
    001 A V C 00:00:01:00 00:00:03:00 01:00:00:00 01:00:02:00
    002 A V C 00:00:03:00 00:00:03:00 01:00:02:00 01:00:02:00
    002 B V {each("D", "W001")} 012 00:00:10:00 00:00:11:00 01:00:02:00 01:00:03:00
    """
  expect plays(list) == ["A 24-72", "A 72-84", "B 240-264"]
}

test "a dissolve with no outgoing line comes from the clip that ends there on its track" {
  list = """
    001 A V C 00:00:01:00 00:00:03:00 23:59:58:00 00:00:00:00
    002 S A C 00:00:01:00 00:00:03:00 23:59:58:00 00:00:00:00
    003 B V D 012 00:00:10:00 00:00:11:00 00:00:00:00 00:00:01:00
    """
  expect plays(list) == ["A 24-84", "S 24-72", "B 240-264"]
}

test "picture and sound in one event each dissolve from their own line" {
  list = """
    001 A V C 00:00:01:00 00:00:03:00 01:00:00:00 01:00:02:00
    001 S A C 00:00:01:00 00:00:03:00 01:00:00:00 01:00:02:00
    001 B V D 012 00:00:10:00 00:00:11:00 01:00:02:00 01:00:03:00
    001 T A D 006 00:00:10:00 00:00:11:00 01:00:02:00 01:00:03:00
    """
  expect plays(list) == ["A 24-84", "S 24-78", "B 240-264", "T 240-264"]
}

test "both sides play through a dissolve that's longer than its event" {
  list = """
    001 A V C 00:00:01:00 00:00:01:00 01:00:00:00 01:00:00:00
    001 B V D 048 00:00:10:00 00:00:11:00 01:00:00:00 01:00:01:00
    """
  expect plays(list) == ["A 24-72", "B 240-288"]
}

test "each layer of a key plays its own frames" {
  list = """
    001 A V K B 00:00:01:00 00:00:03:00 01:00:00:00 01:00:02:00
    001 B V K 012 00:00:10:00 00:00:11:00 01:00:00:00 01:00:01:00
    """
  expect plays(list) == ["A 24-72", "B 240-264"]
}

test "if source and program lengths differ, the longer is used" {
  expect plays("001 A V C 00:00:01:00 00:00:02:00 01:00:00:00 01:00:02:00") == ["A 24-72?"]
  expect plays("001 A V C 00:00:01:00 00:00:04:00 01:00:00:00 01:00:02:00") == ["A 24-96?"]
}

test "a sound line in the event doesn't hide the picture that a dissolve comes from" {
  list = """
    001 A V C 00:00:01:00 00:00:03:00 01:00:00:00 01:00:02:00
    002 S A C 00:00:01:00 00:00:03:00 01:00:02:00 01:00:04:00
    002 B V D 012 00:00:10:00 00:00:11:00 01:00:02:00 01:00:03:00
    """
  expect plays(list) == ["A 24-84", "S 24-72", "B 240-264"]
}

test "a sound line in the event doesn't play on to a dissolve that it doesn't reach" {
  list = """
    001 A V C 00:00:01:00 00:00:03:00 23:59:57:00 23:59:59:00
    002 S A C 00:00:01:00 00:00:03:00 {each("23:59:50:00 23:59:52:00", "00:00:00:00 00:00:02:00")}
    002 B V D 012 00:00:10:00 00:00:11:00 23:59:59:00 00:00:00:00
    """
  expect plays(list) == ["A 24-84", "S 24-72", "B 240-264"]
}

// Two seconds of program from 00:00:10:00, which is frame 240.
fn at_speed(source_out: Str, speed: Str, entry: Str = "00:00:10:00", rate: Rate = :fps_24) -> Text {
  list = "001 A V C 00:00:10:00 {source_out} 01:00:00:00 01:00:02:00\nM2 A {speed} {entry}"
  plays(list, rate)[0]
}

test "a speed change plays the same frames whether its source out is true or a filler" {
  expect at_speed(each("00:00:14:00", "00:00:12:00"), "048.0") == "A 240-336"
  expect at_speed(each("00:00:11:00", "00:00:12:00"), "012.0") == "A 240-264"
  expect at_speed(each("00:00:10:00", "00:00:10:01", "00:00:12:00"), "000.0") == "A 240-241"
}

test "a part of a frame counts, and so does a true source out beyond a rounded speed" {
  expect at_speed("00:00:12:00", "030.1") == "A 240-301"
  expect at_speed("00:00:12:14", "030.1") == "A 240-302"
}

test "a part of a frame that's never shown doesn't count beyond a true source out" {
  expect at_speed("00:00:12:12", "030.1") == "A 240-300"
  expect at_speed("00:00:12:12", "-030.1", "00:00:12:11") == "A 240-300"
}

test "a frame that's shown counts, even beyond a true source out" {
  expect at_speed("00:00:12:10", "030.1") == "A 240-299"
  list = "001 A V C 00:00:00:00 00:02:00:00 01:00:00:00 01:01:00:00\nM2 A 048.0 00:00:00:00"
  expect plays(list, :fps_23_976) == ["A 0-2881"]
}

test "a speed that was rounded up to a tenth adds no frame" {
  (out, speed, frames) = each(
    ("00:00:14:00", "048.0", "A 240-336"),
    ("00:00:11:00", "012.0", "A 240-264"),
    ("00:00:20:00", "119.9", "A 240-480"),
  )
  expect at_speed(each(out, "00:00:12:00"), speed, rate: :fps_23_976) == frames
}

test "a speed that was rounded down to a tenth loses no frame" {
  double = "001 A V C 00:00:00:00 00:10:00:00 01:00:00:00 01:10:00:00\nM2 A 059.9 00:00:00:00"
  expect plays(double, :fps_29_97) == ["A 0-36000"]

  // The fifth frame on screen is the source's second, and the source out was rounded down too.
  quarter = "001 A V C 00:00:00:00 00:00:00:01 01:00:00:00 01:00:00:05\nM2 A 006.2 00:00:00:00"
  expect plays(quarter, :fps_25) == ["A 0-2"]
}

type Percent = Int where 1 <= it <= 800
type Steps = Int where 1 <= it <= 40_000
type Fade = Int where 0 <= it <= 100
type SourceOut = filler | rounded_up | rounded_down

// How an editor set up a speed change, and how the editing system writes it.
type Edit {
  rate: Rate,
  percent: Percent,
  is_reverse: Bool,
  length: Steps,
  dissolve: Fade,
  source_out: SourceOut,
  rounds_halves_up: Bool,
}

fn kept_of(set: Edit, entry: Int, out: Int, tenths: Int) -> List<Span> {
  times = [entry, out, 0, set.length].map(frame => set.rate.plain.format(frame))
  list = """
    001 A V C {times.join(" ")}
    M2 A {if set.is_reverse { "-" } else { "" }}{tenths / 10}.{tenths % 10} {times[0]}
    002 BL V D {set.dissolve} {times[2]} {times[2]} {times[3]} {times[3]}
    """
  of(edl.parse(list, set.rate).clips[0], set.rate).spans
}

test "a speed change keeps what the editor saw, however it's rounded" (set: Edit) {
  Edit { rate, percent, length, dissolve, .. } = set
  (entry, sign) = (500_000, if set.is_reverse { -1 } else { 1 })
  out = entry + match set.source_out {
    :filler => length
    :rounded_up => sign * (length * percent).ceil_div(100)
    :rounded_down => sign * (length * percent / 100)
  }

  tenths = (percent * rate.frames + 5 * rate.seconds - if set.rounds_halves_up { 0 } else { 1 })
    / (10 * rate.seconds)
  kept = kept_of(set, entry, out, tenths)
  last = entry + sign * ((length + dissolve - 1) * percent / 100)
  expect kept.any(span => span.start <= min(entry, last) and max(entry, last) < span.end)
}

type Thousandths = Int where 1 <= it <= 200_000

// README.md gives this advice.
test "a spare frame for each 20 seconds covers any speed's rounding" (
  set: Edit,
  speed: Thousandths,
) {
  Edit { rate, length, dissolve, .. } = set
  (entry, sign) = (500_000, if set.is_reverse { -1 } else { 1 })
  (pace, unit) = (speed * rate.seconds, 1000 * rate.frames)
  out = entry + match set.source_out {
    :filler => length
    :rounded_up => sign * (length * pace).ceil_div(unit)
    :rounded_down => sign * (length * pace / unit)
  }

  tenths = (speed + if set.rounds_halves_up { 50 } else { 49 }) / 100
  spare = ((length + dissolve) * rate.seconds).ceil_div(20 * rate.frames)
  last = entry + sign * ((length + dissolve - 1) * pace / unit)
  expect kept_of(set, entry, out, tenths)
    .any(span => span.start - spare <= min(entry, last) and max(entry, last) < span.end + spare)
}

test "a rounded speed adds no frame in reverse, or under a dissolve" {
  expect at_speed("00:00:14:00", "-048.0", "00:00:13:23", :fps_23_976) == "A 240-336"
  list = """
    001 A V C 00:00:10:00 00:00:{each(12, 14)}:00 01:00:00:00 01:00:02:00
    M2 A 048.0 00:00:10:00
    002 B V D 012 00:00:10:00 00:00:11:00 01:00:02:00 01:00:03:00
    """
  expect plays(list, :fps_23_976)[0] == "A 240-360"
}

test "a frame that a dissolve starts partway through is counted once" {
  list = """
    001 A V C 00:00:10:00 00:00:10:{each("01", "02")} 01:00:00:00 01:00:00:03
    M2 A 012.0 00:00:10:00
    002 B V D 005 00:00:10:00 00:00:11:00 01:00:00:03 01:00:01:03
    """
  expect plays(list)[0] == "A 240-244"
}

test "a dissolve carries on from a true source out that's beyond a rounded speed" {
  list = """
    001 A V C 00:00:00:00 00:04:00:00 01:00:00:00 01:02:00:00
    M2 A 059.9 00:00:00:00
    002 B V D 012 00:00:10:00 00:00:11:00 01:02:00:00 01:02:01:00
    """
  expect plays(list, :fps_29_97)[0] == "A 0-7224"
}

test "a reversed clip plays back from its M2 timecode" {
  expect at_speed("00:00:12:00", "-048.0") == "A 145-241"
  expect at_speed("00:00:08:00", "-024.0") == "A 192-241"
  expect at_speed("00:00:12:00", "-024.0", "00:00:11:23") == "A 240-288"
}

test "where the event and its M2 line disagree, the frames of both are used" {
  expect at_speed("00:00:12:00", "-024.0") == "A 193-288?"
  expect at_speed("00:00:20:00", "048.0") == "A 240-480?"
  expect at_speed("00:00:14:00", "048.0", "00:00:20:00") == "A 240-336 480-576?"
}

test "a clip with two different M2 lines is kept both ways, and is unclear" {
  list = "001 A V C 00:00:10:00 00:00:12:00 01:00:00:00 01:00:02:00\nM2 A 012.0 00:00:10:00"
  expect plays("{list}\nM2 A 096.0 00:00:10:00") == ["A 240-432?"]
  expect plays("{list}\nM2 A 012.0 00:00:10:00") == ["A 240-264"]
}

test "a speed is measured against the true frame rate" {
  list = "001 A V C 00:00:00:00 00:01:00:00 01:00:00:00 01:01:00:00\nM2 A 059.94 00:00:00:00"
  expect plays(list, :fps_29_97) == ["A 0-3600"]
}

test "an M2 timecode may be across midnight from the source in" {
  list = "001 A V C 23:59:59:00 00:00:01:00 01:00:00:00 01:00:02:00\nM2 A -024.0 00:00:00:23"
  expect plays(list) == ["A 2073576-2073624"]
}

test "a reversed clip's source out may be on the day before its in" {
  (speed, out, frames) = each(
    ("-024.0", "23:59:59:00", "A -24-25"),
    ("-048.0", "23:59:57:00", "A -72-25"),
    ("-018.0", "23:59:59:12", "A -12-25"),
  )
  list = "001 A V C 00:00:01:00 {out} 01:00:00:00 01:00:02:00\nM2 A {speed} 00:00:01:00"
  expect plays(list) == [frames]
}

test "source times that run backwards across midnight are kept, even with no reversing M2 line" {
  line = "001 A V C 00:00:01:00 23:59:59:00 01:00:00:00 01:00:02:00"
  expect plays("{line}{each("", "\nM2 A 024.0 00:00:01:00")}") == ["A -24-72?"]
}

type Nearby = Int where -100 <= it <= 100

// A line's source times and its M2 line, in frames from any time of day.
type Around { source_in: Nearby, source_out: Nearby, length: Fade, m2: (Nearby, Nearby)? }

fn plays_around(line: Around, time: Int) -> List<Int> {
  counting = Rate.fps_24.plain
  times = [time + line.source_in, time + line.source_out, 0, line.length]
  var list = "001 A V C {times.map(frame => counting.format(frame)).join(" ")}"
  if line.m2 is some((speed, entry)) { list.add("\nM2 A {speed} {counting.format(time + entry)}") }
  clip = edl.parse(list, :fps_24).clips[0]
  of(clip, :fps_24).spans.flat_map(span => [span.start - clip.source_in, span.end - clip.source_in])
}

test "a clip plays the same around midnight as around noon" (line: Around) {
  expect plays_around(line, 0) == plays_around(line, 12 * 3600 * 24)
}

test "an M2 line can reverse a clip across midnight by more than an hour" {
  list = "001 A V C 01:00:00:00 23:00:00:00 01:00:00:00 03:00:00:00\nM2 A -024.0 01:00:00:00"
  expect plays(list) == ["A -86400-86401"]
}

test "a clip that really plays over 12 hours of its source keeps them" {
  line = "001 A V C 01:00:00:00 14:00:00:00 01:00:00:00 01:13:00:00"
  expect plays("{line}\nM2 A 1440.0 01:00:00:00") == ["A 86400-1209600"]
  expect plays("{line}\nM2 A -1440.0 13:59:59:23") == ["A -1987200--864000 86400-1209600?"]
  expect plays(line) == ["A 86400-1209600?"]
  expect plays("001 A V C 00:00:00:00 23:30:00:00 00:00:00:00 23:30:00:00") == ["A 0-2030400"]
}

test "a clip that's reversed across midnight doesn't take the other side's M2 line" {
  list = """
    001 A V C 00:00:01:00 23:59:59:00 01:00:00:00 01:00:02:00
    001 A V D 012 00:00:10:00 00:00:11:00 01:00:02:00 01:00:03:00
    M2 A -024.0 00:00:10:23
    M2 A -024.0 00:00:01:00
    """
  expect plays(list) == ["A -36-25", "A 240-264"]
}

test "each side of a dissolve on one card gets its own speed" {
  list = """
    001 A V C 00:00:03:00 00:00:03:00 01:00:02:00 01:00:02:00
    001 A V D 012 00:00:10:00 00:00:11:00 01:00:02:00 01:00:03:00
    M2 A 072.0 00:00:10:00
    M2 A {each("048.0", "+48")} 00:00:03:00
    """
  expect plays(list) == ["A 72-96", "A 240-312"]
}

test "an M2 line that fits both sides of a dissolve is tried on both" {
  list = """
    001 A V C 00:00:10:00 00:00:10:00 01:00:02:00 01:00:02:00
    001 A V D 012 00:00:10:00 00:00:11:00 01:00:02:00 01:00:03:00
    M2 A 012.0 00:00:10:00
    """
  expect plays(list) == ["A 240-252?", "A 240-264?"]
}

test "a dissolve into a rewind from the same frame keeps the frames that play on under it" {
  list = """
    001 A V C 00:00:10:23 00:00:10:23 01:00:02:00 01:00:02:00
    001 A V D 012 00:00:10:00 00:00:11:00 01:00:02:00 01:00:03:00
    M2 A -024.0 00:00:10:23
    """
  expect plays(list) == ["A 252-275?", "A 240-264?"]
}

test "a slow rewind keeps its M2 line, even if its source length was rounded down to nothing" {
  list = """
    001 A V C 00:00:10:00 00:00:10:00 01:00:02:00 01:00:02:00
    001 A V D 001 00:00:10:01 00:00:10:01 01:00:02:00 01:00:02:01
    M2 A -012.0 00:00:10:00
    """
  expect plays(list) == ["A 240-241?", "A 240-242?"]
}

test "a clip keeps its speed under a dissolve whose outgoing line doesn't repeat it" {
  list = """
    001 A V C 00:00:10:00 00:00:12:00 01:00:00:00 01:00:02:00
    M2 A {each("048.0", "-048.0")} 00:00:10:00
    002 A V C 00:00:12:00 00:00:12:00 01:00:02:00 01:00:02:00
    002 B V D 012 00:00:10:00 00:00:11:00 01:00:02:00 01:00:03:00
    """
  expect plays(list)[0] == if list.contains("-048") { "A 121-241" } else { "A 240-360" }
  expect plays(list)[1] == "A 288-300?"
}

const picture = "001 A V C 00:00:10:00 00:00:12:00 01:00:00:00 01:00:02:00"
const sound = "001 A A C 00:00:20:00 00:00:21:00 01:00:01:00 01:00:02:00"
const double_speed = "M2 A 048.0 00:00:10:00"

test "a split edit's other line is kept both ways from its own source in, wherever it's listed" {
  expect plays("{sound}\n{picture}\n{double_speed}") == ["A 480-528?", "A 240-336"]
  expect plays("{picture}\n{double_speed}\n{sound}") == ["A 240-336", "A 480-528?"]
  (speed, frames) = each(("-048.0", "A 433-504?"), ("012.0", "A 480-504?"), ("0", "A 480-504?"))
  expect plays("{picture}\n{sound}\nM2 A {speed} 00:00:10:00")[1] == frames
}

test "a line borrows no speed from another event, another reel or its own channel" {
  other = sound.replace("001 A A", each("002 A A", "001 B A", "001 A V", "001 A AA/V"))
  expect plays("{other}\n{picture}\n{double_speed}")[0].ends_with(" 480-504")
}

test "a borrowed speed isn't lent on" {
  lines = [picture.replace(" V ", " B "), sound.replace("A A", "A A2"), sound, double_speed]
  expect plays(lines.join("\n")) == ["A 240-336", "A 480-528?", "A 480-504"]
}

test "a borrowed reverse doesn't move a source out to the day before" {
  long = sound.replace("00:00:21:00", "13:00:00:00")
  expect plays("{picture}\n{long}\nM2 A -048.0 00:00:10:00")[1] == "A 433-1123200?"
}

const fast_clip =
  "001 A V C 00:00:10:00 00:00:14:00 01:00:00:00 01:00:02:00\nM2 A 048.0 00:00:10:00"

const dissolve_from_it = """
  002 A V C 00:00:14:00 00:00:14:00 01:00:02:00 01:00:02:00
  002 B V D 024 00:00:10:00 00:00:11:00 01:00:02:00 01:00:03:00
  """

test "a clip keeps its speed under a dissolve that's listed above it" {
  expect plays("{dissolve_from_it}\n{fast_clip}") == ["A 336-360?", "B 240-264", "A 240-384"]
}

test "a clip with picture and sound keeps its speed under a dissolve of the picture" {
  clip = fast_clip.replace(" V ", " {each("B", "A/V", "A2/V", "AA/V", "v")} ")
  expect plays("{clip}\n{dissolve_from_it}") == ["A 240-384", "A 336-360?", "B 240-264"]
}

// Two seconds of program from frame 240, with no M2 line.
fn uneven(source_out: Str) -> Text { "001 A V C 00:00:10:00 {source_out} 01:00:00:00 01:00:02:00" }

const bare_dissolve = "002 B V D 024 00:00:10:00 00:00:11:00 01:00:02:00 01:00:03:00"

test "a clip whose lengths differ plays on at their speed, and at normal speed only once" {
  (out, alone, replaced, outgoing) = each(
    ("00:00:14:00", "A 240-384?", "A 240-384?", "A 336-360?"),
    ("00:00:12:01", "A 240-314?", "A 240-314?", "A 289-313?"),
    ("00:00:11:00", "A 240-312?", "A 240-288?", "A 264-288?"),
    ("00:00:10:00", "A 240-312?", "A 240-288?", "A 240-264?"),
    ("00:00:08:00", "A 168-312?", "A 168-288?", "A 192-216?"),
  )
  expect plays("{uneven(out)}\n{bare_dissolve}") == [alone, "B 240-264"]
  expect plays("{dissolve_from_it.replace("00:00:14:00", out)}\n{uneven(out)}")
    == [outgoing, "B 240-264", replaced]
}

test "an incoming clip keeps the speed that its lengths imply, if it has a program length" {
  list = """
    001 A V C 00:00:01:00 00:00:03:00 01:00:00:00 01:00:00:00
    001 B V D 048 00:00:10:00 00:00:12:00 01:00:00:00 01:00:01:00
    """
  expect plays(list) == ["A 24-120?", "B 240-336?"]
}

test "a borrowed speed doesn't displace the one that a line's lengths imply, but its own does" {
  slow = "{sound}\nM2 A 012.0 00:00:20:00"
  expect plays("{uneven("00:00:16:00")}\n{slow}\n{bare_dissolve}")[0] == "A 240-456?"
  own = "M2 A 012.0 00:00:10:00"
  expect plays("{uneven("00:00:16:00")}\n{own}\n{bare_dissolve}")[0] == "A 240-396?"
}

test "an M2 line that may be another line's doesn't displace the speed that lengths imply" {
  slow = "001 A A C 00:00:10:00 00:00:10:12 01:00:00:00 01:00:01:00\nM2 A 012.0 00:00:10:00"
  expect plays("{uneven("00:00:16:00")}\n{slow}\n{bare_dissolve}")[0] == "A 240-456?"
}

test "a clip can't run on for more than a day of its source" {
  list = "{uneven("12:00:00:00")}\n{bare_dissolve.replace("024", each("100", "4294967295"))}"
  expect plays(list) fails input.Mistake { line: some(1), .. }
}

test "both layers of a key play on under a dissolve with no outgoing line" {
  list = """
    001 A V K B 00:00:01:00 00:00:03:00 01:00:00:00 01:00:02:00
    001 T V K 000 00:00:01:00 00:00:02:00 01:00:01:00 01:00:02:00
    002 B V D 012 00:00:10:00 00:00:11:00 01:00:02:00 01:00:03:00
    """
  expect plays(list) == ["A 24-84", "T 24-60", "B 240-264"]
}

test "a dissolve of picture and sound comes from the outgoing lines of both" {
  list = """
    001 A V C 00:00:01:00 00:00:01:00 01:00:00:00 01:00:00:00
    001 S AA C 00:00:01:00 00:00:01:00 01:00:00:00 01:00:00:00
    001 B AA/V D 012 00:00:10:00 00:00:11:00 01:00:00:00 01:00:01:00
    """
  expect plays(list) == ["A 24-36", "S 24-36", "B 240-264"]
}

test "a clip can't play more than a day of its source" {
  speed = each("9999999.0", "70000000000000.0")
  expect at_speed("00:00:12:00", speed) fails input.Mistake { line: some(1), .. }
}

test "a dissolve of any length is refused without a panic, if it's over a day" {
  list = """
    001 A V C 00:00:01:00 00:00:02:00 01:00:00:00 01:00:01:00
    001 B V D {each(2_073_601, 1 << 56)} 00:00:10:00 00:00:11:00 01:00:02:00 01:00:03:00
    """
  expect plays(list) fails input.Mistake { .. }
}
