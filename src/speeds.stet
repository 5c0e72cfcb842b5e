// Speed changes. An M2 line follows its event, and names a reel, a speed and a source timecode.
part of edl

type FramesPerSecond = Decimal(3)

fn Reader.read_speed(edit self, words: [Str], line: Int) {
  sides = M2Line.read(words, @rate, line).choose_sides(@clips)
  for side in sides {
    edit clip = @clips[side.at]
    clip.add_speed(side.speed)
    if sides.size > 1 { clip.is_speed_unsure = true }
  }
}

// `entry` is still text, since which frame it names depends on how a clip is counted.
type M2Line { line: Int, reel: Text, thousandths: Size, is_reverse: Bool, entry: Text }

fn M2Line.read(words: [Str], rate: Rate, line: Int) -> M2Line {
  [_, reel, speed, entry] =
    words else fail mistake(line, "an M2 line needs a reel, a speed and a timecode")
  thousandths = read_thousandths(speed.trim_prefix("-"), rate)
    else fail mistake(line, "\"{speed}\" isn't a speed such as 048.0")
  is_reverse = speed.starts_with("-")
  M2Line { line, reel: input.normalize(reel), thousandths, is_reverse, entry }
}

// Both sides of a dissolve may be on one reel, and then only the timecode tells them apart. The
// line is about the side that can start there, or else the nearer, and is tried on all that fit as
// well.
fn M2Line.choose_sides(self, clips: [Clip]) -> List<Side> {
  var sides = List<Side>()
  for at in event_start(clips)..clips.size {
    if clips[at].reel == @reel { sides.push(@side(at, clips[at])) }
  }

  starting = sides.filter(side => side.can_start and side.has_timecode)
  if not starting.is_empty() { return starting }

  nearest = sides.min_by(side => side.gap)
    else fail mistake(@line, "the event above this M2 line doesn't use reel {@reel}")

  // A timecode that drop-frame skips goes to a non-drop side, unless a drop-frame one is nearer.
  chosen = sides.filter(side => side.gap == nearest.gap and side.has_timecode)
  if chosen.is_empty() {
    fail mistake(@line, clips[nearest.at].counting.no_such_frame(@entry))
  }

  chosen
}

// How an M2 line fits the clip at `at`. If that clip skips the timecode, it's judged by the next
// frame.
type Side {
  at: Size,
  speed: Speed,
  has_timecode: Bool,
  can_start: Bool,
  gap: Int,  // from the frame to the clip's source times, or 0 if it can start there
}

fn M2Line.side(self, at: Size, clip: Clip) -> Side {
  after_skipped = clip.counting.frame_after_skipped(@entry)
  frame = clip.nearest(after_skipped else input.frame(clip.counting, @entry, @line))
  speed = Speed { entry: frame, thousandths: @thousandths, is_reverse: @is_reverse }
  source_out = clip.source_in + clip.source_length_at(speed)
  (low, high) = (min(clip.source_in, source_out), max(clip.source_in, source_out))

  // A reversed clip may have its source times in rising order, and then it starts at its out.
  starts_at_out = @is_reverse and source_out == high and high - 1 <= frame <= high
  can_start = frame == clip.source_in or starts_at_out
  gap = if can_start { 0 } else { max(max(low - frame, frame - high), 0) }
  Side { at, speed, has_timecode: after_skipped is none, can_start, gap }
}

// Unless an M2 line is surely the clip's own, lengths that differ may be what gives its speed.
pub fn Clip.has_implied_speed(self) -> Bool {
  (@speeds.is_empty() or @is_speed_unsure)
    and @program_length > 0
    and @source_length != @program_length
}

// A split edit may have one M2 line for both its picture and its sound. Which lines have none of
// their own is only known once the whole event has been read.
fn with_borrowed_speeds(lines: [Clip]) -> List<Clip> {
  claim result.size == lines.size
  claim every i, line in lines { only_gains_speeds(line, result[i]) }

  var clips = copy lines, end = lines.size
  while end > 0 {
    start = event_start(lines[..end])
    lenders = lines[start..end].filter(line => not line.speeds.is_empty())
    for at in start..end { clips[at] = lines[at].with_speeds_of(lenders) }

    end = start
  }

  clips
}

// The clip is that line. If the line has no speeds, the clip may have some besides normal speed.
spec fn only_gains_speeds(line: Clip, clip: Clip) -> Bool {
  identical(clip, line)
    or (line.speeds.is_empty()
      and identical(clip, Clip { ..line, speeds: clip.speeds, is_speed_unsure: true }))
}

fn Clip.with_speeds_of(self, lenders: [Clip]) -> Clip {
  claim only_gains_speeds(self, result)

  if not @speeds.is_empty() { return self }

  var borrowed = Set<Speed>()
  for lender in lenders {
    if lender.reel != @reel or @shares_a_channel_with(lender) { continue }
    for speed in lender.speeds { borrowed.add(Speed { ..speed, entry: @source_in }) }
  }

  // Unlike `add_speed`, this leaves the source times as they are, since the speed may be normal.
  if borrowed.is_empty() { return self }
  Clip { ..self, speeds: borrowed.keys(), is_speed_unsure: true }
}

fn Clip.add_speed(edit self, speed: Speed) {
  spec day_length = (old @counting).frames_per_day()
  claim @source_length == old @source_length or @source_length == old @source_length - day_length
  claim if speed.is_reverse and @is_under_half_a_day(speed) and old @source_length < day_length {
    @source_length <= day_length / 2
  }

  @speeds.push_unique(speed)
  @source_length = @source_length_at(speed)
}

// A reversed clip's source out may be before its in. If midnight lies between them, the out seems
// to be most of a day later, and only the M2 line shows that it isn't.
fn Clip.source_length_at(self, speed: Speed) -> Int {
  day = @counting.frames_per_day()
  is_day_before = speed.is_reverse and @source_length > day / 2 and @is_under_half_a_day(speed)
  if is_day_before { @source_length - day } else { @source_length }
}

// Whether the clip takes at most 12 hours of both the program and, at that speed, its source.
fn Clip.is_under_half_a_day(self, speed: Speed) -> Bool {
  claim result
    == (2 * @program_length <= @counting.frames_per_day()
      and 2 * max(@program_length, 1) * speed.thousandths
        <= @counting.frames_per_day() * 1000 * @counting.per_second)

  half = @counting.frames_per_day() / 2
  @program_length <= half
    and speed.thousandths <= half * 1000 * @counting.per_second / max(@program_length, 1)
}

// Editors set a speed as a percentage, which the M2 line rounds to a tenth of a frame each second.
// If that may have slowed it, as 059.9 does 200% at 29.97 fps, this is the editor's speed, since a
// faster clip passes every frame that a slower one would.
fn read_thousandths(text: Str, rate: Rate) -> Size? {
  written = try Size.of((try FramesPerSecond.read(text)).units)
  percent = try written.mul_div(rate.seconds, 10 * rate.frames, :ceiling)
  meant = try percent.mul_div(10 * rate.frames, rate.seconds, :ceiling)
  if meant - written <= 50 { Size.of(meant) } else { written }
}

// The frame with that time of day that's nearest the clip's source in, which may be across
// midnight.
fn Clip.nearest(self, frame: Int) -> Int {
  day = @counting.frames_per_day()
  @source_in + (frame - @source_in + day / 2).floor_mod(day) - day / 2
}
