// Speed changes. An M2 line follows its event, and names a reel, a speed and a source timecode.
part of edl

type FramesPerSecond = Decimal(3)

fn Reader.read_speed(edit self, words: [Str], line: Int) {
  [_, written_reel, written_speed, written_entry] =
    words else fail mistake(line, "an M2 line needs a reel, a speed and a timecode")
  thousandths = read_thousandths(written_speed.trim_prefix("-"), @rate)
    else fail mistake(line, "\"{written_speed}\" isn't a speed such as 048.0")
  is_reverse = written_speed.starts_with("-")

  reel = input.card_name(written_reel)
  var candidates = List<Candidate>()
  for at in event_start(@clips)..@clips.size {
    invariant every candidate in candidates { is_fresh(candidate.clip) }

    if @clips[at].reel != reel { continue }
    var clip = @clips[at]
    var refusal: Mistake? = none
    frame = input.frame(clip.counting, written_entry, line) catch e {
      refusal = e
      clip.counting.frame_after_skipped(written_entry) else fail e
    }

    speed = Speed { entry: clip.nearest(frame), thousandths, is_reverse }
    clip.add_speed(speed)

    // A clip can't start on a timecode that it skips, and gives way to one that's as near.
    distance = clip.distance_to(speed)
    rank = if refusal is none { (distance, false) } else { (max(distance, 1), true) }
    candidates.push(Candidate { at, rank, clip, refusal })
  }

  // Both sides of a dissolve may be on one card, and then only the timecode tells them apart.
  least = candidates.map(candidate => candidate.rank).min()
    else fail mistake(line, "the event above this M2 line doesn't use reel {reel}")
  candidates.retain(candidate => candidate.rank == least)
  for candidate in candidates {
    invariant every clip in @clips { is_fresh(clip) }

    if candidate.refusal is some(e) { fail e }
    @clips[candidate.at] = candidate.clip
    if candidates.size > 1 { @clips[candidate.at].is_speed_unsure = true }
  }
}

// A clip that an M2 line may be about, as it would be with that speed.
type Candidate {
  at: Size,
  rank: (Int, Bool),  // its distance to the M2 timecode, and whether it skips that
  clip: Clip,
  refusal: Mistake?,  // for a timecode that it skips, if the line turns out to be about it
}

// Unless an M2 line is surely the clip's own, lengths that differ may be what gives its speed.
pub fn Clip.has_implied_speed(self) -> Bool {
  (@speeds.is_empty() or @is_speed_unsure)
    and @program_length > 0
    and @source_length != @program_length
}

// A split edit may have one M2 line for both its picture and its sound. Which lines have none of
// their own is only known once the whole event has been read.
fn with_borrowed_speeds(lines: [Clip]) -> List<Clip> {
  claim result.size == lines.size
  claim every i, line in lines { only_gains_speeds(line, result[i]) }

  var clips = copy lines, end = lines.size
  while end > 0 {
    start = event_start(lines[..end])
    lenders = lines[start..end].filter(line => not line.speeds.is_empty())
    for at in start..end { clips[at] = lines[at].with_speeds_of(lenders) }

    end = start
  }

  clips
}

// The clip is that line. If the line has no speeds, the clip may have some besides normal speed.
spec fn only_gains_speeds(line: Clip, clip: Clip) -> Bool {
  identical(clip, line)
    or (line.speeds.is_empty()
      and identical(clip, Clip { ..line, speeds: clip.speeds, is_speed_unsure: true }))
}

fn Clip.with_speeds_of(self, lenders: [Clip]) -> Clip {
  claim only_gains_speeds(self, result)

  if not @speeds.is_empty() { return self }

  var borrowed = Set<Speed>()
  for lender in lenders {
    if lender.reel != @reel or @shares_a_channel_with(lender) { continue }
    for speed in lender.speeds { borrowed.add(Speed { ..speed, entry: @source_in }) }
  }

  // Unlike `add_speed`, this leaves the source times as they are, since the speed may be normal.
  if borrowed.is_empty() { return self }
  Clip { ..self, speeds: borrowed.keys(), is_speed_unsure: true }
}

// A reversed clip's source out may be before its in. If midnight lies between them, the out seems
// to be most of a day later, and only the M2 line shows that it isn't.
fn Clip.add_speed(edit self, speed: Speed) {
  spec day_length = (old @counting).frames_per_day()
  claim @source_length == old @source_length or @source_length == old @source_length - day_length
  claim if speed.is_reverse and @is_under_half_a_day(speed) and old @source_length < day_length {
    @source_length <= day_length / 2
  }

  @speeds.push_unique(speed)
  day = @counting.frames_per_day()
  if speed.is_reverse and @source_length > day / 2 and @is_under_half_a_day(speed) {
    @source_length -= day
  }
}

// Whether the clip takes at most 12 hours of both the program and, at that speed, its source.
fn Clip.is_under_half_a_day(self, speed: Speed) -> Bool {
  claim result
    == (2 * @program_length <= @counting.frames_per_day()
      and 2 * max(@program_length, 1) * speed.thousandths
        <= @counting.frames_per_day() * 1000 * @counting.per_second)

  half = @counting.frames_per_day() / 2
  @program_length <= half
    and speed.thousandths <= half * 1000 * @counting.per_second / max(@program_length, 1)
}

// Editors set a speed as a percentage, which the M2 line rounds to a tenth of a frame each second.
// If that may have slowed it, as 059.9 does 200% at 29.97 fps, this is the editor's speed, since a
// faster clip passes every frame that a slower one would.
fn read_thousandths(text: Str, rate: Rate) -> Size? {
  written = try Size.of((try FramesPerSecond.read(text)).units)
  percent = try written.mul_div(rate.seconds, 10 * rate.frames, :ceiling)
  meant = try percent.mul_div(10 * rate.frames, rate.seconds, :ceiling)
  if meant - written <= 50 { Size.of(meant) } else { written }
}

// The frame with that time of day that's nearest the clip's source in, which may be across
// midnight.
fn Clip.nearest(self, frame: Int) -> Int {
  day = @counting.frames_per_day()
  @source_in + (frame - @source_in + day / 2).floor_mod(day) - day / 2
}

// This is 0 only where the clip could start at that speed, and 1 anywhere else between the source
// times. A reversed clip may have them in rising order, and then it starts at its out.
fn Clip.distance_to(self, speed: Speed) -> Int {
  (low, high) = @source_bounds()
  frame = speed.entry
  starts_at_out = speed.is_reverse and @source_length >= 0 and high - 1 <= frame <= high
  if frame == @source_in or starts_at_out { 0 } else { 1 + max(max(low - frame, frame - high), 0) }
}
