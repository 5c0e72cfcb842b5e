// Speed changes. An M2 line follows its event, and names a reel, a speed and a source timecode.
part of edl

type FramesPerSecond = Decimal(3)

fn Reader.read_speed(edit self, words: [Str], line: Int) {
  [_, written_reel, written_speed, written_entry] =
    words else fail mistake(line, "an M2 line needs a reel, a speed and a timecode")
  thousandths = read_thousandths(written_speed.trim_prefix("-"))
    else fail mistake(line, "\"{written_speed}\" isn't a speed such as 048.0")
  is_reverse = written_speed.starts_with("-")

  reel = input.card_name(written_reel)
  var candidates = List<Candidate>()
  for at in event_start(@clips)..@clips.size {
    clip = @clips[at]
    if clip.reel != reel { continue }
    entry = clip.nearest(input.frame(clip.counting, written_entry, line))
    candidates.push(Candidate { at, entry, distance: clip.distance_to(entry) })
  }

  // Both sides of a dissolve may be on one card, and then only the timecode tells them apart.
  least = candidates.map(candidate => candidate.distance).min()
    else fail mistake(line, "the event above this M2 line doesn't use reel {reel}")
  candidates.retain(candidate => candidate.distance == least)
  for candidate in candidates {
    edit clip = @clips[candidate.at]
    clip.speeds.push_unique(Speed { entry: candidate.entry, thousandths, is_reverse })
    if candidates.size > 1 { clip.is_speed_unsure = true }
  }
}

// A clip that an M2 line may be about.
type Candidate { at: Size, entry: Int, distance: Int }

fn read_thousandths(text: Str) -> Size? { Size.of((try FramesPerSecond.read(text)).units) }

// The frame with that time of day that's nearest the clip's source in, which may be across
// midnight.
fn Clip.nearest(self, frame: Int) -> Int {
  day = @counting.frames_per_day()
  @source_in + (frame - @source_in + day / 2).floor_mod(day) - day / 2
}

// This is 0 only at the source in, and 1 anywhere else between the source times.
fn Clip.distance_to(self, frame: Int) -> Int {
  (low, high) = @source_bounds()
  if frame == @source_in { 0 } else { 1 + max(max(low - frame, frame - high), 0) }
}
