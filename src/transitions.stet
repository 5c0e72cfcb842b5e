// Dissolves and wipes. A list ends the outgoing clip where the transition starts, so its line
// doesn't name the frames that play under the transition.
part of edl

// Reads an event's edit type, and returns the length of its dissolve or wipe. The layers of a key
// have none, since each plays just the frames on its own line.
fn read_transition(words: [Str], line: Int) -> Size? {
  match words {
    ["C"] => none
    ["K" | "KB" | "KO", ..] => none
    [kind, frames] if kind == "D" or is_wipe(kind) => {
      length = frames.parse_digits(10) else fail mistake(line, "\"{frames}\" isn't a length")
      Size(u32.of(length) else fail mistake(line, "the transition is longer than a day"))
    }
    else => fail mistake(line, "the edit type has to be C, K, or D or W001 with a length")
  }
}

fn is_wipe(kind: Str) -> Bool { kind.strip_prefix("W")?.parse_digits(10) is not none }

// Keeps both sides of each transition playing until it ends.
fn add_overruns(edit clips: List<Clip>, program: Counting) {
  day = program.frames_per_day()
  var ending_at = Map<(Text, Int), Size>()  // by track and program frame
  for at in 0..clips.size {
    clip = copy clips[at]
    if clip.transition is some(length) {
      outgoing = outgoing_clips(clips, at, ending_at.get((clip.track, clip.program_in)))
      if outgoing.is_empty() {
        fail mistake(clip.line, "no clip ends where this transition starts")
      }

      for side in outgoing { clips[side].play_through(clip.program_in, length, program) }
      clips[at].play_through(clip.program_in, length, program)
      if outgoing is [partner, before] and clips[partner].carries_on_speed_of(clips[before]) {
        if clips[partner].speeds.is_empty() { clips[partner].is_speed_unsure = true }
      }
    }

    if clip.program_length > 0 { ending_at[(clip.track, clip.program_out() % day)] = at }
  }
}

// The clips that go out under the transition at `at`. `previous` is the clip that ends on its track
// where it starts.
fn outgoing_clips(clips: [Clip], at: Size, previous: Size?) -> List<Size> {
  partner = partner_in_event(clips, at) else return if previous is some(only) { [only] } else { [] }
  before = previous else return [partner]
  is_other_track = clips[partner].track != clips[at].track
  if is_other_track or clips[partner].carries_on_speed_of(clips[before]) {
    [partner, before]
  } else {
    [partner]
  }
}

// An outgoing line of no length stands for the clip before it, and may not repeat its M2 line.
fn Clip.carries_on_speed_of(self, before: Clip) -> Bool {
  @program_length == 0 and @reel == before.reel and not before.speeds.is_empty()
}

// The earlier line of the same event. If there are several, it's the nearest on the same track.
fn partner_in_event(clips: [Clip], at: Size) -> Size? {
  first = event_start(clips[..=at])
  if first == at { return none }
  same_track = clips[first..at].find_last_where(clip => clip.track == clips[at].track)
  if same_track is some(offset) { first + offset } else { at - 1 }
}

// Where the lines of the last event begin.
fn event_start(clips: [Clip]) -> Size {
  last = clips.last() else return 0
  if clips.find_last_where(clip => clip.event != last.event) is some(at) { at + 1 } else { 0 }
}

fn Clip.play_through(edit self, start: Int, length: Size, program: Counting) {
  @overrun = max(@overrun, program.length(@program_in, start) + length - @program_length)
}
