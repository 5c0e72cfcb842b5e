// Dissolves and wipes. A list ends the outgoing clip where the transition starts, so its line
// doesn't name the frames that play under the transition.
part of edl

// Reads an event's edit type, and returns the length of its dissolve or wipe. The layers of a key
// have none, since each plays just the frames on its own line.
fn read_transition(words: [Str], line: Int) -> u32? {
  match words {
    ["C"] => none
    ["K" | "KB" | "KO", ..] if words[1..].all(word => is_key_detail(word)) => none
    [kind, frames] if kind == "D" or is_wipe(kind) => {
      length = frames.parse_digits(10) else fail mistake(line, "\"{frames}\" isn't a length")
      u32.of(length) else fail mistake(line, "the transition is longer than a day")
    }
    else => fail mistake(line, "the edit type has to be C, K, or D or W001 with a length")
  }
}

// A key's K may be followed by B for its background, O if it goes out, (F) for a fade, and a
// length.
fn is_key_detail(word: Str) -> Bool {
  word is "B" | "O" | "F" | "(F)" or word.parse_digits(10) is not none
}

fn is_wipe(kind: Str) -> Bool { kind.strip_prefix("W")?.parse_digits(10) is not none }

// Keeps both sides of each transition playing until it ends.
fn with_overruns(lines: [Clip], program: Counting) -> List<Clip> {
  proved require every line in lines { line.overrun == 0 and line.stand_in == 0 }
  claim if succeeds { are_same_lines(result, lines) }
  claim if succeeds { has_right_overruns(result, program) }
  claim if succeeds { has_right_stand_ins(result, program) }
  claim if succeeds { has_short_overruns(result) }

  var clips = copy lines
  for at, clip in lines {
    invariant every side in 0..lines.size {
      lasts_through(lines, side, clips[side].overrun, at, program)
    }

    invariant every side in 0..lines.size {
      is_stood_in_through(lines, side, clips[side].stand_in, at, program)
    }

    length = clip.transition else continue
    (outgoing, replaced) = outgoing_clips(lines, at, program)
    if outgoing.is_empty() { fail nothing_goes_out(lines, at) }

    play_through(edit clips, outgoing + [at], clip.program_in, length, program)
    stand_in_for(edit clips, replaced, length)

    earlier = outgoing + replaced
    for from in outgoing {
      if lines[from].speeds.is_empty()
          and earlier.any(before => lines[from].carries_on_speed_of(lines[before])) {
        clips[from].is_speed_unsure = true
      }
    }
  }

  proof same_overruns(clips, lines, program)
  proof right_overruns_are_short(clips, program)
  clips
}

fn nothing_goes_out(clips: [Clip], at: Size) -> Mistake {
  message = if has_line_on_track(clips, at) {
    "this transition's outgoing line doesn't end where it starts"
  } else {
    "no clip ends where this transition starts"
  }

  mistake(clips[at].line, message)
}

// The clips that go out under the transition at `at`, and those that its outgoing lines of no
// length stand in for. A list may be sorted by reel, so they can be anywhere in it.
fn outgoing_clips(clips: [Clip], at: Size, program: Counting) -> (List<Size>, List<Size>) {
  proved require at < clips.size
  claim every from in result.0 { from < clips.size }
  claim every from in 0..clips.size { result.0.has(from) == goes_out(clips, from, at, program) }
  claim every from in result.1 { from < clips.size }
  claim every from in 0..clips.size { result.1.has(from) == is_replaced(clips, from, at, program) }

  incoming = clips[at]
  has_own_line = has_line_on_track(clips, at)
  partners = partners_in_event(clips, at, program)
  var others = List<Size>(), replaced = List<Size>()
  for from, clip in clips {
    invariant every i in others { i < from }
    invariant every i in 0..from {
      others.has(i) == (is_previous(clips, i, at, program) and plays_on(clips, i, at, program))
    }

    invariant every i in replaced { i < from }
    invariant every i in 0..from { replaced.has(i) == is_replaced(clips, i, at, program) }

    if program.length(clip.program_in, incoming.program_in) == clip.program_length
        and clip.program_length > 0
        and clip.shares_a_channel_with(incoming) {
      is_stood_for = partners.any(line => clips[line].stands_for(clip))
      if is_stood_for { replaced.push(from) }
      if not has_own_line or (is_stood_for and not clip.speeds.is_empty()) { others.push(from) }
    }
  }

  (partners + others, replaced)
}

fn Clip.shares_a_channel_with(self, other: Clip) -> Bool {
  @channels.any(channel => other.channels.has(channel))
}

// An outgoing line of no length stands for the clip before it.
fn Clip.stands_for(self, before: Clip) -> Bool { @program_length == 0 and @reel == before.reel }

// Such a line may not repeat that clip's speed.
fn Clip.carries_on_speed_of(self, before: Clip) -> Bool {
  @stands_for(before) and (not before.speeds.is_empty() or before.has_implied_speed())
}

// The earlier lines of the event that the transition at `at` comes from.
fn partners_in_event(clips: [Clip], at: Size, program: Counting) -> List<Size> {
  proved require at < clips.size
  claim every from in result { from < at }
  claim every from in 0..at { result.has(from) == is_partner(clips, from, at, program) }

  has_own_line = has_line_on_track(clips, at)
  first = event_start(clips[..=at])

  var partners = List<Size>()
  for from in first..at {
    invariant every i in partners { first <= i < from }

    is_on_track =
      clips[from].shares_a_channel_with(clips[at]) or (from == at - 1 and not has_own_line)
    lead = program.length(clips[from].program_in, clips[at].program_in)
    if is_on_track and 0 <= lead <= clips[from].program_length { partners.push(from) }
  }

  partners
}

// Whether the event has an earlier line on the track of the one at `at`.
fn has_line_on_track(clips: [Clip], at: Size) -> Bool {
  require at < clips.size
  claim result == has_outgoing_line(clips, at)

  clips[event_start(clips[..=at])..at].any(clip => clip.track == clips[at].track)
}

// Where the lines of the last event begin.
fn event_start(clips: [Clip]) -> Size {
  claim result <= max(clips.size - 1, 0)
  claim every i in result..clips.size { clips[i].event == clips[clips.size - 1].event }
  claim result == 0 or clips[result - 1].event != clips[clips.size - 1].event

  last = clips.last() else return 0
  if clips.find_last_where(clip => clip.event != last.event) is some(at) { at + 1 } else { 0 }
}

// Keeps those clips on through a transition that starts at `start`.
fn play_through(
  edit clips: List<Clip>,
  sides: [Size],
  start: Int,
  length: Size,
  program: Counting,
) {
  proved require every side in sides { side < clips.size }
  claim are_same_lines(clips, old clips)
  claim every i, clip in old clips { clips[i].stand_in == clip.stand_in }
  claim every i, clip in old clips {
    needed = elapsed(program, clip.program_in, start) + length - clip.program_length
    clips[i].overrun == if sides.has(i) { max(clip.overrun, needed) } else { clip.overrun }
  }

  for side in sides {
    edit clip = clips[side]
    clip.overrun =
      max(clip.overrun, program.length(clip.program_in, start) + length - clip.program_length)
  }
}

// Unlike an overrun, this doesn't play those clips on at normal speed. Their outgoing line does
// that, from its own source in.
fn stand_in_for(edit clips: List<Clip>, sides: [Size], length: Size) {
  proved require every side in sides { side < clips.size }
  claim are_same_lines(clips, old clips)
  claim every i, clip in old clips { clips[i].overrun == clip.overrun }
  claim every i, clip in old clips {
    clips[i].stand_in == if sides.has(i) { max(clip.stand_in, length) } else { clip.stand_in }
  }

  for side in sides { clips[side].stand_in = max(clips[side].stand_in, length) }
}
