// Which source frames a clip plays.
part readings

import ./edl { Clip, Speed }
import ./input
import ./spans { Span, covers }
import ./timecode { Rate }

pub data Playback {
  spans: List<Span>,  // They may run past midnight, but are each no longer than a day.
  is_unclear: Bool,   // The clip can be read in two ways, and these are the frames of both.
}

pub fn of(clip: Clip, rate: Rate) -> Playback {
  // Every frame that's shown counts.
  claim if succeeds and may_be_normal(clip) {
    every step in 0..time_on_screen(clip) { covers(result.spans, clip.source_in + step) }
  }

  claim if succeeds {
    every speed in clip.speeds {
      every step in 0..time_on_screen(clip) {
        every frame: Int {
          if has_come_to(speed, rate, step, frame) { covers(result.spans, frame) }
        }
      }
    }
  }

  claim if succeeds {
    every steps in 0..=time_past_out(clip) {
      every frame: Int {
        if runs_on_to(clip, steps, frame) { covers(result.spans, frame) }
      }
    }
  }

  // No frame counts that the clip's lines don't account for.
  claim if succeeds {
    every frame: Int {
      if covers(result.spans, frame) { may_use(clip, rate, result.is_unclear, frame) }
    }
  }

  claim if succeeds {
    every span in result.spans { span.end - span.start <= clip.counting.frames_per_day() }
  }

  var found = List<Span>(), is_unclear = clip.is_speed_unsure or clip.speeds.size > 1
  for at, speed in clip.speeds {
    invariant if clip.is_speed_unsure or clip.speeds.size > 1 { is_unclear }

    // Each speed so far has all its frames.
    invariant every i in 0..at {
      every step in 0..time_on_screen(clip) {
        every frame: Int {
          if has_come_to(clip.speeds[i], rate, step, frame) { covers(found, frame) }
        }
      }
    }

    invariant every frame: Int {
      if covers(found, frame) { may_play(clip, rate, frame) }
    }

    invariant if not is_unclear {
      every frame: Int {
        if covers(found, frame) {
          any one in clip.speeds { is_near(clip, one, rate, frame) }
        }
      }
    }

    invariant if not is_unclear and ends_as_written(clip) {
      every frame: Int {
        if covers(found, frame) {
          any one in clip.speeds { is_reached(clip, one, rate, frame) }
        }
      }
    }

    reading = with_speed(clip, speed, rate)
    found.append(reading.spans)
    if reading.is_unclear { is_unclear = true }
  }

  if clip.speeds.is_empty() or clip.is_speed_unsure {
    (low, high) = clip.source_bounds()
    end = max(high, clip.source_in + clip.program_length) + clip.overrun
    if spans.between(low, end) is some(span) { found.push(span) }
    if clip.source_length != clip.program_length { is_unclear = true }
  }

  if clip.has_implied_speed() and run_on(clip) is some(span) { found.push(span) }

  merged = spans.merge(found)
  if merged.any(span => span.size() > clip.counting.frames_per_day()) { fail too_long(clip) }
  Playback { spans: merged, is_unclear }
}

// What the clip plays under a transition, at the speed that its lengths imply. A part of a frame
// counts.
fn run_on(clip: Clip) -> Span? {
  proved require clip.has_implied_speed()
  claim every frame: Int {
    (result is some(span) and spans.holds(span, frame))
      == runs_on_to(clip, time_past_out(clip), frame)
  }

  steps = max(clip.overrun, clip.stand_in)
  frames = (steps * clip.source_length.abs()).ceil_div(clip.program_length)
  source_out = clip.source_in + clip.source_length
  start = if clip.source_length < 0 { source_out - frames } else { source_out }
  spans.between(start, start + frames)
}

// What the clip plays by one M2 line.
fn with_speed(clip: Clip, speed: Speed, rate: Rate) -> Playback {
  claim if succeeds {
    every step in 0..time_on_screen(clip) {
      every frame: Int {
        if has_come_to(speed, rate, step, frame) { covers(result.spans, frame) }
      }
    }
  }

  claim if succeeds {
    every frame: Int {
      if covers(result.spans, frame) {
        is_passed(clip, speed, rate, frame) or is_written(clip, speed, rate, frame)
      }
    }
  }

  claim if succeeds and not result.is_unclear {
    every frame: Int {
      if covers(result.spans, frame) { is_near(clip, speed, rate, frame) }
    }
  }

  claim if succeeds and not result.is_unclear and ends_as_written(clip) {
    every frame: Int {
      if covers(result.spans, frame) { is_reached(clip, speed, rate, frame) }
    }
  }

  // Without this step, the proof about `is_near` needs a long search.
  prove moved(speed, rate, clip.program_length) + moved(speed, rate, clip.overrun)
    <= moved(speed, rate, time_on_screen(clip))

  has_source_out = not is_source_out_a_filler(clip, speed, rate)
  agrees = has_source_out and agrees_with_line(clip, speed, rate)
  var found = List<Span>()
  if played(clip, speed, rate, agrees and clip.overrun == 0) is some(span) { found.push(span) }
  if has_source_out and written(clip, speed, rate, agrees) is some(span) { found.push(span) }
  Playback { spans: found, is_unclear: has_source_out and not agrees }
}

fn too_long(clip: Clip) -> input.Mistake {
  input.mistake(clip.line, "this plays more than 24 hours of its source")
}

// The source frames that pass in that many program frames. A part of one counts.
//
// Editors set a speed as a percentage, which the M2 line rounds to a tenth of a frame each second.
// So 048.0 at 23.976 fps stands for 200%, and what the rounding added doesn't start another frame.
fn frames_passed(clip: Clip, steps: Int, speed: Speed, rate: Rate) -> Size {
  proved require steps >= 0
  claim if succeeds { passes(speed, rate, steps, result) }
  claim if succeeds { result <= moved(speed, rate, steps) + 1 }

  pace = speed.thousandths.checked_mul(rate.seconds) else fail too_long(clip)
  over_percent = pace % (10 * rate.frames)
  meant = if over_percent <= 50 * rate.seconds { pace - over_percent } else { pace }
  scaled = steps.checked_mul(meant) else fail too_long(clip)
  scaled.ceil_div(1000 * rate.frames)
}

// The source frames from the first that's shown in that many program frames to the last.
fn frames_shown(clip: Clip, steps: Int, speed: Speed, rate: Rate) -> Size {
  proved require steps > 0
  claim if succeeds { result == moved(speed, rate, steps - 1) + 1 }
  claim if succeeds {
    every step in 0..steps { 0 <= moved(speed, rate, step) < result }
  }

  claim if succeeds { result == 1 or passes(speed, rate, steps, result) }

  scaled =
    (steps - 1).checked_mul(speed.thousandths)?.checked_mul(rate.seconds) else fail too_long(clip)
  scaled / (1000 * rate.frames) + 1
}

// The frames that follow from the M2 line and the clip's time in the program. A fast clip passes
// over more frames after the last that it shows, and those count only if its line doesn't say where
// it stops.
fn played(clip: Clip, speed: Speed, rate: Rate, is_end_known: Bool) -> Span? {
  steps = clip.program_length + clip.overrun
  if steps == 0 { return none }

  shown = frames_shown(clip, steps, speed, rate)
  run(speed, if is_end_known { shown } else { max(shown, frames_passed(clip, steps, speed, rate)) })
}

fn run(speed: Speed, frames: Int) -> Span {
  start = if speed.is_reverse { speed.entry + 1 - frames } else { speed.entry }
  Span { start, end: start + frames }
}

// The frames between the line's source times, and those that follow them under a transition.
fn written(clip: Clip, speed: Speed, rate: Rate, agrees: Bool) -> Span? {
  (low, high) = clip.source_bounds()
  var more = frames_passed(clip, clip.overrun, speed, rate)

  // A clip may be partway through a frame when the transition starts. Where the M2 line can be
  // trusted to say so, the rest of that frame isn't counted as another.
  before = frames_passed(clip, clip.program_length, speed, rate)
  if agrees and high - low <= before {
    more = min(more, frames_passed(clip, clip.program_length + clip.overrun, speed, rate) - before)
  }

  if speed.is_reverse { spans.between(low - more, high) } else { spans.between(low, high + more) }
}

// Some systems fill in the source out as if the speed were normal, and then it means nothing. At
// normal speed it can't be told from a true one.
fn is_source_out_a_filler(clip: Clip, speed: Speed, rate: Rate) -> Bool {
  is_normal = (speed.thousandths - 1000 * rate.frames / rate.seconds).abs() <= 100
  clip.source_length == clip.program_length
    and speed.entry == clip.source_in
    and (clip.program_length == 0 or not is_normal)
}

// Whether the source times say what the M2 line does, apart from rounding. A speed is written to a
// tenth of a frame each second, which can be out by 1 frame in 240.
fn agrees_with_line(clip: Clip, speed: Speed, rate: Rate) -> Bool {
  (low, high) = clip.source_bounds()
  expected = run(speed, max(frames_passed(clip, clip.program_length, speed, rate), 1))
  slack = frames_passed(clip, 1, speed, rate) + 1 + clip.program_length / 240
  (expected.start - low).abs() <= slack and (expected.end - high).abs() <= slack
}
