// What a clip's lines can mean, in the terms that the claims use. None of this runs.
part of playback

// The program frames for which the clip is on screen, or heard.
pub spec fn time_on_screen(clip: Clip) -> Int { clip.program_length + clip.overrun }

// The program frames for which it, or a line that stands in for it, plays on under a transition.
spec fn time_past_out(clip: Clip) -> Int { max(clip.overrun, clip.stand_in) }

// The whole source frames that a speed change gets through in that many program frames.
pub spec fn moved(speed: Speed, rate: Rate, steps: Int) -> Int {
  steps * speed.thousandths * rate.seconds / (1000 * rate.frames)
}

// A speed change has come to this source frame, or gone past it, `step` program frames in. So this
// has the frames of any slower speed too.
pub spec fn has_come_to(speed: Speed, rate: Rate, step: Int, frame: Int) -> Bool {
  0 <= ahead(speed, frame) <= moved(speed, rate, step)
}

pub spec fn may_be_normal(clip: Clip) -> Bool { clip.speeds.is_empty() or clip.is_speed_unsure }

// The clip shows this source frame `step` program frames after its start, at a speed that it may
// have, or has passed it by then.
pub spec fn shows(clip: Clip, rate: Rate, step: Int, frame: Int) -> Bool {
  (may_be_normal(clip) and frame == clip.source_in + step)
    or any speed in clip.speeds { has_come_to(speed, rate, step, frame) }
}

// The clip may have no M2 line of its own, and its lengths differ. At the speed that they imply, it
// passes at least a part of this frame in that many program frames after its out.
pub spec fn runs_on_to(clip: Clip, steps: Int, frame: Int) -> Bool {
  source_out = clip.source_in + clip.source_length
  beyond = if clip.source_length < 0 { source_out - 1 - frame } else { frame - source_out }
  may_be_normal(clip)
    and clip.program_length > 0
    and clip.source_length != clip.program_length
    and beyond >= 0
    and beyond * clip.program_length < steps * (high_of(clip) - low_of(clip))
}

// How far a frame is from the start of a speed change, in the direction that it plays.
pub spec fn ahead(speed: Speed, frame: Int) -> Int {
  if speed.is_reverse { speed.entry - frame } else { frame - speed.entry }
}

// A speed change passes at least a part of that many frames in that many program frames.
pub spec fn passes(speed: Speed, rate: Rate, steps: Int, frames: Int) -> Bool {
  (frames - 1) * 1000 * rate.frames < steps * speed.thousandths * rate.seconds
}

pub spec fn low_of(clip: Clip) -> Int { clip.source_in + min(clip.source_length, 0) }

pub spec fn high_of(clip: Clip) -> Int { clip.source_in + max(clip.source_length, 0) }

// The frame is between the line's source times, or is passed after them under a transition.
pub spec fn is_written(clip: Clip, speed: Speed, rate: Rate, frame: Int) -> Bool {
  if speed.is_reverse {
    frame < high_of(clip) and passes(speed, rate, clip.overrun, low_of(clip) - frame)
  } else {
    low_of(clip) <= frame and passes(speed, rate, clip.overrun, frame + 1 - high_of(clip))
  }
}

// The clip starts on this frame, or passes it while it's on screen.
pub spec fn is_passed(clip: Clip, speed: Speed, rate: Rate, frame: Int) -> Bool {
  time_on_screen(clip) > 0
    and ahead(speed, frame) >= 0
    and (frame == speed.entry or passes(speed, rate, time_on_screen(clip), ahead(speed, frame) + 1))
}

// Some reading of the clip's lines reaches this frame.
pub spec fn may_play(clip: Clip, rate: Rate, frame: Int) -> Bool {
  end = max(high_of(clip), clip.source_in + clip.program_length) + clip.overrun
  (may_be_normal(clip) and low_of(clip) <= frame < end)
    or runs_on_to(clip, time_past_out(clip), frame)
    or any speed in clip.speeds {
      is_passed(clip, speed, rate, frame) or is_written(clip, speed, rate, frame)
    }
}

// The frame is between the line's source times, or between the first and last frames on screen.
spec fn is_reached(clip: Clip, speed: Speed, rate: Rate, frame: Int) -> Bool {
  low_of(clip) <= frame < high_of(clip)
    or 0 <= ahead(speed, frame) <= moved(speed, rate, clip.program_length - 1)
}

// The frame is one that a speed change passes on screen, give or take its rounding: 4 frames, those
// of one program frame, and 1 more for each 240 of the clip's.
spec fn is_near(clip: Clip, speed: Speed, rate: Rate, frame: Int) -> Bool {
  slack = 4 + moved(speed, rate, 1) + clip.program_length / 240
  -slack <= ahead(speed, frame) <= moved(speed, rate, time_on_screen(clip)) + slack
}

// The line's source out isn't a filler, and no transition plays past it.
spec fn ends_as_written(clip: Clip) -> Bool {
  clip.source_length != clip.program_length and clip.overrun == 0
}

// All the limits on the frames that a clip counts as used.
pub spec fn may_use(clip: Clip, rate: Rate, is_unclear: Bool, frame: Int) -> Bool {
  opaque

  // No frame counts unless some reading reaches it.
  if not may_play(clip, rate, frame) { return false }
  if is_unclear { return true }

  // A clip that may have two speeds is always unclear.
  if clip.speeds.size > 1 or clip.is_speed_unsure { return false }

  // With no M2 line, a clip uses just the frames that it shows.
  if clip.speeds.is_empty() { return 0 <= frame - clip.source_in < time_on_screen(clip) }

  // With one, it never uses a distant part of its card, whatever its source times say. And if its
  // line says where it stops, no rounding carries it into the next take.
  (any speed in clip.speeds { is_near(clip, speed, rate, frame) })
    and (not ends_as_written(clip)
      or any speed in clip.speeds { is_reached(clip, speed, rate, frame) })
}
