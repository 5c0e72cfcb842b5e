// Which clips play under each transition, in the terms that the claims use. None of this runs.
part of edl

// The lines from `from` to `at` are all of one event.
spec fn are_one_event(clips: [Clip], from: Int, at: Int) -> Bool {
  0 <= from <= at < clips.size and every i in from..at { clips[i].event == clips[at].event }
}

// The event has an earlier line on the same track.
spec fn has_outgoing_line(clips: [Clip], at: Int) -> Bool {
  any i in 0..at {
    are_one_event(clips, i, at) and clips[i].track == clips[at].track
  }
}

spec fn share_a_channel(a: Clip, b: Clip) -> Bool {
  any channel in a.channels { b.channels.has(channel) }
}

// The line at `from` is an earlier one of the event, and lasts until the one at `at` starts. It
// shares a channel with it, or else is just above it.
spec fn is_partner(clips: [Clip], from: Int, at: Int, program: Counting) -> Bool {
  from < at
    and are_one_event(clips, from, at)
    and 0
      <= elapsed(program, clips[from].program_in, clips[at].program_in)
      <= clips[from].program_length
    and (share_a_channel(clips[from], clips[at])
      or (from == at - 1 and not has_outgoing_line(clips, at)))
}

// The clip at `from` is on screen, or heard, right up to the start of the one at `at`, on one of
// its channels. It may be anywhere in the list.
spec fn is_previous(clips: [Clip], from: Int, at: Int, program: Counting) -> Bool {
  0 <= from < clips.size
    and 0 <= at < clips.size
    and clips[from].program_length > 0
    and elapsed(program, clips[from].program_in, clips[at].program_in) == clips[from].program_length
    and share_a_channel(clips[from], clips[at])
}

// The transition at `at` has an outgoing line of no length on the reel of the clip at `from`.
spec fn has_stand_in(clips: [Clip], from: Int, at: Int, program: Counting) -> Bool {
  0 <= from < clips.size and any i in 0..at {
    is_partner(clips, i, at, program)
      and clips[i].program_length == 0
      and clips[i].reel == clips[from].reel
  }
}

// No outgoing line takes over from the clip at `from`, or the one that does stands for its speed
// change.
spec fn plays_on(clips: [Clip], from: Int, at: Int, program: Counting) -> Bool {
  not has_outgoing_line(clips, at)
    or (has_stand_in(clips, from, at, program) and not clips[from].speeds.is_empty())
}

// A transition at `at` would come from the clip at `from`.
spec fn goes_out(clips: [Clip], from: Int, at: Int, program: Counting) -> Bool {
  is_partner(clips, from, at, program)
    or (is_previous(clips, from, at, program) and plays_on(clips, from, at, program))
}

// If the clip at `side` is one side of a transition at `at`, the program frames from its start to
// the end of that transition. Otherwise 0.
pub spec fn time_through(clips: [Clip], side: Int, at: Int, program: Counting) -> Int {
  opaque
  if not (0 <= side < clips.size and 0 <= at < clips.size) { return 0 }
  length = clips[at].transition else return 0
  if side != at and not goes_out(clips, side, at, program) { return 0 }
  elapsed(program, clips[side].program_in, clips[at].program_in) + length
}

// The clip at `side` is still on screen, or heard, `step` program frames after its start.
pub spec fn is_on_screen(cut: Cut, side: Int, step: Int) -> Bool {
  0 <= side < cut.clips.size
    and step >= 0
    and (step < cut.clips[side].program_length or any at in 0..cut.clips.size {
      step < time_through(cut.clips, side, at, cut.program_counting)
    })
}

// The clip at `from` ends where the transition at `at` starts, and an outgoing line stands in for
// it.
spec fn is_replaced(clips: [Clip], from: Int, at: Int, program: Counting) -> Bool {
  is_previous(clips, from, at, program) and has_stand_in(clips, from, at, program)
}

// The length of a transition at `at` whose outgoing line stands in for the clip at `side`.
// Otherwise 0.
pub spec fn time_stood_in(clips: [Clip], side: Int, at: Int, program: Counting) -> Int {
  opaque
  if is_replaced(clips, side, at, program) { clips[at].transition else 0 } else { 0 }
}

// A transition keeps the clip at `side`, or a line that stands in for it, playing for at least that
// many program frames after its out.
pub spec fn lasts_past_out(cut: Cut, side: Int, steps: Int) -> Bool {
  0 <= side < cut.clips.size and any at in 0..cut.clips.size {
    cut.clips[side].program_length + steps
        <= time_through(cut.clips, side, at, cut.program_counting)
      or steps <= time_stood_in(cut.clips, side, at, cut.program_counting)
  }
}

// The clip at `side` stays on until the first `count` lines' transitions are over, and no longer.
spec fn lasts_through(
  lines: [Clip],
  side: Int,
  overrun: Int,
  count: Int,
  program: Counting,
) -> Bool {
  0 <= side < lines.size
    and (every at in 0..count {
      time_through(lines, side, at, program) <= lines[side].program_length + overrun
    })
    and (overrun == 0 or any at in 0..count {
      time_through(lines, side, at, program) == lines[side].program_length + overrun
    })
}

// Each clip's overrun is just what its transitions need.
pub spec fn has_right_overruns(clips: [Clip], program: Counting) -> Bool {
  every side in 0..clips.size {
    lasts_through(clips, side, clips[side].overrun, clips.size, program)
  }
}

// A line stands in for the clip at `side` until the first `count` lines' transitions are over, and
// no longer.
spec fn is_stood_in_through(
  lines: [Clip],
  side: Int,
  stand_in: Int,
  count: Int,
  program: Counting,
) -> Bool {
  (every at in 0..count { time_stood_in(lines, side, at, program) <= stand_in })
    and (stand_in == 0
      or any at in 0..count { time_stood_in(lines, side, at, program) == stand_in })
}

pub spec fn has_right_stand_ins(clips: [Clip], program: Counting) -> Bool {
  every side in 0..clips.size {
    is_stood_in_through(clips, side, clips[side].stand_in, clips.size, program)
  }
}

// No clip plays past its out for longer than a transition lasts.
pub spec fn has_short_overruns(clips: [Clip]) -> Bool {
  every clip in clips {
    past_out = max(clip.overrun, clip.stand_in)
    past_out == 0 or any other in clips { other.transition is some(length) and past_out <= length }
  }
}

proof fn right_overruns_are_short(clips: [Clip], program: Counting) {
  require has_right_overruns(clips, program), has_right_stand_ins(clips, program)
  claim has_short_overruns(clips)
}

// The clips differ only in what transitions do to them.
spec fn are_same_lines(a: [Clip], b: [Clip]) -> Bool {
  a.size == b.size and every i in 0..a.size {
    identical(a[i], Clip {
      ..b[i],
      overrun: a[i].overrun,
      stand_in: a[i].stand_in,
      is_speed_unsure: a[i].is_speed_unsure,
    })
  }
}

pub spec fn differ_only_in_cards(a: [Clip], b: [Clip]) -> Bool {
  a.size == b.size and every i in 0..a.size {
    identical(a[i], Clip { ..b[i], cards_that_fit: a[i].cards_that_fit })
  }
}

// Neither overruns nor tracing have any bearing on which clips a transition joins.
pub proof fn same_transitions(a: [Clip], b: [Clip], program: Counting) {
  require are_same_lines(a, b) or differ_only_in_cards(a, b)
  claim every side in 0..a.size {
    every at in 0..a.size {
      time_through(a, side, at, program) == time_through(b, side, at, program)
    }
  }

  claim every side in 0..a.size {
    every at in 0..a.size {
      time_stood_in(a, side, at, program) == time_stood_in(b, side, at, program)
    }
  }

  prove every at in 0..a.size {
    every i in 0..at { are_one_event(a, i, at) == are_one_event(b, i, at) }
  }

  prove every at in 0..a.size { has_outgoing_line(a, at) == has_outgoing_line(b, at) }
}

proof fn same_overruns(a: [Clip], b: [Clip], program: Counting) {
  require are_same_lines(a, b) or differ_only_in_cards(a, b)
  require every side in 0..a.size { lasts_through(b, side, a[side].overrun, a.size, program) }
  require every side in 0..a.size {
    is_stood_in_through(b, side, a[side].stand_in, a.size, program)
  }

  claim has_right_overruns(a, program)
  claim has_right_stand_ins(a, program)

  same_transitions(a, b, program)
}
