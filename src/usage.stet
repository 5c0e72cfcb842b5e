// Puts the frames that the cut plays where they can be compared with the log's takes.
import ./edl { Cut, is_on_screen, lasts_past_out }
import ./input
import ./playback { may_use, runs_on_to, shows }
import ./shooting_log { Take }
import ./spans { Span, covers, holds }
import ./timecode { Counting, Rate, is_same_time }

// Frames of a card that are played by the clip at that position in the cut.
pub data Use { card: Text, span: Span, clip: Size }

pub data Usage { uses: List<Use>, unclear_clips: List<Size> }

// The clip at `at` shows this frame of its card, perhaps under a transition.
pub spec fn is_shown(cut: Cut, rate: Rate, at: Int, frame: Int) -> Bool {
  opaque
  0 <= at < cut.clips.size and not input.is_black(cut.clips[at].reel) and any step: Int {
    (is_on_screen(cut, at, step) and shows(cut.clips[at], rate, step, frame))
      or (lasts_past_out(cut, at, step) and runs_on_to(cut.clips[at], step, frame))
  }
}

// The clip at `at` is on this card, and its lines account for a frame with this timecode.
pub spec fn accounts_for(
  cut: Cut,
  rate: Rate,
  unclear: [Size],
  at: Int,
  card: Text,
  frame: Int,
) -> Bool {
  0 <= at < cut.clips.size
    and not input.is_black(cut.clips[at].reel)
    and cut.clips[at].card() == card
    and any source: Int {
      is_same_time(cut.clips[at].counting, source, frame)
        and may_use(cut.clips[at], rate, unclear.has(at), source)
    }
}

// A card's day ends at midnight, or with the take that crosses it, so that no take is cut in two.
pub spec fn is_in_day(takes: [Take], card: Text, counting: Counting, frame: Int) -> Bool {
  day = counting.frames_per_day()
  frame >= 0
    and (every one in takes { one.card != card or frame >= one.span.end - day })
    and (frame < day or any one in takes { one.card == card and frame < one.span.end })
}

// The clip at `at` uses the frame of its card's day that has the timecode of `source`.
pub spec fn has_use(uses: [Use], cut: Cut, at: Int, source: Int) -> Bool {
  0 <= at < cut.clips.size and any use in uses {
    use.clip == at and has_time(use.span, cut.clips[at].counting, source)
  }
}

pub spec fn has_time(span: Span, counting: Counting, source: Int) -> Bool {
  any frame: Int { holds(span, frame) and is_same_time(counting, source, frame) }
}

// The use is on its clip's card, and has only frames of that card's day that the clip accounts for.
pub spec fn is_justified(use: Use, cut: Cut, takes: [Take], rate: Rate, unclear: [Size]) -> Bool {
  use.clip < cut.clips.size
    and not input.is_black(cut.clips[use.clip].reel)
    and use.card == cut.clips[use.clip].card()
    and every frame: Int {
      if holds(use.span, frame) {
        accounts_for(cut, rate, unclear, use.clip, use.card, frame)
          and is_in_day(takes, use.card, cut.clips[use.clip].counting, frame)
      }
    }
}

pub fn of(cut: Cut, takes: [Take], rate: Rate) -> Usage {
  // Every frame that's shown is used, on whichever side of midnight it falls.
  claim if succeeds {
    every at in 0..cut.clips.size {
      every source: Int {
        if is_shown(cut, rate, at, source) { has_use(result.uses, cut, at, source) }
      }
    }
  }

  // Each use is on its clip's card, and has only frames that the clip accounts for.
  claim if succeeds {
    every use in result.uses { is_justified(use, cut, takes, rate, result.unclear_clips) }
  }

  ends = last_ends(takes)
  var usage = Usage { uses: [], unclear_clips: [] }
  for at, clip in cut.clips {
    invariant every i in usage.unclear_clips { i < at }
    invariant every use in usage.uses {
      use.clip < at and is_justified(use, cut, takes, rate, usage.unclear_clips)
    }

    invariant every i in 0..at {
      every source: Int {
        if is_shown(cut, rate, i, source) { has_use(usage.uses, cut, i, source) }
      }
    }

    if input.is_black(clip.reel) { continue }
    card = clip.card()
    played = playback.of(clip, rate)
    if played.is_unclear { usage.unclear_clips.push(at) }

    day = clip.counting.frames_per_day()
    day_start = if ends.get(card) is some(end) { max(end - day, 0) } else { 0 }
    usage.uses.append(placed(played.spans, day_start, clip.counting)
      .map(span => Use { card, span, clip: at }))
  }

  usage
}

// Where each card's last take ends.
fn last_ends(takes: [Take]) -> Map<Text, Int> {
  claim every one in takes { result.get(one.card) is some(end) and one.span.end <= end }
  claim every card, end in result {
    any one in takes { one.card == card and one.span.end == end }
  }

  var ends = Map<Text, Int>()
  for one in takes {
    edit end = ends.get_or_insert(one.card, one.span.end)
    end = max(end, one.span.end)
  }

  ends
}

// The frames with the same timecodes as the spans', in the day that begins at `day_start`.
fn placed(played: [Span], day_start: Int, counting: Counting) -> List<Span> {
  require every span in played { span.end - span.start <= counting.frames_per_day() }
  claim every source: Int {
    if covers(played, source) {
      any span in result { has_time(span, counting, source) }
    }
  }

  claim every frame: Int {
    if covers(result, frame) {
      day_start <= frame < day_start + counting.frames_per_day() and any source: Int {
        covers(played, source) and is_same_time(counting, source, frame)
      }
    }
  }

  day = counting.frames_per_day()
  parts = played.flat_map(span => wrap(span, day_start, day))
  merged = spans.merge(parts)
  prove every source: Int {
    if covers(played, source) {
      any span in merged { has_time(span, counting, source) }
    }
  } by {
    moving_keeps_time(counting, day_start, source)
    prove covers(parts, moved_to(day_start, day, source))
    prove covers(merged, moved_to(day_start, day, source))
  }

  prove every source: Int {
    day_start <= moved_to(day_start, day, source) < day_start + day
      and is_same_time(counting, source, moved_to(day_start, day, source))
  } by {
    moving_keeps_time(counting, day_start, source)
  }

  merged
}

proof fn moving_keeps_time(counting: Counting, day_start: Int, frame: Int) {
  spec day = counting.frames_per_day()
  claim day_start <= moved_to(day_start, day, frame) < day_start + day
  claim is_same_time(counting, frame, moved_to(day_start, day, frame))
}

// The frame with the same time in the day that begins at `day_start`.
spec fn moved_to(day_start: Int, day: Int, frame: Int) -> Int {
  opaque
  if day <= 0 { frame } else { day_start + (frame - day_start).floor_mod(day) }
}

fn wrap(span: Span, day_start: Int, day: Int) -> List<Span> {
  require span.size() <= day
  claim every source: Int {
    if holds(span, source) { covers(result, moved_to(day_start, day, source)) }
  }

  claim every frame: Int {
    if covers(result, frame) {
      any source: Int {
        holds(span, source) and frame == moved_to(day_start, day, source)
      }
    }
  }

  start = day_start + (span.start - day_start).floor_mod(day)
  end = start + span.size()
  day_end = day_start + day

  prove every frame in start..min(end, day_end) {
    holds(span, frame - start + span.start)
      and frame == moved_to(day_start, day, frame - start + span.start)
  }

  prove every frame in day_start..end - day {
    holds(span, frame + day - start + span.start)
      and frame == moved_to(day_start, day, frame + day - start + span.start)
  }

  if end <= day_end { return [Span { start, end }] }
  [Span { start, end: day_end }, Span { start: day_start, end: end - day }]
}
