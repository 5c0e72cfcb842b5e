// Rules 1 to 6 in NOTES.md, said of a whole report in terms of the cut's lines and the log's takes.
// Rules 8 and 9, about tracing, are in tracing.stet and fits.stet. None of this runs.
import ./edl { Cut }
import ./findings { Match, Scene, Unlogged }
import ./keep { Range, is_listed, is_in_a_take }
import ./shooting_log { Take, scene_key }
import ./spans { holds }
import ./timecode { Rate, is_same_time }
import ./usage { accounts_for, has_time, is_shown }

// The clip at `at` is on the take's card, and shows the timecode of this frame of the take.
pub spec fn shows_frame_of(cut: Cut, rate: Rate, at: Int, one: Take, frame: Int) -> Bool {
  0 <= at < cut.clips.size
    and cut.clips[at].card() == one.card
    and holds(one.span, frame)
    and any source: Int {
      is_shown(cut, rate, at, source) and is_same_time(cut.clips[at].counting, source, frame)
    }
}

// Rules 1 and 3: the timecode of each frame that's shown is listed under its clip's card.
pub spec fn lists_all_shown(ranges: [Range], cut: Cut, rate: Rate) -> Bool {
  every at, clip in cut.clips {
    every source: Int {
      if is_shown(cut, rate, at, source) {
        any range in ranges {
          range.card == clip.card() and has_time(range.span, clip.counting, source)
        }
      }
    }
  }
}

// Each frame that's shown gets all the spare frames that its take has room for.
pub spec fn lists_spare_frames(
  ranges: [Range],
  cut: Cut,
  takes: [Take],
  rate: Rate,
  spare: Int,
) -> Bool {
  every one in takes {
    every at in 0..cut.clips.size {
      every frame: Int {
        if shows_frame_of(cut, rate, at, one, frame) {
          every near: Int {
            if holds(one.span, near) and frame - spare <= near <= frame + spare {
              is_listed(ranges, one.card, near)
            }
          }
        }
      }
    }
  }
}

// Rules 2, 3 and 4: a clip on the range's card accounts for this frame, or else for one that's
// within `spare` of it in the same take.
pub spec fn is_used_or_spare(
  range: Range,
  frame: Int,
  cut: Cut,
  takes: [Take],
  rate: Rate,
  unclear: [Size],
  spare: Int,
) -> Bool {
  if range.take_at is some(take_at) {
    take_at < takes.size
      and takes[take_at].card == range.card
      and holds(takes[take_at].span, frame)
      and any used: Int {
        holds(takes[take_at].span, used)
          and used - spare <= frame <= used + spare
          and any at in 0..cut.clips.size { accounts_for(cut, rate, unclear, at, range.card, used) }
      }
  } else {
    not is_in_a_take(takes, range.card, frame)
      and any at in 0..cut.clips.size { accounts_for(cut, rate, unclear, at, range.card, frame) }
  }
}

// Rule 4: the list is merged, and no card's ranges go round the clock, so no timecode is in two.
pub spec fn lists_each_once(ranges: [Range], cut: Cut) -> Bool {
  keep.is_merged_in_order(ranges) and every a in ranges {
    cut.countings.get(a.card) is some(counting) and every b in ranges {
      if a.card == b.card { b.span.end - a.span.start <= counting.frames_per_day() }
    }
  }
}

// Rule 5: each frame that's shown of the take at `take_at` is reported, with the clip that shows
// it.
pub spec fn reports_take(
  matches: [Match],
  cut: Cut,
  takes: [Take],
  rate: Rate,
  take_at: Int,
) -> Bool {
  0 <= take_at < takes.size and every at in 0..cut.clips.size {
    every frame: Int {
      if shows_frame_of(cut, rate, at, takes[take_at], frame) {
        any found in matches {
          found.take_at == take_at and found.clip == at and holds(found.span, frame)
        }
      }
    }
  }
}

// Rule 5, against false alarms: the frames are of that take, and the clip accounts for each.
pub spec fn is_true_use(
  found: Match,
  cut: Cut,
  takes: [Take],
  rate: Rate,
  unclear: [Size],
) -> Bool {
  found.take_at < takes.size and every frame: Int {
    if holds(found.span, frame) {
      holds(takes[found.take_at].span, frame)
        and accounts_for(cut, rate, unclear, found.clip, takes[found.take_at].card, frame)
    }
  }
}

// Each frame that the clip at `at` shows is in a take on its card, or else is reported as unlogged,
// with that clip.
pub spec fn reports_unlogged(
  unlogged: [Unlogged],
  cut: Cut,
  takes: [Take],
  rate: Rate,
  at: Size,
) -> Bool {
  at < cut.clips.size and every source: Int {
    if is_shown(cut, rate, at, source) {
      card = cut.clips[at].card()
      any frame: Int {
        is_same_time(cut.clips[at].counting, source, frame)
          and (is_in_a_take(takes, card, frame) or findings.has_unlogged(unlogged, card, frame, at))
      }
    }
  }
}

// Rule 6: no frame of a scene is shown if it's reported as left out.
pub spec fn is_never_shown(scene: Scene, cut: Cut, takes: [Take], rate: Rate) -> Bool {
  every one in takes {
    if scene_key(one.scene) == scene_key(scene.name) {
      every at in 0..cut.clips.size {
        every frame: Int { not shows_frame_of(cut, rate, at, one, frame) }
      }
    }
  }
}
