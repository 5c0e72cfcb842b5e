// Joins what's proved of each step into the claims on a Report.
part of report

// What usage.of claims.
spec fn is_usage_of(used: Usage, cut: Cut, takes: [Take], rate: Rate) -> Bool {
  (every use in used.uses {
    usage.is_justified(use, cut, takes, rate, used.unclear_clips)
  })
    and every at in 0..cut.clips.size {
      every source: Int {
        if usage.is_shown(cut, rate, at, source) { usage.has_use(used.uses, cut, at, source) }
      }
    }
}

// Each shown frame of a take is in a use under the take's own number for it, and not a day away.
spec fn are_in_takes(uses: [Use], cut: Cut, takes: [Take], rate: Rate) -> Bool {
  every one in takes {
    every at in 0..cut.clips.size {
      every frame: Int {
        if rules.shows_frame_of(cut, rate, at, one, frame) {
          any use in uses {
            use.clip == at and use.card == one.card and holds(use.span, frame)
          }
        }
      }
    }
  }
}

proof fn one_frame_for_each_time(
  takes: [Take],
  card: Text,
  counting: Counting,
  source: Int,
  a: Int,
  b: Int,
) {
  require usage.is_in_day(takes, card, counting, a), usage.is_in_day(takes, card, counting, b)
  require timecode.is_same_time(counting, source, a), timecode.is_same_time(counting, source, b)
  claim a == b
}

proof fn shown_frame_is_used(
  cut: Cut,
  takes: [Take],
  rate: Rate,
  used: Usage,
  one: Take,
  at: Int,
  frame: Int,
) {
  require is_usage_of(used, cut, takes, rate), shooting_log.fit_in_a_day(takes, rate, cut.countings)
  require takes.has(one), rules.shows_frame_of(cut, rate, at, one, frame)
  claim any use in used.uses {
    use.clip == at and use.card == one.card and holds(use.span, frame)
  }

  counting = cut.clips[at].counting
  prove every source: Int {
    every other: Int {
      if timecode.is_same_time(counting, source, frame)
          and timecode.is_same_time(counting, source, other)
          and usage.is_in_day(takes, one.card, counting, other) {
        other == frame
      }
    }
  } by {
    one_frame_for_each_time(takes, one.card, counting, source, frame, other)
  }
}

proof fn shown_frames_are_used(cut: Cut, takes: [Take], rate: Rate, used: Usage) {
  require is_usage_of(used, cut, takes, rate), shooting_log.fit_in_a_day(takes, rate, cut.countings)
  claim are_in_takes(used.uses, cut, takes, rate)

  prove every one in takes {
    every at in 0..cut.clips.size {
      every frame: Int {
        if rules.shows_frame_of(cut, rate, at, one, frame) {
          any use in used.uses {
            use.clip == at and use.card == one.card and holds(use.span, frame)
          }
        }
      }
    }
  } by {
    shown_frame_is_used(cut, takes, rate, used, one, at, frame)
  }
}

proof fn matches_are_right(cut: Cut, takes: [Take], rate: Rate, used: Usage, matches: [Match]) {
  require is_usage_of(used, cut, takes, rate), are_in_takes(used.uses, cut, takes, rate)
  require every at in 0..takes.size {
    every use in used.uses {
      if findings.plays_from(use, takes[at]) {
        any found in matches { findings.is_match_of(found, use, at, takes[at]) }
      }
    }
  }

  require every found in matches {
    found.take_at < takes.size and any use in used.uses {
      findings.is_match_of(found, use, found.take_at, takes[found.take_at])
    }
  }

  claim every at in 0..takes.size { rules.reports_take(matches, cut, takes, rate, at) }
  claim every found in matches {
    rules.is_true_use(found, cut, takes, rate, used.unclear_clips)
  }
}

proof fn ranges_are_enough(
  cut: Cut,
  takes: [Take],
  rate: Rate,
  used: Usage,
  ranges: [Range],
  spare: Size,
) {
  require is_usage_of(used, cut, takes, rate), are_in_takes(used.uses, cut, takes, rate)
  require every use in used.uses {
    every frame: Int {
      if holds(use.span, frame) { keep.is_listed(ranges, use.card, frame) }
    }
  }

  require every one in takes {
    every frame: Int {
      if keep.is_wanted(used.uses, one, spare, frame) { keep.is_listed(ranges, one.card, frame) }
    }
  }

  claim rules.lists_all_shown(ranges, cut, rate)
  claim rules.lists_spare_frames(ranges, cut, takes, rate, spare)
}

proof fn frame_is_needed(
  cut: Cut,
  takes: [Take],
  rate: Rate,
  used: Usage,
  range: Range,
  spare: Size,
  frame: Int,
) {
  require is_usage_of(used, cut, takes, rate), shooting_log.fit_in_a_day(takes, rate, cut.countings)
  require keep.is_needed(range, used.uses, takes, spare),
    holds(range.span, frame),
    Int.min_value() <= frame <= Int.max_value()
  claim rules.is_used_or_spare(range, frame, cut, takes, rate, used.unclear_clips, spare)
  claim cut.countings.get(range.card) is some(counting)
    and usage.is_in_day(takes, range.card, counting, frame)

  if range.take_at is some(take_at) {
    one = takes[take_at]
    if used.uses.first_where(
      use => use.card == one.card and keep.reaches(use.span, one.span, spare, frame)
    ) is some(use) {
      nearest = max(use.span.start, min(frame, use.span.end - 1))
      prove usage.accounts_for(cut, rate, used.unclear_clips, use.clip, range.card, nearest)
    }
  }
}

proof fn ranges_are_needed(
  cut: Cut,
  takes: [Take],
  rate: Rate,
  used: Usage,
  ranges: [Range],
  spare: Size,
) {
  require is_usage_of(used, cut, takes, rate), shooting_log.fit_in_a_day(takes, rate, cut.countings)
  require keep.is_merged_in_order(ranges),
    every range in ranges { keep.is_needed(range, used.uses, takes, spare) }
  claim every range in ranges {
    every frame: Int {
      if holds(range.span, frame) {
        rules.is_used_or_spare(range, frame, cut, takes, rate, used.unclear_clips, spare)
      }
    }
  } by {
    frame_is_needed(cut, takes, rate, used, range, spare, frame)
  }

  claim rules.lists_each_once(ranges, cut)

  prove every a in ranges {
    every b in ranges {
      if a.card == b.card {
        cut.countings.get(a.card) is some(counting)
          and b.span.end - a.span.start <= counting.frames_per_day()
      }
    }
  } by {
    frame_is_needed(cut, takes, rate, used, a, spare, a.span.start)
    frame_is_needed(cut, takes, rate, used, b, spare, b.span.end - 1)
  }
}

proof fn unlogged_is_reported(
  cut: Cut,
  takes: [Take],
  rate: Rate,
  used: Usage,
  unlogged: [Unlogged],
  at: Size,
) {
  require is_usage_of(used, cut, takes, rate), at < cut.clips.size
  require every use in used.uses {
    every frame: Int {
      if use.clip == at and holds(use.span, frame) {
        keep.is_in_a_take(takes, use.card, frame)
          or findings.has_unlogged(unlogged, use.card, frame, at)
      }
    }
  }

  claim rules.reports_unlogged(unlogged, cut, takes, rate, at)
}
