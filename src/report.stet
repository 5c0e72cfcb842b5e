// Joins a cut with its log. selection.stet then passes over the stock lines, and layout.stet words
// the result.
part report_proofs, selection

import ./edl { Cut }
import ./findings { Match, Scene, Unlogged, Untraced }
import ./input { Mistake }
import ./keep { Range }
import ./rules
import ./shooting_log { ShootingLog, Take, WrittenLog }
import ./spans { holds }
import ./stock { Stock }
import ./timecode { Counting, Rate }
import ./tracing
import ./usage { Usage, Use }

// A report is made without knowing which lines are stock, so that can't change its ranges.
pub type Report {
  pub readonly cut: Cut,
  pub readonly log: ShootingLog,
  usage: Usage,
  matches: List<Match>,
  pub readonly faulty: List<Match>,
  pub readonly left_out: List<Scene>,
  untraced: List<Untraced>,
  pub readonly ranges: List<Range>,
  pub readonly rate: Rate,
  pub readonly spare: Size,
}
  claim rules.lists_all_shown(@ranges, @cut, @rate)
  claim rules.lists_spare_frames(@ranges, @cut, @log.takes, @rate, @spare)
  claim rules.lists_each_once(@ranges, @cut)
  claim every range in @ranges {
    every frame: Int {
      if holds(range.span, frame) {
        rules.is_used_or_spare(range, frame, @cut, @log.takes, @rate, @usage.unclear_clips, @spare)
      }
    }
  }

  // What's needed to find the unlogged frames of just some lines.
  claim is_usage_of(@usage, @cut, @log.takes, @rate)
  claim every range in @ranges { keep.is_needed(range, @usage.uses, @log.takes, @spare) }
  claim every use in @usage.uses {
    every frame: Int {
      if holds(use.span, frame) { keep.is_listed(@ranges, use.card, frame) }
    }
  }

  // The takes that are found to be used, and reported as faulty, are those that are.
  claim every at in 0..@log.takes.size { rules.reports_take(@matches, @cut, @log.takes, @rate, at) }
  claim every at, one in @log.takes {
    if one.is_faulty { rules.reports_take(@faulty, @cut, @log.takes, @rate, at) }
  }
  claim every found in @matches {
    rules.is_true_use(found, @cut, @log.takes, @rate, @usage.unclear_clips)
  }
  claim every found in @matches { found.clip < @cut.clips.size }
  claim every found in @faulty {
    @matches.has(found) and found.take_at < @log.takes.size and @log.takes[found.take_at].is_faulty
  }

  // Each scene is either left out and never shown, or has a take that's reported as used.
  claim every scene in @left_out { rules.is_never_shown(scene, @cut, @log.takes, @rate) }
  claim every key, name in @log.scenes {
    findings.is_in_cut(@matches, @log.takes, key) != any scene in @left_out { scene.name == name }
  }

pub type Refusal = in_cut(Mistake) | in_log(Mistake)

// Tracing needs the log's takes, and only the traced cut can say how each card's frames are
// counted.
pub fn Report.read(cut_text: Str, log_text: Str, rate: Rate, spare: Size) -> Report {
  // The report is of the cut and the log that were read, with the options that were given.
  claim if succeeds {
    result.rate == rate
      and result.spare == spare
      and (last tracing.trace returned cut and identical(result.cut, cut))
      and (last WrittenLog.counted returned log and identical(result.log, log))
  }

  // Each is parsed from its own text.
  claim before edl.parse(text, parsed_at) { text == cut_text and parsed_at == rate }
  claim before shooting_log.parse(text, parsed_at) { text == log_text and parsed_at == rate }

  // The list that was read is the one that's traced, by the takes that were read.
  claim before tracing.trace(traced, takes, traced_at) {
    traced_at == rate
      and (last edl.parse returned list and identical(traced, list))
      and (last shooting_log.parse returned log and identical(takes, log.as_non_drop.takes))
  }

  // The log that was read is the one that's counted.
  claim before WrittenLog.counted(counted, _, _) {
    last shooting_log.parse returned log and identical(counted, log)
  }

  list = edl.parse(cut_text, rate) catch e { fail Refusal.in_cut(e) }
  written = shooting_log.parse(log_text, rate) catch e { fail Refusal.in_log(e) }
  cut = tracing.trace(list, written.as_non_drop.takes, rate) catch e { fail Refusal.in_cut(e) }
  log = written.counted(rate, cut.countings) catch e { fail Refusal.in_log(e) }
  Report(cut, log, rate, spare) catch e { fail Refusal.in_cut(e) }
}

fn Report.new(take cut: Cut, take log: ShootingLog, rate: Rate, spare: Size) -> Report {
  proved require shooting_log.takes_are_apart(log.takes)
  proved require shooting_log.fit_in_a_day(log.takes, rate, cut.countings)
  proved require shooting_log.has_its_scenes(log)
  claim if succeeds {
    identical(result.cut, old cut)
      and identical(result.log, old log)
      and result.rate == rate
      and result.spare == spare
  }

  used = usage.of(cut, log.takes, rate)
  proof shown_frames_are_used(cut, log.takes, rate, used)

  matches = findings.matches(used.uses, log.takes)
  faulty = findings.faulty(matches, log.takes)
  left_out = findings.scenes_left_out(matches, log)
  proof matches_are_right(cut, log.takes, rate, used, matches)
  prove every scene in left_out {
    not findings.is_in_cut(matches, log.takes, shooting_log.scene_key(scene.name))
  }

  prove every scene in left_out { rules.is_never_shown(scene, cut, log.takes, rate) }

  ranges = keep.ranges(used.uses, log.takes, spare)
  proof ranges_are_enough(cut, log.takes, rate, used, ranges, spare)
  proof ranges_are_needed(cut, log.takes, rate, used, ranges, spare)

  untraced = findings.untraced(cut)
  Report { cut, log, usage: used, matches, faulty, left_out, untraced, ranges, rate, spare }
}
