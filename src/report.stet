// Joins a cut with its log, and words the result.
part report_proofs

import csv
import printf
import unicode
import ./edl { Cut }
import ./findings { Match, Scene, Unlogged }
import ./input { Mistake }
import ./keep { Range }
import ./rules
import ./shooting_log { ShootingLog, Take, WrittenLog }
import ./spans { Span, holds }
import ./stock { Stock }
import ./timecode { Counting, Rate }
import ./tracing
import ./usage { Usage, Use }

// A report is made without knowing which lines are stock, so that can't change its ranges.
pub type Report {
  pub readonly cut: Cut,
  pub readonly log: ShootingLog,
  usage: Usage,
  matches: List<Match>,
  faulty: List<Match>,
  left_out: List<Scene>,
  ranges: List<Range>,
  pub readonly rate: Rate,
  pub readonly spare: Size,
}
  claim rules.lists_all_shown(@ranges, @cut, @rate)
  claim rules.lists_spare_frames(@ranges, @cut, @log.takes, @rate, @spare)
  claim rules.lists_each_once(@ranges, @cut)
  claim every range in @ranges {
    every frame: Int {
      if holds(range.span, frame) {
        rules.is_used_or_spare(range, frame, @cut, @log.takes, @rate, @usage.clips_in_doubt, @spare)
      }
    }
  }

  // What's needed to find the unlogged frames of just some lines.
  claim is_usage_of(@usage, @cut, @log.takes, @rate)
  claim every range in @ranges { keep.is_needed(range, @usage.uses, @log.takes, @spare) }
  claim every use in @usage.uses {
    every frame: Int {
      if holds(use.span, frame) { keep.is_listed(@ranges, use.card, frame) }
    }
  }

  // The takes that are found to be used, and reported as faulty, are those that are.
  claim every at in 0..@log.takes.size { rules.reports_take(@matches, @cut, @log.takes, @rate, at) }
  claim every at, one in @log.takes {
    if one.is_faulty { rules.reports_take(@faulty, @cut, @log.takes, @rate, at) }
  }
  claim every found in @matches {
    rules.is_true_use(found, @cut, @log.takes, @rate, @usage.clips_in_doubt)
  }
  claim every found in @matches { found.clip < @cut.clips.size }
  claim every found in @faulty {
    @matches.has(found) and found.take_at < @log.takes.size and @log.takes[found.take_at].is_faulty
  }

  // Each scene is either left out and never shown, or has a take that's reported as used.
  claim every scene in @left_out { rules.is_never_shown(scene, @cut, @log.takes, @rate) }
  claim every key, name in @log.scenes {
    findings.is_in_cut(@matches, @log.takes, key) != any scene in @left_out { scene.name == name }
  }

pub type Refusal = in_cut(Mistake) | in_log(Mistake)

// Tracing needs the log's takes, and only the traced cut can say how each card's frames are
// counted.
pub fn Report.read(cut_text: Str, log_text: Str, rate: Rate, spare: Size) -> Report {
  // The report is of the cut and the log that were read, with the options that were given.
  claim if succeeds {
    result.rate == rate
      and result.spare == spare
      and (last tracing.trace returned cut and identical(result.cut, cut))
      and (last WrittenLog.counted returned log and identical(result.log, log))
  }

  // Each is parsed from its own text.
  claim before edl.parse(text, parsed_at) { text == cut_text and parsed_at == rate }
  claim before shooting_log.parse(text, parsed_at) { text == log_text and parsed_at == rate }

  // The list that was read is the one that's traced, by the takes that were read.
  claim before tracing.trace(traced, takes, traced_at) {
    traced_at == rate
      and (last edl.parse returned list and identical(traced, list))
      and (last shooting_log.parse returned log and identical(takes, log.as_non_drop.takes))
  }

  // The log that was read is the one that's counted.
  claim before WrittenLog.counted(counted, _, _) {
    last shooting_log.parse returned log and identical(counted, log)
  }

  list = edl.parse(cut_text, rate) catch e { fail Refusal.in_cut(e) }
  written = shooting_log.parse(log_text, rate) catch e { fail Refusal.in_log(e) }
  cut = tracing.trace(list, written.as_non_drop.takes, rate) catch e { fail Refusal.in_cut(e) }
  log = written.counted(rate, cut.countings) catch e { fail Refusal.in_log(e) }
  Report(cut, log, rate, spare) catch e { fail Refusal.in_cut(e) }
}

fn Report.new(take cut: Cut, take log: ShootingLog, rate: Rate, spare: Size) -> Report {
  proved require shooting_log.takes_are_apart(log.takes)
  proved require shooting_log.fit_in_a_day(log.takes, rate, cut.countings)
  proved require shooting_log.has_its_scenes(log)
  claim if succeeds {
    identical(result.cut, old cut)
      and identical(result.log, old log)
      and result.rate == rate
      and result.spare == spare
  }

  used = usage.of(cut, log.takes, rate)
  proof shown_frames_are_used(cut, log.takes, rate, used)

  matches = findings.matches(used.uses, log.takes)
  faulty = findings.faulty(matches, log.takes)
  left_out = findings.scenes_left_out(matches, log)
  proof matches_are_right(cut, log.takes, rate, used, matches)
  prove every scene in left_out {
    not findings.is_in_cut(matches, log.takes, shooting_log.scene_key(scene.name))
  }

  prove every scene in left_out { rules.is_never_shown(scene, cut, log.takes, rate) }

  ranges = keep.ranges(used.uses, log.takes, spare)
  proof ranges_are_enough(cut, log.takes, rate, used, ranges, spare)
  proof ranges_are_needed(cut, log.takes, rate, used, ranges, spare)
  Report { cut, log, usage: used, matches, faulty, left_out, ranges, rate, spare }
}

// Leaving a scene out is the editor's choice, so it doesn't count.
pub fn Report.needs_attention(self, stock: Stock) -> Bool {
  claim result == (not @faulty.is_empty() or not @unlogged(stock).is_empty())

  uses = @uses_apart_from(stock)
  not @faulty.is_empty() or @ranges.any(range => not findings.unlogged_in(range, uses).is_empty())
}

fn Report.uses_apart_from(self, stock: Stock) -> List<Use> {
  claim every use in @usage.uses { stock.has(@cut.clips[use.clip]) or result.has(use) }
  claim every use in result { @usage.uses.has(use) and not stock.has(@cut.clips[use.clip]) }

  @usage.uses.filter(use => not stock.has(@cut.clips[use.clip]))
}

fn Report.unlogged(self, stock: Stock) -> List<Unlogged> {
  // A take that's missing from the log is never hidden by a stock line that has the same frames.
  claim every at, clip in @cut.clips {
    stock.has(clip) or rules.reports_unlogged(result, @cut, @log.takes, @rate, at)
  }

  // No frame is there because of a stock line, and no stock line is named.
  claim every found in result {
    every frame: Int {
      if holds(found.span, frame) {
        not keep.is_logged(@log.takes, found.card, frame) and any at, clip in @cut.clips {
          not stock.has(clip)
            and usage.accounts_for(@cut, @rate, @usage.clips_in_doubt, at, found.card, frame)
        }
      }
    }
  }

  claim every found in result {
    every at in found.clips { at < @cut.clips.size and not stock.has(@cut.clips[at]) }
  }

  uses = @uses_apart_from(stock)
  all = @ranges.flat_map(range => findings.unlogged_in(range, uses))
  prove every use in uses {
    every frame: Int {
      if holds(use.span, frame) {
        keep.is_logged(@log.takes, use.card, frame)
          or findings.has_unlogged(all, use.card, frame, use.clip)
      }
    }
  }

  prove every at, clip in @cut.clips {
    if not stock.has(clip) { rules.reports_unlogged(all, @cut, @log.takes, @rate, at) }
  } by {
    unlogged_is_reported(@cut, @log.takes, @rate, @usage, all, at)
  }

  prove every found in all {
    every frame: Int {
      if holds(found.span, frame) { keep.is_used(uses, found.card, frame) }
    }
  }

  prove every use in uses {
    usage.is_sound(use, @cut, @log.takes, @rate, @usage.clips_in_doubt)
  }

  all
}

// Every use of a faulty take has to be reported, even a stock line's.
fn Report.reported_matches(self, stock: Stock) -> List<Match> {
  claim every found in @faulty { result.has(found) }
  claim every found in @matches { stock.has(@cut.clips[found.clip]) or result.has(found) }
  claim every found in result {
    @matches.has(found)
      and (@log.takes[found.take_at].is_faulty or not stock.has(@cut.clips[found.clip]))
  }

  @matches.filter(
    found => @log.takes[found.take_at].is_faulty or not stock.has(@cut.clips[found.clip])
  )
}

pub fn Report.text(self, stock: Stock) -> Text {
  title = if @cut.title.is_empty() {
    "Untitled cut"
  } else {
    printf.replace_control_chars(@cut.title)
  }

  var sections: List<Text> = [
    "{title} ({@rate.label} fps, {@spare.with_noun("spare frame", "spare frames")})\n",
    section(
      "Uses of faulty takes",
      "Event,Track,Program,Scene,Shot,Take,Card,In,Out,Note",
      @faulty_rows(),
    ),
    section("Scenes left out", "Scene,Takes logged", @left_out_rows()),
    section("Used, but in no logged take", "Card,In,Out,Events", @unlogged_rows(stock)),
  ]

  untraced = @untraced_rows(stock)
  if not untraced.is_empty() {
    sections.push(section("Not traced to a card", "Event,Line,Name,Cards", untraced))
  }

  sections.extend([
    section("Unclear lengths or speeds, kept both ways", "Event,Line,Card", @doubt_rows(stock)),
    section("Takes used", "Scene,Shot,Take,Card,Status,Events", @take_rows(stock)),
    section("Ranges to keep", @range_headings(), @range_rows()),
  ])

  sections.join("\n")
}

// The ranges as a CSV file. No cell of it can run as a formula in a spreadsheet.
pub fn Report.ranges_csv(self) -> Text {
  var writer = csv.Writer.for_people(',', line_ending: :lf)
  writer.write_row(@range_headings().split(',').map(heading => heading.lower_ascii()))
  for row in @range_rows() { writer.write_row(row) }
  "\u{feff}{writer.take_text()}"  // Without the byte-order mark, Excel garbles Korean.
}

fn section(title: Str, headings: Str, rows: [List<Text>]) -> Text {
  if rows.is_empty() { return "{title}: none\n" }
  var cells: List<List<Text>> = [headings.split(',').map(heading => "{heading}")]
  for row in rows { cells.push(row.map(cell => cell.replace("\n", " "))) }
  indented = unicode.format_table(cells, []).lines().map(line => "  {line.trim_end()}\n")
  "{title}: {rows.size}\n{indented.join("")}"
}

// From `column` on, the row has the card, and the span's in and out as that card counts them.
spec fn names_place(row: [Text], column: Size, cut: Cut, card: Text, span: Span) -> Bool {
  cut.countings.get(card) is some(counting)
    and column + 3 <= row.size
    and row[column] == card
    and row[column + 1] == counting.format(span.start)
    and row[column + 2] == counting.format(span.end)
}

fn Report.faulty_rows(self) -> List<List<Text>> {
  claim result.size == @faulty.size
  claim every at, found in @faulty {
    names_place(result[at], 6, @cut, @log.takes[found.take_at].card, found.span)
  }

  @faulty.map(found => {
    clip = @cut.clips[found.clip]
    one = @log.takes[found.take_at]
    event: List<Text> = [clip.event, clip.track, @cut.program_counting.format(clip.program_in)]
    event + slate(one) + @place(one.card, found.span) + [one.note]
  })
}

fn Report.left_out_rows(self) -> List<List<Text>> {
  claim result.size == @left_out.size
  claim every at, scene in @left_out { result[at].first() == scene.name }

  @left_out.map(scene => [scene.name, "{scene.take_count}"])
}

fn Report.unlogged_rows(self, stock: Stock) -> List<List<Text>> {
  @unlogged(stock).map(found => @place(found.card, found.span) + [@events(found.clips)])
}

// A reel that no card fits is still a card of its own, so it isn't listed.
fn Report.untraced_rows(self, stock: Stock) -> List<List<Text>> {
  var rows = List<List<Text>>()
  for clip in @cut.clips {
    name = clip.name else continue
    if stock.has(clip) { continue }
    if clip.cards_that_fit.size > 1 or (input.is_auxiliary(clip.reel) and not clip.is_traced()) {
      rows.push([clip.event, "{clip.line}", name.written, clip.cards_that_fit.join(" ")])
    }
  }

  rows
}

fn Report.doubt_rows(self, stock: Stock) -> List<List<Text>> {
  @usage.clips_in_doubt.filter(at => not stock.has(@cut.clips[at])).map(at => {
    clip = @cut.clips[at]
    [clip.event, "{clip.line}", if clip.is_traced() { clip.card() } else { clip.reel }]
  })
}

fn Report.take_rows(self, stock: Stock) -> List<List<Text>> {
  @reported_matches(stock).chunks_by(found => found.take_at).map(of_take => {
    one = @log.takes[of_take[0].take_at]
    status = if one.is_faulty { "faulty" } else { "ok" }
    slate(one) + [one.card, status, @events(of_take.map(found => found.clip))]
  })
}

fn Report.range_headings(self) -> Text {
  "Card,In,Out,Frames,Scene,Shot,Take{if @log.has_clip_column { ",Clip" } else { "" }}"
}

fn Report.range_rows(self) -> List<List<Text>> {
  claim result.size == @ranges.size
  claim every at, range in @ranges { names_place(result[at], 0, @cut, range.card, range.span) }

  @ranges.map(range => {
    from: List<Text> = if range.take_at is some(at) { slate(@log.takes[at]) } else { ["", "", ""] }
    var row = @place(range.card, range.span) + ["{range.span.size()}"] + from
    if @log.has_clip_column {
      row.push(if range.take_at is some(at) { @log.takes[at].file } else { "" })
    }

    row
  })
}

fn slate(one: Take) -> List<Text> { [one.scene, one.shot, one.number] }

fn Report.place(self, card: Str, span: Span) -> List<Text> {
  counting =
    @cut.countings.get(card) else panic("the cut has a counting for each card that it uses")
  [card, counting.format(span.start), counting.format(span.end)]
}

// The numbers of those clips' events, once for an event of several lines.
fn Report.events(self, clips: [Size]) -> Text {
  var numbers = clips.map(at => @cut.clips[at].event)
  numbers.dedup()
  numbers.join(" ")
}
