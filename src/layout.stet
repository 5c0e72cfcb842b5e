// Lays a report out as text, and its ranges as a CSV file.
import csv
import printf
import unicode
import ./edl { Cut }
import ./findings { Match, Unlogged, Untraced }
import ./report { Report, Selection }
import ./shooting_log { Take }
import ./spans { Span }

type Table { title: Text, headings: List<Text>, rows: List<List<Text>> }
  claim every row in @rows { row.size == @headings.size }

pub fn text(report: Report, selection: Selection) -> Text {
  var tables: List<Table> = [
    faulty_table(report),
    left_out_table(report),
    unlogged_table(report, selection.unlogged),
  ]

  if not selection.untraced.is_empty() { tables.push(untraced_table(report, selection.untraced)) }
  tables.push(unclear_table(report, selection.unclear_clips))
  tables.push(takes_table(report, selection.matches))
  tables.push(ranges_table(report))
  "{first_line(report)}\n\n{tables.map(one => one.section()).join("\n")}"
}

// No cell of the file can run as a formula in a spreadsheet.
pub fn ranges_csv(report: Report) -> Text {
  ranges = ranges_table(report)
  var writer = csv.Writer.for_people(',', line_ending: :lf)
  writer.write_row(ranges.headings.map(heading => heading.lower_ascii()))
  for row in ranges.rows { writer.write_row(row) }
  "\u{feff}{writer.take_text()}"  // Without the byte-order mark, Excel garbles Korean.
}

fn first_line(report: Report) -> Text {
  written = report.cut.title
  title = if written.is_empty() { "Untitled cut" } else { printf.replace_control_chars(written) }
  "{title} ({report.rate.label} fps, {report.spare.with_noun("spare frame", "spare frames")})"
}

fn Table.section(self) -> Text {
  if @rows.is_empty() { return "{@title}: none\n" }
  var cells: List<List<Text>> = [@headings]
  for row in @rows { cells.push(row.map(cell => cell.replace("\n", " "))) }
  indented = unicode.format_table(cells, []).lines().map(line => "  {line.trim_end()}\n")
  "{@title}: {@rows.size}\n{indented.join("")}"
}

// From `column` on, the row has the card, and the span's in and out as that card counts them.
spec fn names_place(row: [Text], column: Size, cut: Cut, card: Text, span: Span) -> Bool {
  cut.countings.get(card) is some(counting)
    and column + 3 <= row.size
    and row[column] == card
    and row[column + 1] == counting.format(span.start)
    and row[column + 2] == counting.format(span.end)
}

fn faulty_table(report: Report) -> Table {
  claim result.rows.size == report.faulty.size
  claim every at, found in report.faulty {
    names_place(result.rows[at], 6, report.cut, report.log.takes[found.take_at].card, found.span)
  }

  Table {
    title: "Uses of faulty takes",
    headings: ["Event", "Track", "Program", "Scene", "Shot", "Take", "Card", "In", "Out", "Note"],
    rows: report.faulty.map(found => {
      clip = report.cut.clips[found.clip]
      one = report.log.takes[found.take_at]
      program = report.cut.program_counting.format(clip.program_in)
      event: List<Text> = [clip.event, clip.track, program]
      event + slate(one) + place(report.cut, one.card, found.span) + [one.note]
    }),
  }
}

fn left_out_table(report: Report) -> Table {
  claim result.rows.size == report.left_out.size
  claim every at, scene in report.left_out { result.rows[at].first() == scene.name }

  Table {
    title: "Scenes left out",
    headings: ["Scene", "Takes logged"],
    rows: report.left_out.map(scene => [scene.name, "{scene.take_count}"]),
  }
}

fn unlogged_table(report: Report, unlogged: [Unlogged]) -> Table {
  Table {
    title: "Used, but in no logged take",
    headings: ["Card", "In", "Out", "Events"],
    rows: unlogged.map(found => {
      place(report.cut, found.card, found.span) + [events(report.cut, found.clips)]
    }),
  }
}

fn untraced_table(report: Report, untraced: [Untraced]) -> Table {
  Table {
    title: "Not traced to a card",
    headings: ["Event", "Line", "Name", "Cards"],
    rows: untraced.map(found => {
      clip = report.cut.clips[found.clip]
      [clip.event, "{clip.line}", found.name, clip.cards_that_fit.join(" ")]
    }),
  }
}

fn unclear_table(report: Report, clips: [Size]) -> Table {
  Table {
    title: "Unclear lengths or speeds, kept both ways",
    headings: ["Event", "Line", "Card"],
    rows: clips.map(at => {
      clip = report.cut.clips[at]
      [clip.event, "{clip.line}", if clip.is_traced() { clip.card() } else { clip.reel }]
    }),
  }
}

fn takes_table(report: Report, matches: [Match]) -> Table {
  Table {
    title: "Takes used",
    headings: ["Scene", "Shot", "Take", "Card", "Status", "Events"],
    rows: matches.chunks_by(found => found.take_at).map(of_take => {
      one = report.log.takes[of_take[0].take_at]
      status = if one.is_faulty { "faulty" } else { "ok" }
      slate(one) + [one.card, status, events(report.cut, of_take.map(found => found.clip))]
    }),
  }
}

fn ranges_table(report: Report) -> Table {
  claim result.rows.size == report.ranges.size
  claim every at, range in report.ranges {
    names_place(result.rows[at], 0, report.cut, range.card, range.span)
  }

  takes = report.log.takes
  var headings: List<Text> = ["Card", "In", "Out", "Frames", "Scene", "Shot", "Take"]
  if report.log.has_clip_column { headings.push("Clip") }
  rows = report.ranges.map(range => {
    from: List<Text> = if range.take_at is some(at) { slate(takes[at]) } else { ["", "", ""] }
    var row = place(report.cut, range.card, range.span) + ["{range.span.size()}"] + from
    if report.log.has_clip_column {
      row.push(if range.take_at is some(at) { takes[at].file } else { "" })
    }

    row
  })

  Table { title: "Ranges to keep", headings, rows }
}

// The cells under Scene, Shot and Take.
fn slate(one: Take) -> List<Text> { [one.scene, one.shot, one.number] }

// The cells under Card, In and Out.
fn place(cut: Cut, card: Str, span: Span) -> List<Text> {
  counting = cut.countings.get(card) else panic("the cut has a counting for each card that it uses")
  [card, counting.format(span.start), counting.format(span.end)]
}

// The numbers of those clips' events, once for an event of several lines.
fn events(cut: Cut, clips: [Size]) -> Text {
  var numbers = clips.map(at => cut.clips[at].event)
  numbers.dedup()
  numbers.join(" ")
}
