// Splits the script supervisor's log, which is a CSV file, into rows of named cells.
part log_quotes

import csv
import unicode
import ./input { Mistake, mistake }
import ./timecode { Timecode }

pub data Sheet { rows: List<Row>, has_clip_column: Bool }

pub table Column | is_required: Bool | headings: Str {
  scene          | true              | "scene, 씬, 신, 장면"
  shot           | false             | "shot, cut, 컷"
  number         | true              | "take, 테이크"
  card           | true              | "card, reel, roll, 카드, 롤"
  start          | true              | "in, tc in, start, 시작"
  end            | true              | "out, tc out, end, 끝, 종료"
  status         | true              | "status, 판정, 상태"
  note           | false             | "note, notes, 비고, 메모"
  file           | false             | "clip, clip name, 클립"
}

fn Column.is_headed(self, name: Str) -> Bool {
  @headings.split_text(", ").has(unicode.name_key(name).replace("_", " "))
}

pub type Row { pub readonly line: Int, cells: Map<Column, Text> }

fn Row.new(line: Int, written: [Text], positions: Map<Column, Size>) -> Row {
  var cells = Map<Column, Text>()
  for column, at in positions {
    if written.get(at) is some(cell) { cells[column] = unicode.trim(cell) }
  }

  Row { line, cells }
}

pub fn Row.cell(self, column: Column) -> Str {
  if @cells.get(column) is some(text) { text } else { "" }
}

// Such a row lists a scene that wasn't shot.
pub fn Row.is_scene_alone(self) -> Bool {
  [Column.number, :card, :start, :end].all(column => @cell(column).is_empty())
}

pub fn read(text: Str) -> Sheet {
  read_rows(text) catch csv.ParseError(e) { fail mistake(e.line, "{e.kind.message()}") }
}

fn read_rows(text: Str) -> Sheet {
  separator = find_separator(text)

  // A named reader would refuse two columns of one name, even if neither is read.
  var reader = csv.reader(text, separator)
  names = read_headings(edit reader)
  check_quotes(names, reader.line, separator, names.size)
  positions = find_columns(names)
  var rows = List<Row>()
  {
    while reader.next() {
      check_quotes(reader.row, reader.line, separator, names.size)
      if reader.row.all(cell => unicode.trim(cell).is_empty()) { continue }
      if reader.row.size != names.size {
        fail mistake(reader.line, "a row has a different number of cells than the header")
      }

      if hides_a_row(reader.row, reader.line, separator, positions) {
        fail mistake(reader.line, stray_quote)
      }

      row = Row(reader.line, reader.row, positions)
      row.check_dittos()
      rows.push(row)
    }
  } catch e {
    // A " that was typed as a ditto mark opens a quoted cell, which may be what spoiled this row.
    typed = cells_as_typed(text.lines()[reader.line - 1..], separator)
    if typed.size == names.size { Row(reader.line, typed, positions).check_dittos() }
    fail e
  }

  Sheet { rows, has_clip_column: positions.has(:file) }
}

// The one that finds the most of the required headings. The rows below can mislead a guess, by
// their drop-frame timecodes or their notes, so that only settles a tie between bad readings.
fn find_separator(text: Str) -> csv.Separator {
  separators: List<csv.Separator> = [csv.guess_separator(text), ',', '\t', ';', '|']
  separators.max_by(separator => {
    var reader = csv.reader(text, separator)
    names = read_headings(edit reader) catch csv.ParseError(_) { return 0 }
    Column.all.count(column => column.is_required and names.any(name => column.is_headed(name)))
  }) else panic("there are separators")
}

// Reads the first row that isn't a line of spaces.
fn read_headings(edit reader: csv.Reader) -> List<Text> {
  while reader.next() {
    if reader.row.size > 1 or not unicode.trim(reader.row[0]).is_empty() { return reader.row }
  }

  []
}

fn find_columns(names: [Text]) -> Map<Column, Size> {
  var positions = Map<Column, Size>()
  for column in Column.all {
    for at, name in names {
      if not column.is_headed(name) { continue }
      if positions.get(column) is some(other) {
        fail Mistake {
          line: none,
          message: "the columns \"{names[other]}\" and \"{name}\" mean the same, so rename one",
        }
      }

      positions[column] = at
    }

    if column.is_required and not positions.has(column) {
      fail Mistake { line: none, message: "the first row needs one of: {column.headings}" }
    }
  }

  positions
}
