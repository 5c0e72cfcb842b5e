// Splits the script supervisor's log, which is a CSV file, into rows of named cells.
part log_quotes

import csv
import unicode
import ./input { Mistake, mistake }
import ./timecode { Timecode }

pub data Sheet { rows: List<Row>, has_clip_column: Bool }

pub table Column | is_required: Bool | headings: Str {
  scene          | true              | "scene, 씬, 신, 장면"
  shot           | false             | "shot, cut, 컷"
  number         | true              | "take, 테이크"
  card           | true              | "card, reel, roll, 카드, 롤"
  start          | true              | "in, tc in, start, 시작"
  end            | true              | "out, tc out, end, 끝, 종료"
  status         | true              | "status, 판정, 상태"
  note           | false             | "note, notes, 비고, 메모"
  file           | false             | "clip, clip name, 클립"
}

fn Column.is_headed(self, name: Str) -> Bool {
  @headings.split_text(", ").has(unicode.name_key(name).replace("_", " "))
}

pub type Row { pub readonly line: Int, cells: Map<Column, Text> }

pub fn Row.cell(self, column: Column) -> Str {
  if @cells.get(column) is some(text) { text } else { "" }
}

// Such a row lists a scene that wasn't shot.
pub fn Row.is_scene_alone(self) -> Bool {
  [Column.number, :card, :start, :end].all(column => @cell(column).is_empty())
}

// What the first row says of the others: how they're split, how many cells each has, and where the
// columns are.
type Header { separator: csv.Separator, width: Size, positions: Map<Column, Size> }

fn Header.row(self, line: Int, written: [Text]) -> Row {
  var cells = Map<Column, Text>()
  for column, at in @positions {
    if written.get(at) is some(cell) { cells[column] = unicode.trim(cell) }
  }

  Row { line, cells }
}

pub fn read(text: Str) -> Sheet {
  separator = find_separator(text)

  // A named reader would refuse two columns of one name, even if neither is read.
  var reader = csv.reader(text, separator)
  header = read_header(edit reader, separator)

  var rows = List<Row>()
  while header.read_row(edit reader, text) is some(Reading { row, fault }) {
    // This comes first, since a ditto mark may be the cause of the fault.
    if row.has_ditto_mark() { fail mistake(row.line, ditto_mark) }
    if fault is some(e) { fail e }
    rows.push(row)
  }

  Sheet { rows, has_clip_column: header.positions.has(:file) }
}

// A row that has a fault is given as it was typed, since its quotes can't be trusted.
type Reading { row: Row, fault: Mistake? = none }

// Reads the next row that isn't blank. `text` is all that the reader was given.
fn Header.read_row(self, edit reader: csv.Reader, text: Str) -> Reading? {
  has_row = @next_row(edit reader) catch fault {
    return Reading { row: @row_as_typed(text, reader.line), fault }
  }

  if has_row { Reading { row: @row(reader.line, reader.row) } } else { none }
}

// Moves the reader to that row, and fails unless its cells line up with the headings.
fn Header.next_row(self, edit reader: csv.Reader) -> Bool {
  while next_cells(edit reader) {
    if @has_stray_quote(reader.line, reader.row) { fail mistake(reader.line, stray_quote) }
    if reader.row.all(cell => unicode.trim(cell).is_empty()) { continue }
    if reader.row.size == @width { return true }
    fail mistake(reader.line, "a row has a different number of cells than the header")
  }

  false
}

fn next_cells(edit reader: csv.Reader) -> Bool {
  reader.next() catch e { fail mistake(e.line, "{e.kind.message()}") }
}

fn read_header(edit reader: csv.Reader, separator: csv.Separator) -> Header {
  names = read_headings(edit reader)
  if swallows_a_row(names, separator, names.size) { fail mistake(reader.line, stray_quote) }
  Header { separator, width: names.size, positions: find_columns(names) }
}

// The one that finds the most of the required headings. The rows below can mislead a guess, by
// their drop-frame timecodes or their notes, so that only settles a tie between bad readings.
fn find_separator(text: Str) -> csv.Separator {
  separators: List<csv.Separator> = [csv.guess_separator(text), ',', '\t', ';', '|']
  separators.max_by(separator => {
    var reader = csv.reader(text, separator)
    names = read_headings(edit reader) catch Mistake(_) { return 0 }
    Column.all.count(column => column.is_required and names.any(name => column.is_headed(name)))
  }) else panic("there are separators")
}

// Reads the first row that isn't a line of spaces.
fn read_headings(edit reader: csv.Reader) -> List<Text> {
  while next_cells(edit reader) {
    if reader.row.size > 1 or not unicode.trim(reader.row[0]).is_empty() { return reader.row }
  }

  []
}

fn find_columns(names: [Text]) -> Map<Column, Size> {
  var positions = Map<Column, Size>()
  for column in Column.all {
    for at, name in names {
      if not column.is_headed(name) { continue }
      if positions.get(column) is some(other) {
        fail Mistake {
          line: none,
          message: "the columns \"{names[other]}\" and \"{name}\" mean the same, so rename one",
        }
      }

      positions[column] = at
    }

    if column.is_required and not positions.has(column) {
      fail Mistake { line: none, message: "the first row needs one of: {column.headings}" }
    }
  }

  positions
}
