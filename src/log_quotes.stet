// Ditto marks and stray quotes. A CSV reader may accept either, and give a wrong row or lose one.
part of log_rows

const ditto_marks: List<Text> = ["\u{3003}", "\"", "”", "상동"]

fn Row.check_dittos(self) {
  for column in [Column.scene, :shot, :number, :card, :file] {
    var unspaced = ""
    for one in @cell(column).chars {
      if not one.is_space() { unspaced.push_char(one) }
    }

    if ditto_marks.has(unicode.nfc(unspaced)) {
      fail mistake(@line, "a ditto mark can't be a name, so write out what it stands for")
    }
  }
}

// The cells of the row that those lines begin with, if a quote by itself opens no cell. A quoted
// one keeps its quotes, and is only given up to its first separator or line break.
fn cells_as_typed(lines: [Str], separator: csv.Separator) -> List<Text> {
  var cells = List<Text>(), is_quoted = false
  for line in lines {
    for piece in line.split(separator) {
      if not is_quoted { cells.push(piece) }
      has_quoting = is_quoted or (piece.starts_with("\"") and unicode.trim(piece) != "\"")
      if has_quoting and piece.count("\"") % 2 == 1 { is_quoted = not is_quoted }
    }

    if not is_quoted { break }
  }

  cells
}

const stray_quote = "a quote may be unclosed, since a quoted cell runs into another row"

// Two stray quotes in one column, such as ditto marks, make one cell of all that's between them,
// which has a whole row's separators. Only a quoted cell can have a line break.
fn check_quotes(cells: [Text], line: Int, separator: csv.Separator, width: Size) {
  if cells.any(
    cell => cell.has('\n') and cell.bytes.count(byte => byte == separator) >= width - 1
  ) {
    fail mistake(line, stray_quote)
  }
}

// If one of the two quotes is on a row that lacks cells, there are fewer separators between them.
// So this reads each of the row's lines as if it had no quotes, and looks for a complete one that's
// lost.
fn hides_a_row(
  written: [Text],
  line: Int,
  separator: csv.Separator,
  positions: Map<Column, Size>,
) -> Bool {
  if not written.any(cell => cell.has('\n')) { return false }

  // A cell of one line stays one cell, since its quotes can't have come from two rows.
  mark = "{Char(separator)}"
  unquoted = written.map(cell => if cell.has('\n') { cell } else { cell.replace(mark, " ") })
  lines = unquoted.join(mark).lines().map(text => text.split(separator).map(cell => "{cell}"))
  read = Row(line, unquoted, positions)
  has_two_takes = lines.count(cells => Row(line, cells, positions).has_timecodes()) > 1
  complete = lines.filter(cells => cells.size == written.size)
  complete.any(cells => Row(line, cells, positions).is_lost_from(read, has_two_takes))
}

// Whether this is a take, or a scene alone, and the row that was read isn't that one.
fn Row.is_lost_from(self, read: Row, has_two_takes: Bool) -> Bool {
  if @is_scene_alone() {
    scene = @cell(:scene)
    return scene != "" and not read.cell(:scene).lines().any(part => unicode.trim(part) == scene)
  }

  // Beside a lone take's timecodes, what seems to be a scene or a status may be a piece of a note.
  var columns: List<Column> = [:card, :start, :end]
  if has_two_takes { columns.extend([:scene, :status]) }
  @has_timecodes() and columns.any(column => @cell(column) != read.cell(column))
}

fn Row.has_timecodes(self) -> Bool {
  [Column.start, :end].all(column => Timecode.read(@cell(column)) is not none)
}
