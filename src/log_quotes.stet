// Ditto marks and stray quotes. A CSV reader may accept either, and give a wrong row or lose one.
part of log_rows

const ditto_mark = "a ditto mark can't be a name, so write out what it stands for"
const ditto_spellings: List<Text> = ["\u{3003}", "\"", "”", "상동"]

fn Row.has_ditto_mark(self) -> Bool {
  [Column.scene, :shot, :number, :card, :file].any(column => is_ditto_mark(@cell(column)))
}

fn is_ditto_mark(cell: Str) -> Bool {
  var unspaced = ""
  for one in cell.chars {
    if not one.is_space() { unspaced.push_char(one) }
  }

  ditto_spellings.has(unicode.nfc(unspaced))
}

// A " that was typed as a ditto mark opens a quoted cell, and spoils its row. This is the row on
// that line if such a quote opens nothing. It's blank if its cells still don't match the headings.
fn Header.row_as_typed(self, text: Str, line: Size) -> Row {
  cells = cells_as_typed(text.lines()[line - 1..], @separator)
  if cells.size == @width { @row(line, cells) } else { @row(line, []) }
}

// The cells of the row that those lines begin with. A quoted one keeps its quotes, and is only
// given up to its first separator or line break.
fn cells_as_typed(lines: [Str], separator: csv.Separator) -> List<Text> {
  var cells = List<Text>(), is_quoted = false
  for line in lines {
    for piece in line.split(separator) {
      if not is_quoted { cells.push(piece) }
      has_quoting = is_quoted or (piece.starts_with("\"") and unicode.trim(piece) != "\"")
      if has_quoting and piece.count("\"") % 2 == 1 { is_quoted = not is_quoted }
    }

    if not is_quoted { break }
  }

  cells
}

const stray_quote = "a quote may be unclosed, since a quoted cell runs into another row"

// Two stray quotes on different lines make one cell of all that's between them. Only a quoted cell
// can have a line break.
fn Header.has_stray_quote(self, line: Int, cells: [Text]) -> Bool {
  if not cells.any(cell => cell.has('\n')) { return false }
  swallows_a_row(cells, @separator, @width) or (cells.size == @width and @loses_a_row(line, cells))
}

// If the quotes are in one column, such as ditto marks, that cell has a whole row's separators.
fn swallows_a_row(cells: [Text], separator: csv.Separator, width: Size) -> Bool {
  cells.any(cell => cell.has('\n') and cell.bytes.count(byte => byte == separator) >= width - 1)
}

// If one of them is on a row that lacks cells, there are fewer separators between them. So this
// reads each of the row's lines as if it had no quotes, and looks for a complete one that's lost.
fn Header.loses_a_row(self, line: Int, written: [Text]) -> Bool {
  // A cell of one line stays one cell, since its quotes can't have come from two rows.
  mark = "{Char(@separator)}"
  unquoted = written.map(cell => if cell.has('\n') { cell } else { cell.replace(mark, " ") })
  lines = unquoted.join(mark).lines().map(text => text.split(@separator).map(cell => "{cell}"))
  read = @row(line, unquoted)
  has_two_takes = lines.count(cells => @row(line, cells).has_timecodes()) > 1
  complete = lines.filter(cells => cells.size == @width)
  complete.any(cells => @row(line, cells).is_lost_from(read, has_two_takes))
}

// Whether this is a take, or a scene alone, and the row that was read isn't that one.
fn Row.is_lost_from(self, read: Row, has_two_takes: Bool) -> Bool {
  if @is_scene_alone() {
    scene = @cell(:scene)
    return scene != "" and not read.cell(:scene).lines().any(part => unicode.trim(part) == scene)
  }

  // Beside a lone take's timecodes, what seems to be a scene or a status may be a piece of a note.
  var columns: List<Column> = [:card, :start, :end]
  if has_two_takes { columns.extend([:scene, :status]) }
  @has_timecodes() and columns.any(column => @cell(column) != read.cell(column))
}

fn Row.has_timecodes(self) -> Bool {
  [Column.start, :end].all(column => Timecode.read(@cell(column)) is not none)
}
