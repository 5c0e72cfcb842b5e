// Writes out a whole report from just its rows. It calls none of the program's layout code, and has
// to stay that way.
import server/scenarios { CommandResult }

// What a run gives if it prints these rows and no others. Each row has a | between its cells, and
// may leave out blank ones at its end.
pub fn whole_report(
  title: Str = "Untitled cut (24 fps, 0 spare frames)",
  faulty: [Str] = [],    // event, track, program, scene, shot, take, card, in, out, note
  left_out: [Str] = [],  // scene, takes logged
  unlogged: [Str] = [],  // card, in, out, events
  untraced: [Str] = [],  // event, line, name, cards
  unclear: [Str] = [],   // event, line, card
  takes: [Str] = [],     // scene, shot, take, card, status, events
  ranges: [Str] = [],    // card, in, out, frames, scene, shot, take, and perhaps clip
  has_clip_column: Bool = false,
  exit_code: Int = 0,
) -> CommandResult {
  var stdout = "{title}\n"
  stdout += section(
    "Uses of faulty takes",
    "Event|Track|Program|Scene|Shot|Take|Card|In|Out|Note",
    faulty,
  )
  stdout += section("Scenes left out", "Scene|Takes logged", left_out)
  stdout += section("Used, but in no logged take", "Card|In|Out|Events", unlogged)
  if not untraced.is_empty() {
    stdout += section("Not traced to a card", "Event|Line|Name|Cards", untraced)
  }

  stdout += section("Unclear lengths or speeds, kept both ways", "Event|Line|Card", unclear)
  stdout += section("Takes used", "Scene|Shot|Take|Card|Status|Events", takes)
  clip = if has_clip_column { "|Clip" } else { "" }
  stdout += section("Ranges to keep", "Card|In|Out|Frames|Scene|Shot|Take{clip}", ranges)
  CommandResult { exit_code, stdout }
}

// Each column is as wide as its longest cell. Hangul is wider than that, so it only suits the last.
fn section(title: Str, headings: Str, rows: [Str]) -> Text {
  if rows.is_empty() { return "\n{title}: none\n" }

  var lines: List<List<Text>> = [cells_of(headings)]
  for row in rows { lines.push(cells_of(row)) }

  var text = "\n{title}: {rows.size}\n"
  for cells in lines {
    var line = ""
    for at, cell in cells {
      var width = 0
      for other in lines { width = max(width, other.get(at)?.char_count() else 0) }
      line += "  {cell.pad_end(width)}"
    }

    text += "{line.trim_end()}\n"
  }

  text
}

fn cells_of(row: Str) -> List<Text> { row.split('|').map(cell => "{cell.trim()}") }
