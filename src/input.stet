// What the readers of the cut and of the log have in common.
import unicode
import ./timecode { Counting }

// Why a file was refused. `line` is none if no one line is at fault.
pub data Mistake { line: Int?, message: Text }

pub fn mistake(line: Int, message: Str) -> Mistake { Mistake { line, message } }

// Returns a file's text, with no byte-order mark, and with each kind of line ending as LF.
pub fn decode(bytes: [u8]) -> Text {
  text = bytes.utf8() else fail Mistake {
    line: none,
    message: "this isn't UTF-8. If it's Korean Windows text, convert it: iconv -f CP949 -t UTF-8",
  }

  // Old editing systems end a file with Ctrl-Z.
  text.trim_prefix("\u{feff}").trim_suffix("\u{1a}").replace("\r\n", "\n").replace("\r", "\n")
}

// The one spelling of a reel, a card, a file's name or an entry of --stock. A Mac writes Hangul as
// separate letters, and Windows as syllables, so this composes them.
pub fn normalize(written: Str) -> Text { unicode.nfc(unicode.trim(written)).upper_ascii() }

// How names, clips and cards are compared in tracing: as cards are, but without an extension.
pub fn file_key(written: Str) -> Text {
  name = normalize(written)
  (stem, ending) = name.cut_last('.')
  if ending is some(text) and extensions.has(text) { stem } else { name }
}

// Any other ending may be all that tells two cards apart, as in 0105.A and 0105.B.
const extensions: List<Text> = [
  "MOV", "MP4", "M4V", "MXF", "AVI", "MKV", "MTS", "M2TS", "R3D", "BRAW", "CRM", "NEV", "ARI",
  "ARX", "DNG", "DPX", "EXR", "WAV", "BWF", "AIF", "AIFF", "MP3",
]

// Whether an edit list uses this reel name for black, which has no source.
pub fn is_black(name: Str) -> Bool { name is "BL" | "BLK" | "BLACK" }

// Whether an edit list uses this reel name for every source that has no name of its own.
pub fn is_auxiliary(name: Str) -> Bool { name == "AX" }

pub fn frame(counting: Counting, text: Str, line: Int) -> Int {
  counting.parse(text) catch e { fail mistake(line, e.message) }
}

expect decode("\u{feff}a\r\nb\rc\n\u{1a}") == "a\nb\nc\n"
expect decode([0xbe, 0xc0]) fails Mistake { .. }
expect normalize(" a001\u{3000}") == "A001"
expect normalize("\u{1100}\u{1161}1") == "가1"

test "an extension is a final dot and one of those listed, in either case" {
  expect file_key(" c1{each("", ".mov", ".R3D", ".braw", ".m2ts")} ") == "C1"
  kept = each(
    "C1.",
    "C1.A",
    "C1.2",
    "C1.3GP",
    "C1.MOVIE",
    "C1.A-B",
    "C1.가",
    "C1.A가",
    "C1.MOV 2",
    "MOV",
  )
  expect file_key(kept) == kept
  expect file_key("{kept}.mov") == kept
}

expect file_key("c1.mov.mxf") == "C1.MOV"
