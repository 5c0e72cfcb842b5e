// What the readers of the cut and of the log have in common.
import unicode
import ./timecode { Counting }

// Why a file was refused. `line` is none if no one line is at fault.
pub data Mistake { line: Int?, message: Text }

pub fn mistake(line: Int, message: Str) -> Mistake { Mistake { line, message } }

// Returns a file's text, with no byte-order mark, and with each kind of line ending as LF.
pub fn decode(bytes: [u8]) -> Text {
  text = bytes.utf8() else fail Mistake {
    line: none,
    message: "this isn't UTF-8. If it's Korean Windows text, convert it: iconv -f CP949 -t UTF-8",
  }

  // Old editing systems end a file with Ctrl-Z.
  text.trim_prefix("\u{feff}").trim_suffix("\u{1a}").replace("\r\n", "\n").replace("\r", "\n")
}

// The one spelling of a reel, a card, a file's name or an entry of --stock. A Mac writes Hangul as
// separate letters, and Windows as syllables, so this composes them.
pub fn normalize(written: Str) -> Text { unicode.nfc(unicode.trim(written)).upper_ascii() }

// Whether an edit list uses this reel name for black, which has no source.
pub fn is_black(name: Str) -> Bool { name is "BL" | "BLK" | "BLACK" }

// Whether an edit list uses this reel name for every source that has no name of its own.
pub fn is_auxiliary(name: Str) -> Bool { name == "AX" }

pub fn frame(counting: Counting, text: Str, line: Int) -> Int {
  counting.parse(text) catch e { fail mistake(line, e.message) }
}

expect decode("\u{feff}a\r\nb\rc\n\u{1a}") == "a\nb\nc\n"
expect decode([0xbe, 0xc0]) fails Mistake { .. }
expect normalize(" a001\u{3000}") == "A001"
expect normalize("\u{1100}\u{1161}1") == "가1"
