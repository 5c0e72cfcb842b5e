// How tracing compares a line's name with another, or with a clip or a card in the log.
import ./input

// Two names are the same if their keys are. A key is normalized, and has no extension.
pub fn file_key(written: Str) -> Text {
  name = input.normalize(written)
  (stem, ending) = name.cut_last('.')
  if ending is some(text) and extensions.has(text) { stem } else { name }
}

// Any other ending may be all that tells two cards apart, as in 0105.A and 0105.B.
const extensions: List<Text> = [
  "MOV", "MP4", "M4V", "MXF", "AVI", "MKV", "MTS", "M2TS", "R3D", "BRAW", "CRM", "NEV", "ARI",
  "ARX", "DNG", "DPX", "EXR", "WAV", "BWF", "AIF", "AIFF", "MP3",
]

test "an extension is a final dot and one of those listed, in either case" {
  expect file_key(" c1{each("", ".mov", ".R3D", ".braw", ".m2ts")} ") == "C1"
  kept = each(
    "C1.",
    "C1.A",
    "C1.2",
    "C1.3GP",
    "C1.MOVIE",
    "C1.A-B",
    "C1.가",
    "C1.A가",
    "C1.MOV 2",
    "MOV",
  )
  expect file_key(kept) == kept
  expect file_key("{kept}.mov") == kept
}

expect file_key("c1.mov.mxf") == "C1.MOV"
