// Which source frames a clip plays.
import ./edl { Clip }
import ./spans { Span }

pub data Playback {
  spans: List<Span>,  // They may run past midnight.
  is_in_doubt: Bool,  // The clip can be read in two ways, and these are the frames of both.
}

pub fn of(clip: Clip) -> Playback {
  var found = List<Span>()
  if spans.between(clip.source_in, clip.source_in + clip.program_length + clip.overrun)
      is some(span) {
    found.push(span)
  }

  if written(clip) is some(span) { found.push(span) }
  Playback { spans: spans.merge(found), is_in_doubt: clip.source_length != clip.program_length }
}

// The frames between the line's source times, and those that follow them under a transition.
fn written(clip: Clip) -> Span? {
  source_out = clip.source_in + clip.source_length
  spans.between(min(clip.source_in, source_out), max(clip.source_in, source_out) + clip.overrun)
}
