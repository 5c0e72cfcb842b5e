// Puts the frames that the cut plays where they can be compared with the log's takes.
import ./edl { Cut }
import ./input
import ./playback
import ./shooting_log { Take }
import ./spans { Span }
import ./timecode { Rate }

// Frames of a card that are played by the clip at that position in the cut.
pub data Use { card: Text, span: Span, clip: Size }

pub data Usage { uses: List<Use>, clips_in_doubt: List<Size> }

pub fn of(cut: Cut, takes: [Take], rate: Rate) -> Usage {
  var last_ends = Map<Text, Int>()
  for one in takes {
    edit end = last_ends.get_or_insert(one.card, one.span.end)
    end = max(end, one.span.end)
  }

  var usage = Usage { uses: [], clips_in_doubt: [] }
  for at, clip in cut.clips {
    if input.is_black(clip.reel) { continue }
    card = clip.card()
    played = playback.of(clip, rate)
    if played.is_in_doubt { usage.clips_in_doubt.push(at) }

    // A card's day ends at midnight, or with the take that crosses it, so that no take is cut in
    // two.
    day = clip.counting.frames_per_day()
    day_end = if last_ends.get(card) is some(end) { max(end, day) } else { day }
    for span in spans.merge(played.spans.flat_map(span => wrap(span, day_end - day, day))) {
      usage.uses.push(Use { card, span, clip: at })
    }
  }

  usage
}

// The frames with the same timecodes as the span's, in the day that begins at `day_start`.
fn wrap(span: Span, day_start: Int, day: Int) -> List<Span> {
  require span.size() <= day

  start = day_start + (span.start - day_start).floor_mod(day)
  end = start + span.size()
  day_end = day_start + day
  if end <= day_end { return [Span { start, end }] }
  [Span { start, end: day_end }, Span { start: day_start, end: end - day }]
}
