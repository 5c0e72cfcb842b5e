// Reads an edit decision list in the CMX 3600 format.
part transitions, sides, speeds, names

import unicode
import ./file_names { file_key }
import ./input { Mistake, mistake }
import ./timecode { Counting, Rate, elapsed, is_written_as_drop_frame }

// One numbered line. The format calls program times "record" times.
pub data Clip {
  line: Int,
  event: Text,
  reel: Text,
  name: Name? = none,
  role: Role = :cut,
  cards_that_fit: List<Text> = [],  // by its name, once it's in a Cut
  track: Text,
  channels: List<Text>,  // what the track stands for
  counting: Counting,    // of the source's timecodes
  source_in: Int,
  source_length: Int,
  program_in: Size,
  program_length: Size,
  transition: u32? = none,  // the length of the dissolve or wipe that brings this clip in
  overrun: Size = 0,  // program frames for which a transition keeps it playing after its out
  stand_in: Size = 0,  // and those for which an outgoing line stands in for it
  speeds: List<Speed> = [],  // from the M2 lines that may be about this clip
  is_speed_unsure: Bool = false,  // The list doesn't settle which speed this clip has.
}

// The line's source times, with the earlier first. A reversed clip may have them the other way.
pub fn Clip.source_bounds(self) -> (Int, Int) {
  source_out = @source_in + @source_length
  (min(@source_in, source_out), max(@source_in, source_out))
}

pub fn Clip.is_traced(self) -> Bool { @cards_that_fit.size == 1 }

// Two AX lines may be different files with the same timecodes, so each that isn't traced is a card
// of its own. No reel can have such a name, since it has a space.
pub fn Clip.card(self) -> Text {
  if @is_traced() { return @cards_that_fit[0] }
  if input.is_auxiliary(@reel) { "AX (line {@line})" } else { @reel }
}

// An M2 line: the clip starts on the source frame `entry`, and moves at this many thousandths of a
// frame each second. A freeze moves at 0.
pub data Speed { entry: Int, thousandths: Size, is_reverse: Bool }

// The list as it's written, before the log has had a say in which card each line is on.
pub type EditList {
  pub readonly title: Text,
  pub readonly program_counting: Counting,
  pub readonly clips: List<Clip>,
}
  claim has_right_overruns(@clips, @program_counting)
  claim has_right_stand_ins(@clips, @program_counting)
  claim has_short_overruns(@clips)
  claim every clip in @clips { clip.cards_that_fit.is_empty() }

// The list with each line on its card.
pub type Cut {
  pub readonly title: Text,
  pub readonly program_counting: Counting,
  pub readonly clips: List<Clip>,
  pub readonly countings: Map<Text, Counting>,  // for each card that a clip names
}
  claim has_right_overruns(@clips, @program_counting)
  claim has_right_stand_ins(@clips, @program_counting)
  claim has_short_overruns(@clips)
  claim every clip in @clips { is_counted_as_its_card(clip, @countings) }

pub spec fn is_counted_as_its_card(clip: Clip, countings: Map<Text, Counting>) -> Bool {
  input.is_black(clip.reel) or countings.get(clip.card()) == clip.counting
}

// The cut is that list, apart from the cards that fit its lines.
pub spec fn is_cut_of(cut: Cut, list: EditList) -> Bool {
  cut.title == list.title
    and cut.program_counting == list.program_counting
    and differ_only_in_cards(cut.clips, list.clips)
}

// `cards` has those that fit each line.
pub fn Cut.new(list: EditList, cards: [List<Text>]) -> Cut {
  require cards.size == list.clips.size
  claim if succeeds { is_cut_of(result, list) }
  claim if succeeds {
    every at, clip in result.clips { clip.cards_that_fit == cards[at] }
  }

  clips = List.filled_by(cards.size, at => Clip { ..list.clips[at], cards_that_fit: cards[at] })
  proof same_overruns(clips, list.clips, list.program_counting)
  countings = countings_of(clips)
  Cut { title: list.title, program_counting: list.program_counting, clips, countings }
}

// A card's frames can only be compared if they're counted in the same way.
fn countings_of(clips: [Clip]) -> Map<Text, Counting> {
  claim if succeeds {
    every clip in clips { is_counted_as_its_card(clip, result) }
  }

  var countings = Map<Text, Counting>()
  for clip in clips {
    if input.is_black(clip.reel) { continue }
    if countings.get_or_insert(clip.card(), clip.counting) != clip.counting {
      fail mistake(clip.line, "card {clip.card()} has both drop-frame and non-drop timecodes")
    }
  }

  countings
}

// Lines that start like this name no frames beyond those of their event.
const remarks: List<Text> = [
  "*",
  ">>>",
  "AUD ",
  "SPLIT:",
  "EFFECTS NAME IS",
  "EFFECT NAME:",
  "SOURCE FILE:",
  "COMMENT:",
]

fn is_remark(text: Str) -> Bool {
  text.is_empty()
    or remarks.any(remark => text.starts_with(remark))
    or text.words().list() is ["REEL", _, "IS", "CLIP", ..]
}

type Reader {
  rate: Rate,
  title: Text = "",
  // An FCM line says whether the source times below it are drop-frame. The first one, above the
  // events, also speaks for the program.
  source_is_drop: Bool = false,
  program_is_drop: Bool? = none,
  program_counting: Counting? = none,
  clips: List<Clip> = [],
  names: Map<Text, Name> = Map(),  // by the kind of comment, in the event that's being read
}
  claim every clip in @clips { is_fresh(clip) }

// Transitions and tracing are only applied once the whole list has been read.
spec fn is_fresh(clip: Clip) -> Bool {
  clip.overrun == 0 and clip.stand_in == 0 and clip.cards_that_fit.is_empty()
}

pub fn parse(text: Str, rate: Rate) -> EditList {
  var reader = Reader { rate }
  for index, line in text.lines() { reader.read_line(line.trim(), index + 1) }
  reader.name_event_lines()

  Reader { title, program_counting, clips, .. } = take reader
  counting = program_counting else fail Mistake { line: none, message: "there are no events" }
  lines = with_borrowed_speeds(clips)
  EditList { title, program_counting: counting, clips: with_overruns(lines, counting) }
}

fn Reader.read_line(edit self, text: Str, line: Int) {
  if read_name(text) is some((comment, name)) {
    @add_name(comment, name)
  } else if is_remark(text) {
    return
  } else if text.strip_prefix("TITLE:") is some(title) {
    @title = title.trim()
  } else if text.strip_prefix("FCM:") is some(mode) {
    @read_mode(mode, line)
  } else if text.words().first() is some("M2") {
    @read_speed(text.words().list(), line)
  } else if text[0].is_digit() {
    @read_clip(text.words().list(), line)
  } else {
    fail mistake(line, "this isn't an event or a known note. If it's a comment, start it with *")
  }
}

fn Reader.read_mode(edit self, mode: Str, line: Int) {
  words = mode.upper_ascii().replace("-", " ").words().list().join(" ")
  @source_is_drop = match words {
    "DROP FRAME" => true
    "NON DROP FRAME" => false
    else => fail mistake(line, "FCM has to be DROP FRAME or NON-DROP FRAME")
  }

  if @program_is_drop is none and @clips.is_empty() { @program_is_drop = @source_is_drop }
}

fn Reader.read_clip(edit self, words: [Str], line: Int) {
  if words.size < 8 or not words[0].bytes.all(byte => byte.is_digit()) {
    fail mistake(line, "an event needs a number, a reel, a track, an edit type and four timecodes")
  }

  edit_type = words[3..words.size - 4]
  transition = read_transition(edit_type, line)
  times = words.last_items(4)
  (counting, program_counting) = @countings_for(times, line)
  source_in = input.frame(counting, times[0], line)
  program_in = input.frame(program_counting, times[2], line)
  program_length =
    program_counting.length(program_in, input.frame(program_counting, times[3], line))

  clip = Clip {
    line,
    event: words[0],
    reel: input.normalize(words[1]),
    name: name_from_reel(words[1]),
    role: read_role(edit_type),
    track: words[2],
    channels: read_channels(words[2]),
    counting,
    source_in,
    source_length: source_length(
      counting,
      source_in,
      input.frame(counting, times[1], line),
      program_length,
    ),
    program_in,
    program_length: Size.of(program_length)
      else fail mistake(line, "the program's out is before its in"),
    transition,
  }

  @check_program_counting(program_counting, line)
  if @clips.last()?.event != clip.event { @name_event_lines() }
  @clips.push(clip)
}

// An out that seems to be 23 hours or more after its in is just before it, across midnight, unless
// the clip itself lasts most of a day. Further back than that, it takes an M2 line to say so.
fn source_length(counting: Counting, start: Int, end: Int, program_length: Int) -> Int {
  length = counting.length(start, end)
  day = counting.frames_per_day()
  if length >= day / 24 * 23 and program_length <= day / 2 { length - day } else { length }
}

// A track may stand for several channels. AA/V is the picture and the first two channels of sound.
fn read_channels(track: Str) -> List<Text> {
  var channels = List<Text>()
  for part in track.upper_ascii().split('/') {
    match part {
      "B" => channels.extend(["A1", "V"])
      "AA" => channels.extend(["A1", "A2"])
      "A" => channels.push("A1")
      "V1" => channels.push("V")
      else => channels.push(part)
    }
  }

  channels
}

// How the line's source and program times are counted. On a line that has a semicolon, the
// punctuation decides. On any other, the FCM lines do.
fn Reader.countings_for(self, times: [Str], line: Int) -> (Counting, Counting) {
  source_is_marked = times[..2].any(time => is_written_as_drop_frame(time))
  program_is_marked = times[2..].any(time => is_written_as_drop_frame(time))
  if source_is_marked or program_is_marked {
    (@counting(source_is_marked, line), @counting(program_is_marked, line))
  } else {
    (@counting(@source_is_drop, line), @counting(@program_is_drop else false, line))
  }
}

fn Reader.counting(self, is_drop: Bool, line: Int) -> Counting {
  if not is_drop { return @rate.plain }
  @rate.drop else fail mistake(line, "there's no drop-frame timecode at {@rate.label} fps")
}

// Frames can only be compared if they're counted in the same way.
fn Reader.check_program_counting(edit self, program_counting: Counting, line: Int) {
  if @program_counting is some(earlier) and earlier != program_counting {
    fail mistake(line, "the program has both drop-frame and non-drop timecodes")
  }

  @program_counting = program_counting
}
