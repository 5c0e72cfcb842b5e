// Frame rates, timecodes, and how a timecode maps to a count of frames since midnight.

// How timecodes number the frames. Drop-frame counting skips the first `dropped` numbers of each
// minute, apart from every tenth minute, to keep up with the clock.
pub table Counting | per_second: Int | dropped: Int {
  plain_24         | 24              | 0
  plain_25         | 25              | 0
  plain_30         | 30              | 0
  plain_50         | 50              | 0
  plain_60         | 60              | 0
  drop_30          | 30              | 2
  drop_60          | 60              | 4
}

// The true rate is `frames` in every `seconds`.
pub table Rate | label: Str | frames: Int | seconds: Int | plain: Counting | drop: Counting? {
  fps_23_976   | "23.976"   | 24_000      | 1001         | :plain_24       | none
  fps_24       | "24"       | 24          | 1            | :plain_24       | none
  fps_25       | "25"       | 25          | 1            | :plain_25       | none
  fps_29_97    | "29.97"    | 30_000      | 1001         | :plain_30       | :drop_30
  fps_30       | "30"       | 30          | 1            | :plain_30       | :drop_30
  fps_50       | "50"       | 50          | 1            | :plain_50       | none
  fps_59_94    | "59.94"    | 60_000      | 1001         | :plain_60       | :drop_60
  fps_60       | "60"       | 60          | 1            | :plain_60       | :drop_60
}

pub fn Rate.from_label(label: Str) -> Rate? {
  if label == "23.98" { return :fps_23_976 }
  Rate.all.first_where(rate => rate.label == label)
}

type Hour = Int where 0 <= it < 24
type Sixtieth = Int where 0 <= it < 60

pub data Timecode { hours: Hour, minutes: Sixtieth, seconds: Sixtieth, frames: Sixtieth }

// Reads HH:MM:SS:FF, in which any colon may be a semicolon. A spreadsheet may have removed the
// hour's leading zero.
pub fn Timecode.read(text: Str) -> Timecode? {
  colons = text.replace(";", ":")
  [hours, minutes, seconds, frames] = colons.split(':').list() else return none
  if hours.size > 2 or minutes.size != 2 or seconds.size != 2 or frames.size != 2 { return none }

  Timecode {
    hours: try Hour.of(try hours.parse_digits(10)),
    minutes: try Sixtieth.of(try minutes.parse_digits(10)),
    seconds: try Sixtieth.of(try seconds.parse_digits(10)),
    frames: try Sixtieth.of(try frames.parse_digits(10)),
  }
}

pub fn is_written_as_drop_frame(text: Str) -> Bool { text.has(';') }

pub fn Counting.is_drop_frame(self) -> Bool { @dropped > 0 }

fn Counting.frames_per_ten_minutes(self) -> Int { 600 * @per_second - 9 * @dropped }

pub fn Counting.frames_per_day(self) -> Int { 144 * @frames_per_ten_minutes() }

// Returns none if no frame has this timecode.
pub fn Counting.frame_at(self, timecode: Timecode) -> Int? {
  is_skipped = timecode.minutes % 10 != 0 and timecode.seconds == 0 and timecode.frames < @dropped
  if is_skipped or timecode.frames >= @per_second { return none }

  minutes = timecode.hours * 60 + timecode.minutes
  skipped = @dropped * (minutes - minutes / 10)
  (minutes * 60 + timecode.seconds) * @per_second + timecode.frames - skipped
}

// If the text is a timecode that drop-frame counting skips, the next frame.
pub fn Counting.frame_after_skipped(self, text: Str) -> Int? {
  if not @is_drop_frame() { return none }

  timecode = try Timecode.read(text)
  if timecode.frames >= @dropped or @frame_at(timecode) is not none { return none }
  @frame_at(Timecode { ..timecode, frames: @dropped })
}

// A frame before or after the day has the timecode that the clock would wrap to.
pub fn Counting.timecode_of(self, frame: Int) -> Timecode {
  in_day = frame.floor_mod(@frames_per_day())
  tens = in_day / @frames_per_ten_minutes()
  in_ten = in_day % @frames_per_ten_minutes()
  short_minutes = max(in_ten - @dropped, 0) / (60 * @per_second - @dropped)
  number = in_day + @dropped * (9 * tens + short_minutes)
  seconds = number / @per_second

  Timecode {
    hours: seconds / 3600,
    minutes: seconds / 60 % 60,
    seconds: seconds % 60,
    frames: number % @per_second,
  }
}

// The frame that would have this one's day and timecode if no numbers were skipped.
pub fn Counting.as_non_drop(self, frame: Int) -> Int {
  claim if not @is_drop_frame() { result == frame }

  Timecode { hours, minutes, seconds, frames } = @timecode_of(frame)
  days = frame.floor_div(@frames_per_day())
  (((days * 24 + hours) * 60 + minutes) * 60 + seconds) * @per_second + frames
}

pub fn Counting.format(self, frame: Int) -> Text {
  Timecode { hours, minutes, seconds, frames } = @timecode_of(frame)
  mark = if @is_drop_frame() { ";" } else { ":" }
  "{hours.zero_pad(2)}:{minutes.zero_pad(2)}:{seconds.zero_pad(2)}{mark}{frames.zero_pad(2)}"
}

pub data BadTimecode { message: Text }

pub fn Counting.parse(self, text: Str) -> Int {
  timecode = Timecode.read(text)
    else fail BadTimecode { message: "\"{text}\" isn't a timecode such as 10:04:30:12" }
  @frame_at(timecode) else fail BadTimecode { message: @no_such_frame(text) }
}

// The message for a timecode that this counting doesn't have.
pub fn Counting.no_such_frame(self, text: Str) -> Text {
  kind = if @is_drop_frame() { "drop-frame" } else { "non-drop" }
  "there's no frame {text} in {@per_second}-frame {kind} timecode"
}

pub spec fn elapsed(counting: Counting, start: Int, end: Int) -> Int {
  day = counting.frames_per_day()
  if 2 * (start - end) > day { end - start + day } else { end - start }
}

// The frames from one time of day to another. An end that seems to be over 12 hours before its
// start is on the next day. One that's less far before it gives a negative length.
pub fn Counting.length(self, start: Int, end: Int) -> Int {
  claim result == elapsed(self, start, end)

  day = @frames_per_day()
  if start - end > day / 2 { end + day - start } else { end - start }
}

// A timecode that's written for a frame names that frame, and no other in the day.
pub proof fn timecodes_read_back(counting: Counting, frame: Int) {
  require 0 <= frame < counting.frames_per_day()
  claim counting.frame_at(counting.timecode_of(frame)) == frame
}

// The frames are a whole number of days apart.
pub spec fn is_same_time(counting: Counting, a: Int, b: Int) -> Bool {
  opaque
  a.floor_mod(counting.frames_per_day()) == b.floor_mod(counting.frames_per_day())
}

// So where a claim says that two frames have the same time, they're written alike.
pub proof fn same_time_is_same_timecode(counting: Counting, a: Int, b: Int) {
  require Int.min_value() <= a <= Int.max_value(), Int.min_value() <= b <= Int.max_value()
  claim is_same_time(counting, a, b) == (counting.timecode_of(a) == counting.timecode_of(b))

  day = counting.frames_per_day()
  timecodes_read_back(counting, a.floor_mod(day))
  timecodes_read_back(counting, b.floor_mod(day))
  prove counting.timecode_of(a) == counting.timecode_of(a.floor_mod(day))
  prove counting.timecode_of(b) == counting.timecode_of(b.floor_mod(day))
}

// The day ends just after the last frame of 23:59:59. Many claims share its length with the code.
pub proof fn day_ends_at_midnight(counting: Counting) {
  claim counting.frame_at(Timecode {
    hours: 23,
    minutes: 59,
    seconds: 59,
    frames: counting.per_second - 1,
  }) == counting.frames_per_day() - 1
}
