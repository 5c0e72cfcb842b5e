expect Counting.plain_24.parse("01:00:00:00") == 86_400
expect Counting.plain_25.parse("1:00:00:24") == 90_024
expect Counting.drop_30.parse("00:01:00;02") == 1800
expect Counting.drop_30.parse("01;00;00;00") == 107_892
expect Counting.drop_60.parse("01:00:00:00") == 215_784
expect Counting.drop_30.format(17_982) == "00:10:00;00"
expect Counting.plain_24.format(-1) == "23:59:59:23"
expect Counting.plain_24.format(2_073_601) == "00:00:00:01"
expect Rate.from_label("29.97") == :fps_29_97
expect Rate.from_label("23.98") == :fps_23_976
expect Rate.from_label("29") is none

test "text that names no frame is refused" {
  text = each(
    "",
    "10:00:00",
    "10:00:00:00:00",
    ":00:00:00",
    "24:00:00:00",
    "10:60:00:00",
    "10:00:60:00",
    "10:00:00:30",
    "10:00:00:1",
    "10:00:00:+1",
    "10:01:00;00",
    "10:01:00;01",
  )
  expect Counting.drop_30.parse(text) fails BadTimecode { .. }
}

test "frames are numbered in the order that a timecode clock ticks" {
  counting = each(Counting.all)
  var frame = 0
  for minute in 0..61 {
    for seconds in 0..60 {
      first = if seconds == 0 and minute % 10 != 0 { counting.dropped } else { 0 }
      for frames in first..counting.per_second {
        timecode = Timecode { hours: minute / 60, minutes: minute % 60, seconds, frames }
        expect counting.frame_at(timecode) == frame
        expect counting.timecode_of(frame) == timecode
        frame += 1
      }
    }
  }
}

test "a written timecode reads back" (counting: Counting, frame: u32) {
  expect counting.parse(counting.format(frame)) == Int(frame) % counting.frames_per_day()
}

test "a length may cross midnight" {
  counting = Counting.plain_24
  expect counting.length(counting.parse("23:59:59:00"), counting.parse("00:00:01:00")) == 48
  expect counting.length(100, 90) == -10
}
