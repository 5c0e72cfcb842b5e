import ./tracing

// The uses in a list at 24 fps, as "CARD IN-OUT" in seconds.
fn uses_in(list: Str, rows: Str) -> List<Text> {
  cut = tracing.trace(edl.parse(list, :fps_24), [], :fps_24)
  log = shooting_log.parse("scene,take,card,in,out,status\n{rows}", :fps_24)
  of(cut, log.counted(:fps_24, cut.countings).takes, :fps_24).uses
    .map(use => "{use.card} {use.span.start / 24}-{use.span.end / 24}")
}

test "black isn't a source, but the clip that fades to it plays on" {
  list = """
    001 A V C 00:00:01:00 00:00:03:00 01:00:00:00 01:00:02:00
    001 BL V D 024 00:00:00:00 00:00:01:00 01:00:02:00 01:00:03:00
    """
  expect uses_in(list, "1,,,,,") == ["A 1-4"]
}

test "frames after midnight go with the take that crosses it, on that card alone" {
  list = """
    001 A V C 00:00:01:00 00:00:02:00 01:00:00:00 01:00:01:00
    002 A V C 23:59:59:00 00:00:01:00 01:00:01:00 01:00:03:00
    003 A V C 00:00:04:00 00:00:06:00 01:00:03:00 01:00:05:00
    004 B V C 23:59:59:00 00:00:01:00 01:00:05:00 01:00:07:00
    """
  expect uses_in(list, "1,1,A,23:59:50:00,00:00:05:00,OK")
    == ["A 86401-86402", "A 86399-86401", "A 5-6", "A 86404-86405", "B 0-1", "B 86399-86400"]
}

test "wrapping keeps each frame's time of day, and adds no frame" {
  start = each(-12..22)
  size = each(1..=10)
  day_start = each(0, 3)
  wrapped = wrap(Span { start, end: start + size }, day_start, 10)
  expect wrapped.sum(span => span.size()) == size
  for frame in start..start + size {
    same = day_start + (frame - day_start).floor_mod(10)
    expect wrapped.any(span => span.start <= same < span.end)
  }
}
