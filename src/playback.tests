import ./timecode { Rate }

// What each clip of a list plays, as "CARD IN-OUT" in frames, with a ? if that's in doubt.
fn played(list: Str, rate: Rate = :fps_24) -> List<Text> {
  edl.parse(list, rate).clips.map(clip => {
    playback = of(clip)
    runs = playback.spans.map(span => " {span.start}-{span.end}").join("")
    "{clip.card()}{runs}{if playback.is_in_doubt { "?" } else { "" }}"
  })
}

expect played("001 A V C 00:00:01:00 00:00:03:00 01:00:00:00 01:00:02:00") == ["A 24-72"]

test "the outgoing clip plays on under a dissolve or a wipe" {
  list = """
    001 A V C 00:00:01:00 00:00:03:00 01:00:00:00 01:00:02:00
    002 A V C 00:00:03:00 00:00:03:00 01:00:02:00 01:00:02:00
    002 B V {each("D", "W001")} 012 00:00:10:00 00:00:11:00 01:00:02:00 01:00:03:00
    """
  expect played(list) == ["A 24-72", "A 72-84", "B 240-264"]
}

test "a dissolve with no outgoing line comes from the clip that ends there on its track" {
  list = """
    001 A V C 00:00:01:00 00:00:03:00 23:59:58:00 00:00:00:00
    002 S A C 00:00:01:00 00:00:03:00 23:59:58:00 00:00:00:00
    003 B V D 012 00:00:10:00 00:00:11:00 00:00:00:00 00:00:01:00
    """
  expect played(list) == ["A 24-84", "S 24-72", "B 240-264"]
}

test "picture and sound in one event each dissolve from their own line" {
  list = """
    001 A V C 00:00:01:00 00:00:03:00 01:00:00:00 01:00:02:00
    001 S A C 00:00:01:00 00:00:03:00 01:00:00:00 01:00:02:00
    001 B V D 012 00:00:10:00 00:00:11:00 01:00:02:00 01:00:03:00
    001 T A D 006 00:00:10:00 00:00:11:00 01:00:02:00 01:00:03:00
    """
  expect played(list) == ["A 24-84", "S 24-78", "B 240-264", "T 240-264"]
}

test "both sides play through a dissolve that's longer than its event" {
  list = """
    001 A V C 00:00:01:00 00:00:01:00 01:00:00:00 01:00:00:00
    001 B V D 048 00:00:10:00 00:00:11:00 01:00:00:00 01:00:01:00
    """
  expect played(list) == ["A 24-72", "B 240-288"]
}

test "each layer of a key plays its own frames" {
  list = """
    001 A V K B 00:00:01:00 00:00:03:00 01:00:00:00 01:00:02:00
    001 B V K 012 00:00:10:00 00:00:11:00 01:00:00:00 01:00:01:00
    """
  expect played(list) == ["A 24-72", "B 240-264"]
}

test "if source and program lengths differ, the longer is used" {
  expect played("001 A V C 00:00:01:00 00:00:02:00 01:00:00:00 01:00:02:00") == ["A 24-72?"]
  expect played("001 A V C 00:00:01:00 00:00:04:00 01:00:00:00 01:00:02:00") == ["A 24-96?"]
}
