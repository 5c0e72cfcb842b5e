import ./shooting_log { ShootingLog }

fn sample_log() -> ShootingLog {
  text = """
    scene,take,card,in,out,status
    1a,1,A,00:00:00:00,00:00:01:00,NG
    1A,2,A,00:00:01:00,00:00:02:00,OK
    2,1,B,00:00:00:00,00:00:01:00,OK
    2,2,B,00:00:01:00,00:00:02:00,NG
    3,,,,,
    """
  shooting_log.parse(text, :fps_24).as_non_drop
}

fn used(card: Str, start: Int, end: Int) -> Use { Use { card, span: Span { start, end }, clip: 7 } }

test "one frame of a faulty take is a use of it, and no frames aren't" {
  takes = sample_log().takes
  expect faulty(matches([used("A", 23, 30)], takes), takes)
    == [Match { take_at: 0, clip: 7, span: Span { start: 23, end: 24 } }]
  expect faulty(matches([used("A", 24, 30), used("B", 0, 24)], takes), takes).is_empty()
}

test "a scene is left out unless one of its own takes is used" {
  log = sample_log()
  expect scenes_left_out(matches([used("A", 30, 31), used("B", 48, 50)], log.takes), log)
    == [Scene { name: "2", take_count: 2 }, Scene { name: "3", take_count: 0 }]
}
