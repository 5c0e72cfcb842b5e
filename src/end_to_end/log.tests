// How the command reads the log, and what it shows of the log's cells.
import server/scenarios
import ./command { cut_of_scene_3, refusal, run_on }
import ./expected { whole_report }

test "a log whose stray quotes would swallow rows is refused" with scenarios {
  dittos = """
    scene,take,card,in,out,status,note
    1,1,A001,10:00:00:00,10:00:20:00,NG,boom
    1,2,A001,10:01:00:00,10:01:20:00,NG,"
    2,1,A001,10:02:00:00,10:02:20:00,OK,
    3,1,A001,10:03:00:00,10:03:20:00,NG,"
    """
  inches = """
    scene,take,lens,card,in,out,status
    2,1,"wide,A001,10:02:00:00,10:02:20:00,OK
    3,1,2/3",A001,10:03:00:00,10:03:20:00,NG
    """
  (log, line) = each((dittos, 3), (inches.replace(",", "\t"), 2))
  expect run_on(cut_of_scene_3, log)
    == refusal("log.csv:{line}: a quote may be unclosed, since a quoted cell runs into another row")
}

test "a ditto mark isn't taken for a scene or a card" with scenarios {
  cut = "001 A001 V C 10:00:25:00 10:00:29:00 01:00:00:00 01:00:04:00"
  log = """
    scene,take,card,in,out,status
    12,1,A001,10:00:00:00,10:00:20:00,OK
    {each("\u{3003},2,A001,10:00:20:00,10:00:40:00,OK", "12,2,\u{3003},10:00:20:00,10:00:40:00,NG")}
    """
  expect run_on(cut, log)
    == refusal("log.csv:3: a ditto mark can't be a name, so write out what it stands for")
}

test "a drop-frame log may have a line of spaces near its top" with scenarios {
  cut = """
    001 A001 V C 10:00:05;00 10:00:09;00 01:00:00;00 01:00:04;00
    """
  log = """
    scene,take,card,in,out,status
    1,1,A001,10:00:00;00,10:00:20;00,NG
    \u{20}
    1,2,A001,10:00:20;00,10:00:40;00,OK
    1,3,A001,10:00:40;00,10:00:50;00,OK
    1,4,A001,10:00:50;00,10:00:55;00,OK
    """
  expect run_on(cut, log, "--rate 29.97 --spare 0").output == whole_report(
    title: "Untitled cut (29.97 fps, 0 spare frames)",
    faulty: ["001 | V | 01:00:00;00 | 1 | | 1 | A001 | 10:00:05;00 | 10:00:09;00"],
    takes: ["1 | | 1 | A001 | faulty | 001"],
    ranges: ["A001 | 10:00:05;00 | 10:00:09;00 | 120 | 1 | | 1"],
    exit_code: 1,
  )
}

test "a log may have a note of several lines that has drop-frame timecodes" with scenarios {
  cut = """
    001 A001 V C 10:00:05;00 10:00:09;00 01:00:00;00 01:00:04;00
    """
  log = """
    scene,take,card,in,out,status,note
    1,1,A001,10:00:00;00,10:00:20;00,NG,"boom at 10:00:06;10
    plane at 10:00:08;02
    focus at 10:00:15;00"
    1,2,A001,10:00:20;00,10:00:40;00,OK,\u{3003}
    """
  expect run_on(cut, log, "--rate 29.97 --spare 0").output == whole_report(
    title: "Untitled cut (29.97 fps, 0 spare frames)",
    faulty: [
      "001 | V | 01:00:00;00 | 1 | | 1 | A001 | 10:00:05;00 | 10:00:09;00 | boom at 10:00:06;10 plane at 10:00:08;02 focus at 10:00:15;00",
    ],
    takes: ["1 | | 1 | A001 | faulty | 001"],
    ranges: ["A001 | 10:00:05;00 | 10:00:09;00 | 120 | 1 | | 1"],
    exit_code: 1,
  )
}

test "a tab-separated log of one take may have a comma on each line of its note" with scenarios {
  log = "scene,take,card,in,out,status,note\n3,1,A001,10:03:00:00,10:03:20:00,NG,"
  note = "\"boom, left\nplane, far\nfocus, soft\""
  ran = run_on(cut_of_scene_3, "{log.replace(",", "\t")}{note}")
  expect ran.output.exit_code == 1
    and ran.output.stdout.contains("boom, left plane, far focus, soft")
  expect ran == run_on(cut_of_scene_3, "{log}{note}")
}

test "the report shows each line break in a note as one space" with scenarios {
  log = """
    scene,take,card,in,out,status,note
    3,1,A001,10:03:00:00,10:03:20:00,NG,"boom in shot,
    and soft focus"

    """
  expect run_on(cut_of_scene_3, log.replace("\n", each("\r\n", "\n", "\r"))).output == whole_report(
    faulty: [
      "001 | V | 01:00:00:00 | 3 | | 1 | A001 | 10:03:05:00 | 10:03:07:00 | boom in shot, and soft focus",
    ],
    takes: ["3 | | 1 | A001 | faulty | 001"],
    ranges: ["A001 | 10:03:05:00 | 10:03:07:00 | 48 | 3 | | 1"],
    exit_code: 1,
  )
}

test "a line break in a scene is a space in the report, but stays in the ranges file"
    with scenarios {
  log = "scene,take,card,in,out,status\n\"3\n\nnight\",1,A001,10:03:00:00,10:03:20:00,OK\n\"4\nday\",,,,,"
  ran = run_on(cut_of_scene_3, log)
  expect ran.output.stdout.count("3  night") == 2 and ran.output.stdout.count("4 day") == 1
  expect ran.ranges_file is some(list) and list.contains("\"3\n\nnight\"")
}

test "a log's clip column is the last one of the ranges, and can't hold a formula" with scenarios {
  log = """
    clip,scene,take,card,in,out,status
    c0001.Mov,3,1,A001,10:03:05:00,10:03:05:10,OK
    =1+1,3,2,A001,10:03:05:10,10:03:05:20,OK
    ,3,3,A001,10:03:05:20,10:03:06:00,OK
    """
  section = """
    Ranges to keep: 4
      Card  In           Out          Frames  Scene  Shot  Take  Clip
      A001  10:03:05:00  10:03:05:10  10      3            1     c0001.Mov
      A001  10:03:05:10  10:03:05:20  10      3            2     =1+1
      A001  10:03:05:20  10:03:06:00  4       3            3
      A001  10:03:06:00  10:03:07:00  24

    """
  list = """
    \u{feff}card,in,out,frames,scene,shot,take,clip
    A001,10:03:05:00,10:03:05:10,10,3,,1,c0001.Mov
    A001,10:03:05:10,10:03:05:20,10,3,,2,'=1+1
    A001,10:03:05:20,10:03:06:00,4,3,,3,
    A001,10:03:06:00,10:03:07:00,24,,,,

    """
  ran = run_on(cut_of_scene_3, log)
  expect ran.output.stdout.ends_with(section)
  expect ran.ranges_file?.replace("\"", "") == list
}

test "the ranges have a clip column if the log does, even if no take has a clip" with scenarios {
  report = run_on(cut_of_scene_3, "scene,take,card,in,out,status,clip\n1,,,,,,").output.stdout
  expect report.contains("Shot  Take  Clip\n")
}
