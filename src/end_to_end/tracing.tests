// How the command traces lines to their cards, and reports those that it can't.
import server/scenarios
import ./command { one_take, refusal, run_on, three_takes }
import ./expected { whole_report }

test "lines are traced by a comment or by their reel, and merged on their card" with scenarios {
  cut = """
    001 AX V C 10:00:00:05 10:00:04:05 01:00:00:00 01:00:04:00
    * FROM CLIP NAME: A001C001_270105_R1AB.mov
    REEL AX IS CLIP A001C001_270105_R1AB.mov
    002 AX V C 10:00:04:05 10:00:06:05 01:00:04:00 01:00:06:00
    FROM CLIP NAME: b001_c001_0105xy.R3D
    003 A001C001 V C 10:00:05:00 10:00:08:00 01:00:06:00 01:00:09:00
    """
  expect run_on(cut, three_takes, "--rate 24 --spare 12").output == whole_report(
    title: "Untitled cut (24 fps, 12 spare frames)",
    faulty: ["002 | V | 01:00:04:00 | 1 | | 1 | B001 | 10:00:04:05 | 10:00:06:05"],
    left_out: ["2 | 1"],
    takes: ["1 | | 1 | A001 | ok | 001 003", "1 | | 1 | B001 | faulty | 002"],
    ranges: [
      "A001 | 10:00:00:00 | 10:00:08:12 | 204 | 1 | | 1",
      "B001 | 10:00:03:17 | 10:00:06:17 | 72 | 1 | | 1",
    ],
    exit_code: 1,
  )
}

test "the log's clips trace lines whose names have no card in them" with scenarios {
  cut = """
    001 AX V C 14:00:05:00 14:00:07:00 01:00:00:00 01:00:02:00
    * FROM CLIP NAME: C0001.MP4
    002 C0001 V C 09:59:59:00 10:00:02:00 01:00:02:00 01:00:05:00
    003 AX V C 10:01:01:00 10:01:02:00 01:00:05:00 01:00:06:00
    * FROM CLIP NAME: 한강 2-1
    """
  log = """
    씬,테이크,카드,시작,끝,판정,클립
    1,1,A001,10:00:00:00,10:00:20:00,OK,C0001
    2,1,A001,10:01:00:00,10:01:20:00,OK,한강 2-1.mov
    3,1,A002,14:00:00:00,14:00:20:00,OK,c0001.mp4
    """
  expect run_on(cut, log).output == whole_report(
    unlogged: ["A001 | 09:59:59:00 | 10:00:00:00 | 002"],
    takes: ["1 | | 1 | A001 | ok | 002", "2 | | 1 | A001 | ok | 003", "3 | | 1 | A002 | ok | 001"],
    ranges: [
      "A001 | 09:59:59:00 | 10:00:00:00 | 24",
      "A001 | 10:00:00:00 | 10:00:02:00 | 48 | 1 | | 1 | C0001",
      "A001 | 10:01:01:00 | 10:01:02:00 | 24 | 2 | | 1 | 한강 2-1.mov",
      "A002 | 14:00:05:00 | 14:00:07:00 | 48 | 3 | | 1 | c0001.mp4",
    ],
    has_clip_column: true,
    exit_code: 1,
  )
}

test "comments don't move a line that has a reel of its own" with scenarios {
  cut = """
    001 A001 V C 10:00:01:00 10:00:02:00 01:00:00:00 01:00:01:00
    * FROM CLIP NAME: B001C001.mov
    002 A003 V C 10:00:03:00 10:00:04:00 01:00:01:00 01:00:02:00
    * FROM CLIP NAME: B001C001.mov
    003 AX V C 10:00:05:00 10:00:06:00 01:00:02:00 01:00:03:00
    * FROM CLIP NAME: B0012C001.mov
    004 AX V C 10:00:07:00 10:00:08:00 01:00:03:00 01:00:04:00
    """
  expect run_on(cut, three_takes).output == whole_report(
    left_out: ["2 | 1"],
    unlogged: [
      "A003 | 10:00:03:00 | 10:00:04:00 | 002",
      "AX (line 5) | 10:00:05:00 | 10:00:06:00 | 003",
      "AX (line 7) | 10:00:07:00 | 10:00:08:00 | 004",
    ],
    untraced: ["003 | 5 | B0012C001.mov"],
    takes: ["1 | | 1 | A001 | ok | 001"],
    ranges: [
      "A001 | 10:00:01:00 | 10:00:02:00 | 24 | 1 | | 1",
      "A003 | 10:00:03:00 | 10:00:04:00 | 24",
      "AX (line 5) | 10:00:05:00 | 10:00:06:00 | 24",
      "AX (line 7) | 10:00:07:00 | 10:00:08:00 | 24",
    ],
    exit_code: 1,
  )
}

test "a card that differs from a logged one only after a dot isn't taken for it" with scenarios {
  cut = """
    001 0105.A V C 10:00:01:00 10:00:05:00 01:00:00:00 01:00:04:00
    002 0105.B V C 10:00:05:00 10:00:09:00 01:00:04:00 01:00:08:00
    """
  log = """
    scene,take,card,in,out,status
    1,1,0105.A,10:00:00:00,10:00:20:00,OK
    """
  expect run_on(cut, log).output == whole_report(
    unlogged: ["0105.B | 10:00:05:00 | 10:00:09:00 | 002"],
    takes: ["1 | | 1 | 0105.A | ok | 001"],
    ranges: [
      "0105.A | 10:00:01:00 | 10:00:05:00 | 96 | 1 | | 1",
      "0105.B | 10:00:05:00 | 10:00:09:00 | 96",
    ],
    exit_code: 1,
  )
}

test "a file that's named after a card with a dot in it is traced to that card alone"
    with scenarios {
  cut = """
    001 AX V C 10:00:01:00 10:00:05:00 01:00:00:00 01:00:04:00
    * FROM CLIP NAME: 0105.A001C002.MXF
    002 AX V C 10:00:05:00 10:00:09:00 01:00:04:00 01:00:08:00
    * FROM CLIP NAME: 0105.B001.braw
    003 AX V C 10:00:09:00 10:00:11:00 01:00:08:00 01:00:10:00
    * FROM CLIP NAME: 0105.C001
    """
  log = """
    scene,take,card,in,out,status
    1,1,0105.A001,10:00:00:00,10:00:20:00,OK
    2,1,0105.B001,10:00:00:00,10:00:20:00,NG
    """
  expect run_on(cut, log).output == whole_report(
    faulty: ["002 | V | 01:00:04:00 | 2 | | 1 | 0105.B001 | 10:00:05:00 | 10:00:09:00"],
    unlogged: ["AX (line 5) | 10:00:09:00 | 10:00:11:00 | 003"],
    untraced: ["003 | 5 | 0105.C001"],
    takes: ["1 | | 1 | 0105.A001 | ok | 001", "2 | | 1 | 0105.B001 | faulty | 002"],
    ranges: [
      "0105.A001 | 10:00:01:00 | 10:00:05:00 | 96 | 1 | | 1",
      "0105.B001 | 10:00:05:00 | 10:00:09:00 | 96 | 2 | | 1",
      "AX (line 5) | 10:00:09:00 | 10:00:11:00 | 48",
    ],
    exit_code: 1,
  )
}

test "a name that fits two cards, or none, is reported as not traced" with scenarios {
  cut = """
    001 AX V C 10:00:05:00 10:00:07:00 01:00:00:00 01:00:02:00
    * FROM CLIP NAME: C0001.MP4
    002 C0001 V C 10:00:08:00 10:00:09:00 01:00:02:00 01:00:03:00
    003 AX V C 10:01:05:00 10:01:06:00 01:00:03:00 01:00:04:00
    * FROM CLIP NAME: C0001.MP4
    004 AX A C 00:00:00:00 00:00:04:00 01:00:00:00 01:00:04:00
    * FROM CLIP NAME: Main Theme.wav
    """
  log = """
    scene,take,card,in,out,status,clip
    1,1,B001,10:00:00:00,10:00:20:00,OK,C0001
    1,1,A001,10:00:00:00,10:00:20:00,OK,C0001
    2,1,A001,10:01:00:00,10:01:20:00,OK,C0002
    """
  expect run_on(cut, log).output == whole_report(
    left_out: ["1 | 2", "2 | 1"],
    unlogged: [
      "AX (line 1) | 10:00:05:00 | 10:00:07:00 | 001",
      "AX (line 4) | 10:01:05:00 | 10:01:06:00 | 003",
      "AX (line 6) | 00:00:00:00 | 00:00:04:00 | 004",
      "C0001 | 10:00:08:00 | 10:00:09:00 | 002",
    ],
    untraced: [
      "001 | 1 | C0001.MP4 | A001 B001",
      "002 | 3 | C0001 | A001 B001",
      "003 | 4 | C0001.MP4",
      "004 | 6 | Main Theme.wav",
    ],
    ranges: [
      "AX (line 1) | 10:00:05:00 | 10:00:07:00 | 48",
      "AX (line 4) | 10:01:05:00 | 10:01:06:00 | 24",
      "AX (line 6) | 00:00:00:00 | 00:00:04:00 | 96",
      "C0001 | 10:00:08:00 | 10:00:09:00 | 24",
    ],
    has_clip_column: true,
    exit_code: 1,
  )
}

test "a line that isn't traced is named as written, and doesn't make the exit code 1"
    with scenarios {
  cut = """
    001 A001 V C 10:00:01:00 10:00:02:00 01:00:00:00 01:00:01:00
    002 c1.mov V C 10:00:02:00 10:00:02:00 01:00:01:00 01:00:01:00
    """
  log = """
    scene,take,card,in,out,status,clip
    1,1,A001,10:00:00:00,10:00:20:00,OK,C1
    1,1,B001,10:00:00:00,10:00:20:00,OK,C1
    """
  ran = run_on(cut, log)
  expect ran.output.stdout.contains(
    "card: 1\n  Event  Line  Name    Cards\n  002    2     c1.mov  A001 B001\n"
  )
  expect ran.output.exit_code == 0
}

test "an unclear line is shown on its card if it's traced, and else by its reel" with scenarios {
  cut = """
    001 AX V C 10:00:01:00 10:00:03:00 01:00:00:00 01:00:01:00
    * FROM CLIP NAME: A001C001.mov
    002 AX V C 10:00:01:00 10:00:03:00 01:00:01:00 01:00:02:00
    """
  expect run_on(cut).output.stdout.contains("Card\n  001    1     A001\n  002    3     AX\n")
}

test "each side of a dissolve is traced by its own comment" with scenarios {
  cut = """
    001 AX V C 10:00:02:00 10:00:06:00 01:00:00:00 01:00:04:00
    * FROM CLIP NAME: B001C001.mov
    002 AX V C 10:00:06:00 10:00:06:00 01:00:04:00 01:00:04:00
    002 AX V D 024 10:01:05:00 10:01:11:00 01:00:04:00 01:00:07:00
    M2 AX 048.0 10:01:05:00
    * FROM CLIP NAME: B001C001.mov
    * TO CLIP NAME: A001C002.mov
    """
  expect run_on(cut, three_takes).output == whole_report(
    faulty: [
      "001 | V | 01:00:00:00 | 1 | | 1 | B001 | 10:00:02:00 | 10:00:06:00",
      "002 | V | 01:00:04:00 | 1 | | 1 | B001 | 10:00:06:00 | 10:00:07:00",
    ],
    takes: ["1 | | 1 | B001 | faulty | 001 002", "2 | | 1 | A001 | ok | 002"],
    ranges: [
      "A001 | 10:01:05:00 | 10:01:11:00 | 144 | 2 | | 1",
      "B001 | 10:00:02:00 | 10:00:07:00 | 120 | 1 | | 1",
    ],
    exit_code: 1,
  )
}

test "a key's layers are traced apart, and a line with two names isn't traced" with scenarios {
  cut = """
    001 AX V K B 10:00:01:00 10:00:03:00 01:00:00:00 01:00:02:00
    001 AX V K 000 10:00:01:00 10:00:02:00 01:00:00:00 01:00:01:00
    * FROM CLIP NAME: A001C001.mov
    * KEY CLIP NAME: B001C001.mov
    002 AX V C 10:01:01:00 10:01:02:00 01:00:02:00 01:00:03:00
    * FROM CLIP NAME: A001C002.mov
    * FROM CLIP NAME: B001C002.mov
    """
  expect run_on(cut, three_takes).output == whole_report(
    faulty: ["001 | V | 01:00:00:00 | 1 | | 1 | B001 | 10:00:01:00 | 10:00:02:00"],
    left_out: ["2 | 1"],
    unlogged: ["AX (line 5) | 10:01:01:00 | 10:01:02:00 | 002"],
    untraced: ["002 | 5 | A001C002.mov"],
    takes: ["1 | | 1 | A001 | ok | 001", "1 | | 1 | B001 | faulty | 001"],
    ranges: [
      "A001 | 10:00:01:00 | 10:00:03:00 | 48 | 1 | | 1",
      "AX (line 5) | 10:01:01:00 | 10:01:02:00 | 24",
      "B001 | 10:00:01:00 | 10:00:02:00 | 24 | 1 | | 1",
    ],
    exit_code: 1,
  )
}

test "sound that may be either side's of a dissolve isn't listed on the outgoing card"
    with scenarios {
  cut = """
    001 AX V C 10:00:01:00 10:00:05:00 01:00:00:00 01:00:04:00
    001 AX V D 024 10:00:10:00 10:00:14:00 01:00:04:00 01:00:08:00
    001 AX A C 10:00:08:00 10:00:14:00 01:00:02:00 01:00:08:00
    * FROM CLIP NAME: A001C001.mov
    * TO CLIP NAME: B001C001.mov
    """
  log = """
    scene,take,card,in,out,status
    1,1,A001,10:00:00:00,10:00:20:00,OK
    2,1,B001,10:00:00:00,10:00:20:00,OK
    """
  expect run_on(cut, log).output == whole_report(
    unlogged: ["AX (line 3) | 10:00:08:00 | 10:00:14:00 | 001"],
    untraced: ["001 | 3 | A001C001.mov"],
    takes: ["1 | | 1 | A001 | ok | 001", "2 | | 1 | B001 | ok | 001"],
    ranges: [
      "A001 | 10:00:01:00 | 10:00:06:00 | 120 | 1 | | 1",
      "AX (line 3) | 10:00:08:00 | 10:00:14:00 | 144",
      "B001 | 10:00:10:00 | 10:00:14:00 | 96 | 2 | | 1",
    ],
    exit_code: 1,
  )
}

test "sound under a dissolve is traced if both sides have its name, or the dissolve isn't AX"
    with scenarios {
  cut = """
    001 AX V C 10:00:01:00 10:00:05:00 01:00:00:00 01:00:04:00
    001 AX V D 024 10:00:10:00 10:00:14:00 01:00:04:00 01:00:08:00
    001 AX A C 10:00:08:00 10:00:14:00 01:00:02:00 01:00:08:00
    * FROM CLIP NAME: A001C001.mov
    * TO CLIP NAME: a001c001.MOV
    002 AX V C 10:00:01:00 10:00:05:00 01:00:08:00 01:00:12:00
    002 BL V D 024 00:00:00:00 00:00:01:00 01:00:12:00 01:00:13:00
    002 AX A C 10:00:01:00 10:00:07:00 01:00:08:00 01:00:14:00
    * FROM CLIP NAME: B001C001.mov
    """
  log = """
    scene,take,card,in,out,status
    1,1,A001,10:00:00:00,10:00:20:00,OK
    2,1,B001,10:00:00:00,10:00:20:00,OK
    """
  expect run_on(cut, log).output == whole_report(
    takes: ["1 | | 1 | A001 | ok | 001", "2 | | 1 | B001 | ok | 002"],
    ranges: [
      "A001 | 10:00:01:00 | 10:00:06:00 | 120 | 1 | | 1",
      "A001 | 10:00:08:00 | 10:00:14:00 | 144 | 1 | | 1",
      "B001 | 10:00:01:00 | 10:00:07:00 | 144 | 2 | | 1",
    ],
    exit_code: 0,
  )
}

test "a traced line makes its card drop-frame" with scenarios {
  cut = """
    FCM: DROP FRAME
    001 AX V C 10:00:59:00 10:01:01:02 01:00:00:00 01:00:02:00
    * FROM CLIP NAME: dji_0007.MOV
    """
  log = """
    scene,take,card,in,out,status
    1,1,DJI_0007,10:00:58:20,10:01:01:10,OK
    """
  expect run_on(cut, log, "--rate 29.97 --spare 12").output == whole_report(
    title: "Untitled cut (29.97 fps, 12 spare frames)",
    takes: ["1 | | 1 | DJI_0007 | ok | 001"],
    ranges: ["DJI_0007 | 10:00:58;20 | 10:01:01;10 | 78 | 1 | | 1"],
    exit_code: 0,
  )
}

test "a traced line can't be drop-frame on a card that isn't" with scenarios {
  cut = """
    001 A001 V C 10:00:01:00 10:00:02:00 01:00:00:00 01:00:01:00
    002 AX V C 10:00:05;00 10:00:06;00 01:00:01:00 01:00:02:00
    * FROM CLIP NAME: A001C001.mov
    """
  expect run_on(cut, three_takes, "--rate 29.97 --spare 0")
    == refusal("cut.edl:2: card A001 has both drop-frame and non-drop timecodes")
}

test "the log can't be drop-frame on a card that a non-drop line is traced to" with scenarios {
  cut = "001 A001C001 V C 10:00:01:00 10:00:02:00 01:00:00:00 01:00:01:00"
  expect run_on(cut, one_take.replace(":00,", ";02,"), "--rate 29.97")
    == refusal("log.csv:2: card A001 is drop-frame here, but non-drop in the edit list")
}
