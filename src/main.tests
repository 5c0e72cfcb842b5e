// These tests run the real main on a simulated machine.
import server/scenarios {
  CommandResult, check_all_or_nothing, check_concurrent, read_file, run_command, start_command,
  write_file,
}
import ./end_to_end/command { one_take, refusal, run_on, three_takes, with_inputs }
import ./end_to_end/expected { whole_report }

const example_cut: [u8] = embed "../example/cut.edl"
const example_log: [u8] = embed "../example/log.csv"
const example_report: [u8] = embed "../example/report.txt"
const example_ranges: [u8] = embed "../example/ranges.csv"
const example = "cut.edl log.csv --rate 29.97"

fn with_example(scene: fn()) { with_inputs(example_cut, example_log, scene) }

test "the example's report" with scenarios {
  with_example(() => {
    expect run_command(example)
      == CommandResult { exit_code: 1, stdout: example_report.utf8_lossy() }
  })
}

test "only a faulty take or unlogged frames make the exit code 1" with scenarios {
  (reel, exit_code) = each(("A001", 0), ("B001", 1), ("C001", 1))
  cut = "1 {reel} V C 10:00:05:00 10:00:09:00 01:00:00:00 01:00:04:00\r\n"
  expect run_on(cut, example_log, "--rate 29.97").output.exit_code == exit_code
}

// A card whose first take crosses midnight, and whose faulty third take starts as the second ends.
const night_and_morning = """
  scene,take,card,in,out,status
  1,1,A001,23:59:50:00,00:00:10:00,OK
  2,1,A001,10:00:40:00,10:00:50:00,OK
  3,1,A001,10:00:50:00,10:01:00:00,NG
  """

test "two seconds backwards across midnight keep two seconds, and not the day" with scenarios {
  cut = """
    001 A001 V C 00:00:01:00 23:59:59:00 01:00:00:00 01:00:02:00
    M2 A001 -024.0 00:00:01:00
    """
  ran = run_on(cut, night_and_morning, "--rate 24")
  expect ran.output.exit_code == 0 and ran.saved_rows() == ["A001,23:59:58:12,00:00:01:13,73,1,,1"]
}

test "a fast clip that ends with its take doesn't use the faulty one after it" with scenarios {
  cut = """
    001 A001 V C 10:00:46:00 {each("10:00:50:00", "10:00:48:00")} 01:00:00:00 01:00:02:00
    M2 A001 048.0 10:00:46:00
    """
  ran = run_on(cut, night_and_morning, "--rate 23.976")
  expect ran.output.exit_code == 0 and ran.saved_rows() == ["A001,10:00:45:12,10:00:50:00,108,2,,1"]
}

test "a split edit's sound is kept at the picture's speed, unless it has its own" with scenarios {
  cut = """
    001 A001 V C 10:00:10:00 10:00:14:00 01:00:00:00 01:00:04:00
    001 A001 A C 10:00:12:00 10:00:17:00 01:00:01:00 01:00:06:00
    M2 A001 048.0 10:00:10:00
    """
  expect run_on(cut).output == whole_report(
    unclear: ["001 | 2 | A001"],
    takes: ["1 | 1 | 1 | A001 | ok | 001"],
    ranges: ["A001 | 10:00:10:00 | 10:00:22:00 | 288 | 1 | 1 | 1"],
    exit_code: 0,
  )
  expect run_on("{cut}\nM2 A001 024.0 10:00:12:00").output == whole_report(
    takes: ["1 | 1 | 1 | A001 | ok | 001"],
    ranges: ["A001 | 10:00:10:00 | 10:00:18:00 | 192 | 1 | 1 | 1"],
    exit_code: 0,
  )
}

const fade_out = "002 BL V D 024 00:00:00:00 00:00:01:00 01:00:02:00 01:00:03:00"

test "a fast clip with no M2 line keeps its speed under a dissolve" with scenarios {
  cut = """
    001 A001 V C 10:00:10:00 10:00:14:00 01:00:00:00 01:00:02:00
    002 A001 V C 10:00:14:00 10:00:14:00 01:00:02:00 01:00:02:00
    {fade_out}
    """
  expect run_on(cut).output == whole_report(
    unclear: ["001 | 1 | A001", "002 | 2 | A001"],
    takes: ["1 | 1 | 1 | A001 | ok | 001 002"],
    ranges: ["A001 | 10:00:10:00 | 10:00:16:00 | 144 | 1 | 1 | 1"],
    exit_code: 0,
  )
}

test "a reversed clip with no M2 line goes on backwards under a dissolve" with scenarios {
  cut = "001 A001 V C 10:00:14:00 10:00:12:00 01:00:00:00 01:00:02:00\n{fade_out}"
  expect run_on(cut).output == whole_report(
    unclear: ["001 | 1 | A001"],
    takes: ["1 | 1 | 1 | A001 | ok | 001"],
    ranges: ["A001 | 10:00:11:00 | 10:00:17:00 | 144 | 1 | 1 | 1"],
    exit_code: 0,
  )
}

test "a faulty take that a fast clip reaches under a wipe is reported" with scenarios {
  cut = """
    001 A001 V C 10:00:10:00 10:00:13:00 01:00:00:00 01:00:02:00
    002 BL V W001 015 00:00:00:00 00:00:01:00 01:00:02:00 01:00:03:00
    """
  log = """
    scene,take,card,in,out,status,note
    1,1,A001,10:00:00:00,10:00:13:20,OK,
    2,1,A001,10:00:13:20,10:00:30:00,NG,soft
    """
  expect run_on(cut, log).output == whole_report(
    faulty: ["001 | V | 01:00:00:00 | 2 | | 1 | A001 | 10:00:13:20 | 10:00:13:23 | soft"],
    unclear: ["001 | 1 | A001"],
    takes: ["1 | | 1 | A001 | ok | 001", "2 | | 1 | A001 | faulty | 001"],
    ranges: [
      "A001 | 10:00:10:00 | 10:00:13:20 | 92 | 1 | | 1",
      "A001 | 10:00:13:20 | 10:00:13:23 | 3 | 2 | | 1",
    ],
    exit_code: 1,
  )
}

const cut_of_scene_3 = "001 A001 V C 10:03:05:00 10:03:07:00 01:00:00:00 01:00:02:00"

test "a log whose stray quotes would swallow rows is refused" with scenarios {
  dittos = """
    scene,take,card,in,out,status,note
    1,1,A001,10:00:00:00,10:00:20:00,NG,boom
    1,2,A001,10:01:00:00,10:01:20:00,NG,"
    2,1,A001,10:02:00:00,10:02:20:00,OK,
    3,1,A001,10:03:00:00,10:03:20:00,NG,"
    """
  inches = """
    scene,take,lens,card,in,out,status
    2,1,"wide,A001,10:02:00:00,10:02:20:00,OK
    3,1,2/3",A001,10:03:00:00,10:03:20:00,NG
    """
  (log, line) = each((dittos, 3), (inches.replace(",", "\t"), 2))
  expect run_on(cut_of_scene_3, log)
    == refusal("log.csv:{line}: a quote may be unclosed, since a quoted cell runs into another row")
}

test "the report shows each line break in a note as one space" with scenarios {
  log = """
    scene,take,card,in,out,status,note
    3,1,A001,10:03:00:00,10:03:20:00,NG,"boom in shot,
    and soft focus"

    """
  expect run_on(cut_of_scene_3, log.replace("\n", each("\r\n", "\n", "\r"))).output == whole_report(
    faulty: [
      "001 | V | 01:00:00:00 | 3 | | 1 | A001 | 10:03:05:00 | 10:03:07:00 | boom in shot, and soft focus",
    ],
    takes: ["3 | | 1 | A001 | faulty | 001"],
    ranges: ["A001 | 10:03:05:00 | 10:03:07:00 | 48 | 3 | | 1"],
    exit_code: 1,
  )
}

test "that goes for any cell of the report, but not for the ranges file" with scenarios {
  log = "scene,take,card,in,out,status\n\"3\n\nnight\",1,A001,10:03:00:00,10:03:20:00,OK\n\"4\nday\",,,,,"
  ran = run_on(cut_of_scene_3, log)
  expect ran.output.stdout.count("3  night") == 2 and ran.output.stdout.count("4 day") == 1
  expect ran.ranges_file is some(list) and list.contains("\"3\n\nnight\"")
}

test "a mistake is reported with its file and line" with scenarios {
  expect run_on(example_cut, example_log, "--rate 24")
    == refusal("cut.edl:4: there's no drop-frame timecode at 24 fps")
  expect run_on(
    example_cut,
    "scene,take,card,in,out,status\n1,1,A,10:00:00:00,10.00,OK\n",
    "--rate 29.97",
  ) == refusal("log.csv:2: \"10.00\" isn't a timecode such as 10:04:30:12")
  expect run_on(example_cut, [0xbe, 0xc0], "--rate 29.97").output.stderr
    .starts_with("take-tracer: log.csv: this isn't UTF-8")
}

test "a file that's missing is named" with scenarios {
  with_example(() => {
    expect run_command("cut.edl x.csv --rate 24") == refusal("x.csv: no such file or folder").output
  })
}

test "the options are checked" with scenarios {
  with_example(() => {
    expect run_command("cut.edl log.csv --rate 31")
      == refusal("--rate has to be one of 23.976, 24, 25, 29.97, 30, 50, 59.94, 60").output
    expect run_command("cut.edl log.csv").exit_code == 2
    expect run_command("{example} --spare -1").exit_code == 2
    expect run_command("--help").stdout.contains("usage")
  })
}

test "a file's text can't send control codes to the terminal" with scenarios {
  cut = example_cut.replace("5회", "\u{1b}[2J")
  log = example_log.replace("붐", "\u{1b}[2J")
  printed = run_on(cut, log, "--rate 29.97").output.stdout
  expect printed.count("[2J") == 2 and not printed.has('\u{1b}')
}

test "a reader that goes away ends the tool with 141" with scenarios {
  with_example(() => {
    process = start_command(example)
    process.close_output()
    expect process.wait_for_exit(1m) == 141
  })
}

test "--out writes the ranges" with scenarios {
  with_example(() => {
    expect run_command("{example} --out keep.csv").stdout == example_report.utf8_lossy()
    expect read_file("keep.csv") == example_ranges.utf8_lossy()
  })
}

test "the ranges file begins with one byte-order mark, and the report has none" with scenarios {
  mark = each("", "\u{feff}")
  with_inputs("{mark}{cut_of_scene_3}", "{mark}{one_take}", () => {
    write_file("keep.csv", example_ranges)
    printed = run_command("cut.edl log.csv --rate 24 --spare 0 --out keep.csv").stdout
    expect not printed.contains("\u{feff}")
    saved = scenarios.read_file_bytes("keep.csv") else panic("it was written above")
    expect saved.starts_with([0xef, 0xbb, 0xbf])
    expect saved[3..] == "card,in,out,frames,scene,shot,take\nA001,10:03:05:00,10:03:07:00,48,,,\n"
  })
}

test "--out doesn't overwrite an input" with scenarios {
  with_example(() => {
    expect run_command("{example} --out {each("cut.edl", "./log.csv")}")
      == refusal("--out would overwrite an input").output
  })
}

test "no list is written from a cut that has a bad line" with scenarios {
  ran = run_on(concat([example_cut, "007 A001 V C 10:00:05:00"]), example_log, "--rate 29.97")
  expect ran.output.exit_code == 2 and ran.ranges_file is none
}

test "a list that can't be saved is an error" with scenarios {
  with_example(() => {
    expect run_command("{example} --out nowhere/keep.csv") == CommandResult {
      exit_code: 3,
      stderr: "take-tracer: the ranges weren't saved: nowhere/keep.csv: no such file or folder\n",
    }
  })
}

// A run that exits with 0, as these helpers need.
const saving = "cut.edl log.csv --rate 29.97 --out keep.csv"
const sound_cut = "1 A001 V C 10:00:05:00 10:00:09:00 01:00:00:00 01:00:04:00"

test "whatever fails, the list is the old one or the whole new one" with scenarios {
  with_inputs(sound_cut, example_log, () => {
    write_file("keep.csv", example_ranges)
    check_all_or_nothing(saving)
  })
}

test "two runs that write one list leave one of their lists" with scenarios {
  with_inputs(sound_cut, example_log, () => { check_concurrent(saving, "{saving} --spare 0") })
}

test "a log's clip column is the last one of the ranges, and can't hold a formula" with scenarios {
  log = """
    clip,scene,take,card,in,out,status
    c0001.Mov,3,1,A001,10:03:05:00,10:03:05:10,OK
    =1+1,3,2,A001,10:03:05:10,10:03:05:20,OK
    ,3,3,A001,10:03:05:20,10:03:06:00,OK
    """
  section = """
    Ranges to keep: 4
      Card  In           Out          Frames  Scene  Shot  Take  Clip
      A001  10:03:05:00  10:03:05:10  10      3            1     c0001.Mov
      A001  10:03:05:10  10:03:05:20  10      3            2     =1+1
      A001  10:03:05:20  10:03:06:00  4       3            3
      A001  10:03:06:00  10:03:07:00  24

    """
  list = """
    \u{feff}card,in,out,frames,scene,shot,take,clip
    A001,10:03:05:00,10:03:05:10,10,3,,1,c0001.Mov
    A001,10:03:05:10,10:03:05:20,10,3,,2,'=1+1
    A001,10:03:05:20,10:03:06:00,4,3,,3,
    A001,10:03:06:00,10:03:07:00,24,,,,

    """
  ran = run_on(cut_of_scene_3, log)
  expect ran.output.stdout.ends_with(section)
  expect ran.ranges_file?.replace("\"", "") == list
}

test "the column is there even if no take has a clip" with scenarios {
  report = run_on(cut_of_scene_3, "scene,take,card,in,out,status,clip\n1,,,,,,").output.stdout
  expect report.contains("Shot  Take  Clip\n")
}

test "lines are traced by a comment or by their reel, and merged on their card" with scenarios {
  cut = """
    001 AX V C 10:00:00:05 10:00:04:05 01:00:00:00 01:00:04:00
    * FROM CLIP NAME: A001C001_270105_R1AB.mov
    REEL AX IS CLIP A001C001_270105_R1AB.mov
    002 AX V C 10:00:04:05 10:00:06:05 01:00:04:00 01:00:06:00
    FROM CLIP NAME: b001_c001_0105xy.R3D
    003 A001C001 V C 10:00:05:00 10:00:08:00 01:00:06:00 01:00:09:00
    """
  expect run_on(cut, three_takes, "--rate 24 --spare 12").output == whole_report(
    title: "Untitled cut (24 fps, 12 spare frames)",
    faulty: ["002 | V | 01:00:04:00 | 1 | | 1 | B001 | 10:00:04:05 | 10:00:06:05"],
    left_out: ["2 | 1"],
    takes: ["1 | | 1 | A001 | ok | 001 003", "1 | | 1 | B001 | faulty | 002"],
    ranges: [
      "A001 | 10:00:00:00 | 10:00:08:12 | 204 | 1 | | 1",
      "B001 | 10:00:03:17 | 10:00:06:17 | 72 | 1 | | 1",
    ],
    exit_code: 1,
  )
}

test "each side of a dissolve is traced by its own comment" with scenarios {
  cut = """
    001 AX V C 10:00:02:00 10:00:06:00 01:00:00:00 01:00:04:00
    * FROM CLIP NAME: B001C001.mov
    002 AX V C 10:00:06:00 10:00:06:00 01:00:04:00 01:00:04:00
    002 AX V D 024 10:01:05:00 10:01:11:00 01:00:04:00 01:00:07:00
    M2 AX 048.0 10:01:05:00
    * FROM CLIP NAME: B001C001.mov
    * TO CLIP NAME: A001C002.mov
    """
  expect run_on(cut, three_takes).output == whole_report(
    faulty: [
      "001 | V | 01:00:00:00 | 1 | | 1 | B001 | 10:00:02:00 | 10:00:06:00",
      "002 | V | 01:00:04:00 | 1 | | 1 | B001 | 10:00:06:00 | 10:00:07:00",
    ],
    takes: ["1 | | 1 | B001 | faulty | 001 002", "2 | | 1 | A001 | ok | 002"],
    ranges: [
      "A001 | 10:01:05:00 | 10:01:11:00 | 144 | 2 | | 1",
      "B001 | 10:00:02:00 | 10:00:07:00 | 120 | 1 | | 1",
    ],
    exit_code: 1,
  )
}

test "a traced line makes its card drop-frame" with scenarios {
  cut = """
    FCM: DROP FRAME
    001 AX V C 10:00:59:00 10:01:01:02 01:00:00:00 01:00:02:00
    * FROM CLIP NAME: dji_0007.MOV
    """
  log = """
    scene,take,card,in,out,status
    1,1,DJI_0007,10:00:58:20,10:01:01:10,OK
    """
  expect run_on(cut, log, "--rate 29.97 --spare 12").output == whole_report(
    title: "Untitled cut (29.97 fps, 12 spare frames)",
    takes: ["1 | | 1 | DJI_0007 | ok | 001"],
    ranges: ["DJI_0007 | 10:00:58;20 | 10:01:01;10 | 78 | 1 | | 1"],
    exit_code: 0,
  )
}

test "a traced line can't be drop-frame on a card that isn't" with scenarios {
  cut = """
    001 A001 V C 10:00:01:00 10:00:02:00 01:00:00:00 01:00:01:00
    002 AX V C 10:00:05;00 10:00:06;00 01:00:01:00 01:00:02:00
    * FROM CLIP NAME: A001C001.mov
    """
  expect run_on(cut, three_takes, "--rate 29.97 --spare 0")
    == refusal("cut.edl:2: card A001 has both drop-frame and non-drop timecodes")
}

test "nor can the log be drop-frame on a card that a non-drop line is traced to" with scenarios {
  cut = "001 A001C001 V C 10:00:01:00 10:00:02:00 01:00:00:00 01:00:01:00"
  expect run_on(cut, one_take.replace(":00,", ";02,"), "--rate 29.97")
    == refusal("log.csv:2: card A001 is drop-frame here, but non-drop in the edit list")
}

test "an unclear line is shown on its card if it's traced, and else by its reel" with scenarios {
  cut = """
    001 AX V C 10:00:01:00 10:00:03:00 01:00:00:00 01:00:01:00
    * FROM CLIP NAME: A001C001.mov
    002 AX V C 10:00:01:00 10:00:03:00 01:00:01:00 01:00:02:00
    """
  expect run_on(cut).output.stdout.contains("Card\n  001    1     A001\n  002    3     AX\n")
}

test "the log's clips trace lines whose names have no card in them" with scenarios {
  cut = """
    001 AX V C 14:00:05:00 14:00:07:00 01:00:00:00 01:00:02:00
    * FROM CLIP NAME: C0001.MP4
    002 C0001 V C 09:59:59:00 10:00:02:00 01:00:02:00 01:00:05:00
    003 AX V C 10:01:01:00 10:01:02:00 01:00:05:00 01:00:06:00
    * FROM CLIP NAME: 한강 2-1
    """
  log = """
    씬,테이크,카드,시작,끝,판정,클립
    1,1,A001,10:00:00:00,10:00:20:00,OK,C0001
    2,1,A001,10:01:00:00,10:01:20:00,OK,한강 2-1.mov
    3,1,A002,14:00:00:00,14:00:20:00,OK,c0001.mp4
    """
  expect run_on(cut, log).output == whole_report(
    unlogged: ["A001 | 09:59:59:00 | 10:00:00:00 | 002"],
    takes: ["1 | | 1 | A001 | ok | 002", "2 | | 1 | A001 | ok | 003", "3 | | 1 | A002 | ok | 001"],
    ranges: [
      "A001 | 09:59:59:00 | 10:00:00:00 | 24",
      "A001 | 10:00:00:00 | 10:00:02:00 | 48 | 1 | | 1 | C0001",
      "A001 | 10:01:01:00 | 10:01:02:00 | 24 | 2 | | 1 | 한강 2-1.mov",
      "A002 | 14:00:05:00 | 14:00:07:00 | 48 | 3 | | 1 | c0001.mp4",
    ],
    has_clip_column: true,
    exit_code: 1,
  )
}

test "a name that fits two cards, or none, is reported as not traced" with scenarios {
  cut = """
    001 AX V C 10:00:05:00 10:00:07:00 01:00:00:00 01:00:02:00
    * FROM CLIP NAME: C0001.MP4
    002 C0001 V C 10:00:08:00 10:00:09:00 01:00:02:00 01:00:03:00
    003 AX V C 10:01:05:00 10:01:06:00 01:00:03:00 01:00:04:00
    * FROM CLIP NAME: C0001.MP4
    004 AX A C 00:00:00:00 00:00:04:00 01:00:00:00 01:00:04:00
    * FROM CLIP NAME: Main Theme.wav
    """
  log = """
    scene,take,card,in,out,status,clip
    1,1,B001,10:00:00:00,10:00:20:00,OK,C0001
    1,1,A001,10:00:00:00,10:00:20:00,OK,C0001
    2,1,A001,10:01:00:00,10:01:20:00,OK,C0002
    """
  expect run_on(cut, log).output == whole_report(
    left_out: ["1 | 2", "2 | 1"],
    unlogged: [
      "AX (line 1) | 10:00:05:00 | 10:00:07:00 | 001",
      "AX (line 4) | 10:01:05:00 | 10:01:06:00 | 003",
      "AX (line 6) | 00:00:00:00 | 00:00:04:00 | 004",
      "C0001 | 10:00:08:00 | 10:00:09:00 | 002",
    ],
    untraced: [
      "001 | 1 | C0001.MP4 | A001 B001",
      "002 | 3 | C0001 | A001 B001",
      "003 | 4 | C0001.MP4",
      "004 | 6 | Main Theme.wav",
    ],
    ranges: [
      "AX (line 1) | 10:00:05:00 | 10:00:07:00 | 48",
      "AX (line 4) | 10:01:05:00 | 10:01:06:00 | 24",
      "AX (line 6) | 00:00:00:00 | 00:00:04:00 | 96",
      "C0001 | 10:00:08:00 | 10:00:09:00 | 24",
    ],
    has_clip_column: true,
    exit_code: 1,
  )
}

test "comments don't move a line that has a reel of its own" with scenarios {
  cut = """
    001 A001 V C 10:00:01:00 10:00:02:00 01:00:00:00 01:00:01:00
    * FROM CLIP NAME: B001C001.mov
    002 A003 V C 10:00:03:00 10:00:04:00 01:00:01:00 01:00:02:00
    * FROM CLIP NAME: B001C001.mov
    003 AX V C 10:00:05:00 10:00:06:00 01:00:02:00 01:00:03:00
    * FROM CLIP NAME: B0012C001.mov
    004 AX V C 10:00:07:00 10:00:08:00 01:00:03:00 01:00:04:00
    """
  expect run_on(cut, three_takes).output == whole_report(
    left_out: ["2 | 1"],
    unlogged: [
      "A003 | 10:00:03:00 | 10:00:04:00 | 002",
      "AX (line 5) | 10:00:05:00 | 10:00:06:00 | 003",
      "AX (line 7) | 10:00:07:00 | 10:00:08:00 | 004",
    ],
    untraced: ["003 | 5 | B0012C001.mov"],
    takes: ["1 | | 1 | A001 | ok | 001"],
    ranges: [
      "A001 | 10:00:01:00 | 10:00:02:00 | 24 | 1 | | 1",
      "A003 | 10:00:03:00 | 10:00:04:00 | 24",
      "AX (line 5) | 10:00:05:00 | 10:00:06:00 | 24",
      "AX (line 7) | 10:00:07:00 | 10:00:08:00 | 24",
    ],
    exit_code: 1,
  )
}

test "a key's layers are traced apart, and a line with two names isn't traced" with scenarios {
  cut = """
    001 AX V K B 10:00:01:00 10:00:03:00 01:00:00:00 01:00:02:00
    001 AX V K 000 10:00:01:00 10:00:02:00 01:00:00:00 01:00:01:00
    * FROM CLIP NAME: A001C001.mov
    * KEY CLIP NAME: B001C001.mov
    002 AX V C 10:01:01:00 10:01:02:00 01:00:02:00 01:00:03:00
    * FROM CLIP NAME: A001C002.mov
    * FROM CLIP NAME: B001C002.mov
    """
  expect run_on(cut, three_takes).output == whole_report(
    faulty: ["001 | V | 01:00:00:00 | 1 | | 1 | B001 | 10:00:01:00 | 10:00:02:00"],
    left_out: ["2 | 1"],
    unlogged: ["AX (line 5) | 10:01:01:00 | 10:01:02:00 | 002"],
    untraced: ["002 | 5 | A001C002.mov"],
    takes: ["1 | | 1 | A001 | ok | 001", "1 | | 1 | B001 | faulty | 001"],
    ranges: [
      "A001 | 10:00:01:00 | 10:00:03:00 | 48 | 1 | | 1",
      "AX (line 5) | 10:01:01:00 | 10:01:02:00 | 24",
      "B001 | 10:00:01:00 | 10:00:02:00 | 24 | 1 | | 1",
    ],
    exit_code: 1,
  )
}

test "a line that isn't traced is named as written, and doesn't make the exit code 1"
    with scenarios {
  cut = """
    001 A001 V C 10:00:01:00 10:00:02:00 01:00:00:00 01:00:01:00
    002 c1.mov V C 10:00:02:00 10:00:02:00 01:00:01:00 01:00:01:00
    """
  log = """
    scene,take,card,in,out,status,clip
    1,1,A001,10:00:00:00,10:00:20:00,OK,C1
    1,1,B001,10:00:00:00,10:00:20:00,OK,C1
    """
  ran = run_on(cut, log)
  expect ran.output.stdout.contains(
    "card: 1\n  Event  Line  Name    Cards\n  002    2     c1.mov  A001 B001\n"
  )
  expect ran.output.exit_code == 0
}

test "a stock reel is kept, but isn't reported" with scenarios {
  cut = """
    001 A001 V C 10:00:05:00 10:00:09:00 01:00:00:00 01:00:04:00
    002 MUSIC A C 00:00:00:00 00:00:02:00 01:00:00:00 01:00:02:00
    003 MUSIC A C 00:00:01:00 00:00:03:00 01:00:02:00 01:00:04:00
    """
  expect run_on(cut, stock: "music").output == whole_report(
    takes: ["1 | 1 | 1 | A001 | ok | 001"],
    ranges: [
      "A001 | 10:00:05:00 | 10:00:09:00 | 96 | 1 | 1 | 1",
      "MUSIC | 00:00:00:00 | 00:00:03:00 | 72",
    ],
    exit_code: 0,
  )
}

test "a stock AX line goes by its name, and isn't reported as not traced" with scenarios {
  cut = """
    001 A001 V C 10:00:05:00 10:00:09:00 01:00:00:00 01:00:04:00
    002 AX A C 00:00:00:00 00:00:02:00 01:00:00:00 01:00:02:00
    * FROM CLIP NAME: OST Main.WAV
    003 AX V2 C 00:00:00:00 00:00:02:00 01:00:00:00 01:00:02:00
    * FROM CLIP NAME: 자막 5회 끝.png
    """
  expect run_on(cut, stock: "*.wav, 자막*끝*.png ,NOTHING").output == whole_report(
    takes: ["1 | 1 | 1 | A001 | ok | 001"],
    ranges: [
      "A001 | 10:00:05:00 | 10:00:09:00 | 96 | 1 | 1 | 1",
      "AX (line 2) | 00:00:00:00 | 00:00:02:00 | 48",
      "AX (line 4) | 00:00:00:00 | 00:00:02:00 | 48",
    ],
    exit_code: 0,
  )
}

test "an entry has to match the whole name or reel" with scenarios {
  cut = """
    001 A001 V C 10:00:05:00 10:00:09:00 01:00:00:00 01:00:04:00
    002 MUSIC2 A C 00:00:00:00 00:00:02:00 01:00:00:00 01:00:02:00
    003 SFX A2 C 00:00:00:00 00:00:02:00 01:00:00:00 01:00:02:00
    004 SFX01 A3 C 00:00:00:00 00:00:02:00 01:00:00:00 01:00:02:00
    005 AX A4 C 00:00:00:00 00:00:02:00 01:00:00:00 01:00:02:00
    * FROM CLIP NAME: MUSIC.wav
    """
  expect run_on(cut, stock: "MUSIC,SFX*").output == whole_report(
    unlogged: [
      "AX (line 5) | 00:00:00:00 | 00:00:02:00 | 005",
      "MUSIC2 | 00:00:00:00 | 00:00:02:00 | 002",
    ],
    untraced: ["005 | 5 | MUSIC.wav"],
    takes: ["1 | 1 | 1 | A001 | ok | 001"],
    ranges: [
      "A001 | 10:00:05:00 | 10:00:09:00 | 96 | 1 | 1 | 1",
      "AX (line 5) | 00:00:00:00 | 00:00:02:00 | 48",
      "MUSIC2 | 00:00:00:00 | 00:00:02:00 | 48",
      "SFX | 00:00:00:00 | 00:00:02:00 | 48",
      "SFX01 | 00:00:00:00 | 00:00:02:00 | 48",
    ],
    exit_code: 1,
  )
}

test "a line with no name, with two, or with a reel of its own isn't stock by a comment"
    with scenarios {
  cut = """
    001 A001 V C 10:00:05:00 10:00:09:00 01:00:00:00 01:00:04:00
    002 AX A C 00:00:00:00 00:00:02:00 01:00:00:00 01:00:02:00
    003 AX A2 C 00:00:00:00 00:00:02:00 01:00:00:00 01:00:02:00
    * FROM CLIP NAME: rain.wav
    * FROM CLIP NAME: wind.wav
    004 C009 A3 C 00:00:00:00 00:00:02:00 01:00:00:00 01:00:02:00
    * FROM CLIP NAME: door.wav
    """
  expect run_on(cut, stock: "AX,*.wav").output == whole_report(
    unlogged: [
      "AX (line 2) | 00:00:00:00 | 00:00:02:00 | 002",
      "AX (line 3) | 00:00:00:00 | 00:00:02:00 | 003",
      "C009 | 00:00:00:00 | 00:00:02:00 | 004",
    ],
    untraced: ["003 | 3 | rain.wav"],
    takes: ["1 | 1 | 1 | A001 | ok | 001"],
    ranges: [
      "A001 | 10:00:05:00 | 10:00:09:00 | 96 | 1 | 1 | 1",
      "AX (line 2) | 00:00:00:00 | 00:00:02:00 | 48",
      "AX (line 3) | 00:00:00:00 | 00:00:02:00 | 48",
      "C009 | 00:00:00:00 | 00:00:02:00 | 48",
    ],
    exit_code: 1,
  )
}

test "a stock line is kept both ways, but isn't reported as unclear" with scenarios {
  cut = """
    001 A001 V C 10:00:05:00 10:00:09:00 01:00:00:00 01:00:04:00
    002 MUSIC A C 00:00:00:00 00:00:03:00 01:00:00:00 01:00:02:00
    """
  expect run_on(cut, stock: "MUSIC").output == whole_report(
    takes: ["1 | 1 | 1 | A001 | ok | 001"],
    ranges: [
      "A001 | 10:00:05:00 | 10:00:09:00 | 96 | 1 | 1 | 1",
      "MUSIC | 00:00:00:00 | 00:00:03:00 | 72",
    ],
    exit_code: 0,
  )
}

test "an empty entry of --stock is refused, and no list is written" with scenarios {
  with_example(() => {
    expect run_command("{saving} --stock '{each("MUSIC, ,SFX", "MUSIC,", "")}'")
      == refusal("--stock has an empty entry").output
    expect read_file("keep.csv") is none
  })
}

test "only the last --stock counts" with scenarios {
  cut = "001 MUSIC A C 00:00:00:00 00:00:02:00 01:00:00:00 01:00:02:00"
  expect run_on(cut, one_take, "--rate 24 --stock SFX --stock MUSIC").output.exit_code == 0
  expect run_on(cut, one_take, "--rate 24 --stock MUSIC --stock SFX").output.exit_code == 1
}

test "unlogged frames that a stock line shares are reported for the other lines" with scenarios {
  cut = """
    001 A001 V C 11:00:01:00 11:00:02:00 01:00:00:00 01:00:01:00
    002 A001 V C 11:00:04:00 11:00:05:00 01:00:01:00 01:00:02:00
    003 AX A C 11:00:00:00 11:00:06:00 01:00:00:00 01:00:06:00
    * FROM CLIP NAME: A001C002.wav
    """
  expect run_on(cut, stock: "*.wav").output == whole_report(
    left_out: ["1 | 1"],
    unlogged: ["A001 | 11:00:01:00 | 11:00:02:00 | 001", "A001 | 11:00:04:00 | 11:00:05:00 | 002"],
    ranges: ["A001 | 11:00:00:00 | 11:00:06:00 | 144"],
    exit_code: 1,
  )
}

test "a clip that plays on under a dissolve to a stock line is still reported" with scenarios {
  cut = """
    001 A001 V C 10:00:58:00 10:01:00:00 01:00:00:00 01:00:02:00
    002 TITLE V D 024 00:00:00:00 00:00:02:00 01:00:02:00 01:00:04:00
    """
  expect run_on(cut, stock: "TITLE").output == whole_report(
    unlogged: ["A001 | 10:01:00:00 | 10:01:01:00 | 001"],
    takes: ["1 | 1 | 1 | A001 | ok | 001"],
    ranges: [
      "A001 | 10:00:58:00 | 10:01:00:00 | 48 | 1 | 1 | 1",
      "A001 | 10:01:00:00 | 10:01:01:00 | 24",
      "TITLE | 00:00:00:00 | 00:00:02:00 | 48",
    ],
    exit_code: 1,
  )
}

test "a stock line isn't under the takes used, but its scene isn't left out" with scenarios {
  cut = """
    001 A001 V C 10:00:01:00 10:00:02:00 01:00:00:00 01:00:01:00
    002 AX A C 10:00:02:00 10:00:03:00 01:00:00:00 01:00:01:00
    * FROM CLIP NAME: A001C001.wav
    003 AX A C 10:01:02:00 10:01:03:00 01:00:01:00 01:00:02:00
    * FROM CLIP NAME: A001C002.wav
    """
  expect run_on(cut, three_takes, stock: "*.wav").output == whole_report(
    takes: ["1 | | 1 | A001 | ok | 001"],
    ranges: [
      "A001 | 10:00:01:00 | 10:00:03:00 | 48 | 1 | | 1",
      "A001 | 10:01:02:00 | 10:01:03:00 | 24 | 2 | | 1",
    ],
    exit_code: 0,
  )
}

test "a stock line's use of a faulty take is reported as it is without --stock" with scenarios {
  cut = """
    001 {each("AX", "B001")} A C 10:00:02:00 10:00:03:00 01:00:00:00 01:00:01:00
    * FROM CLIP NAME: B001C001.wav
    """
  ran = run_on(cut, three_takes, stock: "*.wav,B001")
  expect ran.output.exit_code == 1 and ran.output.stdout.contains("Uses of faulty takes: 1")
  expect ran == run_on(cut, three_takes)
}

test "a line isn't stock by the card that it's traced to" with scenarios {
  cut = """
    001 {each("AX", "A001C001")} V C 10:00:59:00 10:01:01:00 01:00:00:00 01:00:02:00
    * FROM CLIP NAME: A001C001.mov
    """
  expect run_on(cut, stock: "A001") == run_on(cut)
}

test "a stock reel that two cards fit isn't reported as not traced" with scenarios {
  cut = "001 C1 A C 10:00:02:00 10:00:03:00 01:00:00:00 01:00:01:00"
  log = """
    scene,take,card,in,out,status,clip
    1,1,A001,10:00:00:00,10:00:20:00,OK,C1
    1,1,B001,10:00:00:00,10:00:20:00,OK,C1
    """
  ran = run_on(cut, log, stock: "c1")
  expect ran.output.exit_code == 0 and not ran.output.stdout.contains("Not traced")
}

test "a card that differs from a logged one only after a dot isn't taken for it" with scenarios {
  cut = """
    001 0105.A V C 10:00:01:00 10:00:05:00 01:00:00:00 01:00:04:00
    002 0105.B V C 10:00:05:00 10:00:09:00 01:00:04:00 01:00:08:00
    """
  log = """
    scene,take,card,in,out,status
    1,1,0105.A,10:00:00:00,10:00:20:00,OK
    """
  expect run_on(cut, log).output == whole_report(
    unlogged: ["0105.B | 10:00:05:00 | 10:00:09:00 | 002"],
    takes: ["1 | | 1 | 0105.A | ok | 001"],
    ranges: [
      "0105.A | 10:00:01:00 | 10:00:05:00 | 96 | 1 | | 1",
      "0105.B | 10:00:05:00 | 10:00:09:00 | 96",
    ],
    exit_code: 1,
  )
}

test "nor is a file that's named after such a card" with scenarios {
  cut = """
    001 AX V C 10:00:01:00 10:00:05:00 01:00:00:00 01:00:04:00
    * FROM CLIP NAME: 0105.A001C002.MXF
    002 AX V C 10:00:05:00 10:00:09:00 01:00:04:00 01:00:08:00
    * FROM CLIP NAME: 0105.B001.braw
    003 AX V C 10:00:09:00 10:00:11:00 01:00:08:00 01:00:10:00
    * FROM CLIP NAME: 0105.C001
    """
  log = """
    scene,take,card,in,out,status
    1,1,0105.A001,10:00:00:00,10:00:20:00,OK
    2,1,0105.B001,10:00:00:00,10:00:20:00,NG
    """
  expect run_on(cut, log).output == whole_report(
    faulty: ["002 | V | 01:00:04:00 | 2 | | 1 | 0105.B001 | 10:00:05:00 | 10:00:09:00"],
    unlogged: ["AX (line 5) | 10:00:09:00 | 10:00:11:00 | 003"],
    untraced: ["003 | 5 | 0105.C001"],
    takes: ["1 | | 1 | 0105.A001 | ok | 001", "2 | | 1 | 0105.B001 | faulty | 002"],
    ranges: [
      "0105.A001 | 10:00:01:00 | 10:00:05:00 | 96 | 1 | | 1",
      "0105.B001 | 10:00:05:00 | 10:00:09:00 | 96 | 2 | | 1",
      "AX (line 5) | 10:00:09:00 | 10:00:11:00 | 48",
    ],
    exit_code: 1,
  )
}

test "sound that may be either side's of a dissolve isn't listed on the outgoing card"
    with scenarios {
  cut = """
    001 AX V C 10:00:01:00 10:00:05:00 01:00:00:00 01:00:04:00
    001 AX V D 024 10:00:10:00 10:00:14:00 01:00:04:00 01:00:08:00
    001 AX A C 10:00:08:00 10:00:14:00 01:00:02:00 01:00:08:00
    * FROM CLIP NAME: A001C001.mov
    * TO CLIP NAME: B001C001.mov
    """
  log = """
    scene,take,card,in,out,status
    1,1,A001,10:00:00:00,10:00:20:00,OK
    2,1,B001,10:00:00:00,10:00:20:00,OK
    """
  expect run_on(cut, log).output == whole_report(
    unlogged: ["AX (line 3) | 10:00:08:00 | 10:00:14:00 | 001"],
    untraced: ["001 | 3 | A001C001.mov"],
    takes: ["1 | | 1 | A001 | ok | 001", "2 | | 1 | B001 | ok | 001"],
    ranges: [
      "A001 | 10:00:01:00 | 10:00:06:00 | 120 | 1 | | 1",
      "AX (line 3) | 10:00:08:00 | 10:00:14:00 | 144",
      "B001 | 10:00:10:00 | 10:00:14:00 | 96 | 2 | | 1",
    ],
    exit_code: 1,
  )
}

test "it's traced if both sides have its name, or if the dissolve isn't an AX line" with scenarios {
  cut = """
    001 AX V C 10:00:01:00 10:00:05:00 01:00:00:00 01:00:04:00
    001 AX V D 024 10:00:10:00 10:00:14:00 01:00:04:00 01:00:08:00
    001 AX A C 10:00:08:00 10:00:14:00 01:00:02:00 01:00:08:00
    * FROM CLIP NAME: A001C001.mov
    * TO CLIP NAME: a001c001.MOV
    002 AX V C 10:00:01:00 10:00:05:00 01:00:08:00 01:00:12:00
    002 BL V D 024 00:00:00:00 00:00:01:00 01:00:12:00 01:00:13:00
    002 AX A C 10:00:01:00 10:00:07:00 01:00:08:00 01:00:14:00
    * FROM CLIP NAME: B001C001.mov
    """
  log = """
    scene,take,card,in,out,status
    1,1,A001,10:00:00:00,10:00:20:00,OK
    2,1,B001,10:00:00:00,10:00:20:00,OK
    """
  expect run_on(cut, log).output == whole_report(
    takes: ["1 | | 1 | A001 | ok | 001", "2 | | 1 | B001 | ok | 002"],
    ranges: [
      "A001 | 10:00:01:00 | 10:00:06:00 | 120 | 1 | | 1",
      "A001 | 10:00:08:00 | 10:00:14:00 | 144 | 1 | | 1",
      "B001 | 10:00:01:00 | 10:00:07:00 | 144 | 2 | | 1",
    ],
    exit_code: 0,
  )
}

test "a ditto mark isn't taken for a scene or a card" with scenarios {
  cut = "001 A001 V C 10:00:25:00 10:00:29:00 01:00:00:00 01:00:04:00"
  log = """
    scene,take,card,in,out,status
    12,1,A001,10:00:00:00,10:00:20:00,OK
    {each("\u{3003},2,A001,10:00:20:00,10:00:40:00,OK", "12,2,\u{3003},10:00:20:00,10:00:40:00,NG")}
    """
  expect run_on(cut, log)
    == refusal("log.csv:3: a ditto mark can't be a name, so write out what it stands for")
}

test "a drop-frame log may have a line of spaces near its top" with scenarios {
  cut = """
    001 A001 V C 10:00:05;00 10:00:09;00 01:00:00;00 01:00:04;00
    """
  log = """
    scene,take,card,in,out,status
    1,1,A001,10:00:00;00,10:00:20;00,NG
    \u{20}
    1,2,A001,10:00:20;00,10:00:40;00,OK
    1,3,A001,10:00:40;00,10:00:50;00,OK
    1,4,A001,10:00:50;00,10:00:55;00,OK
    """
  expect run_on(cut, log, "--rate 29.97 --spare 0").output == whole_report(
    title: "Untitled cut (29.97 fps, 0 spare frames)",
    faulty: ["001 | V | 01:00:00;00 | 1 | | 1 | A001 | 10:00:05;00 | 10:00:09;00"],
    takes: ["1 | | 1 | A001 | faulty | 001"],
    ranges: ["A001 | 10:00:05;00 | 10:00:09;00 | 120 | 1 | | 1"],
    exit_code: 1,
  )
}

test "or a note of several lines that has drop-frame timecodes" with scenarios {
  cut = """
    001 A001 V C 10:00:05;00 10:00:09;00 01:00:00;00 01:00:04;00
    """
  log = """
    scene,take,card,in,out,status,note
    1,1,A001,10:00:00;00,10:00:20;00,NG,"boom at 10:00:06;10
    plane at 10:00:08;02
    focus at 10:00:15;00"
    1,2,A001,10:00:20;00,10:00:40;00,OK,\u{3003}
    """
  expect run_on(cut, log, "--rate 29.97 --spare 0").output == whole_report(
    title: "Untitled cut (29.97 fps, 0 spare frames)",
    faulty: [
      "001 | V | 01:00:00;00 | 1 | | 1 | A001 | 10:00:05;00 | 10:00:09;00 | boom at 10:00:06;10 plane at 10:00:08;02 focus at 10:00:15;00",
    ],
    takes: ["1 | | 1 | A001 | faulty | 001"],
    ranges: ["A001 | 10:00:05;00 | 10:00:09;00 | 120 | 1 | | 1"],
    exit_code: 1,
  )
}

test "a tab-separated log of one take may have a comma on each line of its note" with scenarios {
  log = "scene,take,card,in,out,status,note\n3,1,A001,10:03:00:00,10:03:20:00,NG,"
  note = "\"boom, left\nplane, far\nfocus, soft\""
  ran = run_on(cut_of_scene_3, "{log.replace(",", "\t")}{note}")
  expect ran.output.exit_code == 1
    and ran.output.stdout.contains("boom, left plane, far focus, soft")
  expect ran == run_on(cut_of_scene_3, "{log}{note}")
}

test "a non-drop line's M2 timecode may be one that the other side of its dissolve skips"
    with scenarios {
  cut = """
    001 AX V C 10:00:10;00 10:00:14;00 01:00:00;00 01:00:04;00
    001 AX V D 030 10:01:00:00 10:01:08:00 01:00:04;00 01:00:08;00
    M2 AX 059.9 10:01:00:00
    * FROM CLIP NAME: A001C001.mov
    * TO CLIP NAME: B001C001.mov
    """
  log = """
    scene,take,card,in,out,status
    1,1,A001,10:00:00;00,10:00:30;00,OK
    2,1,B001,10:00:50:00,10:01:30:00,NG
    """
  expect run_on(cut, log, "--rate 29.97 --spare 0").output == whole_report(
    title: "Untitled cut (29.97 fps, 0 spare frames)",
    faulty: ["001 | V | 01:00:04;00 | 2 | | 1 | B001 | 10:01:00:00 | 10:01:08:00"],
    takes: ["1 | | 1 | A001 | ok | 001", "2 | | 1 | B001 | faulty | 001"],
    ranges: [
      "A001 | 10:00:10;00 | 10:00:15;00 | 150 | 1 | | 1",
      "B001 | 10:01:00:00 | 10:01:08:00 | 240 | 2 | | 1",
    ],
    exit_code: 1,
  )
}
