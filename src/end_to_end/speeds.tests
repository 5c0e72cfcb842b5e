// What the command keeps and reports of speed changes.
import server/scenarios
import ./command { run_on }
import ./expected { whole_report }

// A card whose first take crosses midnight, and whose faulty third take starts as the second ends.
const night_and_morning = """
  scene,take,card,in,out,status
  1,1,A001,23:59:50:00,00:00:10:00,OK
  2,1,A001,10:00:40:00,10:00:50:00,OK
  3,1,A001,10:00:50:00,10:01:00:00,NG
  """

test "two seconds backwards across midnight keep two seconds, and not the day" with scenarios {
  cut = """
    001 A001 V C 00:00:01:00 23:59:59:00 01:00:00:00 01:00:02:00
    M2 A001 -024.0 00:00:01:00
    """
  ran = run_on(cut, night_and_morning, "--rate 24")
  expect ran.output.exit_code == 0 and ran.saved_rows() == ["A001,23:59:58:12,00:00:01:13,73,1,,1"]
}

test "a fast clip that ends with its take doesn't use the faulty one after it" with scenarios {
  cut = """
    001 A001 V C 10:00:46:00 {each("10:00:50:00", "10:00:48:00")} 01:00:00:00 01:00:02:00
    M2 A001 048.0 10:00:46:00
    """
  ran = run_on(cut, night_and_morning, "--rate 23.976")
  expect ran.output.exit_code == 0 and ran.saved_rows() == ["A001,10:00:45:12,10:00:50:00,108,2,,1"]
}

test "a split edit's sound is kept at the picture's speed, unless it has its own" with scenarios {
  cut = """
    001 A001 V C 10:00:10:00 10:00:14:00 01:00:00:00 01:00:04:00
    001 A001 A C 10:00:12:00 10:00:17:00 01:00:01:00 01:00:06:00
    M2 A001 048.0 10:00:10:00
    """
  expect run_on(cut).output == whole_report(
    unclear: ["001 | 2 | A001"],
    takes: ["1 | 1 | 1 | A001 | ok | 001"],
    ranges: ["A001 | 10:00:10:00 | 10:00:22:00 | 288 | 1 | 1 | 1"],
    exit_code: 0,
  )
  expect run_on("{cut}\nM2 A001 024.0 10:00:12:00").output == whole_report(
    takes: ["1 | 1 | 1 | A001 | ok | 001"],
    ranges: ["A001 | 10:00:10:00 | 10:00:18:00 | 192 | 1 | 1 | 1"],
    exit_code: 0,
  )
}

const fade_out = "002 BL V D 024 00:00:00:00 00:00:01:00 01:00:02:00 01:00:03:00"

test "a fast clip with no M2 line keeps its speed under a dissolve" with scenarios {
  cut = """
    001 A001 V C 10:00:10:00 10:00:14:00 01:00:00:00 01:00:02:00
    002 A001 V C 10:00:14:00 10:00:14:00 01:00:02:00 01:00:02:00
    {fade_out}
    """
  expect run_on(cut).output == whole_report(
    unclear: ["001 | 1 | A001", "002 | 2 | A001"],
    takes: ["1 | 1 | 1 | A001 | ok | 001 002"],
    ranges: ["A001 | 10:00:10:00 | 10:00:16:00 | 144 | 1 | 1 | 1"],
    exit_code: 0,
  )
}

test "a reversed clip with no M2 line goes on backwards under a dissolve" with scenarios {
  cut = "001 A001 V C 10:00:14:00 10:00:12:00 01:00:00:00 01:00:02:00\n{fade_out}"
  expect run_on(cut).output == whole_report(
    unclear: ["001 | 1 | A001"],
    takes: ["1 | 1 | 1 | A001 | ok | 001"],
    ranges: ["A001 | 10:00:11:00 | 10:00:17:00 | 144 | 1 | 1 | 1"],
    exit_code: 0,
  )
}

test "a faulty take that a fast clip reaches under a wipe is reported" with scenarios {
  cut = """
    001 A001 V C 10:00:10:00 10:00:13:00 01:00:00:00 01:00:02:00
    002 BL V W001 015 00:00:00:00 00:00:01:00 01:00:02:00 01:00:03:00
    """
  log = """
    scene,take,card,in,out,status,note
    1,1,A001,10:00:00:00,10:00:13:20,OK,
    2,1,A001,10:00:13:20,10:00:30:00,NG,soft
    """
  expect run_on(cut, log).output == whole_report(
    faulty: ["001 | V | 01:00:00:00 | 2 | | 1 | A001 | 10:00:13:20 | 10:00:13:23 | soft"],
    unclear: ["001 | 1 | A001"],
    takes: ["1 | | 1 | A001 | ok | 001", "2 | | 1 | A001 | faulty | 001"],
    ranges: [
      "A001 | 10:00:10:00 | 10:00:13:20 | 92 | 1 | | 1",
      "A001 | 10:00:13:20 | 10:00:13:23 | 3 | 2 | | 1",
    ],
    exit_code: 1,
  )
}

test "a non-drop line's M2 timecode may be one that the other side of its dissolve skips"
    with scenarios {
  cut = """
    001 AX V C 10:00:10;00 10:00:14;00 01:00:00;00 01:00:04;00
    001 AX V D 030 10:01:00:00 10:01:08:00 01:00:04;00 01:00:08;00
    M2 AX 059.9 10:01:00:00
    * FROM CLIP NAME: A001C001.mov
    * TO CLIP NAME: B001C001.mov
    """
  log = """
    scene,take,card,in,out,status
    1,1,A001,10:00:00;00,10:00:30;00,OK
    2,1,B001,10:00:50:00,10:01:30:00,NG
    """
  expect run_on(cut, log, "--rate 29.97 --spare 0").output == whole_report(
    title: "Untitled cut (29.97 fps, 0 spare frames)",
    faulty: ["001 | V | 01:00:04;00 | 2 | | 1 | B001 | 10:01:00:00 | 10:01:08:00"],
    takes: ["1 | | 1 | A001 | ok | 001", "2 | | 1 | B001 | faulty | 001"],
    ranges: [
      "A001 | 10:00:10;00 | 10:00:15;00 | 150 | 1 | | 1",
      "B001 | 10:01:00:00 | 10:01:08:00 | 240 | 2 | | 1",
    ],
    exit_code: 1,
  )
}
