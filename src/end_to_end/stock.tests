// What --stock passes over, and what it never hides.
import server/scenarios
import ./command { one_take, run_on, three_takes }
import ./expected { whole_report }

test "a stock reel is kept, but isn't reported" with scenarios {
  cut = """
    001 A001 V C 10:00:05:00 10:00:09:00 01:00:00:00 01:00:04:00
    002 MUSIC A C 00:00:00:00 00:00:02:00 01:00:00:00 01:00:02:00
    003 MUSIC A C 00:00:01:00 00:00:03:00 01:00:02:00 01:00:04:00
    """
  expect run_on(cut, stock: "music").output == whole_report(
    takes: ["1 | 1 | 1 | A001 | ok | 001"],
    ranges: [
      "A001 | 10:00:05:00 | 10:00:09:00 | 96 | 1 | 1 | 1",
      "MUSIC | 00:00:00:00 | 00:00:03:00 | 72",
    ],
    exit_code: 0,
  )
}

test "a stock AX line goes by its name, and isn't reported as not traced" with scenarios {
  cut = """
    001 A001 V C 10:00:05:00 10:00:09:00 01:00:00:00 01:00:04:00
    002 AX A C 00:00:00:00 00:00:02:00 01:00:00:00 01:00:02:00
    * FROM CLIP NAME: OST Main.WAV
    003 AX V2 C 00:00:00:00 00:00:02:00 01:00:00:00 01:00:02:00
    * FROM CLIP NAME: 자막 5회 끝.png
    """
  expect run_on(cut, stock: "*.wav, 자막*끝*.png ,NOTHING").output == whole_report(
    takes: ["1 | 1 | 1 | A001 | ok | 001"],
    ranges: [
      "A001 | 10:00:05:00 | 10:00:09:00 | 96 | 1 | 1 | 1",
      "AX (line 2) | 00:00:00:00 | 00:00:02:00 | 48",
      "AX (line 4) | 00:00:00:00 | 00:00:02:00 | 48",
    ],
    exit_code: 0,
  )
}

test "an entry of --stock has to match the whole name or reel" with scenarios {
  cut = """
    001 A001 V C 10:00:05:00 10:00:09:00 01:00:00:00 01:00:04:00
    002 MUSIC2 A C 00:00:00:00 00:00:02:00 01:00:00:00 01:00:02:00
    003 SFX A2 C 00:00:00:00 00:00:02:00 01:00:00:00 01:00:02:00
    004 SFX01 A3 C 00:00:00:00 00:00:02:00 01:00:00:00 01:00:02:00
    005 AX A4 C 00:00:00:00 00:00:02:00 01:00:00:00 01:00:02:00
    * FROM CLIP NAME: MUSIC.wav
    """
  expect run_on(cut, stock: "MUSIC,SFX*").output == whole_report(
    unlogged: [
      "AX (line 5) | 00:00:00:00 | 00:00:02:00 | 005",
      "MUSIC2 | 00:00:00:00 | 00:00:02:00 | 002",
    ],
    untraced: ["005 | 5 | MUSIC.wav"],
    takes: ["1 | 1 | 1 | A001 | ok | 001"],
    ranges: [
      "A001 | 10:00:05:00 | 10:00:09:00 | 96 | 1 | 1 | 1",
      "AX (line 5) | 00:00:00:00 | 00:00:02:00 | 48",
      "MUSIC2 | 00:00:00:00 | 00:00:02:00 | 48",
      "SFX | 00:00:00:00 | 00:00:02:00 | 48",
      "SFX01 | 00:00:00:00 | 00:00:02:00 | 48",
    ],
    exit_code: 1,
  )
}

test "a line with no name, with two, or with a reel of its own isn't stock by a comment"
    with scenarios {
  cut = """
    001 A001 V C 10:00:05:00 10:00:09:00 01:00:00:00 01:00:04:00
    002 AX A C 00:00:00:00 00:00:02:00 01:00:00:00 01:00:02:00
    003 AX A2 C 00:00:00:00 00:00:02:00 01:00:00:00 01:00:02:00
    * FROM CLIP NAME: rain.wav
    * FROM CLIP NAME: wind.wav
    004 C009 A3 C 00:00:00:00 00:00:02:00 01:00:00:00 01:00:02:00
    * FROM CLIP NAME: door.wav
    """
  expect run_on(cut, stock: "AX,*.wav").output == whole_report(
    unlogged: [
      "AX (line 2) | 00:00:00:00 | 00:00:02:00 | 002",
      "AX (line 3) | 00:00:00:00 | 00:00:02:00 | 003",
      "C009 | 00:00:00:00 | 00:00:02:00 | 004",
    ],
    untraced: ["003 | 3 | rain.wav"],
    takes: ["1 | 1 | 1 | A001 | ok | 001"],
    ranges: [
      "A001 | 10:00:05:00 | 10:00:09:00 | 96 | 1 | 1 | 1",
      "AX (line 2) | 00:00:00:00 | 00:00:02:00 | 48",
      "AX (line 3) | 00:00:00:00 | 00:00:02:00 | 48",
      "C009 | 00:00:00:00 | 00:00:02:00 | 48",
    ],
    exit_code: 1,
  )
}

test "a line isn't stock by the card that it's traced to" with scenarios {
  cut = """
    001 {each("AX", "A001C001")} V C 10:00:59:00 10:01:01:00 01:00:00:00 01:00:02:00
    * FROM CLIP NAME: A001C001.mov
    """
  expect run_on(cut, stock: "A001") == run_on(cut)
}

test "only the last --stock counts" with scenarios {
  cut = "001 MUSIC A C 00:00:00:00 00:00:02:00 01:00:00:00 01:00:02:00"
  expect run_on(cut, one_take, "--rate 24 --stock SFX --stock MUSIC").output.exit_code == 0
  expect run_on(cut, one_take, "--rate 24 --stock MUSIC --stock SFX").output.exit_code == 1
}

test "a stock line is kept both ways, but isn't reported as unclear" with scenarios {
  cut = """
    001 A001 V C 10:00:05:00 10:00:09:00 01:00:00:00 01:00:04:00
    002 MUSIC A C 00:00:00:00 00:00:03:00 01:00:00:00 01:00:02:00
    """
  expect run_on(cut, stock: "MUSIC").output == whole_report(
    takes: ["1 | 1 | 1 | A001 | ok | 001"],
    ranges: [
      "A001 | 10:00:05:00 | 10:00:09:00 | 96 | 1 | 1 | 1",
      "MUSIC | 00:00:00:00 | 00:00:03:00 | 72",
    ],
    exit_code: 0,
  )
}

test "a stock reel that two cards fit isn't reported as not traced" with scenarios {
  cut = "001 C1 A C 10:00:02:00 10:00:03:00 01:00:00:00 01:00:01:00"
  log = """
    scene,take,card,in,out,status,clip
    1,1,A001,10:00:00:00,10:00:20:00,OK,C1
    1,1,B001,10:00:00:00,10:00:20:00,OK,C1
    """
  ran = run_on(cut, log, stock: "c1")
  expect ran.output.exit_code == 0 and not ran.output.stdout.contains("Not traced")
}

test "a stock line isn't under the takes used, but its scene isn't left out" with scenarios {
  cut = """
    001 A001 V C 10:00:01:00 10:00:02:00 01:00:00:00 01:00:01:00
    002 AX A C 10:00:02:00 10:00:03:00 01:00:00:00 01:00:01:00
    * FROM CLIP NAME: A001C001.wav
    003 AX A C 10:01:02:00 10:01:03:00 01:00:01:00 01:00:02:00
    * FROM CLIP NAME: A001C002.wav
    """
  expect run_on(cut, three_takes, stock: "*.wav").output == whole_report(
    takes: ["1 | | 1 | A001 | ok | 001"],
    ranges: [
      "A001 | 10:00:01:00 | 10:00:03:00 | 48 | 1 | | 1",
      "A001 | 10:01:02:00 | 10:01:03:00 | 24 | 2 | | 1",
    ],
    exit_code: 0,
  )
}

test "a stock line's use of a faulty take is reported as it is without --stock" with scenarios {
  cut = """
    001 {each("AX", "B001")} A C 10:00:02:00 10:00:03:00 01:00:00:00 01:00:01:00
    * FROM CLIP NAME: B001C001.wav
    """
  ran = run_on(cut, three_takes, stock: "*.wav,B001")
  expect ran.output.exit_code == 1 and ran.output.stdout.contains("Uses of faulty takes: 1")
  expect ran == run_on(cut, three_takes)
}

test "unlogged frames that a stock line shares are reported for the other lines" with scenarios {
  cut = """
    001 A001 V C 11:00:01:00 11:00:02:00 01:00:00:00 01:00:01:00
    002 A001 V C 11:00:04:00 11:00:05:00 01:00:01:00 01:00:02:00
    003 AX A C 11:00:00:00 11:00:06:00 01:00:00:00 01:00:06:00
    * FROM CLIP NAME: A001C002.wav
    """
  expect run_on(cut, stock: "*.wav").output == whole_report(
    left_out: ["1 | 1"],
    unlogged: ["A001 | 11:00:01:00 | 11:00:02:00 | 001", "A001 | 11:00:04:00 | 11:00:05:00 | 002"],
    ranges: ["A001 | 11:00:00:00 | 11:00:06:00 | 144"],
    exit_code: 1,
  )
}

test "a clip that plays on under a dissolve to a stock line is still reported" with scenarios {
  cut = """
    001 A001 V C 10:00:58:00 10:01:00:00 01:00:00:00 01:00:02:00
    002 TITLE V D 024 00:00:00:00 00:00:02:00 01:00:02:00 01:00:04:00
    """
  expect run_on(cut, stock: "TITLE").output == whole_report(
    unlogged: ["A001 | 10:01:00:00 | 10:01:01:00 | 001"],
    takes: ["1 | 1 | 1 | A001 | ok | 001"],
    ranges: [
      "A001 | 10:00:58:00 | 10:01:00:00 | 48 | 1 | 1 | 1",
      "A001 | 10:01:00:00 | 10:01:01:00 | 24",
      "TITLE | 00:00:00:00 | 00:00:02:00 | 48",
    ],
    exit_code: 1,
  )
}
