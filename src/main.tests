// The command's options, exit codes, messages and files. The tests of what it reports are in
// end_to_end/, by topic.
import server/scenarios {
  CommandResult, check_all_or_nothing, check_concurrent, read_file, run_command, start_command,
  write_file,
}
import ./end_to_end/command { cut_of_scene_3, one_take, refusal, run_on, with_inputs }

const example_cut: [u8] = embed "../example/cut.edl"
const example_log: [u8] = embed "../example/log.csv"
const example_report: [u8] = embed "../example/report.txt"
const example_ranges: [u8] = embed "../example/ranges.csv"
const readme: [u8] = embed "../README.md"
const example = "cut.edl log.csv --rate 29.97"

fn with_example(scene: fn()) { with_inputs(example_cut, example_log, scene) }

test "the example prints example/report.txt" with scenarios {
  with_example(() => {
    expect run_command(example)
      == CommandResult { exit_code: 1, stdout: example_report.utf8_lossy() }
  })
}

test "README.md shows the example's list, log and report as they are" {
  expect readme.contains(concat(["```\n", each(example_cut, example_log, example_report), "```\n"]))
}

test "only a faulty take or unlogged frames make the exit code 1" with scenarios {
  (reel, exit_code) = each(("A001", 0), ("B001", 1), ("C001", 1))
  cut = "1 {reel} V C 10:00:05:00 10:00:09:00 01:00:00:00 01:00:04:00\r\n"
  expect run_on(cut, example_log, "--rate 29.97").output.exit_code == exit_code
}

test "a file's text can't send control codes to the terminal" with scenarios {
  cut = example_cut.replace("5회", "\u{1b}[2J")
  log = example_log.replace("붐", "\u{1b}[2J")
  printed = run_on(cut, log, "--rate 29.97").output.stdout
  expect printed.count("[2J") == 2 and not printed.has('\u{1b}')
}

test "a reader that goes away ends the tool with 141" with scenarios {
  with_example(() => {
    process = start_command(example)
    process.close_output()
    expect process.wait_for_exit(1m) == 141
  })
}

test "the options are checked" with scenarios {
  with_example(() => {
    expect run_command("cut.edl log.csv --rate 31")
      == refusal("--rate has to be one of 23.976, 24, 25, 29.97, 30, 50, 59.94, 60").output
    expect run_command("cut.edl log.csv").exit_code == 2
    expect run_command("{example} --spare -1").exit_code == 2
    expect run_command("--help").stdout.contains("usage")
  })
}

test "an empty entry of --stock is refused, and no list is written" with scenarios {
  with_example(() => {
    expect run_command("{example} --out keep.csv --stock '{each("MUSIC, ,SFX", "MUSIC,", "")}'")
      == refusal("--stock has an empty entry").output
    expect read_file("keep.csv") is none
  })
}

test "a file that's missing is named" with scenarios {
  with_example(() => {
    expect run_command("cut.edl x.csv --rate 24") == refusal("x.csv: no such file or folder").output
  })
}

test "a mistake is reported with its file and line" with scenarios {
  expect run_on(example_cut, example_log, "--rate 24")
    == refusal("cut.edl:4: there's no drop-frame timecode at 24 fps")
  expect run_on(
    example_cut,
    "scene,take,card,in,out,status\n1,1,A,10:00:00:00,10.00,OK\n",
    "--rate 29.97",
  ) == refusal("log.csv:2: \"10.00\" isn't a timecode such as 10:04:30:12")
  expect run_on(example_cut, [0xbe, 0xc0], "--rate 29.97").output.stderr
    .starts_with("take-tracer: log.csv: this isn't UTF-8")
}

test "--out writes the ranges" with scenarios {
  with_example(() => {
    expect run_command("{example} --out keep.csv").stdout == example_report.utf8_lossy()
    expect read_file("keep.csv") == example_ranges.utf8_lossy()
  })
}

test "the ranges file begins with one byte-order mark, and the report has none" with scenarios {
  mark = each("", "\u{feff}")
  with_inputs("{mark}{cut_of_scene_3}", "{mark}{one_take}", () => {
    write_file("keep.csv", example_ranges)
    printed = run_command("cut.edl log.csv --rate 24 --spare 0 --out keep.csv").stdout
    expect not printed.contains("\u{feff}")
    saved = scenarios.read_file_bytes("keep.csv") else panic("it was written above")
    expect saved.starts_with([0xef, 0xbb, 0xbf])
    expect saved[3..] == "card,in,out,frames,scene,shot,take\nA001,10:03:05:00,10:03:07:00,48,,,\n"
  })
}

test "--out doesn't overwrite an input" with scenarios {
  with_example(() => {
    expect run_command("{example} --out {each("cut.edl", "./log.csv")}")
      == refusal("--out would overwrite an input").output
  })
}

test "no list is written from a cut that has a bad line" with scenarios {
  ran = run_on(concat([example_cut, "007 A001 V C 10:00:05:00"]), example_log, "--rate 29.97")
  expect ran.output.exit_code == 2 and ran.ranges_file is none
}

test "a list that can't be saved is an error" with scenarios {
  with_example(() => {
    expect run_command("{example} --out nowhere/keep.csv") == CommandResult {
      exit_code: 3,
      stderr: "take-tracer: the ranges weren't saved: nowhere/keep.csv: no such file or folder\n",
    }
  })
}

// A run that exits with 0, as these helpers need.
const saving = "cut.edl log.csv --rate 29.97 --out keep.csv"
const cut_of_a_good_take = "1 A001 V C 10:00:05:00 10:00:09:00 01:00:00:00 01:00:04:00"

test "whatever fails, the list is the old one or the whole new one" with scenarios {
  with_inputs(cut_of_a_good_take, example_log, () => {
    write_file("keep.csv", example_ranges)
    check_all_or_nothing(saving)
  })
}

test "two runs that write one list leave one of their lists" with scenarios {
  with_inputs(cut_of_a_good_take, example_log, () => {
    check_concurrent(saving, "{saving} --spare 0")
  })
}
