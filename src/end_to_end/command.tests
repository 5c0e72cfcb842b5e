// Runs the real main on a simulated machine, for main.tests and the tests in this folder.
import server/scenarios { CommandResult, read_file, run_command }
import ../main

pub const one_take = """
  scene,shot,take,card,in,out,status
  1,1,1,A001,10:00:00:00,10:01:00:00,OK
  """

pub const three_takes = """
  scene,take,card,in,out,status
  1,1,A001,10:00:00:00,10:00:20:00,OK
  1,1,B001,10:00:00:00,10:00:20:00,NG
  2,1,A001,10:01:00:00,10:01:20:00,OK
  """

pub const cut_of_scene_3 = "001 A001 V C 10:03:05:00 10:03:07:00 01:00:00:00 01:00:02:00"

// `ranges_file` is what --out saved.
pub data Run { output: CommandResult, ranges_file: Text? }

// Runs the command on a new machine. With `stock`, it also checks that the ranges file is the same
// without that option.
pub fn run_on(
  cut: [u8],
  log: [u8] = one_take,
  options: Str = "--rate 24 --spare 0",
  stock: Str? = none,
) -> Run {
  if stock is some(list) {
    with_stock = run_on(cut, log, "{options} --stock '{list}'")
    expect with_stock.ranges_file == run_on(cut, log, options).ranges_file
    return with_stock
  }

  var ran = Run { output: CommandResult {}, ranges_file: none }
  with_inputs(cut, log, () => {
    ran.output = run_command("cut.edl log.csv {options} --out keep.csv")
    ran.ranges_file = read_file("keep.csv")
  })

  ran
}

// Starts a machine that has cut.edl and log.csv, for a test that needs more of it than a run.
pub fn with_inputs(cut: [u8], log: [u8], scene: fn()) {
  scenarios.run(main.main, autostart: false, files: [("cut.edl", cut), ("log.csv", log)], scene)
}

// The rows of the ranges file, without their quotes.
pub fn Run.saved_rows(self) -> List<Text> {
  list = @ranges_file else panic("no ranges were saved")
  list.lines().map(row => row.replace("\"", "")).split_off(1)
}

// A run that's refused prints its message, and saves nothing.
pub fn refusal(message: Str) -> Run {
  Run {
    output: CommandResult { exit_code: 2, stderr: "take-tracer: {message}\n" },
    ranges_file: none,
  }
}
