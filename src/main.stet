// take-tracer CUT.edl LOG.csv --rate FPS [--spare N] [--stock LIST] [--out RANGES.csv]
import cli
import io
import system
import ./input { Mistake }
import ./layout
import ./report { Report, Selection }
import ./stock { Stock }
import ./timecode { Rate }

// Reads an edit decision list against the script supervisor's log. It reports the takes that were
// used, the faulty ones, the scenes left out, and the source ranges that must be kept.
data Options {
  cut: cli.File,
  log: cli.File,
  rate: Text,        // frames per second: 23.976, 24, 25, 29.97, 30, 50, 59.94 or 60
  spare: Size = 12,  // spare frames to keep at each end of a range
  stock: Text?,      // names or reels to pass over, such as MUSIC,SFX*,*.wav
  out: cli.File?,    // also write the ranges to this CSV file
}

Options is cli.Cli {
  cut as "EDL", log as "LOG", rate as "--rate FPS", stock as "--stock LIST", out as "-o --out"
}

type Failure = bad_input(Text) | lost_output(Text)

fn bad_input(file: cli.File, mistake: Mistake) -> Failure {
  place = if mistake.line is some(line) { "{file.text()}:{line}" } else { "{file.text()}" }
  :bad_input("{place}: {mistake.message}")
}

fn read_text(file: cli.File) -> Text {
  bytes = io.read(file.path()) catch e { fail Failure.bad_input("{e.unquoted()}") }
  input.decode(bytes) catch e { fail bad_input(file, e) }
}

fn read_stock(options: Options) -> Stock {
  list = options.stock else return Stock.empty()
  Stock.parse(list) else fail Failure.bad_input("--stock has an empty entry")
}

fn read_report(options: Options, rate: Rate) -> Report {
  // The report is the one that was read, with the options that were given.
  claim if succeeds {
    result.rate == rate
      and result.spare == options.spare
      and (last Report.read returned found and identical(result, found))
  }

  // It's read from the whole text of each file.
  claim before Report.read(cut, log, _, _) {
    (any read_text(file) returned whole { identical(file, options.cut) and whole == cut })
      and any read_text(file) returned whole { identical(file, options.log) and whole == log }
  }

  cut_text = read_text(options.cut)
  log_text = read_text(options.log)
  Report.read(cut_text, log_text, rate, options.spare) catch e {
    fail match e {
      :in_cut(mistake) => bad_input(options.cut, mistake)
      :in_log(mistake) => bad_input(options.log, mistake)
    }
  }
}

fn save_ranges(found: Report, out: cli.File, options: Options) {
  {
    if io.is_same_file(out.path(), options.cut.path())
        or io.is_same_file(out.path(), options.log.path()) {
      fail Failure.bad_input("--out would overwrite an input")
    }

    io.save_or_print(out.path(), add => add(layout.ranges_csv(found)))
  } catch io.Error(e) {
    fail Failure.lost_output("the ranges weren't saved: {e.unquoted()}")
  }
}

fn print_report(found: Report, selection: Selection) {
  claim if succeeds { io.printed() == layout.text(found, selection).bytes }

  io.with_stdout(print => print(layout.text(found, selection))) catch e {
    fail Failure.lost_output("the report is incomplete: {e.text()}")
  }
}

fn run(options: Options) -> u8 {
  // Nothing is saved or printed unless both files were read in full, and then it's their report.
  claim before save_ranges(saved, _, _) {
    last read_report returned found and identical(saved, found)
  }

  claim before print_report(shown, _) {
    last read_report returned found and identical(shown, found)
  }

  // What's printed is selected from that report, by the stock that was read.
  claim before Report.select(whole, passed_over) {
    (last read_report returned found and identical(whole, found))
      and (last read_stock returned stock and identical(passed_over, stock))
  }

  claim before print_report(_, shown) {
    last Report.select returned selection and identical(shown, selection)
  }

  claim if succeeds { print_report returned _ }
  claim if succeeds and options.out is not none { save_ranges returned _ }
  claim never uses files except [read_text, save_ranges]

  rate = Rate.from_label(options.rate) else fail Failure.bad_input(
    "--rate has to be one of {Rate.all.map(known => known.label).join(", ")}"
  )

  stock = read_stock(options)
  found = read_report(options, rate)
  if options.out is some(out) { save_ranges(found, out, options) }

  selection = found.select(stock)
  print_report(found, selection)
  if found.needs_attention(selection) { 1 } else { 0 }
}

fn complain(exit_code: u8, message: Str) -> u8 {
  io.report(exit_code, "take-tracer: {system.unquoted_line(message)}")
}

fn main() -> u8 {
  options = cli.read<Options>("take-tracer") catch e { return cli.report(e) }
  run(options) catch failure {
    match failure {
      :bad_input(message) => complain(2, message)
      :lost_output(message) => complain(3, message)
    }
  }
}
