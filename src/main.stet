// The command line, and all input and output.
must only panic explicitly

import cli
import io
import system
import ./contexts { Context, Defaults }
import ./footage { Gauge }
import ./places
import ./rates { WrittenRate }
import ./report { ShotLayout }
import ./shots
import ./starts { FirstFrame, Start }
import ./sums { Operation }
import ./targets { Target }
import ./values { Value }

// Converts among timecodes, frame numbers and feet and frames.
//
// A VALUE is a timecode (01:02:03:04, or '01:02:03;04' for drop-frame), a frame
// number (1001) or feet and frames (90+08). Its rate follows an @, as in 1001@24.
// At up to 120 frames a second, exactly eight digits are a timecode without its
// colons (01020304), so frame 10,000,000 is written 010000000. At faster rates
// they're only a timecode if they begin with 0 or have a day (10000000+0d).
// A RATE is written as 24, 23.976, 29.97df, 29.97ndf or 24000/1001.
data Options {
  rate: Text?,                  // the rate of values that have none of their own
  to: Text?,                    // also convert to this rate
  start: Text = "00:00:00:00",  // the label of the reel's first frame
  first_frame: FirstFrame = 0,  // that frame's number
  to_start: Text?,              // its label at the --to rate, if that isn't the same
  to_first_frame: FirstFrame?,  // its number at the --to rate, if that isn't the same
  film: Gauge = :mm35,          // the film that feet are counted on
  command: Command,
}

type Command =
  | convert(value: Values)                     // show each value in every notation
  | add(first: Text, other: Values)            // add values up
  | subtract(first: Text, other: Values)       // take the others from the first
  | shots(file: cli.FileOrDash?, ShotOptions)  // show the range of each line's NAME IN OUT

data ShotOptions {
  handles: Size = 8,  // spare frames at each end, at the shot's own rate
  inclusive: Bool,    // OUT is the shot's last frame, and not the one after it
}

type Values = List<Text> where it.size > 0

Options is cli.Cli {
  rate as "-r --rate RATE",
  to as "-t --to RATE",
  start as "--start TIMECODE",
  first_frame as "--first-frame N",
  to_start as "--to-start TIMECODE",
  to_first_frame as "--to-first-frame N",
  film as "--film GAUGE",
  command as "COMMAND"
}

ShotOptions is cli.Cli { handles as "--handles FRAMES" }

// The ways that a run can fail, each with its message.
type Failure =
  | bad_value(Text)
  | bad_lines(Int)
  | bad_option(Text)
  | unreadable(Text)
  | lost_output(Text)

fn read_rate(option: Str, given: Text?) -> WrittenRate? {
  text = try given
  rates.parse(text) catch e { fail Failure.bad_option("{option} {text}: {e}") }
}

fn read_start(option: Str, text: Str, number: FirstFrame) -> Start {
  starts.parse(text, number) catch e { fail Failure.bad_option("{option} {text}: {e}") }
}

fn read_target(options: Options, start: Start) -> Target? {
  rate = read_rate("--to", options.to) else {
    if options.to_start is not none { fail Failure.bad_option("--to-start needs --to") }
    if options.to_first_frame is not none { fail Failure.bad_option("--to-first-frame needs --to") }
    return none
  }

  number = options.to_first_frame else start.number
  match options.to_start {
    some(text) => Target { rate, start: :given(read_start("--to-start", text, number)) }
    none => Target { rate, start: :inherited(Start { ..start, number }) }
  }
}

fn read_place(text: Str, context: Context, start: Start) -> Value {
  places.parse(text, context, start) catch e { fail Failure.bad_value("{text}: {e}") }
}

fn read_length(text: Str, context: Context) -> Value {
  values.parse(text, context).as_length() catch e { fail Failure.bad_value("{text}: {e}") }
}

fn print(text: Str) {
  io.with_stdout(add => add(text)) catch e { fail Failure.lost_output("output was lost: {e}") }
}

fn convert(texts: [Text], defaults: Defaults, start: Start, target: Target?) {
  tables = texts.map(text => {
    place = read_place(text, Context { defaults }, start)
    report.value_table(place, start, target, defaults.gauge) catch e {
      fail Failure.bad_value("{text}: {e}")
    }
  })

  print(tables.join("\n"))
}

fn sum(
  first: Text,
  operation: Operation,
  others: [Text],
  defaults: Defaults,
  start: Start,
  target: Target?,
) {
  context = sums.context_for([first] + others, defaults)
  place = read_place(first, context, start)
  lengths = others.map(text => read_length(text, context))
  sheet = report.sum_table(place, operation, lengths, start, target, defaults.gauge) catch e {
    fail Failure.bad_value("the total: {e}")
  }

  print(sheet)
}

// Reports every bad line. If there's one it prints no shots, since a part could pass for the whole.
fn list_shots(
  file: cli.FileOrDash?,
  options: ShotOptions,
  defaults: Defaults,
  start: Start,
  target: Target?,
) {
  claim before print(_) { add_shot never failed }
  claim never uses Stdout except [print]

  list = io.reader_or_stdin(file?.path()).read_all() catch e { fail Failure.unreadable("{e}") }
  lines = shots.lines(list)
  context = shots.context_for(lines, defaults)
  layout = ShotLayout {
    handles: options.handles,
    out_point: if options.inclusive { :inclusive } else { :exclusive },
    start,
    target: target?.for_list(context),
    gauge: defaults.gauge,
  }

  var output = "", bad_lines = 0
  for index, line in lines {
    add_shot(edit output, line, context, layout) catch e {
      warn("line {index + 1}: {e}")
      bad_lines += 1
    }
  }

  if bad_lines > 0 { fail Failure.bad_lines(bad_lines) }
  print(output)
}

fn add_shot(edit output: Text, line: [u8], context: Context, layout: ShotLayout) {
  // A bad line is never taken for a good one, and a shot is never left out or written over.
  claim if succeeds {
    shots.parse_line(line, context, layout.start, layout.out_point) returns parsed
      and match parsed {
        some(shot) =>
          output.starts_with(old output) and output.ends_with(report.shot_table(shot, layout))
        none => output == old output
      }
  }

  shot = shots.parse_line(line, context, layout.start, layout.out_point) else return
  if not output.is_empty() { output.add("\n") }
  output.add(report.shot_table(shot, layout))
}

fn run(options: Options) {
  defaults = Defaults { rate: read_rate("--rate", options.rate), gauge: options.film }
  start = read_start("--start", options.start, options.first_frame)
  target = read_target(options, start)
  match options.command {
    :convert(texts) => convert(texts, defaults, start, target)
    :add(first, others) => sum(first, :add, others, defaults, start, target)
    :subtract(first, others) => sum(first, :subtract, others, defaults, start, target)
    :shots(file, given) => list_shots(file, given, defaults, start, target)
  }
}

fn warn(message: Str) { Log.line("timecode: {system.unquoted_line(message)}") }

fn complain(exit_code: u8, message: Str) -> u8 {
  warn(message)
  exit_code
}

fn main() -> u8 {
  options = cli.read<Options>("timecode") catch e { return cli.report(e) }
  run(options) catch failure {
    return match failure {
      :bad_value(message) => complain(1, message)
      :bad_lines(count) =>
        complain(1, "{count.with_noun("bad line", "bad lines")}, so no shots were printed")
      :bad_option(message) | :unreadable(message) => complain(2, message)
      :lost_output(message) => complain(3, message)
    }
  }

  0
}
