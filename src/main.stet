// The command line, and all input and output.
import cli
import io
import system
import ./footage { Gauge }
import ./rates { Rate, WrittenRate }
import ./report { Operation }
import ./values { Defaults, Value }

// Converts among timecodes, frame numbers and feet and frames.
//
// A VALUE is a timecode (01:02:03:04, or '01:02:03;04' for drop-frame), a frame
// number (1001) or feet and frames (90+08). Its rate follows an @, as in 1001@24.
// A RATE is written as 24, 23.976, 29.97df, 29.97ndf or 24000/1001.
data Options {
  rate: Text?,          // the rate of values that have none of their own
  to: Text?,            // also convert to this rate
  film: Gauge = :mm35,  // the film that feet are counted on
  command: Command,
}

type Command =
  | convert(value: Values)                // show each value in every notation
  | add(first: Text, other: Values)       // add values up
  | subtract(first: Text, other: Values)  // take the others from the first

type Values = List<Text> where it.size > 0

Options is cli.Cli {
  rate as "-r --rate RATE", to as "-t --to RATE", film as "--film GAUGE", command as "COMMAND"
}

// The ways that a run can fail, each with its message.
type Failure = bad_value(Text) | bad_option(Text) | lost_output(Text)

fn read_rate(option: Str, given: Text?) -> WrittenRate? {
  text = try given
  rates.parse(text) catch e { fail Failure.bad_option("{option} {text}: {e}") }
}

fn read_value(text: Str, defaults: Defaults) -> Value {
  values.parse(text, defaults) catch e { fail Failure.bad_value("{text}: {e}") }
}

fn print(text: Str) {
  io.with_stdout(add => add(text)) catch e { fail Failure.lost_output("output was lost: {e}") }
}

fn convert(texts: [Text], defaults: Defaults, target: Rate?) {
  tables = texts.map(text => {
    value = read_value(text, defaults)
    report.conversion(value, target, defaults.gauge) catch e {
      fail Failure.bad_value("{text}: {e}")
    }
  })

  print(tables.join("\n"))
}

fn sum(first: Str, operation: Operation, others: [Text], defaults: Defaults, target: Rate?) {
  start = read_value(first, defaults)
  terms = others.map(text => read_value(text, defaults))
  sheet = report.sum(start, operation, terms, target, defaults.gauge) catch e {
    fail Failure.bad_value("the total: {e}")
  }

  print(sheet)
}

fn run(options: Options) {
  defaults = Defaults { rate: read_rate("--rate", options.rate), gauge: options.film }
  target = read_rate("--to", options.to)?.rate
  match options.command {
    :convert(texts) => convert(texts, defaults, target)
    :add(first, others) => sum(first, :add, others, defaults, target)
    :subtract(first, others) => sum(first, :subtract, others, defaults, target)
  }
}

fn complain(exit_code: u8, message: Str) -> u8 {
  io.report(exit_code, "timecode: {system.unquoted_line(message)}")
}

fn main() -> u8 {
  options = cli.read<Options>("timecode") catch e { return cli.report(e) }
  run(options) catch failure {
    return match failure {
      :bad_value(message) => complain(1, message)
      :bad_option(message) => complain(2, message)
      :lost_output(message) => complain(3, message)
    }
  }

  0
}
