// The tables that the commands print.
import unicode { Align }
import ./footage { Gauge }
import ./instants { Instant }
import ./rates { Rate }
import ./values { Value }

// Shows one value in each notation, and where it lands at the target rate if there is one.
pub fn conversion(value: Value, target: Rate?, gauge: Gauge) -> Text {
  var sheet = Sheet { gauge }
  sheet.add_value("value", value)
  if target is some(rate) {
    sheet.add_landing("equals", Instant.of(value.frame, value.rate), rate)
  }

  sheet.text()
}

pub table Operation | symbol: Str | sign: Int {
  add               | "+"         | 1
  subtract          | "-"         | -1
}

// Adds or subtracts each of `others`. The total is shown at the first value's rate, and then at the
// target rate if there is one. Both come from the exact total, so nothing is rounded twice.
pub fn sum(
  first: Value,
  operation: Operation,
  others: [Value],
  target: Rate?,
  gauge: Gauge,
) -> Text {
  var sheet = Sheet { gauge }, total = Instant.of(first.frame, first.rate)
  sheet.add_value("", first)
  for other in others {
    sheet.add_value(operation.symbol, other)
    total.advance(operation.sign * other.frame, other.rate)
  }

  sheet.add_landing("equals", total, first.rate)
  if target is some(rate) { sheet.add_landing("equals", total, rate) }
  sheet.text()
}

// A table with a row for each value, and notes below it.
type Sheet { gauge: Gauge, rows: List<List<Text>> = [], notes: Text = "" }

fn Sheet.add_value(edit self, title: Str, value: Value) {
  @rows.push([
    title,
    "{value.rate}",
    values.timecode_text(value.frame, value.rate),
    "{value.frame}",
    "{footage.footage_of(value.frame, @gauge)}",
    Instant.of(value.frame, value.rate).seconds_text(),
  ])
}

// Adds the frame that starts at this instant. If none does, it adds the frames on both sides.
fn Sheet.add_landing(edit self, title: Str, instant: Instant, rate: Rate) {
  landing = instant.land(rate)
  if landing.is_exact() {
    @add_value(title, Value { frame: landing.frame, rate })
    return
  }

  next = landing.rounded_up()
  @add_value("between", Value { frame: landing.frame, rate })
  @add_value("and", Value { frame: next, rate })
  @notes.add(
    "At {rate} it lands {landing.past_text()} of the way from frame {landing.frame} to {next}.\n"
  )
}

fn Sheet.text(self) -> Text {
  heading: List<Text> = ["", "rate", "timecode", "frame", @gauge.title, "seconds"]
  alignments: List<Align> = [:left, :left, :left, :right, :right, :right]
  unicode.format_table([heading] + @rows, alignments) + @notes
}
