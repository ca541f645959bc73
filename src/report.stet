// The tables that the commands print.
import unicode { Align }
import ./columns { Columns }
import ./footage { Gauge }
import ./instants { Instant }
import ./notations { Notation }
import ./places
import ./ranges { Conversion }
import ./rates { Rate }
import ./shots { OutPoint, Shot }
import ./starts { Origin, Start }
import ./sums { Operation }
import ./targets { Target }
import ./values { Value }

// Shows one place in each notation, and where it lands at the target rate if there is one.
pub fn value_table(place: Value, start: Start, target: Target?, gauge: Gauge) -> Text {
  var sheet = Sheet { gauge }
  sheet.add_value("value", place, start.at(place.rate))
  if target is some(to) {
    sheet.add_converted(Instant.of(place.frame, place.rate), place.rate, to)
  }

  sheet.text()
}

// Adds each of the lengths in `others` to a place, or takes each from it. The total is shown at the
// place's rate, and then at the target rate if there is one. Both come from the exact total, so
// nothing is rounded twice.
pub fn sum_table(
  first: Value,
  operation: Operation,
  others: [Value],
  start: Start,
  target: Target?,
  gauge: Gauge,
) -> Text {
  origin = start.at(first.rate)
  var sheet = Sheet { gauge }
  sheet.add_value("", first, origin)
  for other in others { sheet.add_value(operation.symbol, other, Origin {}) }

  total = sums.total(first, operation, others)
  sheet.add_landing(total, first.rate, origin)
  if target is some(to) { sheet.add_converted(total, first.rate, to) }
  sheet.text()
}

// A table with a row for each value, and notes below it.
type Sheet { gauge: Gauge, rows: List<List<Text>> = [], notes: Text = "" }

fn Sheet.add_value(edit self, title: Str, value: Value, origin: Origin) {
  @rows.push([
    title,
    "{value.rate}",
    places.text(value, :timecode, origin, @gauge),
    places.text(value, :number, origin, @gauge),
    places.text(value, :footage, origin, @gauge),
    Instant.of(value.frame, value.rate).seconds_text(),
  ])
}

// Adds the frame that starts at this instant. If none does, it adds the frames on both sides.
fn Sheet.add_landing(edit self, instant: Instant, rate: Rate, origin: Origin) {
  landing = instant.land(rate)
  before = Value { frame: landing.frame, rate }
  if landing.is_exact() {
    @add_value("equals", before, origin)
    return
  }

  after = Value { frame: landing.rounded_up(), rate }
  @add_value("between", before, origin)
  @add_value("and", after, origin)
  from = places.text(before, :number, origin, @gauge)
  to = places.text(after, :number, origin, @gauge)
  @notes.add("At {rate} it lands {landing.past()} of the way from frame {from} to {to}.\n")
}

// Adds where an instant that was shown at `from` lands at the target rate.
fn Sheet.add_converted(edit self, instant: Instant, from: Rate, target: Target) {
  @add_landing(instant, target.rate_for(from), target.origin_for(from))
}

fn Sheet.text(self) -> Text {
  heading: List<Text> = ["", "rate", "timecode", "frame", @gauge.title, "seconds"]
  alignments: List<Align> = [:left, :left, :left, :right, :right, :right]
  unicode.format_table([heading] + @rows, alignments) + @notes
}

pub data ShotLayout {
  handles: Size,
  out_point: OutPoint,
  start: Start,
  target: Target?,
  gauge: Gauge,
}

// Shows a shot's range, its length and its range with handles, and the same at the target rate if
// there is one.
pub fn shot_table(shot: Shot, layout: ShotLayout) -> Text {
  own = columns.at_own_rate(shot.range, layout.handles, layout.out_point)
  var rows = range_rows(shot.name, own, layout.start.at(own.rate), layout), note = ""
  if layout.target is some(to) {
    rate = to.rate_for(own.rate)
    (converted, conversion) = columns.at_rate(shot.range, layout.handles, layout.out_point, rate)
    rows.append(range_rows(shot.name, converted, to.origin_for(own.rate), layout))
    note = rounding_note(conversion)
  }

  unicode.format_table(rows, [:left, :right, :right, :right, :right, :right]) + note
}

fn range_rows(name: Str, shown: Columns, origin: Origin, layout: ShotLayout) -> List<List<Text>> {
  (out, gauge) = (layout.out_point.heading, layout.gauge)
  [
    ["{name} at {shown.rate}", "in", out, "length", "handle in", "handle {out}"],
    titled("timecode", cells(shown, :timecode, origin, gauge)),
    titled("frames", cells(shown, :number, origin, gauge)),
    titled(gauge.title, cells(shown, :footage, origin, gauge)),
  ]
}

// The four places count from the start, and the length from zero.
fn cells(shown: Columns, notation: Notation, origin: Origin, gauge: Gauge) -> List<Text> {
  counts = [
    (shown.in_frame, origin),
    (shown.out_frame, origin),
    (shown.length, Origin {}),
    (shown.handle_in, origin),
    (shown.handle_out, origin),
  ]

  counts.map(
    ((frame, from)) => places.text(Value { frame, rate: shown.rate }, notation, from, gauge)
  )
}

fn titled(title: Str, take row: List<Text>) -> List<Text> {
  row.insert(0, "  {title}")
  row
}

fn rounding_note(converted: Conversion) -> Text {
  if converted.head.is_exact() and converted.tail.is_exact() { return "" }

  (head, tail) = (converted.head.past(), converted.tail.remaining())
  "Rounding outward at {converted.range.rate} adds {head} of a frame before the shot and {tail} after it.\n"
}
