// The tables that the commands print.
import unicode
import ./footage { Gauge }
import ./values { Value }

// Shows one value in each notation.
pub fn conversion(value: Value, gauge: Gauge) -> Text {
  heading: List<Text> = ["", "rate", "timecode", "frame", gauge.title]
  unicode.format_table([heading, row("value", value, gauge)], [:left, :left, :left, :right, :right])
}

fn row(title: Str, value: Value, gauge: Gauge) -> List<Text> {
  [
    title,
    "{value.rate}",
    values.timecode_text(value.frame, value.rate),
    "{value.frame}",
    "{footage.footage_of(value.frame, gauge)}",
  ]
}
