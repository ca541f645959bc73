import ./notations { Notation }
import ./rates { Term, rate_named }

fn timecode(text: Str) -> Text {
  value = values.parse(text, Context {})
  timecode_text(value.frame, value.rate)
}

test timecode {
  "1799@29.97df"    => "00:00:59;29"
  "1800@29.97df"    => "00:01:00;02"
  "2589408@29.97df" => "00:00:00;00+1d"
  "-1@29.97df"      => "23:59:59;29-1d"
  "5@1"             => "00:00:05:00"
  "5@100"           => "00:00:00:05"
  "5@120"           => "00:00:00:005"
  "48001@48000"     => "00:00:01:00001"
}

test "no other frame number is printed with a 0 before it" {
  number = each(0, 9_999_999, 100_000_000, -1_000_000, -10_000_000, -99_999_999)
  expect number_text(number, Rate(24)) == "{number}"
}

fn expect_to_read_back(frame: Frame, rate: Rate, gauge: Gauge) {
  for (notation, text) in [
    (Notation.timecode, timecode_text(frame, rate)),
    (Notation.number, number_text(frame, rate)),
    (:footage, "{footage.footage_of(frame, gauge)}"),
  ] {
    expect values.parse("{text}@{rate}", Context { defaults: Defaults { gauge } })
      == WrittenValue { frame, rate, notation }
  }
}

test "whatever is printed reads back, at any rate" (
  frame: Frame,
  numerator: Term,
  denominator: Term,
  gauge: Gauge,
) {
  expect_to_read_back(frame, rate_named("{numerator}/{denominator}"), gauge)
}

test "whatever is printed reads back, in drop-frame" (frame: Frame, gauge: Gauge) {
  expect_to_read_back(frame, rate_named(each("29.97df", "59.94df", "119.88df")), gauge)
}
