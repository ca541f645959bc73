import ./printing
import ./rates { rate_named }

fn frame(text: Str, rate: Str) -> Int { parse(text, 0).at(rate_named(rate)).frame }

test frame {
  "00:00:00:00", "24"       => 0
  "01:00:00:00", "23.976"   => 86_400
  "01:00:00:00", "29.97ndf" => 108_000
  "01:00:00:00", "29.97df"  => 107_892
  "01:00:00;00", "29.97df"  => 107_892
  "1;2:003:4", "29.97df"    => 111_582
  "23:59:50:00-1d", "25"    => -250
  "00:00:00:00+1d", "24"    => 2_073_600
  "01020304", "29.97df"     => 111_582
  "01020304", "29.97ndf"    => 111_694
  "10000000", "25"          => 900_000
  "23595000-1d", "25"       => -250
}

test "a start has to be a timecode with no rate" {
  text = each("", "x", "1001", "90+08", "1:2:3", "1:2:3:", "1:2:3:4:5", "-1:0:0:0", "1:0:0:0+1")
  expect parse(text, 0) fails StartError.not_a_timecode
  expect parse(each("01:00:00:00@24", "01:00:00:00@"), 0) fails StartError.has_rate
  expect parse("24:00:00:00", 0) fails NotationError.bad_hours
  expect parse("00:60:00:00", 0) fails NotationError.bad_minutes
  expect parse("00:00:60:00", 0) fails NotationError.bad_seconds
}

test "a start without colons has to have eight digits, and fields that are in range" {
  text = each("1000000", "001000000", "-01000000", "01000000+08", "25000000+08", "01000000+d")
  expect parse(text, 0) fails StartError.not_a_timecode
  expect parse("01000000@24", 0) fails StartError.has_rate
  expect parse("24000000", 0) fails NotationError.bad_hours
  expect parse("00600000", 0) fails NotationError.bad_minutes
  expect parse("00006000", 0) fails NotationError.bad_seconds
}

test "a start is refused at a rate that doesn't have it" {
  (text, rate) = each(
    ("01:00:00:24", "24"),
    ("01:01:00:00", "29.97df"),
    ("01:00:00;00", "29.97"),
    ("01;00:00:00", "24"),
  )
  expect frame(text, rate) fails StartError.unusable(_, _, _)
}

const huge = "99999999999999999999"

test "frames or days that are too many to count are only refused at a rate" {
  text = each("0:0:0:{huge}", "0:0:0:{max_frame}", "0:0:0:0+{huge}d", "0:0:0:0-{max_frame}d")
  expect frame(text, "24") fails StartError.unusable(_, _, _)
  expect parse(
    each("0:0:0:{huge}+d", "0:0:0:x+{huge}d", "0:{huge}"),
    0,
  ) fails StartError.not_a_timecode
}

test "a mistake in a start's clock comes before one in its frames or its day" {
  expect parse("25:0:0:{each("x", huge, "0+d", "0+{huge}d")}", 0) fails NotationError.bad_hours
  expect parse(each("{huge}:0:0:x", "0:{huge}:0"), 0) fails TooManyFrames {}
}

fn carried(text: Str, from: Str, to: Str) -> Text {
  rate = rate_named(to)
  origin = ToStart.inherited(parse(text, 0)).at(rate_named(from), rate)
  printing.timecode_text(origin.frame, rate)
}

test carried {
  "00:59:58:12", "24", "48"                      => "00:59:58:24"
  "00:59:58:12", "24", "29.97"                   => "00:59:58:15"
  "00:59:58:12", "24", "23.976"                  => "00:59:58:12"
  "23:59:50;15-1d", "29.97df", "24"              => "23:59:50:12-1d"
  "00595840", "50", "25"                         => "00:59:58:20"
  "01:01:00:01", "24", "119.88ndf"               => "01:01:00:005"
  "01:01:00:01", "12", "119.88df"                => "01:01:00;010"
  "0:0:0:4294967294", "4294967295", "4294967295" => "00:00:00:4294967294"
}

test "a start isn't carried over to a label that's skipped, or to between two" {
  (text, from, to) = each(
    ("01:01:00:02", "60", "29.97df"),
    ("01:01:00:01", "24", "119.88df"),
    ("00:59:58:12", "24", "25"),
    ("00:59:58:12", "24", "12.5"),
  )
  expect carried(text, from, to) fails StartError.unusable(_, _, _)
}
