pub fn rate_named(name: Str) -> Rate { parse(name).rate }

fn ratio(text: Str) -> (Int, Int) {
  rate = rate_named(text)
  (rate.numerator, rate.denominator)
}

test ratio {
  "24"         => (24, 1)
  "24.000"     => (24, 1)
  "48000"      => (48000, 1)
  "11.988"     => (12000, 1001)
  "12.5"       => (25, 2)
  "14.985"     => (15000, 1001)
  "23.976"     => (24000, 1001)
  "23.98"      => (24000, 1001)
  "29.97"      => (30000, 1001)
  "29.970"     => (30000, 1001)
  "029.97"     => (30000, 1001)
  "47.952"     => (48000, 1001)
  "47.95"      => (48000, 1001)
  "59.94"      => (60000, 1001)
  "119.88"     => (120000, 1001)
  "48000/2002" => (24000, 1001)
  "2997/100"   => (2997, 100)
}

fn name(text: Str) -> Text { "{rate_named(text)}" }

test name {
  "50/2"         => "25"
  "23.98"        => "23.976"
  "100/3"        => "100/3"
  "29.97"        => "29.97ndf"
  "29.97DF"      => "29.97df"
  "60000/1001df" => "59.94df"
  "24ndf"        => "24"
}

test "only a suffix says how the frames are numbered" {
  expect not parse("29.97").states_numbering
  expect parse("29.97df").states_numbering
  expect parse("29.97ndf").states_numbering
}

test "what isn't an exact rate is refused" {
  expect parse(
    each("", "df", "-24", "24fps", "24/", "/2", "1/2/3", "24.", ".5", "1.5/2")
  ) fails :malformed
  expect parse(each("23.97", "29.98", "23.976024")) fails :unknown_decimal
  expect parse(each("0", "0.0", "24/0", "4294967296", "99999999999999999999")) fails :out_of_range
  expect parse(each("24df", "23.976df", "30df", "2997/100df")) fails :no_drop_frame
}

test "a printed rate reads back" (numerator: Term, denominator: Term) {
  rate = rate_named("{numerator}/{denominator}")
  expect i128(rate.numerator) * denominator == i128(numerator) * rate.denominator
  expect rate_named("{rate}") == rate
}

test "a rate that has a decimal name reads back" {
  for (_, rate) in decimal_names { expect rate_named("{rate}") == rate }
}

test "a rate is the same however its ratio is written" (
  numerator: u16,
  denominator: u16,
  more: u8,
) {
  (above, below, factor) = (Int(numerator) + 1, Int(denominator) + 1, Int(more) + 1)
  expect parse("{above * factor}/{below * factor}") == parse("{above}/{below}")
}
