import ./model { Speed }
import ./rates { Term, rate_named }

fn instant(frame: Frame, rate: Str) -> Instant { Instant.of(frame, rate_named(rate)) }

fn landed(frame: Frame, from: Str, to: Str) -> Text {
  landing = instant(frame, from).land(rate_named(to))
  if landing.is_exact() { "{landing.frame}" } else { "{landing.frame} + {landing.past()}" }
}

test landed {
  24, "24", "25"              => "25"
  1, "24", "25"               => "1 + 1/24"
  -1, "24", "25"              => "-2 + 23/24"
  4, "23.976", "29.97"        => "5"
  86_400, "23.976", "24"      => "86486 + 2/5"
  1, "29.97df", "48000"       => "1601 + 3/5"
  1800, "29.97df", "29.97ndf" => "1800"
}

fn seconds(frame: Frame, rate: Str) -> Text { instant(frame, rate).seconds_text() }

test seconds {
  0, "24"            => "0.000"
  1, "24"            => "0.042"
  -1, "24"           => "-0.042"
  1, "2000"          => "0.001"
  -1, "2000"         => "-0.001"
  -1, "48000"        => "0.000"
  107_892, "29.97df" => "3599.996"
}

test "a frame that can't be counted at the new rate is refused" {
  expect landed(frames.max_frame, "24", each("25", "48000")) fails TooManyFrames {}
}

test "a frame lands on itself at its own rate" (frame: Frame, numerator: Term, denominator: Term) {
  rate = "{numerator}/{denominator}"
  expect landed(frame, rate, rate) == "{frame}"
}

test "a sum agrees with a count of ticks that every rate divides" (
  terms: List<(i32, Speed)>,
  to: Speed,
) {
  var total = instant(0, "24"), ticks = 0
  for (count, speed) in terms {
    total.advance(count, rate_named(speed.written))
    ticks += Int(count) * speed.ticks_per_frame
  }

  landing = total.land(rate_named(to.written))
  expect landing.frame == ticks.floor_div(to.ticks_per_frame)
  expect landing.part.mul_int(to.ticks_per_frame)
    == landing.whole.mul_int(ticks.floor_mod(to.ticks_per_frame))
}

test "a landing's two fractions are in lowest terms, and make up one frame" (
  frame: i32,
  from: Speed,
  to: Speed,
) {
  landing = instant(frame, from.written).land(rate_named(to.written))
  past = (Int(frame) * from.ticks_per_frame).floor_mod(to.ticks_per_frame)
  common = past.gcd(to.ticks_per_frame)
  (part, whole) = (past / common, to.ticks_per_frame / common)
  expect "{landing.past()} and {landing.remaining()}"
    == if part == 0 { "0 and 0" } else { "{part}/{whole} and {whole - part}/{whole}" }
}

test "a fraction whose terms pass 64 bits is put in lowest terms" {
  var total = instant(1, "4294967291")
  total.advance(1, Rate(4294967279))
  total.advance(1, Rate(4294967231))
  expect "{total.land(Rate(4294967279)).past()}" == "154618823196/18446743773061841221"
}
