// Frame rates, kept as exact ratios.
part proofs/lowest_terms

import ./digits { is_digits }

// Video and sound files store a rate's two terms in 32 bits each.
pub type Term = Int where 1 <= it <= 0xffff_ffff

// `numerator` frames take `denominator` seconds. Drop-frame changes how the frames are labeled, and
// not how fast they run.
pub type Rate {
  pub readonly numerator: Term,
  pub readonly denominator: Term = 1,
  pub readonly is_drop_frame: Bool = false,
} where not is_drop_frame or has_drop_frame_form(numerator, denominator)
  // The ratio is in lowest terms, so a speed has only one form.
  claim @numerator.gcd(@denominator) == 1

// A rate as someone wrote it. A bare "29.97" doesn't say whether it's drop-frame, as "29.97df" and
// "29.97ndf" do, and so leaves that to the values that it comes with.
pub data WrittenRate { rate: Rate, states_numbering: Bool }

// Whether it's 29.97, 59.94 or 119.88 with no df or ndf, and so could be either.
pub fn WrittenRate.is_bare(self) -> Bool {
  claim result == (not @states_numbering and has_two_numberings(@rate))

  not @states_numbering and @rate.can_be_drop_frame()
}

// The rate that's meant. A bare one is drop-frame if what it comes with is.
pub fn WrittenRate.resolve(self, is_with_drop_frame: Bool) -> Rate {
  claim is_same_speed(result, @rate)
  claim if @states_numbering { result == @rate }
  claim result.is_drop_frame == (@rate.is_drop_frame or (@is_bare() and is_with_drop_frame))

  if is_with_drop_frame and @is_bare() { Rate { ..@rate, is_drop_frame: true } } else { @rate }
}

pub table RateError | message: Str {
  malformed         | "a rate is a number such as 24 or 29.97df, or a ratio such as 24000/1001"
  unknown_decimal   | "that decimal may be rounded, so write the rate as a ratio, such as 24000/1001"
  out_of_range      | "a rate's numbers have to be from 1 to 4294967295"
  no_drop_frame     | "drop-frame timecode only exists at 29.97, 59.94 and 119.88"
}

pub RateError is Shown {
  fn text(self) -> Text { @message }
}

// The rates that people write as decimals, most of them rounded. The first for a ratio is printed.
const decimal_names: List<(Text, Rate)> = [
  ("11.988", Rate(12000, 1001)),
  ("12.5", Rate(25, 2)),
  ("14.985", Rate(15000, 1001)),
  ("23.976", Rate(24000, 1001)),
  ("23.98", Rate(24000, 1001)),
  ("29.97", Rate(30000, 1001)),
  ("47.952", Rate(48000, 1001)),
  ("47.95", Rate(48000, 1001)),
  ("59.94", Rate(60000, 1001)),
  ("119.88", Rate(120000, 1001)),
]

fn has_drop_frame_form(numerator: Int, denominator: Int) -> Bool {
  denominator == 1001 and numerator is 30000 | 60000 | 120000
}

// The non-drop rate at which `numerator` frames take `denominator` seconds.
pub fn Rate.new(numerator: Term, denominator: Term = 1) -> Rate {
  claim result.numerator * denominator == numerator * result.denominator
  claim not result.is_drop_frame

  proof reducing_gives_lowest_terms(numerator, denominator)
  common = numerator.gcd(denominator)
  Rate { numerator: numerator / common, denominator: denominator / common }
}

pub fn Rate.can_be_drop_frame(self) -> Bool {
  claim result == has_two_numberings(self)

  proof lowest_terms_are_unique(@numerator, @denominator, 30000, 1001)
  proof lowest_terms_are_unique(@numerator, @denominator, 60000, 1001)
  proof lowest_terms_are_unique(@numerator, @denominator, 120000, 1001)
  has_drop_frame_form(@numerator, @denominator)
}

pub fn Rate.with_drop_frame(self) -> Rate {
  claim if succeeds { result.is_drop_frame and is_same_speed(result, self) }

  if not @can_be_drop_frame() { fail RateError.no_drop_frame }
  Rate { ..self, is_drop_frame: true }
}

pub fn Rate.has_speed_of(self, other: Rate) -> Bool {
  claim result == is_same_speed(self, other)

  proof lowest_terms_are_unique(@numerator, @denominator, other.numerator, other.denominator)
  @numerator == other.numerator and @denominator == other.denominator
}

// Whether two rates show as many frames in a second, however their ratios are written.
pub spec fn is_same_speed(a: Rate, b: Rate) -> Bool {
  a.numerator * b.denominator == b.numerator * a.denominator
}

// Whether it runs at 29.97, 59.94 or 119.88, however its ratio is written.
pub spec fn has_two_numberings(rate: Rate) -> Bool {
  (above, below) = (1001 * rate.numerator, 1000 * rate.denominator)
  above == 30 * below or above == 60 * below or above == 120 * below
}

pub spec fn ends_with_ndf(text: Str) -> Bool { text.lower_ascii().ends_with("ndf") }

pub spec fn ends_with_df(text: Str) -> Bool {
  text.lower_ascii().ends_with("df") and not ends_with_ndf(text)
}

pub Rate is Shown {
  fn text(self) -> Text {
    speed = if decimal_names.first_where(((_, rate)) => @has_speed_of(rate)) is some((name, _)) {
      name
    } else if @denominator == 1 {
      "{@numerator}"
    } else {
      "{@numerator}/{@denominator}"
    }

    if not @can_be_drop_frame() { return speed }
    if @is_drop_frame { "{speed}df" } else { "{speed}ndf" }
  }
}

// Reads a rate such as 24, 23.976, 24000/1001, 29.97df or 29.97ndf.
pub fn parse(text: Str) -> WrittenRate {
  claim if succeeds {
    result.states_numbering == (ends_with_df(text) or ends_with_ndf(text))
  }

  claim if succeeds { result.rate.is_drop_frame == ends_with_df(text) }

  lower = text.lower_ascii()
  if lower.strip_suffix("ndf") is some(speed) {
    WrittenRate { rate: parse_speed(speed), states_numbering: true }
  } else if lower.strip_suffix("df") is some(speed) {
    WrittenRate { rate: parse_speed(speed).with_drop_frame(), states_numbering: true }
  } else {
    WrittenRate { rate: parse_speed(lower), states_numbering: false }
  }
}

fn parse_speed(text: Str) -> Rate {
  if text.cut('.') is (whole, some(fraction)) { return parse_decimal(whole, fraction) }

  (above, below) = text.cut('/')
  Rate(parse_term(above), parse_term(below else "1"))
}

// A decimal is never taken at face value, since 23.976 isn't 23976/1000.
fn parse_decimal(whole: Str, fraction: Str) -> Rate {
  if not is_digits(whole) or not is_digits(fraction) { fail RateError.malformed }

  last_digit =
    fraction.bytes.find_last_where(digit => digit != '0') else return Rate(parse_term(whole))
  trimmed = "{whole.trim_start_chars("0")}.{fraction[..last_digit + 1]}"
  (_, rate) =
    decimal_names.first_where(((name, _)) => name == trimmed) else fail RateError.unknown_decimal
  rate
}

fn parse_term(text: Str) -> Term {
  if not is_digits(text) { fail RateError.malformed }
  number = text.parse_digits(10) else fail RateError.out_of_range
  Term.of(number) else fail RateError.out_of_range
}
