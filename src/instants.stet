// Exact times, and where they land among a rate's frames.
import big { Integer }
import ./frames { Frame, TooManyFrames, max_frame }
import ./rates { Rate }

// `ticks / ticks_per_second` seconds after the start of a reel, which is frame 0 here.
pub type Instant { pub readonly ticks: Integer, pub readonly ticks_per_second: Integer }
  claim @ticks_per_second.value() > 0

// The point `part / whole` of the way from the start of `frame` to the start of the next one.
pub type Landing {
  pub readonly frame: Frame,
  pub readonly part: Integer,
  pub readonly whole: Integer,
}
  claim 0 <= @part.value() < @whole.value()

// The time at which a frame starts.
pub fn Instant.of(frame: Frame, rate: Rate) -> Instant {
  claim result.ticks.value() == frame * rate.denominator
  claim result.ticks_per_second.value() == rate.numerator

  Instant {
    ticks: Integer.from_int(frame).mul_int(rate.denominator),
    ticks_per_second: Integer.from_int(rate.numerator),
  }
}

// Moves this many frames later, or earlier if the count is negative.
pub fn Instant.advance(edit self, count: Frame, rate: Rate) {
  // This is a/b + c/d == (a*d + c*b) / (b*d), with the divisions multiplied out.
  claim {
    (a, b) = (old @ticks.value(), old @ticks_per_second.value())
    (c, d) = (count * rate.denominator, rate.numerator)
    @ticks.value() * b * d == (a * d + c * b) * @ticks_per_second.value()
  }

  // The ticks are only made finer if they have to be, so that a long sum's numbers stay small.
  division = divide(@ticks_per_second, Integer.from_int(rate.numerator))
  if division.remainder.is_zero() {
    @ticks = @ticks.add(division.quotient.mul_int(count).mul_int(rate.denominator))
  } else {
    added = @ticks_per_second.mul_int(count).mul_int(rate.denominator)
    @ticks = @ticks.mul_int(rate.numerator).add(added)
    @ticks_per_second = @ticks_per_second.mul_int(rate.numerator)
  }
}

pub fn Instant.land(self, rate: Rate) -> Landing {
  // The time in seconds times the rate is `dividend / divisor`, and so is `frame + part / whole`.
  claim {
    dividend = @ticks.value() * rate.numerator
    divisor = @ticks_per_second.value() * rate.denominator
    if -max_frame * divisor <= dividend < (max_frame + 1) * divisor {
      succeeds
        and result.whole.value() == divisor
        and result.frame * divisor + result.part.value() == dividend
    } else {
      fails
    }
  }

  whole = @ticks_per_second.mul_int(rate.denominator)
  division = divide(@ticks.mul_int(rate.numerator), whole)
  proof quotient_is_a_frame(division.quotient.value(), whole.value(), division.remainder.value())
  frame = division.quotient.to_int() else fail TooManyFrames {}
  Landing { frame: frames.checked(frame), part: division.remainder, whole }
}

proof fn quotient_is_a_frame(quotient: Int, divisor: Int, remainder: Int) {
  require 0 <= remainder < divisor
  claim (-max_frame <= quotient) == (-max_frame * divisor <= quotient * divisor + remainder)
  claim (quotient <= max_frame) == (quotient * divisor + remainder < (max_frame + 1) * divisor)
}

pub fn Landing.is_exact(self) -> Bool { @part.is_zero() }

// The first frame that starts at this point or after it.
pub fn Landing.rounded_up(self) -> Frame {
  if @is_exact() { @frame } else { frames.checked(@frame + 1) }
}

// How much of a frame lies between `frame` and this point.
pub fn Landing.past(self) -> Fraction {
  claim result.equals(@part.value(), @whole.value())

  Fraction(@part, @whole)
}

// How much of a frame lies between this point and `rounded_up`.
pub fn Landing.remaining(self) -> Fraction {
  claim if @rounded_up() returns next {
    result.equals((next - @frame) * @whole.value() - @part.value(), @whole.value())
  }

  Fraction(if @is_exact() { @part } else { @whole.sub(@part) }, @whole)
}

// A part of one frame, such as 2/5.
pub type Fraction { above: Integer, below: Integer }
  claim 0 <= @above.value() < @below.value()

pub spec fn Fraction.equals(self, above: Int, below: Int) -> Bool {
  @above.value() * below == above * @below.value()
}

// Puts `part / whole` in lowest terms.
fn Fraction.new(part: Integer, whole: Integer) -> Fraction {
  proved require 0 <= part.value() < whole.value()
  claim result.equals(part.value(), whole.value())

  // The library's gcd isn't proved, so this checks that it divides both.
  common = part.magnitude.gcd(whole.magnitude).to_integer()
  (above, below) = (divide(part, common), divide(whole, common))
  if not above.remainder.is_zero() or not below.remainder.is_zero() {
    panic("a common divisor leaves no remainder")
  }

  Fraction { above: above.quotient, below: below.quotient }
}

pub Fraction is Shown {
  fn text(self) -> Text {
    claim result
      == if @above.value() == 0 {
        "0"
      } else {
        signed_decimal(@above.value()) + "/" + signed_decimal(@below.value())
      }

    if @above.is_zero() { "0" } else { "{@above.decimal()}/{@below.decimal()}" }
  }
}

// The nearest whole number of milliseconds. A half rounds away from 0.
pub fn Instant.milliseconds(self) -> Integer {
  // Twice the error, in milliseconds, is `excess / second`.
  claim {
    second = @ticks_per_second.value()
    excess = 2 * (result.value() * second - 1000 * @ticks.value())
    if @ticks.value() >= 0 { -second < excess <= second } else { -second <= excess < second }
  }

  @ticks.mul_int(1000).div_rounded(@ticks_per_second, :half_up)
    else panic("a second has at least one tick")
}

// The time in seconds, to the nearest millisecond.
pub fn Instant.seconds_text(self) -> Text {
  milliseconds = @milliseconds()
  digits = "{milliseconds.abs()}".pad_start(4, '0')
  sign = if milliseconds.negative { "-" } else { "" }
  "{sign}{digits[..digits.size - 3]}.{digits[digits.size - 3..]}"
}

fn divide(dividend: Integer, divisor: Integer) -> big.Division {
  dividend.div_rem_floor(divisor) else panic("every divisor here is positive")
}
