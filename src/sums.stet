// Adding and subtracting values, whose rates may differ.
import ./contexts { Context, Defaults }
import ./instants { Instant }
import ./rates { has_two_numberings }
import ./values { Value }

pub table Operation | symbol: Str | sign: Int {
  add               | "+"         | 1
  subtract          | "-"         | -1
}

// The context that each of a sum's values is read with.
pub fn context_for(texts: [Text], defaults: Defaults) -> Context {
  Context {
    defaults,
    is_among_drop_frame: texts.any(text => contexts.says_drop_frame(text, defaults)),
  }
}

// If one of a sum's values is drop-frame, another is only non-drop if it was written with ndf.
pub proof fn nothing_slips_into_non_drop(
  texts: [Text],
  defaults: Defaults,
  one: Size,
  other: Size,
) {
  require one < texts.size, other < texts.size

  spec context = context_for(texts, defaults)

  claim if values.parse(texts[one], context) returns first
      and first.rate.is_drop_frame
      and values.parse(texts[other], context) returns second
      and has_two_numberings(second.rate) {
    second.rate.is_drop_frame != contexts.says_non_drop(texts[other], defaults)
  }
}

// Adds each of `others` to `first`, or takes each from it.
pub fn total(first: Value, operation: Operation, others: [Value]) -> Instant {
  claim is_at(result, exact_total(first, operation, others))

  var instant = Instant.of(first.frame, first.rate)
  for done, other in others {
    invariant is_at(instant, exact_total(first, operation, others[..done]))

    spec before = instant
    instant.advance(operation.sign * other.frame, other.rate)
    proof a_term_is_added_exactly(
      before,
      instant,
      exact_total(first, operation, others[..done]),
      operation.sign * other.frame * other.rate.denominator,
      other.rate.numerator,
    )
  }

  instant
}

// `above / below` seconds.
pub spec data Seconds { above: Int, below: Int }

// The total as it's worked out on paper, where a/b + c/d is (a*d + c*b) / (b*d).
pub spec fn exact_total(first: Value, operation: Operation, others: [Value]) -> Seconds {
  claim result.below > 0

  last = others.last() else return seconds_of(first)
  Seconds { above: a, below: b } = exact_total(first, operation, others[..others.size - 1])
  Seconds { above: c, below: d } = seconds_of(last)
  match operation {
    :add => Seconds { above: a * d + c * b, below: b * d }
    :subtract => Seconds { above: a * d - c * b, below: b * d }
  }
}

pub spec fn seconds_of(value: Value) -> Seconds {
  Seconds { above: value.frame * value.rate.denominator, below: value.rate.numerator }
}

pub spec fn is_at(instant: Instant, time: Seconds) -> Bool {
  instant.ticks.value() * time.below == time.above * instant.ticks_per_second.value()
}

// `advance` adds c/d to an instant's own ticks. It comes to the same for any equal fraction.
proof fn a_term_is_added_exactly(before: Instant, after: Instant, time: Seconds, c: Int, d: Int) {
  spec (a, b) = (before.ticks.value(), before.ticks_per_second.value())

  require is_at(before, time)
  require after.ticks.value() * b * d == (a * d + c * b) * after.ticks_per_second.value()

  claim is_at(after, Seconds { above: time.above * d + c * time.below, below: time.below * d })
}
