// A run of frames, its spare frames, and the frames that cover it at another rate.
must only panic explicitly

import ./frames { Frame, max_frame }
import ./instants { Instant, Landing }
import ./rates { Rate }

// The frames from `in_frame` up to `end`, which isn't one of them. Frame 0 is the start of the
// reel, and is the same moment at every rate.
pub data Range { in_frame: Frame, end: Frame, rate: Rate } where 1 <= end - in_frame <= max_frame

pub fn between(in_frame: Frame, end: Frame, rate: Rate) -> Range {
  require in_frame < end
  claim succeeds == (end - in_frame <= max_frame)
  claim if succeeds {
    result.in_frame == in_frame and result.end == end and result.rate == rate
  }

  _ = frames.checked(end - in_frame)
  Range { in_frame, end, rate }
}

pub fn Range.length(self) -> Frame { @end - @in_frame }

// The range with `spare` more frames at each end. It may begin before frame 0.
pub fn Range.with_handles(self, spare: Size) -> Range {
  claim if succeeds {
    result.in_frame == @in_frame - spare and result.end == @end + spare and result.rate == @rate
  }

  claim if is_ordinary(@in_frame, @end) and spare <= ordinary_frames { succeeds }

  between(frames.checked(@in_frame - spare), frames.checked(@end + spare), @rate)
}

// Where a range's two ends land at another rate, and the whole frames there that cover it.
pub data Conversion { range: Range, head: Landing, tail: Landing }

pub fn Range.convert(self, rate: Rate) -> Conversion {
  claim if succeeds { result.range.rate == rate }

  // None of the shot is lost.
  claim if succeeds {
    not is_earlier(@in_frame, @rate, result.range.in_frame, rate)
      and not is_earlier(result.range.end, rate, @end, @rate)
  }

  // With one frame less at either end, some of it would be.
  claim if succeeds {
    is_earlier(@in_frame, @rate, result.range.in_frame + 1, rate)
      and is_earlier(result.range.end - 1, rate, @end, @rate)
  }

  // So `head.past()` and `tail.remaining()` are what the rounding adds at each end.
  claim if succeeds {
    is_where_it_lands(result.head, @in_frame, @rate, rate)
      and result.head.frame == result.range.in_frame
  }

  claim if succeeds {
    is_where_it_lands(result.tail, @end, @rate, rate)
      and result.tail.rounded_up() == result.range.end
  }

  claim if is_ordinary(@in_frame, @end) and is_ordinary_change(@rate, rate) { succeeds }

  head = land(@in_frame, @rate, rate)
  tail = land(@end, @rate, rate)
  Conversion { range: between(head.frame, tail.rounded_up(), rate), head, tail }
}

fn land(frame: Frame, from: Rate, to: Rate) -> Landing {
  claim if succeeds { is_where_it_lands(result, frame, from, to) }
  claim if succeeds { not is_earlier(frame, from, result.frame, to) }
  claim if succeeds { is_earlier(frame, from, result.frame + 1, to) }
  claim if succeeds {
    result.is_exact() == not is_earlier(result.frame, to, frame, from)
  }

  claim if -ordinary_frames <= frame <= ordinary_frames and is_ordinary_change(from, to) {
    succeeds and -max_frame / 4 <= result.frame <= max_frame / 4
  }

  Instant.of(frame, from).land(to)
}

// Whether frame `a` starts before frame `b` does, by the clock.
pub spec fn is_earlier(a: Int, a_rate: Rate, b: Int, b_rate: Rate) -> Bool {
  a * a_rate.denominator * b_rate.numerator < b * b_rate.denominator * a_rate.numerator
}

// Whether this point among the frames at `to` is the start of `frame`, by the clock.
pub spec fn is_where_it_lands(landing: Landing, frame: Int, from: Rate, to: Rate) -> Bool {
  (part, whole) = (landing.part.value(), landing.whole.value())
  (landing.frame * whole + part) * to.denominator * from.numerator
    == frame * from.denominator * to.numerator * whole
}

const ordinary_frames = 100_000_000_000

// A range that's nowhere near too large to count, and so is never refused.
pub spec fn is_ordinary(in_frame: Int, end: Int) -> Bool {
  -ordinary_frames <= in_frame and end <= ordinary_frames
}

// The new rate is at most a million times as fast.
pub spec fn is_ordinary_change(from: Rate, to: Rate) -> Bool {
  to.numerator * from.denominator <= 1_000_000 * from.numerator * to.denominator
}
