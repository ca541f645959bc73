// The first frame of a reel, which places are counted from.
must only panic explicitly

part proofs/carrying_over, proofs/keypad_starts

import ./contexts { ContextError }
import ./frames { Frame, TooManyFrames, max_frame }
import ./labels { Label }
import ./notations { NotationError }
import ./rates { Rate }
import ./timecodes { Timecode }

pub type FirstFrame = Int where 0 <= it <= max_frame

// A start as it was given. Which frame it names depends on the rate that it's used at.
pub data Start {
  written: Text,
  timecode: Timecode?,  // none if it's too large to count at any rate
  needs_drop_frame: Bool,
  number: FirstFrame,
}

// The start at the --to rate. Unless --to-start gives it, it's the reel's own start, which has yet
// to be carried over to that rate.
pub type ToStart = given(Start) | inherited(Start)

// A start at one rate: how many frames it is after 00:00:00:00, and the number that it goes by.
// `Origin {}` is zero, which lengths count from.
pub data Origin { frame: Frame = 0, number: FirstFrame = 0 }

pub type StartError = not_a_timecode | has_rate | unusable(Text, Rate, Text)

pub StartError is Shown {
  fn text(self) -> Text {
    match self {
      :not_a_timecode => "a start is a timecode, such as 01:00:00:00"
      :has_rate => "a start has no @, since it's read at the rate of what it's used with"
      :unusable(written, rate, reason) => "the start {written} can't be used at {rate}: {reason}"
    }
  }
}

pub fn parse(text: Str, number: FirstFrame) -> Start {
  claim if text.has('@') { fails }
  claim if succeeds {
    result.written == text and result.needs_drop_frame == text.has(';') and result.number == number
  }

  if text.has('@') { fail StartError.has_rate }
  timecode = parse_timecode(text) catch NotationError.malformed { fail StartError.not_a_timecode }
  Start { written: text, timecode, needs_drop_frame: text.has(';'), number }
}

// Returns none if the frames or the day are too many to count, since only a rate may refuse those.
fn parse_timecode(text: Str) -> Timecode? {
  fields = notations.fields_of(text)

  // A bad clock or a malformed day is wrong at every rate, so it's looked for before the frames.
  _ = fields.whole_second()
  _ = fields.days() catch TooManyFrames(_) {}

  fields.timecode() catch TooManyFrames(_) { none }
}

pub fn Start.at(self, rate: Rate) -> Origin {
  // It's the frame that its label names at this rate, and is refused just when there's none, or its
  // semicolon meets non-drop.
  claim if @timecode is some(timecode)
      and timecodes.frame_of(timecode, rate) returns frame
      and (rate.is_drop_frame or not @needs_drop_frame) {
    succeeds and result.frame == frame and result.number == @number
  } else {
    fails
  }

  frame = @frame_at(rate) catch e { fail StartError.unusable(@written, rate, "{e}") }
  Origin { frame, number: @number }
}

fn Start.frame_at(self, rate: Rate) -> Frame {
  if @needs_drop_frame and not rate.is_drop_frame { fail ContextError.not_drop_frame }
  timecodes.frame_of(@timecode else fail TooManyFrames {}, rate)
}

// `from` is the rate of what's being converted, which the other start was read at.
pub fn ToStart.at(self, from: Rate, to: Rate) -> Origin {
  match self {
    :given(start) => start.at(to)
    :inherited(start) => start.carry_over(from, to)
  }
}

// The start at `to`, with its frames as the same part of a second there, whatever its separators.
fn Start.carry_over(self, from: Rate, to: Rate) -> Origin {
  timecode = @rescaled_timecode(from, to)
  frame = timecodes.frame_of(timecode, to) catch e { fail StartError.unusable(@written, to, "{e}") }
  Origin { frame, number: @number }
}

fn Start.rescaled_timecode(self, from: Rate, to: Rate) -> Timecode {
  Timecode { day, label } = timecodes.timecode_of(@at(from).frame, from)
  scaled = i128(label.frames) * labels.per_second(to)
  if scaled % labels.per_second(from) != 0 {
    fail StartError.unusable(@written, to, "it falls between two frames there, so give --to-start")
  }

  Timecode { day, label: Label { ..label, frames: Size(scaled / labels.per_second(from)) } }
}
