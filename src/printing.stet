// How a frame is printed as a number or as a timecode, so that it reads back as the same frame.
part proofs/reading_back

import ./contexts { Context, Defaults }
import ./footage { Gauge }
import ./frames { Frame }
import ./labels { Label }
import ./notations { fields_of, notation_of }
import ./rates { Rate, WrittenRate }
import ./timecodes { Timecode }
import ./values { WrittenValue }

// A frame number that would be read as a timecode gets a ninth digit, as in 010000000.
pub fn number_text(frame: Frame, rate: Rate) -> Text {
  has_eight_digits = 10_000_000 <= frame <= 99_999_999
  if has_eight_digits and notations.is_keypad_rate(rate) { frame.zero_pad(9) } else { "{frame}" }
}

// The frame's label, and after it the day unless that's the first, as in 00:00:01:00+1d.
pub fn timecode_text(frame: Frame, rate: Rate) -> Text {
  Timecode { day, label } = timecodes.timecode_of(frame, rate)
  label_text(label, rate) + day_text(day)
}

fn label_text(label: Label, rate: Rate) -> Text {
  clock = "{label.hours.zero_pad(2)}:{label.minutes.zero_pad(2)}:{label.seconds.zero_pad(2)}"
  separator = if rate.is_drop_frame { ";" } else { ":" }
  "{clock}{separator}{label.frames.zero_pad(frame_digits(rate))}"
}

fn frame_digits(rate: Rate) -> Int { max("{labels.per_second(rate) - 1}".size, 2) }

fn day_text(day: Int) -> Text {
  if day > 0 { "+{day}d" } else if day < 0 { "{day}d" } else { "" }
}
