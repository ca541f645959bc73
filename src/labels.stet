// Timecode labels, and which frame of the day each one names.
must not panic

import ./rates { Rate }

pub type Hour = Int where 0 <= it < 24
pub type Sixtieth = Int where 0 <= it < 60

// Whether a label exists depends on the rate. `frame_of` refuses one that doesn't.
pub data Label { hours: Hour, minutes: Sixtieth, seconds: Sixtieth, frames: Size }

pub type LabelError = past_last_frame(Rate) | skipped(Rate)

pub LabelError is Shown {
  fn text(self) -> Text {
    match self {
      :past_last_frame(rate) => "at {rate} a second's frames run from 0 to {per_second(rate) - 1}"
      :skipped(rate) =>
        "drop-frame skips that label, and starts that minute at frame {skipped(rate).zero_pad(2)}"
    }
  }
}

// How many labels a second of timecode has. That's more than the frames in a second of the clock if
// the rate isn't whole, as with 30 labels at 29.97.
pub fn per_second(rate: Rate) -> Int {
  claim (result - 1) * rate.denominator < rate.numerator <= result * rate.denominator

  rate.numerator.ceil_div(rate.denominator)
}

// How many labels are left out at the start of each minute but every tenth.
fn skipped(rate: Rate) -> Int {
  if rate.is_drop_frame { per_second(rate) / 15 } else { 0 }
}

fn frames_in_ten_minutes(rate: Rate) -> Int { 600 * per_second(rate) - 9 * skipped(rate) }

pub fn frames_in_day(rate: Rate) -> Int { 24 * 6 * frames_in_ten_minutes(rate) }

// Returns the frame of the day that has this label, counted from 0.
pub fn frame_of(label: Label, rate: Rate) -> Int {
  claim succeeds == exists(label, rate)
  claim if succeeds { 0 <= result < frames_in_day(rate) }

  if label.frames >= per_second(rate) { fail LabelError.past_last_frame(rate) }
  if label.minutes % 10 != 0 and label.seconds == 0 and label.frames < skipped(rate) {
    fail LabelError.skipped(rate)
  }

  minutes = 60 * label.hours + label.minutes
  short_minutes = minutes - minutes / 10
  (60 * minutes + label.seconds) * per_second(rate) + label.frames - short_minutes * skipped(rate)
}

// Returns the label of a frame of the day.
pub fn label_of(frame: Int, rate: Rate) -> Label {
  require 0 <= frame < frames_in_day(rate)
  claim exists(result, rate)
  claim frame_of(result, rate) == frame

  position = frame + skipped_before(frame, rate)
  seconds = position / per_second(rate)
  Label {
    hours: seconds / 3600,
    minutes: seconds / 60 % 60,
    seconds: seconds % 60,
    frames: position % per_second(rate),
  }
}

// Each ten minutes is one full minute and then nine short ones.
fn skipped_before(frame: Int, rate: Rate) -> Int {
  if not rate.is_drop_frame { return 0 }

  full_minute = 60 * per_second(rate)
  short_minute = full_minute - skipped(rate)
  tens = frame / frames_in_ten_minutes(rate)
  rest = frame % frames_in_ten_minutes(rate)
  short_minutes_begun = if rest < full_minute { 0 } else { (rest - full_minute) / short_minute + 1 }
  (9 * tens + short_minutes_begun) * skipped(rate)
}

// The labels that a rate has, written from the drop-frame rule and sharing nothing with the code.
pub spec fn exists(label: Label, rate: Rate) -> Bool {
  first_kept = match rate.numerator {
    30000 => 2
    60000 => 4
    else => 8
  }

  is_skipped = rate.is_drop_frame
    and label.minutes is not 0 | 10 | 20 | 30 | 40 | 50
    and label.seconds == 0
    and label.frames < first_kept
  label.frames * rate.denominator < rate.numerator and not is_skipped
}

// The whole seconds since midnight that a label reads as.
pub spec fn seconds_shown(label: Label) -> Int {
  3600 * label.hours + 60 * label.minutes + label.seconds
}

pub spec fn is_before(a: Label, b: Label) -> Bool {
  seconds_shown(a) < seconds_shown(b)
    or (seconds_shown(a) == seconds_shown(b) and a.frames < b.frames)
}

// With `label_of`'s claims, this pairs the day's frames with its labels one to one.
pub proof fn a_frame_gives_back_its_label(label: Label, rate: Rate) {
  require exists(label, rate)
  claim label_of(frame_of(label, rate), rate) == label

  back = label_of(frame_of(label, rate), rate)

  // Both labels name the same frame, so neither can be the later one.
  later_labels_name_later_frames(label, back, rate)
  later_labels_name_later_frames(back, label, rate)
}

pub proof fn later_labels_name_later_frames(a: Label, b: Label, rate: Rate) {
  require exists(a, rate), exists(b, rate)
  claim if is_before(a, b) { frame_of(a, rate) < frame_of(b, rate) }
}

// A drop-frame label is within 0.15 seconds of the time at which its frame is really shown.
pub proof fn drop_frame_keeps_up_with_the_clock(label: Label, rate: Rate) {
  require rate.is_drop_frame, exists(label, rate)

  // Both times are in ticks, of which a second has `rate.numerator`.
  claim {
    by_clock = frame_of(label, rate) * 1001
    by_label = seconds_shown(label) * rate.numerator + label.frames * 1000
    -15 * rate.numerator < 100 * (by_label - by_clock) < 15 * rate.numerator
  }
}
