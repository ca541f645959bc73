// A frame's day and its label on that day. The labels start again at each midnight.
must not panic

import ./frames { Frame, max_frame }
import ./labels { Label, exists, frames_in_day, is_before }
import ./rates { Rate }

// Day 0 begins at frame 0, and the days before it are negative.
pub data Timecode { day: Int, label: Label }

pub fn timecode_of(frame: Frame, rate: Rate) -> Timecode {
  claim exists(result.label, rate)
  claim frame_of(result, rate) == frame
  claim (result.day == 0) == (0 <= frame < frames_in_day(rate))

  Timecode {
    day: frame.floor_div(frames_in_day(rate)),
    label: labels.label_of(frame.floor_mod(frames_in_day(rate)), rate),
  }
}

pub fn frame_of(timecode: Timecode, rate: Rate) -> Frame {
  // A label that the rate doesn't have is refused on every day.
  claim if not exists(timecode.label, rate) { fails }

  claim if exists(timecode.label, rate) {
    frame = timecode.day * frames_in_day(rate) + labels.frame_of(timecode.label, rate)
    if -max_frame <= frame <= max_frame { succeeds and result == frame } else { fails }
  }

  frames.checked(i128(timecode.day) * frames_in_day(rate) + labels.frame_of(timecode.label, rate))
}

// With `timecode_of`'s claims, this pairs the frames with the timecodes one to one.
pub proof fn a_frame_gives_back_its_timecode(timecode: Timecode, rate: Rate) {
  claim if frame_of(timecode, rate) returns frame { timecode_of(frame, rate) == timecode }

  // Both timecodes name the same frame, so neither can be the later one.
  if frame_of(timecode, rate) returns frame {
    back = timecode_of(frame, rate)
    later_timecodes_name_later_frames(timecode, back, rate)
    later_timecodes_name_later_frames(back, timecode, rate)
  }
}

// So midnight neither repeats a frame nor goes back to an earlier one.
pub proof fn later_timecodes_name_later_frames(a: Timecode, b: Timecode, rate: Rate) {
  claim if frame_of(a, rate) returns first and frame_of(b, rate) returns second {
    if a.day < b.day or (a.day == b.day and is_before(a.label, b.label)) { first < second }
  }

  if exists(a.label, rate) and exists(b.label, rate) {
    labels.later_labels_name_later_frames(a.label, b.label, rate)

    // An earlier day has ended by the time that a later one begins.
    if a.day < b.day { mul_monotonic(a.day + 1, b.day, frames_in_day(rate)) }
  }
}

pub proof fn frame_zero_is_midnight(rate: Rate) {
  claim timecode_of(0, rate)
    == Timecode { day: 0, label: Label { hours: 0, minutes: 0, seconds: 0, frames: 0 } }
}
