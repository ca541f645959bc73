// The ways that people write a frame, such as 01:02:03;04, 01020304, 1001 or 90+08. This tells them
// apart, and reads each one's fields.
part proofs/notation_rules

import ./digits { is_digits }
import ./footage { Footage }
import ./frames { TooManyFrames }
import ./labels { Hour, Label, Sixtieth }
import ./rates { Rate }
import ./timecodes { Timecode }

pub type Notation = timecode | number | footage

pub table NotationError | message: Str {
  malformed             | "expected a timecode (01:02:03:04), a frame number (1001) or feet and frames (90+08)"
  bad_hours             | "hours run from 0 to 23, and the next day is written as in 00:00:00:00+1d"
  bad_minutes           | "minutes run from 0 to 59"
  bad_seconds           | "seconds run from 0 to 59"
}

pub NotationError is Shown {
  fn text(self) -> Text { @message }
}

// How a value that runs at this rate is written. Any @ in its text is ignored.
pub fn notation_of(text: Str, rate: Rate) -> Notation {
  claim (result is :timecode) == is_written_as_timecode(text, rate)

  body = text.cut('@').0
  if is_timecode(body, rate) { :timecode } else if body.has('+') { :footage } else { :number }
}

pub const separators = ascii_set(":;")

fn is_timecode(body: Str, rate: Rate) -> Bool {
  if body.find_in(separators) is not none { return true }
  is_keypad_form(body) and (is_keypad_rate(rate) or body.starts_with("0") or has_day(body))
}

// Whether any eight digits are a timecode. At a faster rate, 11520000 is a count of sound samples.
pub fn is_keypad_rate(rate: Rate) -> Bool { rate.numerator <= 120 * rate.denominator }

// Eight digits and then at most a day, as in 01000405 or 00000100+1d. Feet never end with a d.
fn is_keypad_form(text: Str) -> Bool {
  claim result == is_eight_digits(text)

  (label, day) = cut_day(text)
  label.size == 8 and is_digits(label) and (day.is_empty() or day.ends_with("d"))
}

const signs = ascii_set("+-")

// Cuts a timecode into its label and its day, such as +1d, which is empty if it has none.
pub fn cut_day(text: Str) -> (Str, Str) {
  day_at = text.find_in(signs) else text.size
  (text[..day_at], text[day_at..])
}

fn has_day(text: Str) -> Bool { not cut_day(text).1.is_empty() }

// Puts in the colons that a timecode was typed without.
fn with_separators(text: Str) -> Text {
  claim if is_eight_digits(text) { is_with_colons(result, text) } else { result == text }

  if not is_keypad_form(text) { return text }
  "{text[..2]}:{text[2..4]}:{text[4..6]}:{text[6..]}"
}

// A timecode's fields, before they're judged. `clock` is all those that come before the frames.
pub type Fields { clock: List<Int>, frames: Text, day: Text }

pub fn fields_of(typed: Str) -> Fields {
  text = with_separators(typed)
  (label, day) = cut_day(text)
  parts = label.split_in(separators)
  last = parts.size - 1
  Fields { clock: parts[..last].map(part => parse_count(part)), frames: parts[last], day }
}

pub fn Fields.timecode(self) -> Timecode {
  count = parse_count(@frames)
  label = Label { ..@whole_second(), frames: Size.of(count) else fail TooManyFrames {} }
  Timecode { day: @days(), label }
}

// The first label of the timecode's second.
pub fn Fields.whole_second(self) -> Label {
  [hours, minutes, seconds] = @clock else fail NotationError.malformed
  Label {
    hours: Hour.of(hours) else fail NotationError.bad_hours,
    minutes: Sixtieth.of(minutes) else fail NotationError.bad_minutes,
    seconds: Sixtieth.of(seconds) else fail NotationError.bad_seconds,
    frames: 0,
  }
}

pub fn Fields.days(self) -> Int { parse_day(@day) }

pub fn parse_day(suffix: Str) -> Int {
  if suffix.is_empty() { return 0 }
  number = suffix.strip_suffix("d") else fail NotationError.malformed
  if number.strip_prefix("+") is some(digits) { parse_count(digits) } else { parse_signed(number) }
}

pub fn parse_footage(text: Str) -> Footage {
  (feet, some(frame)) = text.trim_prefix("-").cut('+') else fail NotationError.malformed
  Footage {
    is_negative: text.starts_with("-"),
    feet: parse_count(feet),
    frames: parse_count(frame),
  }
}

pub fn parse_signed(text: Str) -> Int {
  if text.strip_prefix("-") is some(digits) { -parse_count(digits) } else { parse_count(text) }
}

fn parse_count(text: Str) -> Int {
  claim if succeeds { result >= 0 and result == value_of_digits(text, 10) }

  if not is_digits(text) { fail NotationError.malformed }
  text.parse_digits(10) else fail TooManyFrames {}
}
