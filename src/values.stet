// The ways that people write a frame: 01:02:03;04, 01020304, 1001 or 90+08, and a rate after an @.
part proofs/keypad, proofs/numbering

import ./digits { is_digits }
import ./footage { Footage, Gauge }
import ./frames { Frame, TooManyFrames }
import ./labels { Hour, Label, Sixtieth }
import ./rates { Rate, WrittenRate, is_same_speed }
import ./timecodes { Timecode }

// A count of frames at a rate. A length counts from zero, and a place from a reel's start.
pub data Value { frame: Frame, rate: Rate }

pub type Notation = timecode | number | footage

// A value as someone wrote it. Its frame counts from its notation's zero, whatever the start.
pub data WrittenValue { frame: Frame, rate: Rate, notation: Notation }

pub fn WrittenValue.as_length(self) -> Value { Value { frame: @frame, rate: @rate } }

// What --rate and --film say.
pub data Defaults {
  rate: WrittenRate? = none,  // for a value that has none of its own
  gauge: Gauge = :mm35,
}

// What a value's surroundings say about it.
pub data Context {
  defaults: Defaults = Defaults {},
  is_among_drop_frame: Bool = false,  // its sum or its list has a drop-frame value
}

pub table ValueError | message: Str {
  malformed          | "expected a timecode (01:02:03:04), a frame number (1001) or feet and frames (90+08)"
  no_rate            | "it has no frame rate, so add one such as @24, or give --rate"
  bad_hours          | "hours run from 0 to 23, and the next day is written as in 00:00:00:00+1d"
  bad_minutes        | "minutes run from 0 to 59"
  bad_seconds        | "seconds run from 0 to 59"
  not_drop_frame     | "a semicolon marks drop-frame timecode, but the rate is non-drop"
  unclear_numbering  | "it has only colons, but another value is drop-frame, so write df or ndf after its rate"
  unclear_digits     | "it has no separators, but another value is drop-frame, so write df or ndf after its rate"
}

pub ValueError is Shown {
  fn text(self) -> Text { @message }
}

pub fn parse(text: Str, context: Context) -> WrittenValue {
  claim if succeeds { result.notation == notation_of(text, result.rate) }

  // A value runs at the speed after its @, and only otherwise at the default one.
  claim if succeeds {
    match text.cut('@').1 {
      some(name) => is_same_speed(result.rate, rates.parse(name).rate)
      none => context.defaults.rate is some(written) and is_same_speed(result.rate, written.rate)
    }
  }

  // It's drop-frame just when its rate or a semicolon says so, or its rate is bare and it's among
  // drop-frame values.
  claim if succeeds {
    given = match text.cut('@').1 {
      some(name) => some(rates.parse(name))
      none => context.defaults.rate
    }

    given is some(written)
      and result.rate.is_drop_frame
        == (written.rate.is_drop_frame
          or text.cut('@').0.has(';')
          or (written.is_bare() and context.is_among_drop_frame))
  }

  // A df or an ndf is never taken the other way.
  claim if succeeds
      and written_rate(text, context.defaults) returns written
      and written.states_numbering {
    result.rate == written.rate
  }

  // However a timecode is spelled, its label is one that its rate has, and it names that frame.
  claim if succeeds and result.notation is :timecode {
    timecode = fields_of(text.cut('@').0).timecode()
    labels.exists(timecode.label, result.rate)
      and result.frame == timecodes.frame_of(timecode, result.rate)
  }

  (body, written) = (text.cut('@').0, written_rate(text, context.defaults))
  notation = notation_of(text, written.rate)
  rate = match notation {
    :timecode => timecode_rate(body, written)
    :number | :footage => written.resolve(context.is_among_drop_frame)
  }

  frame = match notation {
    :timecode => timecodes.frame_of(fields_of(body).timecode(), rate)
    :number => frames.checked(parse_signed(body))
    :footage => footage.frame_of(parse_footage(body), context.defaults.gauge)
  }

  // A colon may be a slip for a semicolon, which would move it by 108 frames for each hour.
  if context.is_among_drop_frame and written.is_bare() and not rate.is_drop_frame {
    fail if body.has(':') { ValueError.unclear_numbering } else { ValueError.unclear_digits }
  }

  WrittenValue { frame, rate, notation }
}

fn written_rate(text: Str, defaults: Defaults) -> WrittenRate {
  if text.cut('@').1 is some(name) { return rates.parse(name) }
  defaults.rate else fail ValueError.no_rate
}

// Whether a semicolon or df makes this value drop-frame. One that's bad in some other way still
// counts, so that mending it doesn't bring more bad lines to light.
pub fn says_drop_frame(text: Str, defaults: Defaults) -> Bool {
  claim if parse(text, Context { defaults }) returns alone { result == alone.rate.is_drop_frame }

  written = written_rate(text, defaults) catch _ { return false }
  written.rate.is_drop_frame or (written.is_bare() and text.cut('@').0.has(';'))
}

// Whether its own rate, or else the default one, was written with ndf.
pub spec fn says_non_drop(text: Str, defaults: Defaults) -> Bool {
  match text.cut('@').1 {
    some(name) => rates.ends_with_ndf(name)
    none =>
      defaults.rate is some(written) and written.states_numbering and not written.rate.is_drop_frame
  }
}

pub const separators = ascii_set(":;")

// How a value that runs at this rate is written. Any @ in its text is ignored.
pub fn notation_of(text: Str, rate: Rate) -> Notation {
  claim (result is :timecode) == is_written_as_timecode(text, rate)

  body = text.cut('@').0
  if is_timecode(body, rate) { :timecode } else if body.has('+') { :footage } else { :number }
}

fn is_timecode(body: Str, rate: Rate) -> Bool {
  if body.find_in(separators) is not none { return true }
  is_keypad_form(body) and (is_keypad_rate(rate) or body.starts_with("0") or has_day(body))
}

// Whether any eight digits are a timecode. At a faster rate, 11520000 is a count of sound samples.
pub fn is_keypad_rate(rate: Rate) -> Bool { rate.numerator <= 120 * rate.denominator }

// Eight digits and then at most a day, as in 01000405 or 00000100+1d. Feet never end with a d.
fn is_keypad_form(text: Str) -> Bool {
  claim result == is_eight_digits(text)

  (label, day) = cut_day(text)
  label.size == 8 and is_digits(label) and (day.is_empty() or day.ends_with("d"))
}

const signs = ascii_set("+-")

// Cuts a timecode into its label and its day, such as +1d, which is empty if it has none.
pub fn cut_day(text: Str) -> (Str, Str) {
  day_at = text.find_in(signs) else text.size
  (text[..day_at], text[day_at..])
}

fn has_day(text: Str) -> Bool { not cut_day(text).1.is_empty() }

// Puts in the colons that a timecode was typed without.
fn with_separators(text: Str) -> Text {
  claim if is_eight_digits(text) { is_with_colons(result, text) } else { result == text }

  if not is_keypad_form(text) { return text }
  "{text[..2]}:{text[2..4]}:{text[4..6]}:{text[6..]}"
}

// A semicolon makes a timecode drop-frame. Colons don't make it non-drop if its rate says df, since
// a semicolon has to be quoted in a shell.
fn timecode_rate(text: Str, written: WrittenRate) -> Rate {
  if not text.has(';') or written.rate.is_drop_frame { return written.rate }
  if written.states_numbering { fail ValueError.not_drop_frame }
  written.rate.with_drop_frame()
}

// A timecode's fields, before they're judged. `clock` is all those that come before the frames.
pub type Fields { clock: List<Int>, frames: Text, day: Text }

pub fn fields_of(typed: Str) -> Fields {
  text = with_separators(typed)
  (label, day) = cut_day(text)
  parts = label.split_in(separators).list()
  last = parts.size - 1
  Fields { clock: parts[..last].map(part => parse_count(part)), frames: parts[last], day }
}

pub fn Fields.timecode(self) -> Timecode {
  count = parse_count(@frames)
  label = Label { ..@whole_second(), frames: Size.of(count) else fail TooManyFrames {} }
  Timecode { day: @days(), label }
}

// The first label of the timecode's second.
pub fn Fields.whole_second(self) -> Label {
  [hours, minutes, seconds] = @clock else fail ValueError.malformed
  Label {
    hours: Hour.of(hours) else fail ValueError.bad_hours,
    minutes: Sixtieth.of(minutes) else fail ValueError.bad_minutes,
    seconds: Sixtieth.of(seconds) else fail ValueError.bad_seconds,
    frames: 0,
  }
}

pub fn Fields.days(self) -> Int { parse_day(@day) }

pub fn parse_day(suffix: Str) -> Int {
  if suffix.is_empty() { return 0 }
  number = suffix.strip_suffix("d") else fail ValueError.malformed
  if number.strip_prefix("+") is some(digits) { parse_count(digits) } else { parse_signed(number) }
}

fn parse_footage(text: Str) -> Footage {
  (feet, some(frame)) = text.trim_prefix("-").cut('+') else fail ValueError.malformed
  Footage {
    is_negative: text.starts_with("-"),
    feet: parse_count(feet),
    frames: parse_count(frame),
  }
}

fn parse_signed(text: Str) -> Int {
  if text.strip_prefix("-") is some(digits) { -parse_count(digits) } else { parse_count(text) }
}

fn parse_count(text: Str) -> Int {
  claim if succeeds { result >= 0 and result == value_of_digits(text, 10) }

  if not is_digits(text) { fail ValueError.malformed }
  text.parse_digits(10) else fail TooManyFrames {}
}
