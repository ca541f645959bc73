// Reads a value, which is a frame in any notation, with its rate after an @ or from its context.
part proofs/keypad, proofs/numbering

import ./footage { Gauge }
import ./frames { Frame }
import ./labels
import ./notations { Notation, fields_of, notation_of, parse_footage, parse_signed }
import ./rates { Rate, WrittenRate, is_same_speed }
import ./timecodes

// A count of frames at a rate. A length counts from zero, and a place from a reel's start.
pub data Value { frame: Frame, rate: Rate }

// A value as someone wrote it. Its frame counts from its notation's zero, whatever the start.
pub data WrittenValue { frame: Frame, rate: Rate, notation: Notation }

pub fn WrittenValue.as_length(self) -> Value { Value { frame: @frame, rate: @rate } }

// What --rate and --film say.
pub data Defaults {
  rate: WrittenRate? = none,  // for a value that has none of its own
  gauge: Gauge = :mm35,
}

// What a value's surroundings say about it.
pub data Context {
  defaults: Defaults = Defaults {},
  is_among_drop_frame: Bool = false,  // its sum or its list has a drop-frame value
}

pub table ValueError | message: Str {
  no_rate            | "it has no frame rate, so add one such as @24, or give --rate"
  not_drop_frame     | "a semicolon marks drop-frame timecode, but the rate is non-drop"
  unclear_numbering  | "it has only colons, but another value is drop-frame, so write df or ndf after its rate"
  unclear_digits     | "it has no separators, but another value is drop-frame, so write df or ndf after its rate"
}

pub ValueError is Shown {
  fn text(self) -> Text { @message }
}

pub fn parse(text: Str, context: Context) -> WrittenValue {
  claim if succeeds { result.notation == notation_of(text, result.rate) }

  // A value runs at the speed after its @, and only otherwise at the default one.
  claim if succeeds {
    match text.cut('@').1 {
      some(name) => is_same_speed(result.rate, rates.parse(name).rate)
      none => context.defaults.rate is some(written) and is_same_speed(result.rate, written.rate)
    }
  }

  // It's drop-frame just when its rate or a semicolon says so, or its rate is bare and it's among
  // drop-frame values.
  claim if succeeds {
    given = match text.cut('@').1 {
      some(name) => some(rates.parse(name))
      none => context.defaults.rate
    }

    given is some(written)
      and result.rate.is_drop_frame
        == (written.rate.is_drop_frame
          or text.cut('@').0.has(';')
          or (written.is_bare() and context.is_among_drop_frame))
  }

  // A df or an ndf is never taken the other way.
  claim if succeeds
      and written_rate(text, context.defaults) returns written
      and written.states_numbering {
    result.rate == written.rate
  }

  // However a timecode is spelled, its label is one that its rate has, and it names that frame.
  claim if succeeds and result.notation is :timecode {
    timecode = fields_of(text.cut('@').0).timecode()
    labels.exists(timecode.label, result.rate)
      and result.frame == timecodes.frame_of(timecode, result.rate)
  }

  (body, written) = (text.cut('@').0, written_rate(text, context.defaults))
  notation = notation_of(text, written.rate)
  rate = match notation {
    :timecode => timecode_rate(body, written)
    :number | :footage => written.resolve(context.is_among_drop_frame)
  }

  frame = match notation {
    :timecode => timecodes.frame_of(fields_of(body).timecode(), rate)
    :number => frames.checked(parse_signed(body))
    :footage => footage.frame_of(parse_footage(body), context.defaults.gauge)
  }

  // A colon may be a slip for a semicolon, which would move it by 108 frames for each hour.
  if context.is_among_drop_frame and written.is_bare() and not rate.is_drop_frame {
    fail if body.has(':') { ValueError.unclear_numbering } else { ValueError.unclear_digits }
  }

  WrittenValue { frame, rate, notation }
}

fn written_rate(text: Str, defaults: Defaults) -> WrittenRate {
  if text.cut('@').1 is some(name) { return rates.parse(name) }
  defaults.rate else fail ValueError.no_rate
}

// Whether a semicolon or df makes this value drop-frame. One that's bad in some other way still
// counts, so that mending it doesn't bring more bad lines to light.
pub fn says_drop_frame(text: Str, defaults: Defaults) -> Bool {
  claim if parse(text, Context { defaults }) returns alone { result == alone.rate.is_drop_frame }

  written = written_rate(text, defaults) catch _ { return false }
  written.rate.is_drop_frame or (written.is_bare() and text.cut('@').0.has(';'))
}

// Whether its own rate, or else the default one, was written with ndf.
pub spec fn says_non_drop(text: Str, defaults: Defaults) -> Bool {
  match text.cut('@').1 {
    some(name) => rates.ends_with_ndf(name)
    none =>
      defaults.rate is some(written) and written.states_numbering and not written.rate.is_drop_frame
  }
}

// A semicolon makes a timecode drop-frame. Colons don't make it non-drop if its rate says df, since
// a semicolon has to be quoted in a shell.
fn timecode_rate(text: Str, written: WrittenRate) -> Rate {
  if not text.has(';') or written.rate.is_drop_frame { return written.rate }
  if written.states_numbering { fail ValueError.not_drop_frame }
  written.rate.with_drop_frame()
}
