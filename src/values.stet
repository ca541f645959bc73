// Reads a value, which is a frame in any notation, with its rate after an @ or from its context.
part proofs/keypad, proofs/numbering

import ./contexts { Context, Defaults, says_drop_frame, written_rate }
import ./footage
import ./frames { Frame }
import ./labels
import ./notations { Notation, fields_of, notation_of, parse_footage, parse_signed }
import ./rates { Rate, is_same_speed }
import ./timecodes

// A count of frames at a rate. A length counts from zero, and a place from a reel's start.
pub data Value { frame: Frame, rate: Rate }

// A value as someone wrote it. Its frame counts from its notation's zero, whatever the start.
pub data WrittenValue { frame: Frame, rate: Rate, notation: Notation }

pub fn WrittenValue.as_length(self) -> Value { Value { frame: @frame, rate: @rate } }

pub fn parse(text: Str, context: Context) -> WrittenValue {
  claim if succeeds { result.notation == notation_of(text, result.rate) }

  // A value runs at the speed after its @, and only otherwise at the default one.
  claim if succeeds {
    match text.cut('@').1 {
      some(name) => is_same_speed(result.rate, rates.parse(name).rate)
      none => context.defaults.rate is some(written) and is_same_speed(result.rate, written.rate)
    }
  }

  // It's drop-frame just when its rate or a semicolon says so, or its rate is bare and it's among
  // drop-frame values.
  claim if succeeds {
    given = match text.cut('@').1 {
      some(name) => some(rates.parse(name))
      none => context.defaults.rate
    }

    given is some(written)
      and result.rate.is_drop_frame
        == (written.rate.is_drop_frame
          or text.cut('@').0.has(';')
          or (written.is_bare() and context.is_among_drop_frame))
  }

  // On its own, it's drop-frame just when it would make a sum or a list so.
  claim if succeeds and not context.is_among_drop_frame {
    result.rate.is_drop_frame == says_drop_frame(text, context.defaults)
  }

  // Among drop-frame values, only ndf leaves one non-drop at a speed that has drop-frame.
  claim if succeeds and context.is_among_drop_frame and rates.has_two_numberings(result.rate) {
    result.rate.is_drop_frame != contexts.says_non_drop(text, context.defaults)
  }

  // A df or an ndf is never taken the other way.
  claim if succeeds
      and written_rate(text, context.defaults) returns written
      and written.states_numbering {
    result.rate == written.rate
  }

  // However a timecode is spelled, its label is one that its rate has, and it names that frame.
  claim if succeeds and result.notation is :timecode {
    timecode = fields_of(text.cut('@').0).timecode()
    labels.exists(timecode.label, result.rate)
      and result.frame == timecodes.frame_of(timecode, result.rate)
  }

  (body, written) = (text.cut('@').0, written_rate(text, context.defaults))
  notation = notation_of(text, written.rate)
  rate = context.rate_for(body, notation, written)
  frame = match notation {
    :timecode => timecodes.frame_of(fields_of(body).timecode(), rate)
    :number => frames.checked(parse_signed(body))
    :footage => footage.frame_of(parse_footage(body), context.defaults.gauge)
  }

  context.check_numbering(body, written, rate)
  WrittenValue { frame, rate, notation }
}
