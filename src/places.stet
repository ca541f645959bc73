// Places in a reel. Each is kept as the frames since the start, which are negative before it.
must only panic explicitly

part proofs/places_read_back, proofs/time_since_start

import ./contexts { Context }
import ./footage { Gauge }
import ./frames { Frame, max_frame }
import ./instants { Instant }
import ./notations { Notation }
import ./printing
import ./ranges { is_where_it_lands }
import ./rates { Rate, WrittenRate }
import ./starts { Origin, Start }
import ./values { Value, WrittenValue }

// Reads a value as a place, with the start at the value's own rate and numbering.
pub fn parse(text: Str, context: Context, start: Start) -> Value {
  // The start changes nothing but the count, so it never makes a place drop-frame.
  claim if values.parse(text, context) returns value
      and start.at(value.rate) returns origin
      and -max_frame <= distance(text, value, origin) <= max_frame {
    succeeds and result.rate == value.rate and result.frame == distance(text, value, origin)
  } else {
    fails
  }

  written = values.parse(text, context)
  Value { frame: since_start(written, start.at(written.rate)), rate: written.rate }
}

// How far from the start a place is.
pub fn since_start(written: WrittenValue, origin: Origin) -> Frame {
  frames.checked(written.frame - start_in(written.notation, origin))
}

// How many frames after the start a place is, if its text reads as `value` when counted from zero.
// It's written from the rule, and shares nothing with the code.
pub spec fn distance(text: Str, value: WrittenValue, origin: Origin) -> Int {
  if notations.is_written_as_timecode(text, value.rate) { return value.frame - origin.frame }
  if text.cut('@').0.has('+') { value.frame } else { value.frame - origin.number }
}

// A place is refused if it's too large to be read back in this notation.
pub fn text(place: Value, notation: Notation, origin: Origin, gauge: Gauge) -> Text {
  // Nothing is cut off before the start, or refused until it's too large to count.
  claim if -max_frame <= origin.frame + place.frame <= max_frame
      and origin.number + place.frame <= max_frame {
    succeeds
  }

  written = frames.checked(place.frame + start_in(notation, origin))
  match notation {
    :timecode => printing.timecode_text(written, place.rate)
    :number => printing.number_text(written, place.rate)
    :footage => "{footage.footage_of(written, gauge)}"
  }
}

// What the start itself reads as.
fn start_in(notation: Notation, origin: Origin) -> Frame {
  match notation {
    :timecode => origin.frame
    :number => origin.number
    :footage => 0
  }
}
