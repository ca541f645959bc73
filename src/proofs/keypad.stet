// Which values are timecodes, and why leaving out the colons changes nothing.
part of values

// These three are written from the rule, and share nothing with the code.
pub spec fn is_written_as_timecode(text: Str, rate: Rate) -> Bool {
  body = text.cut('@').0
  is_above_120 = rate.numerator > 120 * rate.denominator
  body.has(':')
    or body.has(';')
    or (is_eight_digits(body) and if is_above_120 { body[0] == '0' or body.size > 8 })
}

// Whatever follows the digits has to be shaped like a day.
pub spec fn is_eight_digits(body: [u8]) -> Bool {
  body.size >= 8
    and (every at in 0..8 { body[at] is '0'..='9' })
    and (body.size == 8 or (body[8] is '+' | '-' and body[body.size - 1] == 'd'))
}

pub spec fn is_with_colons(colons: [u8], digits: [u8]) -> Bool {
  digits.size >= 8
    and colons == digits[..2] + ":" + digits[2..4] + ":" + digits[4..6] + ":" + digits[6..]
}

// It has the same frame and rate, or both are refused. It also has the same say in how its shot,
// its sum or its list is numbered.
pub proof fn a_value_needs_no_colons(digits: Str, colons: Str, context: Context) {
  require is_eight_digits(digits.cut('@').0), is_with_colons(colons, digits)

  // Only above 120 frames a second do the digits have to begin with 0, or have a day.
  require if written_rate(digits, context.defaults) returns written {
    is_written_as_timecode(digits, written.rate)
  }

  claim if parse(digits, context) returns value {
    parse(colons, context) returns same and same == value
  } else {
    parse(colons, context) fails
  }

  claim if written_rate(digits, context.defaults) returns written {
    notation_of(digits, written.rate) is :timecode
      and notation_of(colons, written.rate) is :timecode
  }

  claim says_drop_frame(digits, context.defaults) == says_drop_frame(colons, context.defaults)
}

// However many digits a film length has, it's never taken for a timecode.
pub proof fn feet_are_never_a_timecode(text: Str, context: Context) {
  claim if parse_footage(text.cut('@').0) returns length and parse(text, context) returns value {
    value.notation is :footage and value.frame == footage.frame_of(length, context.defaults.gauge)
  }
}
