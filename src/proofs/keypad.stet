// Why leaving out a value's colons changes nothing.
part of values

// It has the same frame and rate, or both are refused. It also has the same say in how its shot,
// its sum or its list is numbered.
pub proof fn a_value_needs_no_colons(digits: Str, colons: Str, context: Context) {
  require notations.is_eight_digits(digits.cut('@').0), notations.is_with_colons(colons, digits)

  // Only above 120 frames a second do the digits have to begin with 0, or have a day.
  require if written_rate(digits, context.defaults) returns written {
    notations.is_written_as_timecode(digits, written.rate)
  }

  claim if parse(digits, context) returns value {
    parse(colons, context) returns same and same == value
  } else {
    parse(colons, context) fails
  }

  claim if written_rate(digits, context.defaults) returns written {
    notation_of(digits, written.rate) is :timecode
      and notation_of(colons, written.rate) is :timecode
  }

  claim says_drop_frame(digits, context.defaults) == says_drop_frame(colons, context.defaults)
}

// However many digits a film length has, it's never taken for a timecode.
pub proof fn feet_are_never_a_timecode(text: Str, context: Context) {
  claim if parse_footage(text.cut('@').0) returns length and parse(text, context) returns value {
    value.notation is :footage and value.frame == footage.frame_of(length, context.defaults.gauge)
  }
}
