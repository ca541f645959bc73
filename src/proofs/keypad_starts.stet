// Why leaving out a start's colons changes nothing.
part of starts

// A start can't be a frame number, so any eight digits in one mean what they do with their colons.
pub proof fn a_start_needs_no_colons(digits: Str, colons: Str) {
  require notations.is_eight_digits(digits), notations.is_with_colons(colons, digits)

  claim if parse_timecode(digits) returns timecode {
    parse_timecode(colons) returns same and same == timecode
  } else {
    parse_timecode(colons) fails
  }
}
