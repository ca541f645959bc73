// Which values are timecodes.
part of notations

// These three are written from the rule, and share nothing with the code.
pub spec fn is_written_as_timecode(text: Str, rate: Rate) -> Bool {
  body = text.cut('@').0
  is_above_120 = rate.numerator > 120 * rate.denominator
  body.has(':')
    or body.has(';')
    or (is_eight_digits(body) and if is_above_120 { body[0] == '0' or body.size > 8 })
}

// Whatever follows the digits has to be shaped like a day.
pub spec fn is_eight_digits(body: [u8]) -> Bool {
  body.size >= 8
    and (every at in 0..8 { body[at] is '0'..='9' })
    and (body.size == 8 or (body[8] is '+' | '-' and body[body.size - 1] == 'd'))
}

pub spec fn is_with_colons(colons: [u8], digits: [u8]) -> Bool {
  digits.size >= 8
    and colons == digits[..2] + ":" + digits[2..4] + ":" + digits[4..6] + ":" + digits[6..]
}
