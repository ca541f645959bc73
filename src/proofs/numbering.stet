// What a drop-frame value does to the others in its sum or its list.
part of values

// It never moves one of them, and only gets one refused that has just colons and a bare rate.
// A timecode that's typed without them counts as having them.
pub proof fn only_colons_at_a_bare_rate_are_refused(text: Str, defaults: Defaults) {
  spec alone = Context { defaults, is_among_drop_frame: false }
  spec among = Context { defaults, is_among_drop_frame: true }

  claim if parse(text, alone) returns value {
    if value.notation is :timecode
        and not value.rate.is_drop_frame
        and written_rate(text, defaults).is_bare() {
      parse(text, among) fails
    } else {
      parse(text, among) returns same and same.frame == value.frame
    }
  }

  claim if parse(text, among) returns _ { parse(text, alone) returns _ }
}
