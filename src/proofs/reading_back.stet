// Why what's printed reads back as the same frame.
part of printing

// The context of a value that's given alone, with this --rate and this film.
pub spec fn on_its_own(rate: WrittenRate, gauge: Gauge) -> Context {
  Context { defaults: Defaults { rate, gauge } }
}

pub proof fn a_frame_number_reads_back(frame: Frame, written: WrittenRate, gauge: Gauge) {
  claim values.parse(number_text(frame, written.rate), on_its_own(written, gauge))
    == WrittenValue { frame, rate: written.rate, notation: :number }
  claim notation_of(number_text(frame, written.rate), written.rate) is :number

  number_reads_back(frame.abs(), 0)
  number_reads_back(frame.abs(), 9)
  prove (decimal(frame.abs()).size == 8) == (10_000_000 <= frame.abs() <= 99_999_999) by {
    unfold decimal(frame.abs()) 9
  }
}

pub proof fn footage_reads_back(frame: Frame, written: WrittenRate, gauge: Gauge) {
  claim values.parse(footage.footage_of(frame, gauge).text(), on_its_own(written, gauge))
    == WrittenValue { frame, rate: written.rate, notation: :footage }

  length = footage.footage_of(frame, gauge)
  number_reads_back(length.feet, 0)
  number_reads_back(length.frames, 2)
}

pub proof fn a_timecode_reads_back(frame: Frame, written: WrittenRate, gauge: Gauge) {
  claim values.parse(timecode_text(frame, written.rate), on_its_own(written, gauge))
    == WrittenValue { frame, rate: written.rate, notation: :timecode }
  claim notation_of(timecode_text(frame, written.rate), written.rate) is :timecode

  rate = written.rate
  Timecode { day, label } = timecodes.timecode_of(frame, rate)
  a_label_reads_back(label, rate)
  a_day_reads_back(day)
  (front, back) = (label_text(label, rate), day_text(day))
  text = timecode_text(frame, rate)
  prove text == front + back
  prove notation_of(text, rate) is :timecode
  prove text.has(';') == rate.is_drop_frame
  prove notations.cut_day(text) == (front, back)
}

proof fn a_label_reads_back(label: Label, rate: Rate) {
  spec text = label_text(label, rate)
  claim fields_of(text).timecode() == Timecode { day: 0, label }
  claim every byte in text { byte is '0'..='9' | ':' | ';' }
  claim text.has(':') and text.has(';') == rate.is_drop_frame

  number_reads_back(label.hours, 2)
  number_reads_back(label.minutes, 2)
  number_reads_back(label.seconds, 2)
  number_reads_back(label.frames, frame_digits(rate))
  (hours, minutes) = (label.hours.zero_pad(2), label.minutes.zero_pad(2))
  (seconds, frames) = (label.seconds.zero_pad(2), label.frames.zero_pad(frame_digits(rate)))
  splits_into_fields(text, hours, minutes, seconds, frames)
}

proof fn splits_into_fields(text: Str, a: Str, b: Str, c: Str, d: Str) {
  require is_number(a), is_number(b), is_number(c), is_number(d)
  require text == a + ":" + b + ":" + c + ":" + d or text == a + ":" + b + ":" + c + ";" + d
  claim text.split_in(notations.separators) == [a, b, c, d]
}

spec fn is_number(field: [u8]) -> Bool {
  every byte in field { byte is '0'..='9' }
}

proof fn a_day_reads_back(day: Frame) {
  spec text = day_text(day)
  claim notations.parse_day(text) == day
  claim text.is_empty() or text[0] is '+' | '-'
  claim every byte in text { byte is '0'..='9' | '+' | '-' | 'd' }

  number_reads_back(day.abs(), 0)
}
