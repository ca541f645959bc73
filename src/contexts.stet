// What a value's surroundings settle: its rate if it has none, and whether it's drop-frame.
import ./footage { Gauge }
import ./notations { Notation }
import ./rates { Rate, WrittenRate }

// What --rate and --film say.
pub data Defaults {
  rate: WrittenRate? = none,  // for a value that has none of its own
  gauge: Gauge = :mm35,
}

pub data Context {
  defaults: Defaults = Defaults {},
  is_among_drop_frame: Bool = false,  // its sum or its list has a drop-frame value
}

pub table ContextError | message: Str {
  no_rate              | "it has no frame rate, so add one such as @24, or give --rate"
  not_drop_frame       | "a semicolon marks drop-frame timecode, but the rate is non-drop"
  unclear_numbering    | "it has only colons, but another value is drop-frame, so write df or ndf after its rate"
  unclear_digits       | "it has no separators, but another value is drop-frame, so write df or ndf after its rate"
}

pub ContextError is Shown {
  fn text(self) -> Text { @message }
}

// The rate after its @, or else the default one.
pub fn written_rate(text: Str, defaults: Defaults) -> WrittenRate {
  if text.cut('@').1 is some(name) { return rates.parse(name) }
  defaults.rate else fail ContextError.no_rate
}

// The rate that's meant for a value. `body` is its text before any @.
pub fn Context.rate_for(self, body: Str, notation: Notation, written: WrittenRate) -> Rate {
  match notation {
    :timecode => timecode_rate(body, written)
    :number | :footage => written.resolve(@is_among_drop_frame)
  }
}

// A semicolon makes a timecode drop-frame. Colons don't make it non-drop if its rate says df, since
// a semicolon has to be quoted in a shell.
fn timecode_rate(text: Str, written: WrittenRate) -> Rate {
  if not text.has(';') or written.rate.is_drop_frame { return written.rate }
  if written.states_numbering { fail ContextError.not_drop_frame }
  written.rate.with_drop_frame()
}

// Refuses a value that a bare rate left non-drop among drop-frame ones. Its colon may be a slip for
// a semicolon, which would move it by 108 frames for each hour.
pub fn Context.check_numbering(self, body: Str, written: WrittenRate, rate: Rate) {
  if @is_among_drop_frame and written.is_bare() and not rate.is_drop_frame {
    fail if body.has(':') { ContextError.unclear_numbering } else { ContextError.unclear_digits }
  }
}

// Whether a semicolon or df makes this value drop-frame. One that's bad in some other way still
// counts, so that mending it doesn't bring more bad lines to light.
pub fn says_drop_frame(text: Str, defaults: Defaults) -> Bool {
  written = written_rate(text, defaults) catch _ { return false }
  written.rate.is_drop_frame or (written.is_bare() and text.cut('@').0.has(';'))
}

// Whether its own rate, or else the default one, was written with ndf.
pub spec fn says_non_drop(text: Str, defaults: Defaults) -> Bool {
  match text.cut('@').1 {
    some(name) => rates.ends_with_ndf(name)
    none =>
      defaults.rate is some(written) and written.states_numbering and not written.rate.is_drop_frame
  }
}
