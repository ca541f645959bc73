// Shot lists, which have a line such as "sh010 01:00:00:00 01:00:04:00" for each shot.
part proofs/shot_lists

import unicode
import ./contexts { Context, Defaults }
import ./frames { Frame, max_frame }
import ./notations { is_written_as_timecode }
import ./places { distance }
import ./ranges { Range }
import ./rates { Rate, has_two_numberings, is_same_speed }
import ./starts { Origin, Start, ToStart }
import ./targets { Target }
import ./values { WrittenValue }

// The range counts from the reel's start.
pub data Shot { name: Text, range: Range }

// What a shot's out point names: the first frame after the shot, or the shot's own last frame.
pub table OutPoint | heading: Str | frames_before_end: Int {
  exclusive        | "out"        | 0
  inclusive        | "last"       | 1
}

pub type ShotError =
  | not_utf8
  | not_three_words
  | bad_value(Text)
  | different_rates(Rate, Rate)
  | empty
  | backward

pub ShotError is Shown {
  fn text(self) -> Text {
    match self {
      :not_utf8 => "the line isn't UTF-8"
      :not_three_words => "expected a one-word name, an in point and an out point"
      :bad_value(message) => message
      :different_rates(first, second) =>
        "the in point is at {first}, but the out point is at {second}"
      :empty => "the shot has no frames. If its out point is its last frame, give --inclusive"
      :backward =>
        "the out point is before the in point. If it's after midnight, add +1d to its timecode"
    }
  }
}

// Unicode's line breaks, apart from LF. CR LF comes before CR, so that it counts as one.
const line_breaks: List<Text> = ["\r\n", "\r", "\u{b}", "\u{c}", "\u{85}", "\u{2028}", "\u{2029}"]

// Cuts a list at every kind of line break, since a comment would hide the shots after any other.
pub fn lines(list: [u8]) -> List<List<u8>> {
  var bytes = copy list
  for line_break in line_breaks { bytes = bytes.replace(line_break, "\n") }
  bytes.split('\n').map(line => copy without_byte_order_marks(line))
}

// A file may begin with one, so where lists have been joined, so may any line.
fn without_byte_order_marks(line: [u8]) -> [u8] {
  var rest = line
  while rest.strip_prefix("\u{feff}") is some(after) { rest = after }
  rest
}

// The context that each of a list's lines is read with.
pub fn context_for(list: [List<u8>], defaults: Defaults) -> Context {
  Context { defaults, is_among_drop_frame: list.any(line => has_drop_frame_point(line, defaults)) }
}

// The in and out points are the second and third words, even on a line that's bad.
fn has_drop_frame_point(line: [u8], defaults: Defaults) -> Bool {
  text = line.utf8() else return false
  match words_before_comment(text) {
    [_, in_text, out_text, ..] =>
      contexts.says_drop_frame(in_text, defaults) or contexts.says_drop_frame(out_text, defaults)
    [_, in_text] => contexts.says_drop_frame(in_text, defaults)
    else => false
  }
}

// A word that begins with # starts a comment. Any kind of space separates words, since a list
// that's pasted from mail may have no-break ones.
fn words_before_comment(text: Str) -> List<Str> {
  var words = unicode.words(text)
  if words.find_where(word => word.starts_with("#")) is some(comment) { words.truncate(comment) }
  words
}

// Returns none for a line that's blank or only a comment.
pub fn parse_line(line: [u8], context: Context, start: Start, out_point: OutPoint) -> Shot? {
  claim if succeeds and result is some(shot) {
    line.utf8() is some(text)
      and unicode.words(text) is [name, in_text, out_text, ..]
      and shot.name == name
      and shot.range == parse_range(in_text, out_text, context, start, out_point)
  }

  // No word is ignored unless it's in a comment, and a comment is never read as a shot.
  claim if succeeds and result is some(shot) {
    not shot.name.starts_with("#")
      and line.utf8() is some(text)
      and if unicode.words(text) is [_, _, _, fourth, ..] { fourth.starts_with("#") }
  }

  // Three words that make a range are accepted.
  claim if line.utf8() is some(text) and unicode.words(text) is [name, in_text, out_text] {
    has_comment = name.starts_with("#") or in_text.starts_with("#") or out_text.starts_with("#")
    if not has_comment and parse_range(in_text, out_text, context, start, out_point) returns _ {
      succeeds and result is not none
    }
  }

  // Only a blank line or a comment is passed over.
  claim if succeeds and result is none {
    line.utf8() is some(text) and if unicode.words(text) is [first, ..] { first.starts_with("#") }
  }

  text = line.utf8() else fail ShotError.not_utf8
  words = words_before_comment(text)
  if words.is_empty() { return none }

  [name, in_text, out_text] = words else fail ShotError.not_three_words
  Shot { name, range: parse_range(in_text, out_text, context, start, out_point) }
}

fn parse_range(
  in_text: Str,
  out_text: Str,
  context: Context,
  start: Start,
  out_point: OutPoint,
) -> Range {
  // The range is the frames that were written, counted from one start that's numbered as the shot
  // is, and they're never taken to be at another speed.
  claim if succeeds {
    (first, second) = (values.parse(in_text, context), values.parse(out_text, context))
    start.at(result.rate) returns origin
      and result.in_frame == distance(in_text, first, origin)
      and result.end == end_at(distance(out_text, second, origin), out_point)
      and is_same_speed(result.rate, first.rate)
      and is_same_speed(result.rate, second.rate)
  }

  // It's numbered as its timecodes are.
  claim if succeeds and is_written_as_timecode(in_text, result.rate) {
    result.rate == values.parse(in_text, context).rate
  }

  claim if succeeds and is_written_as_timecode(out_text, result.rate) {
    result.rate == values.parse(out_text, context).rate
  }

  // With no timecode, it's numbered as its in point is.
  claim if succeeds
      and not is_written_as_timecode(in_text, result.rate)
      and not is_written_as_timecode(out_text, result.rate) {
    result.rate == values.parse(in_text, context).rate
  }

  // Two points at a rate that has the start, in order and with a frame or more to them, are
  // accepted.
  claim if values.parse(in_text, context) returns first
      and values.parse(out_text, context) returns second
      and first.rate == second.rate
      and start.at(first.rate) returns origin {
    begin = distance(in_text, first, origin)
    end = end_at(distance(out_text, second, origin), out_point)
    if -max_frame <= begin and 1 <= end - begin <= max_frame and end <= max_frame { succeeds }
  }

  first = parse_point(in_text, context)
  second = parse_point(out_text, context)
  rate = shared_rate(first, second)
  origin = start.at(rate)
  range_of(places.since_start(first, origin), places.since_start(second, origin), rate, out_point)
}

// The first frame after a shot that has this out point.
pub spec fn end_at(out_frame: Int, out_point: OutPoint) -> Int {
  match out_point {
    :exclusive => out_frame
    :inclusive => out_frame + 1
  }
}

fn parse_point(text: Str, context: Context) -> WrittenValue {
  values.parse(text, context) catch e { fail ShotError.bad_value("{text}: {e}") }
}

// A shot is numbered as its timecodes are, so if it has two, they have to agree.
fn shared_rate(first: WrittenValue, second: WrittenValue) -> Rate {
  (in_rate, out_rate) = (first.rate, second.rate)
  do_agree = if first.notation is :timecode and second.notation is :timecode {
    in_rate == out_rate
  } else {
    in_rate.has_speed_of(out_rate)
  }

  if not do_agree { fail ShotError.different_rates(in_rate, out_rate) }
  if second.notation is :timecode { out_rate } else { in_rate }
}

fn range_of(in_frame: Frame, out_frame: Frame, rate: Rate, out_point: OutPoint) -> Range {
  if out_frame < in_frame { fail ShotError.backward }
  end = frames.checked(out_frame + out_point.frames_before_end)
  if end == in_frame { fail ShotError.empty }
  ranges.between(in_frame, end, rate)
}
