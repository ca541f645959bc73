// Shot lists, which have a line such as "sh010 01:00:00:00 01:00:04:00" for each shot.
import ./frames { Frame }
import ./ranges { Range }
import ./rates { Rate }
import ./values { Defaults, Value }

pub data Shot { name: Text, range: Range }

// What a shot's out point names: the first frame after the shot, or the shot's own last frame.
pub table OutPoint | heading: Str | frames_before_end: Int {
  exclusive        | "out"        | 0
  inclusive        | "last"       | 1
}

pub type ShotError =
  | not_utf8
  | not_three_words
  | bad_value(Text)
  | different_rates(Rate, Rate)
  | empty
  | backward

pub ShotError is Shown {
  fn text(self) -> Text {
    match self {
      :not_utf8 => "the line isn't UTF-8"
      :not_three_words => "expected a one-word name, an in point and an out point"
      :bad_value(message) => message
      :different_rates(first, second) =>
        "the in point is at {first}, but the out point is at {second}"
      :empty => "the shot has no frames. If its out point is its last frame, give --inclusive"
      :backward =>
        "the out point is before the in point. If it's after midnight, add +1d to its timecode"
    }
  }
}

// Returns none for a line that's blank or only a comment. A word that begins with # starts a
// comment.
pub fn parse_line(line: [u8], defaults: Defaults, out_point: OutPoint) -> Shot? {
  text = line.utf8() else fail ShotError.not_utf8
  var words = text.words().list()
  if words.find_where(word => word.starts_with("#")) is some(comment) { words.truncate(comment) }
  if words.is_empty() { return none }

  [name, in_text, out_text] = words else fail ShotError.not_three_words
  first = parse_point(in_text, defaults)
  second = parse_point(out_text, defaults)
  rate = shared_rate(first, second)
  Shot { name, range: range_of(first.value.frame, second.value.frame, rate, out_point) }
}

data Point { value: Value, is_timecode: Bool }

fn parse_point(text: Str, defaults: Defaults) -> Point {
  value = values.parse(text, defaults) catch e { fail ShotError.bad_value("{text}: {e}") }
  Point { value, is_timecode: values.is_timecode(text) }
}

// A shot is numbered as its timecodes are. If only one of two is drop-frame, that's most likely a
// mistyped separator, which would move that end by 108 frames for each hour.
fn shared_rate(first: Point, second: Point) -> Rate {
  (in_rate, out_rate) = (first.value.rate, second.value.rate)
  do_agree = if first.is_timecode and second.is_timecode {
    in_rate == out_rate
  } else {
    in_rate.has_speed_of(out_rate)
  }

  if not do_agree { fail ShotError.different_rates(in_rate, out_rate) }
  if second.is_timecode { out_rate } else { in_rate }
}

fn range_of(in_frame: Frame, out_frame: Frame, rate: Rate, out_point: OutPoint) -> Range {
  if out_frame < in_frame { fail ShotError.backward }
  end = frames.checked(out_frame + out_point.frames_before_end)
  if end == in_frame { fail ShotError.empty }
  ranges.between(in_frame, end, rate)
}
