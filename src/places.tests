import ./contexts { Defaults }
import ./frames { TooManyFrames, max_frame }
import ./rates { rate_named }
import ./starts { StartError }

// The place in each notation, on a reel that starts with frame 1001.
fn spelled(written: Str, label: Str) -> Text {
  start = starts.parse(label, 1001)
  place = parse(written, Context {}, start)
  Notation.all.map(notation => text(place, notation, start.at(place.rate), :mm35)).join(" ")
}

test spelled {
  "01:00:00:00@24", "01:00:00:00"    => "01:00:00:00 1001 0+00"
  "1101@24", "01:00:00:00"           => "01:00:04:04 1101 6+04"
  "6+04@24", "01:00:00:00"           => "01:00:04:04 1101 6+04"
  "-0+01@24", "01:00:00:00"          => "00:59:59:23 1000 -0+01"
  "-1@24", "00:00:00:00"             => "23:59:18:06-1d -1 -62+10"
  "00:00:00:00@25", "23:59:50:00-1d" => "00:00:00:00 1251 15+10"
  "01:01:00;02@29.97", "01:00:00:00" => "01:01:00;02 2801 112+08"
  "01:01:00:00@29.97", "01:00:00:00" => "01:01:00:00 2801 112+08"
}

test "a start's semicolon doesn't make a place drop-frame" {
  expect spelled(each("1001@29.97", "01:00:00:00@29.97"), "01:00:00;00") fails StartError.unusable(
    _, _, _,
  )
}

test "a place that couldn't be read back in some notation is refused" {
  expect spelled("{max_frame}@24", "00:00:00:00") succeeds
  expect spelled("{max_frame}@24", "01:00:00:00") fails TooManyFrames {}
  expect spelled("-{max_frame}@24", "00:00:00:00") fails TooManyFrames {}
  expect spelled("{max_frame / 16}+00@24", "00:00:00:00") fails TooManyFrames {}
}

test "a place that's printed reads back, with its rate's name and its start's label" (
  frame: i32,
  start_frame: i32,
  number: u32,
  gauge: Gauge,
) {
  rate = rate_named(each("24", "12.5", "29.97ndf", "29.97df", "119.88df", "48000"))
  start = starts.parse(printing.timecode_text(start_frame, rate), number)
  place = Value { frame, rate }
  for notation in Notation.all {
    printed = text(place, notation, start.at(rate), gauge)
    expect parse("{printed}@{rate}", Context { defaults: Defaults { gauge } }, start) == place
  }
}
