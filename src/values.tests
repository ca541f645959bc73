import ./contexts { ContextError }
import ./footage { PastEndOfFoot }
import ./frames { TooManyFrames }
import ./labels { LabelError }
import ./notations { NotationError }
import ./printing
import ./rates { RateError, rate_named }

fn read(text: Str) -> Text {
  value = parse(text, Context {})
  "{value.frame} at {value.rate}"
}

test read {
  "01:02:03;04@29.97"       => "111582 at 29.97df"
  "01:02:03:04@29.97df"     => "111582 at 29.97df"
  "1;02;03;04@29.97"        => "111582 at 29.97df"
  "01:02:03:04@29.97"       => "111694 at 29.97ndf"
  "01:02;03:04@29.97"       => "111582 at 29.97df"
  "001:002:003:004@29.97df" => "111582 at 29.97df"
  "00:01:00:00@29.97"       => "1800 at 29.97ndf"
  "00:00:01:00+1d@24"       => "2073624 at 24"
  "23:59:59:23-1d@24"       => "-1 at 24"
  "1001@24"                 => "1001 at 24"
  "-12@25"                  => "-12 at 25"
  "90+08@24"                => "1448 at 24"
  "0090+8@24"               => "1448 at 24"
  "0007@24"                 => "7 at 24"
  "-0+01@24"                => "-1 at 24"
}

test "eight digits are a timecode, with or without a day" {
  expect read("01000405@24") == "86501 at 24"
  expect read("00001001@24") == "241 at 24"
  expect read("00000199@48000") == "48099 at 48000"
  expect read("01020304@29.97") == "111694 at 29.97ndf"
  expect read("01020304@29.97df") == "111582 at 29.97df"
  expect read("00000100+1d@25") == "2160025 at 25"
  expect read("23595923-1d@24") == "-1 at 24"
  expect read(each("10000000@25", "10000000+0d@25")) == "900000 at 25"
  expect read("10000000+0d@48000") == "1728000000 at 48000"
}

test "other numbers, feet and rates aren't timecodes" {
  expect read(each("0001001@24", "000001001@24", "1001@00000024")) == "1001 at 24"
  expect read("-00001001@24") == "-1001 at 24"
  expect read("-0001001@24") == "-1001 at 24"
  expect read(each("00000100+08@24", "00100+08@24", "100+00000008@24")) == "1608 at 24"
  expect read("00000100+08@29.97df") == "1608 at 29.97df"
}

test "at up to 120 frames a second, a frame number of eight digits has a 0 before it" {
  number = each(10_000_000, 10_080_000, 23_595_923, 24_000_000, 99_999_999)
  rate = each("2/3", "24", "119.88df", "120")
  expect printing.number_text(number, rate_named(rate)) == "0{number}"
  expect read("0{number}@{rate}") == "{number} at {rate}"
}

test "above 120 frames a second, eight digits that don't begin with 0 are a frame number" {
  number = each(10_000_000, 10_080_000, 23_595_923, 24_000_000, 99_999_999)
  rate = each("120001/1000", "121", "48000")
  expect printing.number_text(number, rate_named(rate)) == "{number}"
  expect read("{number}@{rate}") == "{number} at {rate}"
}

test "eight digits are refused as they would be with colons" {
  expect read("01000405") fails ContextError.no_rate
  expect read(each("24000000@24", "24000000+0d@24", "99999999@120")) fails NotationError.bad_hours
  expect read("00600000@24") fails NotationError.bad_minutes
  expect read("00006000@24") fails NotationError.bad_seconds
  expect read("00000024@24") fails LabelError.past_last_frame(_)
  expect read(each("01010000@29.97df", "00010003-1d@59.94df")) fails LabelError.skipped(_)
  expect read("00000000+9223372036854775807d@24") fails TooManyFrames {}
  body = each("0000100+1d", "000000100+1d", "-00000100+1d", "00000100-1", "00000100+d", "00000100d")
  expect read("{body}@24") fails NotationError.malformed
  expect read(each("0100040x@24", "0é00405@24", "01000405:00@24")) fails NotationError.malformed
}

test "a value's own rate comes before the default" {
  context = Context { defaults: Defaults { rate: rates.parse("25"), gauge: :mm16 } }
  expect parse("1+20", context) == WrittenValue { frame: 60, rate: Rate(25), notation: :footage }
  expect parse("7@24", context) == WrittenValue { frame: 7, rate: Rate(24), notation: :number }
}

test "a skipped label is refused however it's written" {
  expect read(
    each("00:01:00;00@29.97", "00:01:00:01@29.97df", "00:01:00;03+1d@59.94")
  ) fails LabelError.skipped(_)
}

test "of the labels around each minute's start, just the skipped ones are refused" {
  (rate, first_kept) = each(("29.97", 2), ("59.94", 4), ("119.88", 8))
  for minute in 0..24 * 60 {
    (hours, minutes) = (minute / 60, minute % 60)
    for frame in 0..=first_kept {
      expect read("{hours}:{minutes}:0:{frame}@{rate}") succeeds
      expect read("{hours}:{minutes}:1;{frame}@{rate}") succeeds
      for text in [
        "{hours};{minutes}:0:{frame}@{rate}",
        "{hours}:{minutes}:0:{frame}-1d@{rate}df",
      ] {
        if minutes % 10 != 0 and frame < first_kept {
          expect read(text) fails LabelError.skipped(_)
        } else {
          expect read(text) succeeds
        }
      }
    }
  }
}

test "each other mistake is refused with its reason" {
  expect read("1001") fails ContextError.no_rate
  expect read("24:00:00:00@24") fails NotationError.bad_hours
  expect read("00:60:00:00@24") fails NotationError.bad_minutes
  expect read("00:00:60:00@24") fails NotationError.bad_seconds
  expect read("00:00:00:24@24") fails LabelError.past_last_frame(_)
  expect read("00:00:00;00@29.97ndf") fails ContextError.not_drop_frame
  expect read("00:00:00;00@24") fails RateError.no_drop_frame
  expect read("1+16@24") fails PastEndOfFoot { .. }
  expect read(each("1000000000000000001@24", "99999999999999999999@24")) fails TooManyFrames {}
  expect read("00:00:00:00+9223372036854775807d@24") fails TooManyFrames {}
  expect read("00:00:00:9223372036854775807@24") fails TooManyFrames {}
}

test "of a timecode's mistakes, a field that can't be read comes first, and its day comes last" {
  huge = "99999999999999999999"
  expect read("25:0:0:x@24") fails NotationError.malformed
  expect read(each("25:0:0:{huge}@24", "0:{huge}@24", "{huge}:0:0:x@24")) fails TooManyFrames {}
  expect read(each("25:0:0:{frames.max_frame}@24", "25:0:0:0+d@24")) fails NotationError.bad_hours
  expect read("0:0:0:{frames.max_frame}+d@24") fails TooManyFrames {}
}

test "what's in none of the notations is refused" {
  body = each("", "x", "1.5", "+5", "5+", "--5", "1+2+3", "1+-2", "1:2:3", "1:2:3:4:5", "1::3:4")
  expect read("{body}@24") fails NotationError.malformed
  expect read(
    each("-0:0:1:0@24", "0:0:1:0+1@24", "0:0:1:0+-1d@24", "0:0:1:0+d@24")
  ) fails NotationError.malformed
}

// Each _ is the start of a number.
table Spelling | template: Str {
  timecode     | "_1:_2:_3;_4+_5d@_29.97"
  frame_number | "-_1001@_24000/_1001"
  footage      | "_90+_8@_23.976"
  whole_rate   | "_0@_24.0"
  drop_frame   | "_7@_59.94df"
}

test "leading zeros never change a value or its rate" (spelling: Spelling, zeros: [u8; 7]) {
  var padded = ""
  for index, part in spelling.template.split('_').list() {
    if index > 0 { padded.add("0".repeat(zeros[index])) }
    padded.add(part)
  }

  expect read(padded) == read(spelling.template.replace("_", ""))
}
