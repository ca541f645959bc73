fn read(line: [u8], out_point: OutPoint = :exclusive) -> Text {
  context = context_for([copy line], Defaults { rate: rates.parse("29.97") })
  shot = parse_line(line, context, starts.parse("00:00:00:00", 0), out_point) else return "no shot"
  "{shot.name} {shot.range.in_frame}..{shot.range.end} at {shot.range.rate}"
}

test read {
  "a 10 20", :exclusive                                    => "a 10..20 at 29.97ndf"
  "a 10 20", :inclusive                                    => "a 10..21 at 29.97ndf"
  "a 10 10", :inclusive                                    => "a 10..11 at 29.97ndf"
  " scène#1\t1+00@24  00:00:01:00@24 # retake", :exclusive => "scène#1 16..24 at 24"
  "a 00:01:00;02 1900", :exclusive                         => "a 1800..1900 at 29.97df"
  "a 1700 00:01:00;02", :exclusive                         => "a 1700..1800 at 29.97df"
  "a 23:59:59:00@1 00:00:01:00+1d@1", :exclusive           => "a 86399..86401 at 1"
  "a 10@24 20@48/2", :exclusive                            => "a 10..20 at 24"
  "a 10@29.97df 1+04", :exclusive                          => "a 10..20 at 29.97df"
  "a 10 1+04@29.97df", :exclusive                          => "a 10..20 at 29.97df"
  "a 10@29.97ndf 1+04@29.97df", :exclusive                 => "a 10..20 at 29.97ndf"
  "  ", :exclusive                                         => "no shot"
  "#a 10 20", :exclusive                                   => "no shot"
}

test "eight digits number a shot as a timecode with colons does" {
  expect read("a 1700@29.97ndf 00010002@29.97df") == "a 1700..1800 at 29.97df"
  expect read("a 00000100@29.97df 00000200@29.97ndf") fails ShotError.different_rates(_, _)
}

test "a shot has to have frames" {
  expect read("a 10 10") fails ShotError.empty
  expect read("a 10 9", each(OutPoint.all)) fails ShotError.backward
  expect read("a 23:59:59:00 00:00:01:00") fails ShotError.backward
}

test "a shot's two ends have to be at one rate" {
  expect read(each("a 0@24 100@25", "a 0@25 100@25/2")) fails ShotError.different_rates(_, _)
  expect read("a 01:00:00;00 01:00:04:00@29.97ndf") fails ShotError.different_rates(_, _)
  expect read("a 01:00:00;00 01:00:04:00") fails ShotError.bad_value(_)
}

test "a line that isn't a shot is refused" {
  expect read(each("a", "10 20", "a 10 #20", "a 10 20 24")) fails ShotError.not_three_words
  expect read("a 00:01:00;00 00:02:00;02") fails ShotError.bad_value(_)
  expect read([0xff]) fails ShotError.not_utf8
}

test "only a tab or a space separates a line's words" {
  for code in 0..0x3100 {
    character = Char.of(u32(code)) else panic("these are all characters")
    is_line_break = code is 0xa..=0xd | 0x85 | 0x2028 | 0x2029
    is_space = code is 0x9 | 0x20 | 0xa0 | 0x1680 | 0x2000..=0x200a | 0x202f | 0x205f | 0x3000
    if not is_line_break {
      expect words_before_comment("a{character}b").size == if is_space { 2 } else { 1 }
    }
  }
}
