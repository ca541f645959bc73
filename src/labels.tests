import ./rates { rate_named }

fn frame_at(name: Str, hours: Hour, minutes: Sixtieth, seconds: Sixtieth, frames: Size) -> Int {
  frame_of(Label { hours, minutes, seconds, frames }, rate_named(name))
}

test frame_at {
  "24", 1, 0, 0, 0          => 86_400
  "23.976", 1, 0, 0, 0      => 86_400
  "29.97ndf", 1, 0, 0, 0    => 108_000
  "29.97df", 0, 0, 59, 29   => 1799
  "29.97df", 0, 1, 0, 2     => 1800
  "29.97df", 0, 10, 0, 0    => 17_982
  "29.97df", 1, 0, 0, 0     => 107_892
  "29.97df", 23, 59, 59, 29 => 2_589_407
  "59.94df", 0, 1, 0, 4     => 3600
  "59.94df", 1, 0, 0, 0     => 215_784
  "119.88df", 0, 1, 0, 8    => 7200
}

test "a label that the rate doesn't have is refused" {
  expect frame_at("29.97df", 0, 1, 0, each(0, 1)) fails :skipped(_)
  expect frame_at("59.94df", 23, 59, 0, 3) fails :skipped(_)
  expect frame_at("119.88df", 0, 11, 0, 7) fails :skipped(_)
  expect frame_at("23.976", 0, 0, 0, 24) fails :past_last_frame(_)
}

test "a whole day's labels match a counter that ticks through them" {
  (name, labels_in_second, first_kept) = each(("29.97df", 30, 2), ("12.5", 13, 0))
  rate = rate_named(name)
  var frame = 0
  for hours in 0..24 {
    for minutes in 0..60 {
      for seconds in 0..60 {
        first = if seconds == 0 and minutes % 10 != 0 { first_kept } else { 0 }
        for frames in first..labels_in_second {
          label = Label { hours, minutes, seconds, frames }
          expect label_of(frame, rate) == label and frame_of(label, rate) == frame
          frame += 1
        }
      }
    }
  }

  expect frame == frames_in_day(rate)
}
