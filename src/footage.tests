import ./frames { TooManyFrames }

fn printed(frame: Frame, gauge: Gauge) -> Text { "{footage_of(frame, gauge)}" }

test printed {
  0, :mm35    => "0+00"
  15, :mm35   => "0+15"
  16, :mm35   => "1+00"
  1440, :mm35 => "90+00"
  1440, :mm16 => "36+00"
  39, :mm16   => "0+39"
  -1, :mm35   => "-0+01"
  -24, :mm35  => "-1+08"
}

test "a foot's worth of frames is refused, and so is a length that can't be counted" {
  expect frame_of(Footage { feet: 1, frames: 16 }, :mm35) fails PastEndOfFoot { .. }
  expect frame_of(Footage { feet: 1, frames: 16 }, :mm16) == 56
  expect frame_of(Footage { feet: Int.max_value(), frames: 0 }, :mm35) fails TooManyFrames {}
}
