import ./frames { TooManyFrames }
import ./labels { LabelError }
import ./rates { rate_named }

fn on_day(day: Int, label: Label, rate: Str) -> Frame {
  frame_of(Timecode { day, label }, rate_named(rate))
}

const midnight = Label { hours: 0, minutes: 0, seconds: 0, frames: 0 }
const last_at_30 = Label { hours: 23, minutes: 59, seconds: 59, frames: 29 }

test on_day {
  0, midnight, "24"         => 0
  -1, midnight, "24"        => -2_073_600
  2, midnight, "29.97ndf"   => 5_184_000
  2, midnight, "29.97df"    => 5_178_816
  1, last_at_30, "29.97df"  => 5_178_815
  -1, last_at_30, "29.97df" => -1
}

test "a skipped label is refused on every day" (day: Int) {
  skipped = Label { hours: 0, minutes: 1, seconds: 0, frames: 1 }
  expect on_day(day, skipped, "29.97df") fails LabelError.skipped(_)
}

test "a day that can't be counted is refused" {
  day = each(Int.min_value(), Int.max_value())
  expect on_day(day, midnight, each("1", "4294967295")) fails TooManyFrames {}
}
