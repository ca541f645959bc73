import ./frames { TooManyFrames }
import ./rates { rate_named }

fn range(in_frame: Frame, end: Frame, rate: Str) -> Range {
  between(in_frame, end, rate_named(rate))
}

fn converted(in_frame: Frame, end: Frame, from: Str, to: Str) -> (Int, Int) {
  covering = range(in_frame, end, from).convert(rate_named(to)).range
  (covering.in_frame, covering.end)
}

test converted {
  24, 48, "24", "25"                => (25, 50)
  23, 25, "24", "25"                => (23, 27)
  -1, 1, "24", "25"                 => (-2, 2)
  1, 2, "48000", "24"               => (0, 1)
  1999, 2001, "48000", "24"         => (0, 2)
  1, 2, "29.97df", "48000"          => (1601, 3204)
  1800, 1900, "29.97df", "29.97ndf" => (1800, 1900)
}

test "handles aren't cut off at frame 0" {
  expect range(3, 10, "24").with_handles(8) == range(-5, 18, "24")
  expect range(3, 10, "24").with_handles(0) == range(3, 10, "24")
}

test "a range that's too large to count is refused" {
  expect range(-1, max_frame, "24") fails TooManyFrames {}
  expect range(max_frame - 1, max_frame, "24").with_handles(1) fails TooManyFrames {}
  expect converted(0, max_frame, "24", "25") fails TooManyFrames {}
}
