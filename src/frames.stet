// Counts of frames, from 00:00:00:00 or from a reel's start. The frames before that are negative.

// The largest round number that leaves room in an Int to add or subtract two frame numbers.
pub const max_frame = 1_000_000_000_000_000_000

pub type Frame = Int where -max_frame <= it <= max_frame

pub data TooManyFrames {}

pub TooManyFrames is Shown {
  fn text(self) -> Text { "that's more than 10^18 frames, which is too many to count" }
}

pub fn checked(number: i128) -> Frame {
  claim succeeds == (-max_frame <= number <= max_frame)
  claim if succeeds { result == number }

  Frame.of(number) else fail TooManyFrames {}
}
