# Notes

## Rules that must always hold
1. Every frame of a day has exactly one label, every label names exactly one frame, and a later
   frame has a later label.
2. A label that drop-frame skips is never accepted and never printed, and no other label is skipped.
3. Drop-frame timecode keeps up with the clock all day.
4. Nothing drifts. Rates, sums and conversions are exact, and a moment that lands between two
   frames is shown as that, and not rounded to one of them.
5. Converting a shot to another rate loses none of it, and adds less than a frame at each end.
6. A shot always gets all of its spare frames, at both ends.
7. A timecode, a frame number or a film length that's printed reads back as the same frame. A place
   does so given the rate, start and first frame that it was printed with.
8. No sum or list takes one timecode as drop-frame and another as non-drop at 29.97, 59.94 or
   119.88, unless `ndf` was written.
9. Putting a list's lines in another order never changes a shot's table, or whether the list is
   refused.
10. A timecode or a `--to` that was written with `df` or `ndf` is never taken the other way.
11. A moment is exactly as long after the `--to` start as it was after the start.
12. Moving a shot and its start by the same number of frames never changes its frame numbers, feet,
    lengths or rounding.
13. A timecode that's read without colons gives the same answer as it does with them.
14. Reading timecodes without colons never changes the meaning of a value that's written with a colon
   or a semicolon, or in feet and frames.
15. A start that's carried over to `--to` is the same part of the way through its second at both
   rates.
16. A bare `--to` never gives both numberings in one list, unless `ndf` was written.

## Other rules
- A shot's out point isn't part of the shot, as in an edit decision list, unless `--inclusive` is
  given.
- A shot has 8 spare frames at each end, counted at its own rate, unless `--handles` is given.
- A place is a value given to `convert`, a sum's first value, its total, or a shot's in, out or
  handle point. Its frame number, feet and seconds count from the start, which is `--first-frame`,
  0+00 and 0.000 seconds. Its timecode doesn't depend on the start.
- A length is a shot's length, the handles, or any value in a sum after the first. It counts from
  zero, whatever the start.
- A change of rate keeps the time since the start, and not the frames. So with no `--start`,
  01:00:00:00 at 23.976 is 3.6 seconds past 01:00:00:00 at 24.
- A start is read at the rate and numbering of each value of `convert`, a sum's first value or each
  shot, and is carried over to `--to` from there. `--to-start` is read at the `--to` rate. Both ends
  of a shot count from the one start, numbered as the shot is.
- Whether drop-frame skips a start that's carried over goes by its new frames, though the message
  gives it as it was written. So 01:01:00:02 at 60 is refused at 29.97df, where it's 01:01:00;01.
- A start never makes anything drop-frame, and is never refused for having only colons. One with a
  semicolon is refused where the numbering is non-drop, unless it's only carried over to `--to`.
- A start that isn't a timecode, has an `@`, or has hours, minutes or seconds out of range is a bad
  command line. Its frames and its day are only judged at a rate, so there it's a bad value or line.
- A label wraps at midnight, with its day after it, as in `00:00:01:00+1d` or `23:59:59:16-1d`.
  Nothing is cut off at frame 0 or at the start.
- Film is 35 mm with 16 frames to the foot, or with `--film 16mm`, 16 mm with 40.
- Drop-frame isn't reset at midnight. Every day has the same number of frames, so the labels gain
  0.0864 seconds a day, which is 2.6 frames at 29.97.
- A bare rate is 29.97, 59.94 or 119.88, however it's spelled, with no `df` or `ndf`. It's
  drop-frame for a timecode with a semicolon, and for a frame number or a film length in a sum or a
  list that has a drop-frame value. Any other value at it is non-drop.
- In `convert` or a sum, a bare `--to` is drop-frame just when the value or the total is. In a list,
  it's drop-frame just when the list has a drop-frame value, except for a shot that's non-drop at
  29.97, 59.94 or 119.88. An `ndf` at any other speed makes no difference.
- A semicolon with `ndf`, or at any other rate, is refused.
- If a sum or a list has a drop-frame value, at any speed, a timecode in it that has only colons and
  a bare rate is a bad value. `convert` takes each value on its own, and `--to` isn't a value.
- A list's values are each line's second and third words, outside comments. One that's written as
  drop-frame counts even if it or its line is bad, so that all the bad lines are reported at once.
- `30df` is refused, since people use it both for 29.97 and for a true 30.
- The decimal rates are 11.988, 12.5, 14.985, 23.976 (or 23.98), 29.97, 47.952 (or 47.95), 59.94 and
  119.88, and whole ones such as 24.000. Any other has to be written as a ratio.
- At a rate that isn't whole, a second of timecode has the next whole number of labels. So
  01:00:00:00 at 12.5 is 3,744 seconds.
- A timecode without its colons has two digits for each field, at any rate. A message gives it as it
  was typed.
- Eight digits before a `+` are feet, unless a day follows, as in `00000100+1d`.
- Leading zeros don't matter, in a value or a rate, unless they bring a value to exactly eight digits
  or past that, and so change whether it's a timecode. Any of a timecode's separators may be the
  semicolon.
- A length's timecode is the label of the frame that far from 00:00:00:00. So one drop-frame minute
  of 1,800 frames is 00:01:00;02, and a negative length wraps to the day before.
- The seconds column is the only rounded number. It's to the nearest millisecond.
- A shot list's lines may end with LF, CR LF, a lone CR or any other Unicode line break.
- A byte-order mark at the start of any line is ignored, so lists can be joined with `cat`.
- A shot's line is exactly three words. A word that begins with # starts a comment.
- Words are separated by a tab, a plain space, U+00A0, U+1680, U+2000 to U+200A, U+202F, U+205F or
  U+3000. A line with only those is blank.
- A shot's name can't begin with #, since that line is a comment.
- A shot's two ends have to run at the same speed. If both are timecodes, both or neither have to be
  drop-frame. The shot is numbered as its timecodes are, or else as its in point is.
- A shot with no frames, or whose out point is before its in point, is refused. One that crosses
  midnight says so with `+1d`.
- With `--to`, handles are added first and that range is then rounded outward.
- If any line of a shot list is bad, every bad line is reported and no shots are printed.
- A frame number or length beyond 10^18 is refused, and so is a rate's term beyond 32 bits.
- So is a place whose frame number would be beyond 10^18, or that's more than 10^18 frames from the
  start or from 00:00:00:00, since it couldn't be read back.
