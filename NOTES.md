# Notes

## Rules that must always hold
1. Every frame of a day has exactly one label, every label names exactly one frame, and a later
   frame has a later label.
2. Drop-frame timecode keeps up with the clock all day. A label that it skips is never accepted and
   never printed, and no other label is skipped.
3. Nothing drifts. Rates, sums and conversions are exact, and a moment that lands between two
   frames is shown as that, and not rounded to one of them.
4. A shot always gets all of its spare frames, at both ends. Converting it to another rate loses
   none of it, and adds less than a frame at each end.
5. A timecode, a frame number or a film length that's printed reads back as the same frame. A place
   does so given the rate, start and first frame that it was printed with.
6. A timecode that's read without colons gives the same answer as it does with them.
7. A timecode or a `--to` that was written with `df` or `ndf` is never taken the other way. Unless
   `ndf` was written, the timecodes of a sum or a list never have both numberings at 29.97, 59.94 or
   119.88, and a bare `--to` never gives both in one list.
8. Putting a list's lines in another order never changes a shot's table, or whether the list is
   refused.
9. A moment is exactly as long after the `--to` start as it was after the start. A start that's
   carried over to `--to` is the same part of the way through its second at both rates.
10. Moving a shot and its start by the same number of frames never changes its frame numbers, feet,
    lengths or rounding.

## Other rules
### Rates
- The decimal rates are 11.988, 12.5, 14.985, 23.976 (or 23.98), 29.97, 47.952 (or 47.95), 59.94 and
  119.88, and whole ones such as 24.000. Any other has to be written as a ratio, and a term beyond
  32 bits is refused.
- A rate can be bare however it's spelled, as with `30000/1001`.
- `30df` is refused, since people use it both for 29.97 and for a true 30.
- At a rate that isn't whole, a second of timecode has the next whole number of labels. So
  01:00:00:00 is 3,744 seconds at 12.5, and is 3.6 seconds later at 23.976 than at 24.
- Drop-frame isn't reset at midnight. Every day has the same number of frames, so the labels gain
  0.0864 seconds a day, which is 2.6 frames at 29.97.

### Values
- Any of a timecode's separators may be the semicolon. It's refused with `ndf`, or at a speed that
  has no drop-frame.
- `convert` takes each value on its own, so one never makes another drop-frame. Nor does `--to`.
- A timecode without its colons has two digits for each field, at any rate, and a message gives it
  as it was typed. Eight digits before a `+` are feet, unless a day follows, as in `00000100+1d`.
- Leading zeros don't matter, in a value or a rate, unless they bring a value to exactly eight
  digits or past that, and so change whether it's a timecode.
- A length's timecode is the label of the frame that far from 00:00:00:00. So one drop-frame minute
  of 1,800 frames is 00:01:00;02, and a negative length wraps to the day before.
- The seconds column is the only rounded number.
- A frame number or a length beyond 10^18 is refused. So is a place that's more than 10^18 frames
  from the start or from 00:00:00:00, since it couldn't be read back.

### Starts
- A sum's start is read at its first value's rate and numbering, and each shot's at that shot's.
  It's carried over to `--to` from there. `--to-start` is read at the `--to` rate.
- A start never makes anything drop-frame, and is never refused for having only colons. Its
  semicolon is ignored at `--to` when it's carried over.
- Whether drop-frame skips a start that's carried over goes by its new frames, though the message
  gives it as it was written. So 01:01:00:02 at 60 is refused at 29.97df, where it's 01:01:00;01.
- A start that isn't a timecode, has an `@`, or has hours, minutes or seconds out of range is a bad
  command line. Its frames and its day are only judged at a rate, so there it's a bad value or line.

### Shot lists
- Lines may end with LF, CR LF, a lone CR or any other Unicode line break. A byte-order mark at the
  start of any line is ignored, so lists can be joined with `cat`.
- Words are separated by a tab, a plain space, U+00A0, U+1680, U+2000 to U+200A, U+202F, U+205F or
  U+3000. A line with only those is blank.
- A list's values are each line's second and third words, outside comments. One that's written as
  drop-frame counts even if it or its line is bad, so that all the bad lines are reported at once.
- A shot's two ends have to run at the same speed. If both are timecodes, both or neither have to be
  drop-frame. The shot is numbered as its timecodes are, or else as its in point is, and both ends
  count from the start in that numbering.
- A shot with no frames, or whose out point is before its in point, is refused. One that crosses
  midnight says so with `+1d`.
- With `--to`, handles are added first and that range is then rounded outward.
