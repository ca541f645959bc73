# timecode

Converts among timecodes, frame numbers and feet-and-frames counts, drop-frame included. It adds and
subtracts them, shows where a change of frame rate lands between frames, and prints each shot's
range, its length and its range with spare frames (handles).

Build it with `stet release -o out/timecode`, and put out/ on your PATH.

## Using it
    $ timecode convert '01:02:03;04@29.97' --to 24
             rate     timecode      frame     35mm   seconds
    value    29.97df  01:02:03;04  111582  6973+14  3723.119
    between  24       01:02:03:02   89354  5584+10  3723.083
    and      24       01:02:03:03   89355  5584+11  3723.125
    At 24 it lands 541/625 of the way from frame 89354 to 89355.

    $ timecode subtract 01:00:10:00 6+08 12 --rate 24
            rate  timecode     frame     35mm   seconds
            24    01:00:10:00  86640  5415+00  3610.000
    -       24    00:00:04:08    104     6+08     4.333
    -       24    00:00:00:12     12     0+12     0.500
    equals  24    01:00:05:04  86524  5407+12  3605.167

    $ cat reel.txt
    # name  in           out
    sh010   01:00:00:01  01:00:04:05
    $ timecode shots reel.txt --rate 24 --to 25
    sh010 at 24           in          out       length    handle in   handle out
      timecode   01:00:00:01  01:00:04:05  00:00:04:04  00:59:59:17  01:00:04:13
      frames           86401        86501          100        86393        86509
      35mm           5400+01      5406+05         6+04      5399+09      5406+13
    sh010 at 25           in          out       length    handle in   handle out
      timecode   01:00:00:01  01:00:04:06  00:00:04:05  00:59:59:17  01:00:04:14
      frames           90001        90106          105        89992        90114
      35mm           5625+01      5631+10         6+09      5624+08      5632+02
    Rounding outward at 25 adds 1/24 of a frame before the shot and 19/24 after it.

`add` works as `subtract` does. Their values may have different rates, and the total is shown at the
first one's. `shots` reads standard input if there's no file. A word that begins with # starts a
comment, so a shot's name can't begin with #: that line is passed over. No-break, full-width and
other Unicode spaces separate words as a plain one does.

| To write | Use |
|-|-|
| a timecode | `01:02:03:04`. On the next day or the one before, `00:00:01:00+1d` or `23:59:59:00-1d` |
| a timecode without its colons | Exactly eight digits: `01020304`, or `00000100+1d@25`. Above 120 frames a second, a value needs a day from 10:00:00:00 on, as in `10000000+0d` |
| a drop-frame timecode | `'01:02:03;04'`, quoted for the shell, or colons with a rate that ends in `df` |
| a frame number | `1001` or `-8`. Frame 0 is 00:00:00:00, unless `--start` or `--first-frame` is given |
| feet and frames | `90+08` |
| a value's rate | `1001@24`, or `--rate 24` for all the values that have none |
| a rate | `24`, `23.976`, `29.97df`, `29.97ndf` or `24000/1001`. `48000` counts sound samples |

| Option | What it does |
|-|-|
| `--to RATE` | Also shows the same time at this rate. A shot's range is rounded outward |
| `--start TIMECODE` | Gives the label of the reel's first frame, which is otherwise 00:00:00:00 |
| `--first-frame N` | Gives that frame's number, from 0 to 10^18, which is otherwise 0 |
| `--to-start TIMECODE`, `--to-first-frame N` | Say the same for the `--to` rate. They're otherwise the same number, and the same label with its frames converted |
| `--film 16mm` | Counts 40 frames to the foot, and not 35 mm's 16 |
| `--handles FRAMES` | Gives shots this many spare frames at each end, and not 8 |
| `--inclusive` | Reads and prints a shot's last frame, and not the first frame after it |

**At up to 120 frames a second, eight digits are always a timecode,** and count as one with only
colons. So at those rates a frame number from 10000000 to 99999999 is typed and printed with a 0
before it, as `010000000`. At faster rates, eight digits are only a timecode if they begin with 0 or
have a day, so `11520000@48000` is a count of samples. A start is a timecode at any rate. A number
with more or fewer digits, or with a minus sign, is a frame number.

A *bare* rate is 29.97, 59.94 or 119.88 with no `df` or `ndf`. If any value in a sum or a shot list
is drop-frame, so are its frame numbers and film lengths at a bare rate. A timecode there with only
colons and a bare rate is refused, so write `df` or `ndf` after its rate to say which you mean. A
bare `--to` is drop-frame just when the value or total that it converts is. In a list with a
drop-frame value, it's drop-frame for every shot, except one that `ndf` made non-drop at 29.97, 59.94
or 119.88.

It exits with 1 for a bad value or shot, 2 for a bad command line or a file that can't be read, and
3 if its results couldn't be written. A closed pipe, as with `| head`, ends it quietly with 141.
NOTES.md has the finer rules.

## Counting from the start of a reel
    $ timecode convert 01:00:04:05 --rate 23.976 --start 01:00:00:00 --first-frame 1001 --to 25
             rate    timecode     frame  35mm  seconds
    value    23.976  01:00:04:05   1102  6+05    4.213
    between  25      01:00:04:05   1106  6+09    4.200
    and      25      01:00:04:06   1107  6+10    4.240
    At 25 it lands 301/960 of the way from frame 1106 to 1107.

A *place* is a value given to `convert`, a sum's first value, its total, or a shot's in, out or handle
point. Its frame number, feet and seconds count from the start, which is frame N, 0+00 and 0.000
seconds, and they run on backward before it. Its timecode doesn't depend on the start. A *length* is
a shot's length, the handles, or any value in a sum after the first, and always counts from zero.

**So `subtract` takes lengths from a place. To measure between two timecodes, leave these four
options off.** With them, the second timecode is still a length, and the total is still a place.

The start and the `--to` start are the same moment, and a change of rate keeps the exact time since
then. `--to` may be the same rate, to renumber a reel.

A start is a timecode with no `@`, and may have a day, as in `23:59:50:00-1d`. It's read at the rate
and numbering of what it's used with, so `01:00:00:00` serves for drop-frame too. One with a
semicolon can only be used where the numbering is drop-frame, but if `--to-start` is left out, the
label carries over whatever its separators. A start that a rate can't use exits with 1, and in a list
each such shot is a bad line.

If `--to-start` is left out, the start's frames carry over as the same part of a second, going by the
labels in a second at each rate. So frame 12 at 24 is 24 at 48, 15 at 29.97 and 12 at 23.976. At 25
it would be 12.5, so that start is refused, and you have to give `--to-start`. In a list, this goes
by each shot's own rate.

## What's proved
These hold for every rate and every frame, up to the 10^18 frames that can be counted.

**Labels**
- Every frame has exactly one day and label, every label on every day names exactly one frame, and
  later ones name later frames, across midnight too. With no start, frame 0 is 00:00:00:00.
- The labels that drop-frame skips are never produced, and are refused on every day and with any
  separators. No others are skipped.
- A drop-frame label is within 0.15 seconds of the clock all through the first day.

**Values and rates**
- A foot is 16 frames of 35 mm or 40 of 16 mm, and a film length names the frame that many feet and
  frames from 0.
- A timecode, a frame number or a film length that's printed reads back on its own as the same frame,
  given the same rate and film. Reading back the name of the rate is only tested.
- A value is a timecode if it has a colon or a semicolon. Eight digits are one too, at up to 120
  frames a second, or if they begin with 0 or a day follows them. Nothing else is, so a film length
  is never taken for one.
- Such eight digits are read as the same frame and rate as with their colons, or both are refused.
  In a start, any eight digits are the same label as with their colons. That each command then
  prints the same, with the same exit code, is only tested.
- A value runs at the speed after its `@`, or else at the default one. It's drop-frame just when
  that rate or a semicolon says so, or the rate is bare and it's read among drop-frame values.
- A rate is kept in lowest terms, and two count as one speed exactly when their ratios are equal.

**Starts and places**

These are proved of the steps that read a place, land it at a rate and print it. That each command
gives them the right start, and counts its lengths from zero, is only tested.
- At each rate, a start is the frame that its label names there. It's refused just when there's no
  such frame, or it has a semicolon and the numbering is non-drop. Reading its label from its text
  is only tested.
- A start that's carried over to `--to` is in the same second of the same day, and the same part of
  the way through that second's labels. It's only refused if there's no such frame at `--to`.
- The start's label, the first frame's number and 0+00 all name the same frame, and every place is
  measured from it. A start never changes a place's rate or numbering.
- A place that's printed, in any notation, reads back as the same frame, given the same rate, film,
  start and first frame. Printing it is never refused unless its frame number is beyond 10^18, or
  it's more than 10^18 frames from 00:00:00:00.
- A place lands exactly as long after the `--to` start as it was after the start.
- Moving a shot and its start by the same number of frames doesn't change the frame numbers or feet
  of its in and out points. That the whole table follows, with its lengths and rounding, is only
  tested.

**Drop-frame and non-drop**

These are proved of the steps that read a sum's values, a list's lines and a rate. That each command
puts those steps together rightly is only tested.
- If one value of a sum is drop-frame, any other at 29.97, 59.94 or 119.88 is too, unless it has
  `ndf`. If one shot of a list is drop-frame, any other at those speeds is too, unless its timecodes
  have `ndf`, or it has none and its in point does.
- With no start, a value names the same frame among drop-frame values as it does alone. The one
  exception is a timecode with a bare rate and no semicolon, which is refused. That a bare rate stays
  non-drop in a sum or a list with no drop-frame value is only tested.
- Each line of a list is read the same way in any order of the lines.
- A value or a `--to` with `df` or `ndf` is read that way, and a shot is numbered as its timecodes
  are, or else as its in point is.
- A bare `--to` is drop-frame for every shot of a list that's found to have a drop-frame value, and
  for no shot of another list. The one exception is a shot that `ndf` made non-drop at 29.97, 59.94 or
  119.88, which stays non-drop. Finding those values is only tested, and so is that a bare `--to`
  follows a value of `convert` or a total.

**Sums and changes of rate**
- A total is exactly the first value with each of the others added, or each taken away, at any mix
  of rates.
- The point where a time lands among a rate's frames is exact.
- A time's milliseconds, which the seconds column shows, are the nearest ones.

**Shots**
- A shot's range is the in and out points on its line, with or without `--inclusive`, at the speed
  of both. Both count from one start, which is numbered as the shot is. A line of three words is
  accepted if its points are good values at one rate that can use the start, and hold a frame or more.
- Only a blank line or a comment is passed over, no other word is ignored, and a comment is never
  read as a shot. Here a comment begins at any word that starts with #, even a shot's name. Cutting
  a line into words, at each kind of space, is only tested.
- Each line that's read adds its shot to the output, and no shots are printed if one is bad. Cutting
  the list into lines, going through them all and printing that output are only tested.
- At the shot's own rate, its in and out points are the ones that were written, its length is the
  frames between them, and its handles are exactly as long as was asked.
- At another rate, the range covers all of the shot, the range with handles covers the shot and all
  of its handles, and neither would with one frame less at either end.
- Working out those points and lengths never fails if the shot and its handles are within 10^11 frames
  of the start, and the new rate is at most a million times as fast. That each point is then printed
  as a place, and the length from zero, is only tested.

No sum, division or index in the program's own code can overflow or fail, apart from its count of
bad lines and the checks below.

## What's checked on every call
The fractions that say where a moment lands, and what rounding outward adds, are exact. That proof
relies on a check as each is reduced, since the library's greatest common divisor isn't proved. The
program would stop before it printed a wrong one. That they're in lowest terms is only tested.

Each division of an exact time, in a sum, a change of rate or the seconds column, checks that it isn't
by zero, and would stop the program if it were.

## What's only tested
- What the text means: the order of a timecode's or a film length's fields, the sign of a day, the
  names of rates and the ratios behind those such as 29.97, which rates have drop-frame, and which
  mistakes are refused with which message.
- That each option reaches the proved step that it's for, and the exit codes.
- The tables: which number or fraction goes where, which rows and notes appear, and the decimal
  point in the seconds column.

The tests compare every word that `convert`, `add`, `subtract` and `shots` print with a plain model
(src/model.tests), for drawn values in every notation, at twelve rates and on both films, and with
bare rates among drop-frame and non-drop ones, each with drawn starts and first frames or with none.
They also reorder a list's lines, move a shot with its start, type a timecode with and without its
colons, and compare a whole day's labels with a counter. test/run.sh runs the built program on long
inputs.
