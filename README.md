# timecode

An animation studio's editors, animators and sound crew name the same moment in different ways. This
command converts among their timecodes, frame numbers and feet-and-frames counts, drop-frame
included. It also adds and subtracts them, and prints each shot's range, its length and its range
with spare frames, which are called handles.

To build it and put it on your PATH, run these in this folder:

    stet release -o out/timecode
    export PATH="$PWD/out:$PATH"

## Using it
`convert` shows a value in every notation. With `--to`, it also shows where that moment lands at
another frame rate.

    $ timecode convert '01:02:03;04@29.97' --to 24
             rate     timecode      frame     35mm   seconds
    value    29.97df  01:02:03;04  111582  6973+14  3723.119
    between  24       01:02:03:02   89354  5584+10  3723.083
    and      24       01:02:03:03   89355  5584+11  3723.125
    At 24 it lands 541/625 of the way from frame 89354 to 89355.

`add` and `subtract` take two or more values. Their rates may differ, and the total is shown at the
first one's.

    $ timecode subtract 01:00:10:00 6+08 12 --rate 24
            rate  timecode     frame     35mm   seconds
            24    01:00:10:00  86640  5415+00  3610.000
    -       24    00:00:04:08    104     6+08     4.333
    -       24    00:00:00:12     12     0+12     0.500
    equals  24    01:00:05:04  86524  5407+12  3605.167

`shots` reads a list from a file, or from standard input if you name none. Each line is three words:
a shot's name, its in point and its out point, which is the first frame after the shot. With `--to`,
the range is rounded outward, so that none of the shot is lost.

    $ echo 'sh010 01:00:00:01 01:00:04:05' > reel.txt
    $ timecode shots reel.txt --rate 24 --to 25
    sh010 at 24           in          out       length    handle in   handle out
      timecode   01:00:00:01  01:00:04:05  00:00:04:04  00:59:59:17  01:00:04:13
      frames           86401        86501          100        86393        86509
      35mm           5400+01      5406+05         6+04      5399+09      5406+13
    sh010 at 25           in          out       length    handle in   handle out
      timecode   01:00:00:01  01:00:04:06  00:00:04:05  00:59:59:17  01:00:04:14
      frames           90001        90106          105        89992        90114
      35mm           5625+01      5631+10         6+09      5624+08      5632+02
    Rounding outward at 25 adds 1/24 of a frame before the shot and 19/24 after it.

If any line is bad, every bad line is reported and no shots are printed. A word that begins with #
starts a comment, **so a shot's name can't begin with #.** Such a line is passed over.

| To write | Use |
|-|-|
| a timecode | `01:02:03:04`, or `01020304` without its colons |
| a timecode on the next day or the one before | `00:00:01:00+1d` or `23:59:59:00-1d`, which is also how it's printed |
| a drop-frame timecode | `'01:02:03;04'`, quoted for the shell, or colons with a rate that ends in `df` |
| a frame number | `1001` or `-8` |
| feet and frames | `90+08` |
| a value's rate | `1001@24`, or `--rate 24` for all the values that have none |
| a rate | `24`, `23.976`, `29.97df`, `29.97ndf` or `24000/1001`, or `48000` to count sound samples |

| Option | What it does |
|-|-|
| `--to RATE` | Also shows the same time at this rate |
| `--film 16mm` | Counts 40 frames to the foot, and not 35 mm's 16 |
| `--handles FRAMES` | Gives a shot this many spare frames at each end, and not 8. They're counted at its own rate |
| `--inclusive` | Reads and prints a shot's last frame, and not the first frame after it |

The command exits with 1 for a bad value or shot, 2 for a bad command line or a file that can't be
read, and 3 if its results couldn't be written. A closed pipe, as with `| head`, ends it quietly
with
141. NOTES.md has the finer rules that this page leaves out.

## Counting from the start of a reel
A reel's *start* is its first frame. It has the timecode 00:00:00:00 and the number 0, unless you
give it another timecode with `--start`, or another number, from 0 to 10^18, with `--first-frame`.

    $ timecode convert 01:00:04:05 --rate 23.976 --start 01:00:00:00 --first-frame 1001 --to 25
             rate    timecode     frame  35mm  seconds
    value    23.976  01:00:04:05   1102  6+05    4.213
    between  25      01:00:04:05   1106  6+09    4.200
    and      25      01:00:04:06   1107  6+10    4.240
    At 25 it lands 301/960 of the way from frame 1106 to 1107.

A *place* is a value given to `convert`, a sum's first value, its total, or a shot's in, out or
handle point. Its frame number, feet and seconds count from the start, and run on backward before
it. Its timecode doesn't depend on the start. A *length* is a shot's length, the handles, or any
value in a sum after the first. It always counts from zero.

**So `subtract` takes lengths from a place. To measure between two timecodes, leave off the options
in this section.** With them, the second timecode is still a length, and the total is still a place.

A start is a timecode with no `@`, and may have a day, as in `23:59:50:00-1d`. It's read at the rate
and numbering of each place, so `01:00:00:00` serves for drop-frame too. If that rate can't use it,
the value or the shot is refused.

A change of rate keeps the exact time since the start. `--to-start` and `--to-first-frame` give the
start's timecode and number at the `--to` rate, which may be the same rate if you only want to
renumber a reel. Without them, the start keeps its number, and its frames carry over as the same
part of a second, going by the labels in a second at each rate. So frame 12 at 24 is 24 at 48, and
15 at 29.97. At 25 it would be 12.5, so that start is refused, and you have to give `--to-start`.

## Timecodes without colons
**At up to 120 frames a second, exactly eight digits are always a timecode.** So at those rates, a
frame number from 10000000 to 99999999 is typed and printed with a 0 before it, as `010000000`. A
number with more or fewer digits, or with a minus sign, is a frame number.

At faster rates, eight digits are only a timecode if they begin with 0 or have a day after them. So
`11520000@48000` is a count of samples, and the timecode 10:00:00:00 at that rate is typed as
`10000000+0d`. In a start, eight digits are a timecode at any rate.

## Drop-frame or non-drop
Frames at 29.97, 59.94 and 119.88 can be numbered either way. Such a rate is *bare* if it has no
`df` or `ndf` after it. A value at a bare rate is non-drop unless it has a semicolon.

That changes in a sum or a list that has a drop-frame value, at any speed. There, frame numbers and
film lengths at a bare rate are drop-frame too. A timecode at a bare rate with no semicolon is
refused, so write `df` or `ndf` after its rate to say which you mean.

A bare `--to` is drop-frame just when the value or the total that it converts is. In a list, it's
drop-frame just when the list has a drop-frame value, except for a shot that `ndf` made non-drop at
one of those three speeds.

## What's proved
These hold of the steps that the commands are made of, for every rate and for every frame up to the
10^18 that can be counted.

- **Labels.** Every frame has exactly one day and label, every label names exactly one frame, and
  later labels name later frames. The labels that drop-frame skips are never produced or accepted,
  and no others are skipped. Drop-frame stays within 0.15 seconds of the clock all through the first
  day.
- **Notations.** A foot is 16 or 40 frames. A value is a timecode just when it has a colon or a
  semicolon, or is eight digits as described above, and those digits mean what they would with
  colons. A printed timecode, frame number or film length reads back as the same frame, given the
  same rate, film, start and first frame.
- **Rates.** A rate is kept in lowest terms. A value runs at the speed after its `@`, or else at the
  default one. It's drop-frame just as described above, and `df` and `ndf` are never taken the other
  way. Among drop-frame values, only `ndf` leaves a value, a shot or a list's bare `--to` non-drop
  at the three speeds that have both numberings.
- **Starts.** A start is the frame that its label names, and every place is measured from it. It's
  refused just when the rate has no such frame, or its semicolon meets non-drop. One that's carried
  over is as far through the same second, and is only refused if `--to` has no such frame. Moving a
  shot with its start doesn't change the frame numbers or feet of its in and out points.
- **Sums and changes of rate.** A total is exact at any mix of rates, and so is the point where a
  time lands among a rate's frames. A place lands as long after the `--to` start as it was after the
  start. Seconds are rounded to the nearest millisecond.
- **Lists.** Only a blank line or a comment is passed over, and a line is read the same way in any
  order of the lines. Three words that aren't a comment are accepted if their points are good values
  at one rate that can use the start, and hold a frame or more. Each shot that's read is added to
  the output, and no shots are printed if a line is bad.
- **Shots.** A shot's range is the points on its line, and its handles are as long as was asked. At
  another rate, its range covers all of the shot, its range with handles covers those too, and
  neither would with a frame less at either end. Working those out never fails within 10^11 frames
  of the start, if the new rate is at most a million times as fast.

No sum, division or index in the program's own code can overflow or fail, apart from its count of
bad lines and two things that are checked on every call. One is that an exact time is never divided
by zero. The other is that reducing a fraction leaves no remainder, since the library's greatest
common divisor isn't proved. The program would stop before it printed a wrong answer from either.

## What's only tested
- That each command puts the proved steps together rightly is only tested. That includes handing
  each step the right option and start, counting lengths from zero, and choosing the exit code.
- So is what the text means: the order of a timecode's or a film length's fields, the sign of a day,
  the label in a start, the names of rates and their ratios, and which rates have drop-frame.
- So is cutting a list into lines and words, going through them all, and finding the drop-frame
  values of a list or a sum. That a bare rate stays non-drop where there are none, and that a bare
  `--to` follows a value or a total, are only tested too.
- So are the messages and the tables: which number goes where, which rows and notes appear, and that
  fractions are in lowest terms.

The tests in src/end_to_end/ run whole commands, and compare every word that's printed for drawn
values with a plain model, src/model.tests. test/run.sh runs the built program on long inputs. To
run all the checks, use `stet prove --thorough` and then `stet test --thorough --scripts`.
