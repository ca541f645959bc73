# timecode

Converts among timecodes, frame numbers and feet-and-frames counts, drop-frame included. It adds and
subtracts them, shows where a change of frame rate lands between frames, and prints each shot's
range, its length and its range with spare frames (handles).

Build it with `stet release -o out/timecode`, and put out/ on your PATH.

## Using it
    $ timecode convert '01:02:03;04@29.97' --to 24
             rate     timecode      frame     35mm   seconds
    value    29.97df  01:02:03;04  111582  6973+14  3723.119
    between  24       01:02:03:02   89354  5584+10  3723.083
    and      24       01:02:03:03   89355  5584+11  3723.125
    At 24 it lands 541/625 of the way from frame 89354 to 89355.

    $ timecode subtract 01:00:10:00 6+08 12 --rate 24
            rate  timecode     frame     35mm   seconds
            24    01:00:10:00  86640  5415+00  3610.000
    -       24    00:00:04:08    104     6+08     4.333
    -       24    00:00:00:12     12     0+12     0.500
    equals  24    01:00:05:04  86524  5407+12  3605.167

    $ cat reel.txt
    # name  in           out
    sh010   01:00:00:01  01:00:04:05
    $ timecode shots reel.txt --rate 24 --to 25
    sh010 at 24           in          out       length    handle in   handle out
      timecode   01:00:00:01  01:00:04:05  00:00:04:04  00:59:59:17  01:00:04:13
      frames           86401        86501          100        86393        86509
      35mm           5400+01      5406+05         6+04      5399+09      5406+13
    sh010 at 25           in          out       length    handle in   handle out
      timecode   01:00:00:01  01:00:04:06  00:00:04:05  00:59:59:17  01:00:04:14
      frames           90001        90106          105        89992        90114
      35mm           5625+01      5631+10         6+09      5624+08      5632+02
    Rounding outward at 25 adds 1/24 of a frame before the shot and 19/24 after it.

`add` works as `subtract` does. Their values may have different rates, and the total is shown at the
first one's. `shots` reads standard input if there's no file.

| To write | Use |
|-|-|
| a timecode | `01:02:03:04`. On the next day or the one before, `00:00:01:00+1d` or `23:59:59:00-1d` |
| a drop-frame timecode | `'01:02:03;04'`, quoted for the shell, or colons with a rate that ends in `df` |
| a frame number | `1001` or `-8`. Frame 0 is 00:00:00:00 |
| feet and frames | `90+08` |
| a value's rate | `1001@24`, or `--rate 24` for all the values that have none |
| a rate | `24`, `23.976`, `29.97df`, `29.97ndf` or `24000/1001`. `48000` counts sound samples |

| Option | What it does |
|-|-|
| `--to RATE` | Also shows the same time at this rate. A shot's range is rounded outward |
| `--film 16mm` | Counts 40 frames to the foot, and not 35 mm's 16 |
| `--handles FRAMES` | Gives shots this many spare frames at each end, and not 8 |
| `--inclusive` | Reads and prints a shot's last frame, and not the first frame after it |

It exits with 1 for a bad value or shot, 2 for a bad command line or a file that can't be read, and
3 if its output was lost. NOTES.md has the finer rules.

## What's proved
These hold for every rate and every frame. They're about the numbers, between reading and printing.
- Every frame of a day has exactly one label, every label names exactly one frame, and later labels
  name later frames.
- The labels that drop-frame skips are refused and never produced, and no others are skipped.
- A drop-frame label is within 0.15 seconds of the clock all day.
- A frame's feet and frames convert back to that frame.
- Each addition or subtraction is exact, and so is the point where a time lands among a rate's frames.
- A range that's converted to another rate covers all of the original, and wouldn't with one frame
  less at either end.
- Handles add exactly the frames that were asked for, at both ends.
- Neither of those two is refused for up to 10^11 frames and a new rate up to a million times as fast.

## What's only tested
Reading and printing text is only tested, including that what's printed reads back as the same
frame. So are the ratios behind names such as 29.97, the frames in a foot, the wrap at midnight,
the rounding of the seconds column, and how the commands put the proved steps together. The tests
compare sums and shots with a plain count of ticks, and a whole day's labels with a counter.
