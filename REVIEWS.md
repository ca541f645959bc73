# Reviews
Gaps 1, 5, 6 and 7 below have since been fixed. The owner has decided that the others stand.

## 2027-01-07, of b2b6a51
**No bug was found.** Some gaps that could hurt a user are listed below.

### What was tried
- 40,000 random commands against a separate model in Python, with exact fractions. They mixed all
  four commands, every notation, twelve speeds, df, ndf and bare rates, starts, days and handles.
  Every printed word and exit code agreed, in 22,883 answers and 17,117 refusals.
- Midnight, skipped labels, negative values, 10^18 frames, the largest handles, numbers of seven to
  nine digits, malformed values and options, and reading a printed table's values back.
- Lists that were empty, repeated, joined, cut short, linked, in Latin-1 or UTF-16, or the program's
  own output. Names with control characters or Japanese. A closed input or output.
- A million shots with `--to` (9 s, 885 MB), lines of 10 MB, a sum of 80,000 values, and one at 5,000
  different rates (each under a second).

### For the owner to decide
Each of these exits with 0 and no warning. None goes against README.md or NOTES.md. The worst is first.

1. **From 10:00:00:00 on, eight digits are a frame number.** This is NOTES.md's open question. The
   ticket asks for a timecode from any eight digits, and its own cases have a reel that starts at
   10:00:00:00. With `shots --rate 25 --start 10000000`, the line `sh010 10000000 10000405` gives 405
   frames from 01:06:40:00+5d. With colons it's 105 frames from 10:00:00:00. So the same digits mean
   two things in one command. At 24, `sh010 09595900 10000100` is 9,136,124 frames long, and not 48.
2. **A digit too few or too many turns a timecode into a frame number,** as the ticket asks. At 24,
   `a 01000000 0100041`, which is `01000412` mistyped or cut short, ends at 01:09:28:09. That's 13,641
   frames, and not 108. The other way round, frame 1001 padded to `00001001` is frame 241.
3. **A shot whose name begins with # is left out.** Of `#1 100 200` and `2 200 300`, only the second
   is printed. A shot is also lost if `cat` joins it to a file that ends in a comment with no line
   break, as with `a 1 2 # end` and then `b 3 4`.
4. **With a start, `subtract` doesn't measure between two timecodes.** `subtract 01:00:10:00
   01:00:05:00 --rate 24 --start 01:00:00:00` gives 00:00:05:00, which looks like the distance, beside
   frame -86280 and -3595.000 seconds. The distance is 120 frames.
5. **One bare `--to` can give both numberings in one list.** With `--rate 29.97 --to 29.97`, the shot
   `a 01:00:00;00 01:00:04;00` comes out at 29.97df, and `b 00:59:59:00@24 01:00:04:00@24` at 29.97ndf.
   The headings say so, but an hour in, the two numberings are 108 frames apart.
6. **A no-break or full-width space doesn't separate words.** So `#old 100 200`, indented with U+00A0
   or U+3000, is printed as a shot, though it looks like a comment.

## 2027-01-07, of 207467e, a second look
**No bug was found.** This looked where the review above didn't, and found six more gaps.

### What was tried
- The release, built as README.md says, on README.md's four examples and the 24 given cases.
- Each label in the first and last second of every minute of a day, at all three drop-frame rates,
  against a counter and back again (586,656 labels).
- 20,000 commands made by mangling good ones. None panicked, or printed both results and an error.
  The release and `stet build` agreed on all of them.
- Options that were repeated, shortened, joined, misplaced or empty, and odd numbers in them.
- A terminal, one that hangs up, a named pipe, a reset socket, pipes that don't block, input that's
  40 seconds late, signals while reading or writing, a limit on file size, and odd file names. A
  read or a write that failed never exited with 0.
- Five million blank lines, 500,000 bad ones, 20 MB of noise, names of 500,000 accents or flags, and
  100,000 values to convert (each under a second).

### For the owner to decide
Each of these exits with 0 and no warning. None goes against README.md or NOTES.md. The worst is first.

7. **A start's frames carry over to `--to` as a count, and not as a time,** as its ticket asks.
   `convert 00:59:59:00 --rate 24 --start 00:59:58:12 --to 48000` gives 00:59:58:24012, half a second
   short of 00:59:59:00000, since frame 12 became sample 12. `--to 48` gives 00:59:58:36. The first
   frame's number carries over too, so with `--first-frame 1001` the sound starts at sample 1001.
8. **A shot after midnight, with no `+1d`, is taken to be nearly a day before the start.** With
   `--rate 23.976 --start 23:59:00:00 --to 25`, the shot `b 00:00:01:00 00:00:02:00` begins at frame
   -2072136, and at 23:58:34:16-1d at 25. Only a shot that itself crosses midnight is refused.
9. **`2997/100` isn't 29.97,** though it's that very number, and some video files give their rate so.
   It's a rate of its own, and always non-drop. So `subtract '01:00:04;00@29.97' 01:00:00:00@2997/100`
   gives between 11 and 12 frames. With `@29.97` or `@30000/1001` it's refused as a likely slip.
10. **At 119.88, a printed timecode can't be typed back by leaving out its colons.** Its frames have
    three digits, so 01:00:04:005 becomes `010004005`, which is frame 10,004,005, or 23:09:26:085.
    `01000405` works, but frames 100 to 119 have no such form.
11. **Any three words that end in two rising numbers are a shot.** `Scene 12 1001`, with a space in its
    name and no out point, is a shot of 989 frames. `// 100 200` is one too, and so is `＃old 100 200`
    with a full-width ＃.
12. **At a slower rate, the handles can be the same frames as the shot.** With `--rate 59.94 --to 23.976
    --handles 1`, `a 101 199` is 40 to 80 both with and without them. No time is lost, since rounding
    outward took it in, but there's no whole spare frame.

Two smaller things: of two `--to`s, only the last is used. And where lines end in CR CR LF, or have
a form feed, a bad line's number is higher than `grep -n` gives, as 5 for the third line.
