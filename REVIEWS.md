# Reviews

## 2027-01-07, of b2b6a51
**No bug was found.** Some gaps that could hurt a user are listed below.

### What was tried
- 40,000 random commands against a separate model in Python, with exact fractions. They mixed all
  four commands, every notation, twelve speeds, df, ndf and bare rates, starts, days and handles.
  Every printed word and exit code agreed, in 22,883 answers and 17,117 refusals.
- Midnight, skipped labels, negative values, 10^18 frames, the largest handles, numbers of seven to
  nine digits, malformed values and options, and reading a printed table's values back.
- Lists that were empty, repeated, joined, cut short, linked, in Latin-1 or UTF-16, or the program's
  own output. Names with control characters or Japanese. A closed input or output.
- A million shots with `--to` (9 s, 885 MB), lines of 10 MB, a sum of 80,000 values, and one at 5,000
  different rates (each under a second).

### For the owner to decide
Each of these exits with 0 and no warning. None goes against README.md or NOTES.md. The worst is first.

1. **From 10:00:00:00 on, eight digits are a frame number.** This is NOTES.md's open question. The
   ticket asks for a timecode from any eight digits, and its own cases have a reel that starts at
   10:00:00:00. With `shots --rate 25 --start 10000000`, the line `sh010 10000000 10000405` gives 405
   frames from 01:06:40:00+5d. With colons it's 105 frames from 10:00:00:00. So the same digits mean
   two things in one command. At 24, `sh010 09595900 10000100` is 9,136,124 frames long, and not 48.
2. **A digit too few or too many turns a timecode into a frame number,** as the ticket asks. At 24,
   `a 01000000 0100041`, which is `01000412` mistyped or cut short, ends at 01:09:28:09. That's 13,641
   frames, and not 108. The other way round, frame 1001 padded to `00001001` is frame 241.
3. **A shot whose name begins with # is left out.** Of `#1 100 200` and `2 200 300`, only the second
   is printed. A shot is also lost if `cat` joins it to a file that ends in a comment with no line
   break, as with `a 1 2 # end` and then `b 3 4`.
4. **With a start, `subtract` doesn't measure between two timecodes.** `subtract 01:00:10:00
   01:00:05:00 --rate 24 --start 01:00:00:00` gives 00:00:05:00, which looks like the distance, beside
   frame -86280 and -3595.000 seconds. The distance is 120 frames.
5. **One bare `--to` can give both numberings in one list.** With `--rate 29.97 --to 29.97`, the shot
   `a 01:00:00;00 01:00:04;00` comes out at 29.97df, and `b 00:59:59:00@24 01:00:04:00@24` at 29.97ndf.
   The headings say so, but an hour in, the two numberings are 108 frames apart.
6. **A no-break or full-width space doesn't separate words.** So `#old 100 200`, indented with U+00A0
   or U+3000, is printed as a shot, though it looks like a comment.
