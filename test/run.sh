#!/bin/sh
# Runs the built program, $PROGRAM, on long inputs and with an output that fails.
set -eu

# Runs a command, saves what it prints in the files out and err, and checks its exit code.
run() {
  wanted=$1
  shift
  code=0
  "$@" > out 2> err || code=$?
  [ "$code" = "$wanted" ] || { echo "exit code $code, and not $wanted: $(cat err)"; exit 1; }
}

expect_same() {
  [ "$1" = "$2" ] || { echo "got '$1', and not '$2'"; exit 1; }
}

last_row() { grep "$1" out | tail -n 1 | tr -s ' '; }

# A whole day, cut into 86,400 shots of a second each. The drop-frame day is 2.6 frames shorter.
awk 'BEGIN { for (i = 0; i < 86400; i++) print "sh" i, i * 24, (i + 1) * 24 }' > day.txt
run 0 "$PROGRAM" shots day.txt --rate 24 --to 29.97df --handles 0
expect_same "$(grep -c ' at 29.97df  ' out)" 86400
expect_same "$(last_row timecode)" \
  " timecode 23:59:59;02 00:00:00;03+1d 00:00:01;01 23:59:59;02 00:00:00;03+1d"

# The same day on a reel that starts at 01:00:00:00, taken to a master that starts at 10:00:00:00.
run 0 "$PROGRAM" shots day.txt --rate 24 --start 01:00:00:00 --first-frame 24 --handles 0 \
  --to 25 --to-start 10:00:00:00 --to-first-frame 1001
expect_same "$(grep -c ' at 25  ' out)" 86400
expect_same "$(last_row timecode)" \
  " timecode 09:59:58:00+1d 09:59:59:00+1d 00:00:01:00 09:59:58:00+1d 09:59:59:00+1d"
expect_same "$(last_row frames)" " frames 2160951 2160976 25 2160951 2160976"
run 1 "$PROGRAM" shots day.txt --rate 24 --start 01:01:00:00 --to 29.97df
expect_same "$(grep -c 'the start 01:01:00:00 .* at 29.97df' err; cat out)" 86400

# The same day in timecodes without colons, where only the last out point needs a day.
awk 'function typed(s) {
  day = s < 86400 ? "" : "+1d"
  return sprintf("%02d%02d%02d00%s", s / 3600 % 24, s / 60 % 60, s % 60, day)
}
BEGIN { for (i = 0; i < 86400; i++) print "sh" i, typed(i), typed(i + 1) }' > keypad.txt
run 0 "$PROGRAM" shots day.txt --rate 24 --to 25 --to-start 10:00:00:00
mv out by_number
run 0 "$PROGRAM" shots keypad.txt --rate 24 --to 25 --to-start 10000000
cmp out by_number

# One drop-frame shot at the very end numbers all those before it, and gets any colons refused.
{ cat day.txt; echo 'last 01:00:00;00 01:00:04;00'; } > frames.txt
run 0 "$PROGRAM" shots frames.txt --rate 29.97 --to 59.94
expect_same "$(grep -c ' at 29.97df  ' out) $(grep -c ' at 59.94df  ' out)" "86401 86401"
sed 's/ 0 24$/ 00:00:00:00 24/' frames.txt > colons.txt
run 1 "$PROGRAM" shots colons.txt --rate 29.97
expect_same "$(cut -d ' ' -f 2-4 err | tr '\n' ' '; cat out)" "line 1: 00:00:00:00: 1 bad line, "

# The day pasted from mail, from half a second in, into a master that its last shot makes drop-frame.
no_break=$(printf '\302\240')
{ cat day.txt; echo ' #old 0 24'; echo 'last 0@59.94df 60@59.94df'; } | sed "s/ /$no_break/g" > mail.txt
run 0 "$PROGRAM" shots mail.txt --rate 24 --start 09595812 --to 29.97 --handles 0
expect_same "$(grep -c ' at 29.97df  ' out) $(grep -c old out)" "86401 0"
expect_same "$(sed -n 6p out | tr -s ' ' | cut -d ' ' -f 3) $(last_row timecode | cut -d ' ' -f 3)" \
  "09:59:58;15 09:59:58;06"
run 1 "$PROGRAM" shots mail.txt --rate 24 --start 09595812 --to 25
expect_same "$(grep -c 'the start 09595812 .* at 25: .* --to-start' err; cat out)" 86400

# 24,000 frames at 23.976, added one at a time, take exactly 1,001 seconds.
run 0 "$PROGRAM" add $(yes 1 | head -n 24000) --rate 23.976 --to 25
expect_same "$(last_row equals)" "equals 25 00:16:41:00 25025 1564+01 1001.000"
run 0 "$PROGRAM" add $(yes 1 | head -n 24001) --rate 23.976 --to 25 --start 1:0:0:0 --first-frame 1
expect_same "$(last_row equals)" "equals 25 01:16:41:00 25026 1564+01 1001.000"

# The largest frame number at the slowest rate, and at the fastest.
run 0 "$PROGRAM" convert 1000000000000000000@1/4294967295 --film 16mm
expect_same "$(last_row value | cut -d ' ' -f 3,6)" \
  "01:46:40:00+11574074074074d 4294967295000000000000000000.000"
run 1 "$PROGRAM" convert 1000000000000000000@1/4294967295 --to 4294967295

if [ -w /dev/full ]; then
  code=0
  "$PROGRAM" convert 1001@24 > /dev/full 2> err || code=$?
  expect_same "$code" 3
fi

# A reader that stops early ends it quietly.
{ "$PROGRAM" shots day.txt --rate 24 2> err || echo $? > code; } | head -n 1 > out
expect_same "$(cat code err)" 141
