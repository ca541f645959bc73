// The start of a reel, and the start at the --to rate.
import server/scenarios { CommandResult, run_command }
import ../main { printed_lines, prints, refuses, skipped_label, with_tool }
import ../model { Reel, Speed, Zero }
import ./commands { ExactShot, Options }

const semicolon_at_non_drop = "a semicolon marks drop-frame timecode, but the rate is non-drop"

const between_frames_at_25 =
  "the start 00:59:58:12 can't be used at 25: it falls between two frames there, so give --to-start"

// What counts from the start.

test "a place's frame number, feet and seconds count from the start" with scenarios {
  with_tool(() => {
    arguments = "convert 01:00:00:00 1101 6+04 00:59:58:00 --rate 24"
      + " --start 01:00:00:00 --first-frame 1001"
    expect run_command(arguments) == prints("""
             rate  timecode     frame  35mm  seconds
      value  24    01:00:00:00   1001  0+00    0.000

             rate  timecode     frame  35mm  seconds
      value  24    01:00:04:04   1101  6+04    4.167

             rate  timecode     frame  35mm  seconds
      value  24    01:00:04:04   1101  6+04    4.167

             rate  timecode     frame   35mm  seconds
      value  24    00:59:58:00    953  -3+00   -2.000
      """)
  })
}

test "a sum adds lengths to a place" with scenarios {
  with_tool(() => {
    arguments = "add 1025 00:00:02:00 6+08 12 --rate 24 --start 01:00:00:00 --first-frame 1001"
      + " --to 25 --to-start 10:00:00:00"
    expect run_command(arguments) == prints("""
               rate  timecode     frame   35mm  seconds
               24    01:00:01:00   1025   1+08    1.000
      +        24    00:00:02:00     48   3+00    2.000
      +        24    00:00:04:08    104   6+08    4.333
      +        24    00:00:00:12     12   0+12    0.500
      equals   24    01:00:07:20   1189  11+12    7.833
      between  25    10:00:07:20   1196  12+03    7.800
      and      25    10:00:07:21   1197  12+04    7.840
      At 25 it lands 5/6 of the way from frame 1196 to 1197.
      """)
  })
}

test "a start may be on the day before" with scenarios {
  with_tool(() => {
    arguments = "subtract 00:00:00:00 12 --rate 25 --start 23:59:50:00-1d"
    expect run_command(arguments) == prints("""
              rate  timecode        frame   35mm  seconds
              25    00:00:00:00       250  15+10   10.000
      -       25    00:00:00:12        12   0+12    0.480
      equals  25    23:59:59:13-1d    238  14+14    9.520
      """)
  })
}

test "a sum's start is only read at its first value's rate and numbering" with scenarios {
  with_tool(() => {
    expect printed_lines("add 0@30 24@24 --start 01:00:00:29")[3]
      == "equals 30 01:00:01:29 30 1+14 1.000"
    expect printed_lines(
      "add 0 '00:00:01;00' --rate 29.97 --start {each("1:0:0:0", "'1:0:0;0'")}"
    )[3] == "equals 29.97df 01:00:01;00 30 1+14 1.001"
  })
}

test "a shot's points count from the start, and its length from zero" with scenarios {
  with_tool(() => {
    arguments = "shots --rate 23.976 --to 25 --start 01:00:00:00 --first-frame 1001"
    input = "sh010 01:00:00:00 01:00:04:05\nsh020 1102 14+04\n"
    expect run_command(arguments, input: input) == prints("""
      sh010 at 23.976           in          out       length    handle in   handle out
        timecode       01:00:00:00  01:00:04:05  00:00:04:05  00:59:59:16  01:00:04:13
        frames                1001         1102          101          993         1110
        35mm                  0+00         6+05         6+05        -0+08         6+13
      sh010 at 25               in          out       length    handle in   handle out
        timecode       01:00:00:00  01:00:04:06  00:00:04:06  00:59:59:16  01:00:04:14
        frames                1001         1107          106          992         1115
        35mm                  0+00         6+10         6+10        -0+09         7+02
      Rounding outward at 25 adds 0 of a frame before the shot and 659/960 after it.

      sh020 at 23.976           in          out       length    handle in   handle out
        timecode       01:00:04:05  01:00:09:12  00:00:05:07  01:00:03:21  01:00:09:20
        frames                1102         1229          127         1094         1237
        35mm                  6+05        14+04         7+15         5+13        14+12
      sh020 at 25               in          out       length    handle in   handle out
        timecode       01:00:04:05  01:00:09:13  00:00:05:08  01:00:03:21  01:00:09:22
        frames                1106         1239          133         1097         1248
        35mm                  6+09        14+14         8+05         6+00        15+07
      Rounding outward at 25 adds 301/960 of a frame before the shot and 21/80 after it.
      """)
  })
}

test "both ends of a shot count from one start, which is numbered as the shot is" with scenarios {
  with_tool(() => {
    arguments = "shots --rate 29.97 --start '01:00:00;00'"
      + " --to 24 --inclusive --film 16mm --first-frame 1"
    input = "a 01:00:59;20 01:01:00;05\nb 1@29.97ndf 01:00:01;29\n"
    expect run_command(arguments, input: input) == prints("""
      a at 29.97df           in         last       length    handle in  handle last
        timecode    01:00:59;20  01:01:00;05  00:00:00;14  01:00:59;12  01:01:00;13
        frames             1791         1804           14         1783         1812
        16mm              44+30        45+03         0+14        44+22        45+11
      a at 24                in         last       length    handle in  handle last
        timecode    01:00:59:17  01:01:00:04  00:00:00:12  01:00:59:11  01:01:00:11
        frames             1434         1445           12         1428         1452
        16mm              35+33        36+04         0+12        35+27        36+11
      Rounding outward at 24 adds 54/125 of a frame before the shot and 223/625 after it.

      b at 29.97df           in         last       length    handle in  handle last
        timecode    01:00:00;00  01:00:01;29  00:00:02;00  00:59:59;22  01:00:02;07
        frames                1           60           60           -7           68
        16mm               0+00         1+19         1+20        -0+08         1+27
      b at 24                in         last       length    handle in  handle last
        timecode    01:00:00:00  01:00:02:00  00:00:02:01  00:59:59:17  01:00:02:06
        frames                1           49           49           -6           55
        16mm               0+00         1+08         1+09        -0+07         1+14
      Rounding outward at 24 adds 0 of a frame before the shot and 119/125 after it.
      """)
  })
}

test "a shot's ends are put in order once they both count from the start" with scenarios {
  with_tool(() => {
    arguments = "shots --rate 24 --start 01:00:00:00 --first-frame 1001"
    expect printed_lines(arguments, "a 01:00:00:00 0+01\n")[2] == "frames 1001 1002 1 993 1010"
    expect run_command(arguments, input: "a 1001 01:00:00:00\nb 0+00 1000\n") == refuses(1, """
      line 1: the shot has no frames. If its out point is its last frame, give --inclusive
      timecode: line 2: the out point is before the in point. If it's after midnight, add +1d to its timecode
      timecode: 2 bad lines, so no shots were printed
      """)
  })
}

test "moving a shot with its start changes only its points' timecodes" (
  drawn: ExactShot,
  start_frame: i32,
  move: i32,
  number: u32,
  to: Speed,
) with scenarios {
  speed = drawn.in_point.speed
  options = Options { rate: speed.written, to: :exact(to) }
  with_tool(() => {
    tables = [0, Int(move)].map(by => {
      start = Zero { frame: start_frame + by, number }
      var shot = drawn.listed("a")
      shot.first.frame += by
      shot.last.frame += by
      label = start.spelled(start.frame, :timecode, speed, :wide)
      reel = "--start '{label}' --first-frame {number} --to-start 10:00:00:00"
      var rows = printed_lines("{options.arguments("shots")} {reel}", shot.line(options, start))

      // Of the timecodes at its own rate, only the length is kept.
      rows[1] = "{rows[1].words().list()[3]}"
      rows
    })

    expect tables[0] == tables[1]
  })
}

// The start at the --to rate.

test "a change of rate keeps the time since the start, and may renumber a reel" with scenarios {
  with_tool(() => {
    reel = "convert 01:00:00:00 --rate 23.976 --start 01:00:00:00 --first-frame 1001"
    expect printed_lines("{reel} --to 25")[2] == "equals 25 01:00:00:00 1001 0+00 0.000"
    expect printed_lines("{reel} --to 23.976 --to-first-frame 1")[2]
      == "equals 23.976 01:00:00:00 1 0+00 0.000"
  })
}

test "the --to rate may have a start of its own, and the note counts from it" with scenarios {
  with_tool(() => {
    arguments = "convert 1043 --rate 23.976 --start 01:00:00:00 --first-frame 1001"
      + " --to 44100 --to-start 00:00:00:00 --to-first-frame 0"
    expect run_command(arguments) == prints("""
               rate    timecode        frame     35mm  seconds
      value    23.976  01:00:01:18      1043     2+10    1.752
      between  44100   00:00:01:33152  77252  4828+04    1.752
      and      44100   00:00:01:33153  77253  4828+05    1.752
      At 44100 it lands 7/40 of the way from frame 77252 to 77253.
      """)
  })
}

test "a start's frames carry over to --to as the same part of a second" with scenarios {
  with_tool(() => {
    arguments = "convert 00:59:59:00@24 00:59:59:00@48 --start 00:59:58:12 --to 48000"
    expect run_command(arguments) == prints("""
              rate   timecode        frame     35mm  seconds
      value   24     00:59:59:00        12     0+12    0.500
      equals  48000  00:59:59:00000  24000  1500+00    0.500

              rate   timecode        frame     35mm  seconds
      value   48     00:59:59:00        36     2+04    0.750
      equals  48000  00:59:59:00000  36000  2250+00    0.750
      """)
  })
}

test "a start is carried over from each shot's own rate" with scenarios {
  with_tool(() => {
    arguments = "shots --rate 24ndf --to 29.97 --start 00:59:58:12 --first-frame 1001 --handles 0"
    input = "a 1001 3+00\nb 00:59:58;12@29.97 1031@29.97\n"
    expect run_command(arguments, input: input) == prints("""
      a at 24                in          out       length    handle in   handle out
        timecode    00:59:58:12  01:00:00:12  00:00:02:00  00:59:58:12  01:00:00:12
        frames             1001         1049           48         1001         1049
        35mm               0+00         3+00         3+00         0+00         3+00
      a at 29.97df           in          out       length    handle in   handle out
        timecode    00:59:58;15  01:00:00;15  00:00:02;00  00:59:58;15  01:00:00;15
        frames             1001         1061           60         1001         1061
        35mm               0+00         3+12         3+12         0+00         3+12
      Rounding outward at 29.97df adds 0 of a frame before the shot and 60/1001 after it.

      b at 29.97df           in          out       length    handle in   handle out
        timecode    00:59:58;12  00:59:59;12  00:00:01;00  00:59:58;12  00:59:59;12
        frames             1001         1031           30         1001         1031
        35mm               0+00         1+14         1+14         0+00         1+14
      b at 29.97df           in          out       length    handle in   handle out
        timecode    00:59:58;12  00:59:59;12  00:00:01;00  00:59:58;12  00:59:59;12
        frames             1001         1031           30         1001         1031
        35mm               0+00         1+14         1+14         0+00         1+14
      """)
  })
}

test "a start that would fall between two frames at --to needs --to-start" with scenarios {
  with_tool(() => {
    reel = "--rate 24 --start 00:59:58:12 --to 25"
    expect run_command("convert 00:59:59:00 {reel}")
      == refuses(1, "00:59:59:00: {between_frames_at_25}")
    expect run_command("add 0 1@50 {reel}") == refuses(1, "the total: {between_frames_at_25}")
    expect run_command("shots {reel}", input: "a 0 9\nb 0@50 9@50\nc 0 9\n") == refuses(1, """
      line 1: {between_frames_at_25}
      timecode: line 3: {between_frames_at_25}
      timecode: 2 bad lines, so no shots were printed
      """)
    expect printed_lines("convert 0 {reel} --to-start 00:59:58:12")[2]
      == "equals 25 00:59:58:12 0 0+00 0.000"
  })
}

test "a start's semicolon is only ignored where the label is carried over" with scenarios {
  with_tool(() => {
    to = each("24", "29.97ndf")
    reel = "convert 0 --rate 29.97df --start '01:00:00;00' --to {to}"
    expect printed_lines(reel)[2] == "equals {to} 01:00:00:00 0 0+00 0.000"
    expect run_command("{reel} --to-start '01:00:00;00'")
      == refuses(1, "0: the start 01:00:00;00 can't be used at {to}: {semicolon_at_non_drop}")
  })
}

type WholeRate = Int where 1 <= it <= 60

// At whole rates, timecode keeps the clock's time, so the start can't matter to it.
test "between whole rates, a start that's carried over never moves a timecode" (
  from: WholeRate,
  to: WholeRate,
  start_frame: u8,
  frame: u8,
) with scenarios {
  arguments = "convert 01:00:00:{frame % from} --rate {from} --to {to}"
  with_start = "{arguments} --start 00:59:58:{start_frame % from}"
  with_tool(() => {
    if start_frame % from * to % from == 0 {
      labels = [arguments, with_start].map(run => "{printed_lines(run)[2].words().list()[2]}")
      expect labels[0] == labels[1]
    } else {
      ran = run_command(with_start)
      expect ran.exit_code == 1 and ran.stdout == "" and ran.stderr.contains("give --to-start")
    }
  })
}

// What is refused.

test "a start that a rate doesn't have exits with 1, and is named as it was written"
    with scenarios {
  with_tool(() => {
    expect run_command("convert 100 --rate 24 --start 01:01:00:00 --to 29.97df")
      == refuses(1, "100: the start 01:01:00:00 can't be used at 29.97df: {skipped_label}")
    expect run_command("convert 100 --rate 29.97 --start '01:00:00;00'")
      == refuses(1, "100: the start 01:00:00;00 can't be used at 29.97ndf: {semicolon_at_non_drop}")
    expect run_command("convert 0@25 0@24 --start 1:0:0:24") == refuses(
      1,
      "0@24: the start 1:0:0:24 can't be used at 24: at 24 a second's frames run from 0 to 23",
    )
    expect run_command("add 0 1 --rate 24 --to 29.97 --to-start '1;0:0:0'") == refuses(
      1,
      "the total: the start 1;0:0:0 can't be used at 29.97ndf: {semicolon_at_non_drop}",
    )
  })
}

test "each shot that can't use a start is a bad line" with scenarios {
  with_tool(() => {
    input = "a 0@29.97ndf 9\nb 0@29.97df 9\n# c\nd 0@29.97ndf 9\n"
    flags = each("--start '1:0:0;0'", "--to 29.97 --to-start '1:0:0;0'")
    expect run_command("shots --rate 29.97 {flags}", input: input) == refuses(1, """
      line 1: the start 1:0:0;0 can't be used at 29.97ndf: {semicolon_at_non_drop}
      timecode: line 4: the start 1:0:0;0 can't be used at 29.97ndf: {semicolon_at_non_drop}
      timecode: 2 bad lines, so no shots were printed
      """)
    expect run_command("shots --rate 24 {flags}", input: "# No shots\n") == CommandResult {}
  })
}

test "a start is refused just where the model can't use it, with its label and the rate" (
  speed: Speed,
  to: Speed,
  reel: Reel,
) with scenarios {
  is_start_bad = reel.find_start(speed) is none
  (label, at) = if is_start_bad { (reel.start, speed) } else { (reel.to_start else reel.start, to) }

  with_tool(() => {
    command = each("convert 0", "add 0 1@25", "subtract 0 1@25", "shots")
    options = Options { rate: speed.written, to: :exact(to), film: :wide, reel }
    ran = run_command(options.arguments(command), input: "a 0 1\n")
    if is_start_bad or reel.find_to_start(speed, to) is none {
      expect ran.exit_code == 1 and ran.stdout == ""
      expect label is some(bad)
        and ran.stderr.contains("the start {bad.text()} can't be used at {at.written}: ")
    } else {
      expect ran.exit_code == 0
    }
  })
}

test "a start or a first frame that's bad at every rate exits with 2" with scenarios {
  with_tool(() => {
    command = each("convert 1@24", "add 1@24 1@24", "subtract 1@24 1@24", "shots")
    for option in ["--start", "--to-start"] {
      for (text, reason) in [
        ("1001", "a start is a timecode, such as 01:00:00:00"),
        ("1:0:0:0@24", "a start has no @, since it's read at the rate of what it's used with"),
        ("1:60:0:0", "minutes run from 0 to 59"),
      ] {
        expect run_command("{command} --to 25 {option} {text}")
          == refuses(2, "{option} {text}: {reason}")
      }
    }

    for option in ["--first-frame", "--to-first-frame"] {
      for number in ["-1", "1.5", "x", "1000000000000000001", "99999999999999999999"] {
        ran = run_command("{command} --to 25 {option} {number}")
        expect ran.exit_code == 2 and ran.stdout == "" and ran.stderr.contains(option)
      }
    }

    expect run_command("{command} --to-start 00:00:00:00") == refuses(2, "--to-start needs --to")
    expect run_command("{command} --to-first-frame 0") == refuses(2, "--to-first-frame needs --to")
  })
}

test "the largest first frame is accepted, and a frame number past it isn't" with scenarios {
  with_tool(() => {
    reel = "--rate 24 --first-frame 1000000000000000000"
    expect printed_lines("convert 0+00 {reel}")[1]
      == "value 24 00:00:00:00 1000000000000000000 0+00 0.000"
    expect run_command("convert 0+01 {reel}")
      == refuses(1, "0+01: that's more than 10^18 frames, which is too many to count")
  })
}

test "a shot is refused if a handle's frame number can't be counted" with scenarios {
  with_tool(() => {
    arguments = "shots --rate 24 --first-frame 1000000000000000000 --inclusive"
    expect printed_lines("{arguments} --handles 0", "a -0+01 0+00\n")[3]
      == "35mm -0+01 0+00 0+02 -0+01 0+00"
    expect run_command("{arguments} --handles 1", input: "a -0+01 0+00\n") == refuses(1, """
      line 1: that's more than 10^18 frames, which is too many to count
      timecode: 1 bad line, so no shots were printed
      """)
  })
}

test "a --to-start that can't be used is reported before a place that's too large, but after a shot"
    with scenarios {
  with_tool(() => {
    options = "--rate 24 --to 25 --to-start 0:0:0:25"
    unusable = "the start 0:0:0:25 can't be used at 25: at 25 a second's frames run from 0 to 24"
    large = "999999999999999990"
    expect run_command("convert {large} {options}") == refuses(1, "{large}: {unusable}")
    expect run_command("add {large} 0 {options}") == refuses(1, "the total: {unusable}")
    expect run_command("shots {options}", input: "a 0 {large}\nb 0 10\n") == refuses(1, """
      line 1: that's more than 10^18 frames, which is too many to count
      timecode: line 2: {unusable}
      timecode: 2 bad lines, so no shots were printed
      """)
  })
}

// The help.

test "each command's help lists the options for a start" with scenarios {
  with_tool(() => {
    help = run_command("{each("", "convert", "add", "subtract", "shots")} --help").stdout
    for option in ["start TIMECODE", "first-frame N", "to-start TIMECODE", "to-first-frame N"] {
      expect help.contains("  --{option}  ")
    }
  })
}
