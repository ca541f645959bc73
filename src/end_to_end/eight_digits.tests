// Timecodes that are typed as eight digits, with no colons, and the numbers that look like them.
import server/scenarios { CommandResult, run_command }
import ../main {
  digits_need_df_or_ndf, needs_df_or_ndf, printed_lines, prints, refuses, skipped_label, with_tool,
}
import ../model { TypedRate }

test "convert reads eight digits as a timecode, and any other number as a frame" with scenarios {
  with_tool(() => {
    arguments = "convert 01000405 00001001 0001001 000001001 -00001001 00000100+08 00000100+1d@25"
    expect run_command("{arguments} --rate 24") == prints("""
             rate  timecode     frame     35mm   seconds
      value  24    01:00:04:05  86501  5406+05  3604.208

             rate  timecode     frame   35mm  seconds
      value  24    00:00:10:01    241  15+01   10.042

             rate  timecode     frame   35mm  seconds
      value  24    00:00:41:17   1001  62+09   41.708

             rate  timecode     frame   35mm  seconds
      value  24    00:00:41:17   1001  62+09   41.708

             rate  timecode        frame    35mm  seconds
      value  24    23:59:18:07-1d  -1001  -62+09  -41.708

             rate  timecode     frame    35mm  seconds
      value  24    00:01:07:00   1608  100+08   67.000

             rate  timecode          frame       35mm    seconds
      value  25    00:00:01:00+1d  2160025  135001+09  86401.000
      """)
  })
}

test "eight digits needn't begin with 0 to be a timecode" with scenarios {
  with_tool(() => {
    input = "a 09595900 10000100\nsh010 10000000 10000405\n"
    expect run_command("shots --rate 25 --start 10000000", input: input) == prints("""
      a at 25              in          out       length    handle in   handle out
        timecode  09:59:59:00  10:00:01:00  00:00:02:00  09:59:58:17  10:00:01:08
        frames            -25           25           50          -33           33
        35mm            -1+09         1+09         3+02        -2+01         2+01

      sh010 at 25           in          out       length    handle in   handle out
        timecode   10:00:00:00  10:00:04:05  00:00:04:05  09:59:59:17  10:00:04:13
        frames               0          105          105           -8          113
        35mm              0+00         6+09         6+09        -0+08         7+01
      """)
  })
}

test "eight digits are only sure to be a timecode at up to 120 frames a second" with scenarios {
  with_tool(() => {
    operands = "23595923 010000000 -10000000 10000405@120 10000405@121 11520000@48000"
    expect run_command("convert {operands} --rate 24") == prints("""
             rate  timecode       frame       35mm    seconds
      value  24    23:59:59:23  2073599  129599+15  86399.958

             rate  timecode            frame       35mm     seconds
      value  24    19:44:26:16+4d  010000000  625000+00  416666.667

             rate  timecode            frame        35mm      seconds
      value  24    04:15:33:08-5d  -10000000  -625000+00  -416666.667

             rate  timecode        frame       35mm    seconds
      value  120   10:00:04:005  4320485  270030+05  36004.042

             rate  timecode         frame       35mm    seconds
      value  121   22:57:27:118  10000405  625025+05  82647.975

             rate   timecode           frame       35mm  seconds
      value  48000  00:04:00:00000  11520000  720000+00  240.000
      """)
  })
}

test "eight digits are drop-frame when their rate says so" with scenarios {
  with_tool(() => {
    expect run_command("add 01005929 00000001 --rate 29.97df --to 59.94") == prints("""
              rate     timecode      frame      35mm   seconds
              29.97df  01:00:59;29  109691   6855+11  3660.023
      +       29.97df  00:00:00;01       1      0+01     0.033
      equals  29.97df  01:01:00;02  109692   6855+12  3660.056
      equals  59.94df  01:01:00;04  219384  13711+08  3660.056
      """)
  })
}

test "a sum may mix the two ways to type a timecode, and --first-frame is a number" with scenarios {
  with_tool(() => {
    arguments = "subtract 01001000 00000408 00:00:01:00 12 --rate 24"
      + " --start 01000000 --first-frame 00001001"
    expect run_command(arguments) == prints("""
              rate  timecode     frame   35mm  seconds
              24    01:00:10:00   1241  15+00   10.000
      -       24    00:00:04:08    104   6+08    4.333
      -       24    00:00:01:00     24   1+08    1.000
      -       24    00:00:00:12     12   0+12    0.500
      equals  24    01:00:04:04   1101   6+04    4.167
      """)
  })
}

test "a shot's points and both starts may be eight digits, which leave a name as it is"
    with scenarios {
  with_tool(() => {
    arguments =
      "shots --rate 23.976 --start 01000000 --first-frame 1001 --to 25 --to-start 10000000"
    input = "sh010 01000000 01000405\n01000405 01:00:04:05 01000912\n"
    expect run_command(arguments, input: input) == prints("""
      sh010 at 23.976           in          out       length    handle in   handle out
        timecode       01:00:00:00  01:00:04:05  00:00:04:05  00:59:59:16  01:00:04:13
        frames                1001         1102          101          993         1110
        35mm                  0+00         6+05         6+05        -0+08         6+13
      sh010 at 25               in          out       length    handle in   handle out
        timecode       10:00:00:00  10:00:04:06  00:00:04:06  09:59:59:16  10:00:04:14
        frames                1001         1107          106          992         1115
        35mm                  0+00         6+10         6+10        -0+09         7+02
      Rounding outward at 25 adds 0 of a frame before the shot and 659/960 after it.

      01000405 at 23.976           in          out       length    handle in   handle out
        timecode          01:00:04:05  01:00:09:12  00:00:05:07  01:00:03:21  01:00:09:20
        frames                   1102         1229          127         1094         1237
        35mm                     6+05        14+04         7+15         5+13        14+12
      01000405 at 25               in          out       length    handle in   handle out
        timecode          10:00:04:05  10:00:09:13  00:00:05:08  10:00:03:21  10:00:09:22
        frames                   1106         1239          133         1097         1248
        35mm                     6+09        14+14         8+05         6+00        15+07
      Rounding outward at 25 adds 301/960 of a frame before the shot and 21/80 after it.
      """)
  })
}

test "eight digits are a number in the other options" with scenarios {
  with_tool(() => {
    padded = "shots -r 00000024 --handles 00000100 --to 00000100 --to-first-frame 00001001"
    expect printed_lines(padded, "a 0 10")
      == printed_lines("shots -r 24 --handles 100 --to 100 --to-first-frame 1001", "a 0 10")
  })
}

test "the help shows a timecode without its colons, and up to which rate" with scenarios {
  with_tool(() => {
    help = run_command("--help").stdout
    expect help.contains("01020304") and help.contains("10000000+0d")
    expect help.contains("up to 120 frames a second") and help.contains("010000000")
  })
}

test "a frame number that's printed with eight digits reads back" with scenarios {
  with_tool(() => {
    row = "48000 00:03:30:00000 10080000 630000+00 210.000"
    expect printed_lines("convert {each("00033000", "10080000")} --rate 48000")[1] == "value {row}"
    expect printed_lines("add 0 10080000 --rate 48000")[2] == "+ {row}"
    arguments = "shots --rate 24 --first-frame 10000000 --handles 0"
    expect printed_lines(arguments, "a {each("00000000 00000100", "010000000 010000024")}")[2]
      == "frames 010000000 010000024 24 010000000 010000024"
  })
}

test "a frame number of eight digits gets its 0 in a note and in a length too" with scenarios {
  with_tool(() => {
    expect run_command("add 9600000 1 --rate 24 --to 25") == prints("""
               rate  timecode            frame       35mm     seconds
               24    15:06:40:00+4d    9600000  600000+00  400000.000
      +        24    00:00:00:01             1       0+01       0.042
      equals   24    15:06:40:01+4d    9600001  600000+01  400000.042
      between  25    15:06:40:01+4d  010000001  625000+01  400000.040
      and      25    15:06:40:02+4d  010000002  625000+02  400000.080
      At 25 it lands 1/24 of the way from frame 010000001 to 010000002.
      """)
    expect printed_lines("shots --rate 24", "a 0 010000000\n")[2]
      == "frames 0 010000000 010000000 -8 010000008"
  })
}

test "eight digits that are refused are named as they were typed" with scenarios {
  with_tool(() => {
    expect run_command("convert 01010000@29.97df")
      == refuses(1, "01010000@29.97df: {skipped_label}")
    expect run_command("subtract '01:00:04;00' 01000000 --rate 29.97")
      == refuses(1, "01000000: {digits_need_df_or_ndf}")
    input = "sh010 01000000 01000405\nsh020 01000405 01000824\n"
    expect run_command("shots --rate 24", input: input) == refuses(1, """
      line 2: 01000824: at 24 a second's frames run from 0 to 23
      timecode: 1 bad line, so no shots were printed
      """)
  })
}

test "eight digits that don't begin with 0 are refused as they are with colons" with scenarios {
  with_tool(() => {
    expect run_command("convert 10000025 --rate 25")
      == refuses(1, "10000025: at 25 a second's frames run from 0 to 24")
  })
}

test "a start of eight digits is refused as it is with colons, and named as it was typed"
    with scenarios {
  with_tool(() => {
    expect run_command("convert 100 --rate 24 --start 01600000")
      == refuses(2, "--start 01600000: minutes run from 0 to 59")
    expect run_command(
      "convert 100 --rate 24 --to 29.97df {each("--start", "--to-start")} 10010000"
    ) == refuses(1, "100: the start 10010000 can't be used at 29.97df: {skipped_label}")
  })
}

// Each field may be out of range.
type HourField = Int where 0 <= it <= 25
type Field = Int where 0 <= it <= 62

// Each _ is a timecode.
table Use       | arguments: Str                       | input: Str {
  converted     | "convert _ --start 1:0:0:0 --to 25"  | ""
  first_term    | "add _ 100 --start 1:0:0:0"          | ""
  later_term    | "subtract 100 _ --first-frame 1001"  | ""
  by_drop_frame | "add '0:0:1;0@59.94' _"              | ""
  in_point      | "shots --start 1:0:0:0 --to 59.94"   | "a _ 0:0:0:0+200d"
  out_point     | "shots --inclusive"                  | "a -999999999@29.97ndf _"
  start         | "convert 100 --to 29.97df --start _" | ""
  to_start      | "shots --to 59.94 --to-start _"      | "a 0 10"
}

test "a timecode without its colons gives the same answer as with them, or the same exit code" (
  hours: HourField,
  rest: [Field; 3],
  day: i8?,
  rate: TypedRate,
) with scenarios {
  use = each(Use.all)
  fields = [hours, rest[0], rest[1], rest[2]].map(field => field.zero_pad(2))
  suffix = match day {
    some(days) => if days < 0 { "{days}d" } else { "+{days}d" }
    none => ""
  }

  (digits, colons) = (fields.join("") + suffix, fields.join(":") + suffix)
  with_tool(() => {
    runs = [digits, colons].map(
      typed => run_command(
        "{use.arguments.replace("_", typed)} --rate {rate.text()}",
        input: use.input.replace("_", typed),
      )
    )

    stderr = runs[1].stderr.replace(colons, digits).replace(needs_df_or_ndf, digits_need_df_or_ndf)
    expect runs[0] == CommandResult { ..runs[1], stderr }
  })
}
