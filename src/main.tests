// Runs the real main on a simulated machine. end_to_end/ has a file of tests for each subject.
import server/scenarios { CommandResult, run_command, write_file }

pub fn with_tool(scene: fn()) { scenarios.run(main, autostart: false, scene) }

pub fn prints(lines: Str) -> CommandResult { CommandResult { stdout: "{lines}\n" } }

pub fn refuses(exit_code: u8, message: Str) -> CommandResult {
  CommandResult { exit_code, stderr: "timecode: {message}\n" }
}

// The lines of a run that succeeds, with single spaces between the columns.
pub fn printed_lines(arguments: Str, input: Str = "") -> List<Text> {
  ran = run_command(arguments, input: input)
  expect ran.exit_code == 0 and ran.stderr == ""
  ran.stdout.lines().map(line => line.words().list().join(" "))
}

// The messages that the tests of several subjects expect.
pub const needs_df_or_ndf =
  "it has only colons, but another value is drop-frame, so write df or ndf after its rate"

pub const digits_need_df_or_ndf =
  "it has no separators, but another value is drop-frame, so write df or ndf after its rate"

pub const semicolon_at_non_drop = "a semicolon marks drop-frame timecode, but the rate is non-drop"
pub const skipped_label = "drop-frame skips that label, and starts that minute at frame 02"

test "convert shows each value in every notation" with scenarios {
  with_tool(() => {
    expect run_command("convert '01:02:03;04@29.97' -1+08 --rate 24 --film 16mm") == prints("""
             rate     timecode      frame     16mm   seconds
      value  29.97df  01:02:03;04  111582  2789+22  3723.119

             rate  timecode        frame   16mm  seconds
      value  24    23:59:58:00-1d    -48  -1+08   -2.000
      """)
  })
}

test "--to shows the frame that a value lands on, or the two that it lands between" with scenarios {
  with_tool(() => {
    expect run_command("convert 90+00@24 01:00:00:00@23.976 --to 25") == prints("""
              rate  timecode     frame   35mm  seconds
      value   24    00:01:00:00   1440  90+00   60.000
      equals  25    00:01:00:00   1500  93+12   60.000

              rate    timecode     frame     35mm   seconds
      value   23.976  01:00:00:00  86400  5400+00  3603.600
      equals  25      01:00:03:15  90090  5630+10  3603.600
      """)
    expect run_command("convert 01:00:00:00@23.976 --to 24") == prints("""
               rate    timecode     frame     35mm   seconds
      value    23.976  01:00:00:00  86400  5400+00  3603.600
      between  24      01:00:03:14  86486  5405+06  3603.583
      and      24      01:00:03:15  86487  5405+07  3603.625
      At 24 it lands 2/5 of the way from frame 86486 to 86487.
      """)
  })
}

test "add counts frames, and so steps over skipped labels" with scenarios {
  with_tool(() => {
    expect run_command("add '00:00:59;29' 1 -r 29.97") == prints("""
              rate     timecode     frame    35mm  seconds
              29.97df  00:00:59;29   1799  112+07   60.027
      +       29.97df  00:00:00;01      1    0+01    0.033
      equals  29.97df  00:01:00;02   1800  112+08   60.060
      """)
  })
}

test "a total of mixed rates isn't rounded before it's converted" with scenarios {
  with_tool(() => {
    expect run_command("add 1+08@24 1@48 --to 48000") == prints("""
               rate   timecode        frame     35mm  seconds
               24     00:00:01:00        24     1+08    1.000
      +        48     00:00:00:01         1     0+01    0.021
      between  24     00:00:01:00        24     1+08    1.000
      and      24     00:00:01:01        25     1+09    1.042
      equals   48000  00:00:01:01000  49000  3062+08    1.021
      At 24 it lands 1/2 of the way from frame 24 to 25.
      """)
  })
}

test "subtract can go back past midnight" with scenarios {
  with_tool(() => {
    expect run_command("subtract 00:00:01:00 1+08 12 -r 24") == prints("""
              rate  timecode        frame   35mm  seconds
              24    00:00:01:00        24   1+08    1.000
      -       24    00:00:01:00        24   1+08    1.000
      -       24    00:00:00:12        12   0+12    0.500
      equals  24    23:59:59:12-1d    -12  -0+12   -0.500
      """)
  })
}

test "a bad value exits with 1, and nothing else is printed" with scenarios {
  with_tool(() => {
    expect run_command("convert 0 '00:01:00;00' -r 29.97")
      == refuses(1, "00:01:00;00: drop-frame skips that label, and starts that minute at frame 02")
    expect run_command("convert 00:00:00:25@25")
      == refuses(1, "00:00:00:25@25: at 25 a second's frames run from 0 to 24")
    expect run_command("convert 1+16@24")
      == refuses(1, "1+16@24: on 35mm film a foot's frames run from 0 to 15")
    expect run_command("convert 1001")
      == refuses(1, "1001: it has no frame rate, so add one such as @24, or give --rate")
    expect run_command("add 1000000000000000000 1 -r 24")
      == refuses(1, "the total: that's more than 10^18 frames, which is too many to count")
    expect run_command("convert 1000000000000000000@24 --to 25") == refuses(
      1,
      "1000000000000000000@24: that's more than 10^18 frames, which is too many to count",
    )
  })
}

test "a bad command line exits with 2" with scenarios {
  with_tool(() => {
    expect run_command("convert 1 --rate 30df")
      == refuses(2, "--rate 30df: drop-frame timecode only exists at 29.97, 59.94 and 119.88")
    expect run_command("convert 1@24 --to 0")
      == refuses(2, "--to 0: a rate's numbers have to be from 1 to 4294967295")
    expect run_command("convert 1@24 --film 70mm")
      == refuses(2, "--film has to be one of 35mm, 16mm (see --help)")
  })
}

test "shots shows each shot's range, its length and its range with handles" with scenarios {
  with_tool(() => {
    write_file("reel.txt", "# Reel 1\r\nsh010 01:00:00:00 01:00:04:00\r\n\r\nsh020 3 6+05")
    expect run_command("shots reel.txt -r 24") == prints("""
      sh010 at 24           in          out       length    handle in   handle out
        timecode   01:00:00:00  01:00:04:00  00:00:04:00  00:59:59:16  01:00:04:08
        frames           86400        86496           96        86392        86504
        35mm           5400+00      5406+00         6+00      5399+08      5406+08

      sh020 at 24           in          out       length       handle in   handle out
        timecode   00:00:00:03  00:00:04:05  00:00:04:02  23:59:59:19-1d  00:00:04:13
        frames               3          101           98              -5          109
        35mm              0+03         6+05         6+02           -0+05         6+13
      """)
    expect run_command("shots") == CommandResult {}
  })
}

test "a comment ends with its line, in a list whose lines end with a lone CR" with scenarios {
  with_tool(() => {
    expect run_command("shots -r 24", input: "# Reel 1\ra 0 10\rb 10 20\r")
      == run_command("shots -r 24", input: "a 0 10\nb 10 20\n")
    expect run_command("shots -r 24", input: "a 0 10 # retake\rb 10 20\r")
      == run_command("shots -r 24", input: "a 0 10\nb 10 20\n")
  })
}

test "lists that each begin with a byte-order mark can be joined" with scenarios {
  with_tool(() => {
    expect run_command("shots -r 24", input: "\u{feff}a 0 10\n\u{feff}#cut 10 20\n")
      == run_command("shots -r 24", input: "a 0 10\n")
    expect run_command("shots -r 24", input: "\u{feff}a 0 10\n\u{feff}# The last reel\n")
      == run_command("shots -r 24", input: "a 0 10\n")
  })
}

test "shots --to rounds outward, and says by how much" with scenarios {
  with_tool(() => {
    arguments = "shots - -r 24 --to 25 --inclusive --handles 2 --film 16mm"
    expect run_command(arguments, input: "a 25 47\n") == prints("""
      a at 24              in         last       length    handle in  handle last
        timecode  00:00:01:01  00:00:01:23  00:00:00:23  00:00:00:23  00:00:02:01
        frames             25           47           23           23           49
        16mm             0+25         1+07         0+23         0+23         1+09
      a at 25              in         last       length    handle in  handle last
        timecode  00:00:01:01  00:00:01:24  00:00:00:24  00:00:00:23  00:00:02:02
        frames             26           49           24           23           52
        16mm             0+26         1+09         0+24         0+23         1+12
      Rounding outward at 25 adds 1/24 of a frame before the shot and 0 after it.
      """)
    expect run_command(arguments, input: "a 24 24\n").stdout
      .ends_with("adds 0 of a frame before the shot and 23/24 after it.\n")
    expect not run_command(arguments, input: "a 24 47\n").stdout.contains("Rounding")
  })
}

test "shots reports every bad line, and then prints no shots" with scenarios {
  with_tool(() => {
    input = "a 0 10\nb 00:01:00;01 2000\n\nc 10 5\nd 01:00:00;00 01:00:04:00\n"
      + "e 01:00:00;00 01:00:04:00@29.97ndf\n"
    expect run_command("shots -r 29.97", input: input) == refuses(1, """
      line 2: 00:01:00;01: drop-frame skips that label, and starts that minute at frame 02
      timecode: line 4: the out point is before the in point. If it's after midnight, add +1d to its timecode
      timecode: line 5: 01:00:04:00: {needs_df_or_ndf}
      timecode: line 6: the in point is at 29.97df, but the out point is at 29.97ndf
      timecode: 4 bad lines, so no shots were printed
      """)
    expect run_command("shots nowhere") == refuses(2, `"nowhere": no such file or folder`)
  })
}

test "shots says what's wrong with a line that isn't a shot" with scenarios {
  with_tool(() => {
    expect run_command("shots -r 24", input: concat(["a 5 5\nb 5\n", [0xff]])) == refuses(1, """
      line 1: the shot has no frames. If its out point is its last frame, give --inclusive
      timecode: line 2: expected a one-word name, an in point and an out point
      timecode: line 3: the line isn't UTF-8
      timecode: 3 bad lines, so no shots were printed
      """)
  })
}

test "a shot is refused if its handles or its new frames can't be counted" with scenarios {
  with_tool(() => {
    input = "a 0 10\nb 999999999999999990 999999999999999999\n"
    flags = each("--handles 2", "--handles 0 --to 25")
    expect run_command("shots -r 24 {flags}", input: input) == refuses(1, """
      line 2: that's more than 10^18 frames, which is too many to count
      timecode: 1 bad line, so no shots were printed
      """)
  })
}

// Unicode's line breaks.
table LineEnding      | characters: Str {
  lf                  | "\n"
  cr_lf               | "\r\n"
  cr                  | "\r"
  vertical_tab        | "\u{b}"
  form_feed           | "\u{c}"
  next_line           | "\u{85}"
  line_separator      | "\u{2028}"
  paragraph_separator | "\u{2029}"
}

// A blank line is a space, so that the endings on its two sides can't join into one CR LF.
table LineKind | is_shot: Bool | is_bad: Bool | template: Str {
  shot         | true          | false        | "NAME 0 10"
  noted_shot   | true          | false        | "NAME 0 10 # retake"
  cut_shot     | false         | false        | "#NAME 0 10"
  heading      | false         | false        | "# Reel 1"
  blank        | false         | false        | " "
  bad          | false         | true         | "NAME 0 # to come"
}

// Where lists are joined, any line may begin with a file's byte-order mark. An empty file adds one.
data DrawnLine { marks: MarkCount, kind: LineKind, ending: LineEnding }

type MarkCount = Int where 0 <= it <= 2

test "each shot is printed, or each bad line is reported, however the lines were saved" (
  lines: List<DrawnLine>,
) with scenarios {
  var input = "", names = List<Text>(), bad_lines = List<Text>()
  for index, line in lines {
    input.add("\u{feff}".repeat(line.marks))
    input.add(line.kind.template.replace("NAME", "sh{index}") + line.ending.characters)
    if line.kind.is_shot { names.push("sh{index}") }
    if line.kind.is_bad { bad_lines.push("timecode: line {index + 1}") }
  }

  with_tool(() => {
    ran = run_command("shots -r 24", input: input)
    expect text_before(" at 24", ran.stdout) == if bad_lines.is_empty() { names } else { [] }
    expect text_before(": expected", ran.stderr) == bad_lines
    expect ran.exit_code == if bad_lines.is_empty() { 0 } else { 1 }
  })
}

// What comes before the marker, in each line that has it.
fn text_before(marker: Str, printed: Str) -> List<Text> {
  printed.lines().filter(line => line.contains(marker)).map(line => "{line.cut_text(marker).0}")
}

test "a comment that's indented with a no-break space is passed over" with scenarios {
  with_tool(() => {
    input = "\u{a0}#old 100 200\n\u{3000}\nsh010\u{3000}100\u{a0}200\u{2009}#\u{202f}retake\n"
    expect run_command("shots --rate 24", input: input) == prints("""
      sh010 at 24           in          out       length    handle in   handle out
        timecode   00:00:04:04  00:00:08:08  00:00:04:04  00:00:03:20  00:00:08:16
        frames             100          200          100           92          208
        35mm              6+04        12+08         6+04         5+12        13+00
      """)
  })
}

const other_spaces = "\u{a0}\u{1680}\u{2000}\u{2001}\u{2002}\u{2003}\u{2004}\u{2005}\u{2006}"
  + "\u{2007}\u{2008}\u{2009}\u{200a}\u{202f}\u{205f}\u{3000}"

test "each kind of space does in a list just what a plain one does" with scenarios {
  with_tool(() => {
    input = each(
      " #old 0 10\n \n  a 0  10 \nb 0 10 # retake\n",
      "a 0 10\n #old 0:0:0;0 0:0:1;0\n",
      "a 0 10\nb 0:0:0;0 0:0:1;0\n",
      "two words 0 10\n",
    )
    plain = run_command("shots --rate 29.97", input: input)
    for space in other_spaces.chars {
      expect run_command("shots --rate 29.97", input: input.replace(" ", "{space}")) == plain
    }
  })
}
