// Runs the real main on a simulated machine. end_to_end/ has a file of tests for each subject.
import server/scenarios { CommandResult, run_command, write_file }
import ./end_to_end/commands {
  ExactShot, Sum, Options, To, TypedShot, TypedValue, group_of, listed, shots_command, sum_command,
}
import ./model { Reel, Speed, TypedRate, Zero }

pub fn with_tool(scene: fn()) { scenarios.run(main, autostart: false, scene) }

pub fn prints(lines: Str) -> CommandResult { CommandResult { stdout: "{lines}\n" } }

pub fn refuses(exit_code: u8, message: Str) -> CommandResult {
  CommandResult { exit_code, stderr: "timecode: {message}\n" }
}

// The lines of a run that succeeds, with single spaces between the columns.
pub fn printed_lines(arguments: Str, input: Str = "") -> List<Text> {
  ran = run_command(arguments, input: input)
  expect ran.exit_code == 0 and ran.stderr == ""
  ran.stdout.lines().map(line => line.words().list().join(" "))
}

// The messages that the tests of several subjects expect.
pub const needs_df_or_ndf =
  "it has only colons, but another value is drop-frame, so write df or ndf after its rate"

pub const digits_need_df_or_ndf =
  "it has no separators, but another value is drop-frame, so write df or ndf after its rate"

pub const semicolon_at_non_drop = "a semicolon marks drop-frame timecode, but the rate is non-drop"
pub const skipped_label = "drop-frame skips that label, and starts that minute at frame 02"

test "convert shows each value in every notation" with scenarios {
  with_tool(() => {
    expect run_command("convert '01:02:03;04@29.97' -1+08 --rate 24 --film 16mm") == prints("""
             rate     timecode      frame     16mm   seconds
      value  29.97df  01:02:03;04  111582  2789+22  3723.119

             rate  timecode        frame   16mm  seconds
      value  24    23:59:58:00-1d    -48  -1+08   -2.000
      """)
  })
}

test "--to shows the frame that a value lands on, or the two that it lands between" with scenarios {
  with_tool(() => {
    expect run_command("convert 90+00@24 01:00:00:00@23.976 --to 25") == prints("""
              rate  timecode     frame   35mm  seconds
      value   24    00:01:00:00   1440  90+00   60.000
      equals  25    00:01:00:00   1500  93+12   60.000

              rate    timecode     frame     35mm   seconds
      value   23.976  01:00:00:00  86400  5400+00  3603.600
      equals  25      01:00:03:15  90090  5630+10  3603.600
      """)
    expect run_command("convert 01:00:00:00@23.976 --to 24") == prints("""
               rate    timecode     frame     35mm   seconds
      value    23.976  01:00:00:00  86400  5400+00  3603.600
      between  24      01:00:03:14  86486  5405+06  3603.583
      and      24      01:00:03:15  86487  5405+07  3603.625
      At 24 it lands 2/5 of the way from frame 86486 to 86487.
      """)
  })
}

test "only ndf after --to makes a drop-frame value non-drop" with scenarios {
  with_tool(() => {
    expect run_command("convert '00:01:00;02' -r 29.97 --to 29.97") == prints("""
              rate     timecode     frame    35mm  seconds
      value   29.97df  00:01:00;02   1800  112+08   60.060
      equals  29.97df  00:01:00;02   1800  112+08   60.060
      """)
    expect run_command("convert '00:01:00;02' -r 29.97 --to 29.97ndf") == prints("""
              rate      timecode     frame    35mm  seconds
      value   29.97df   00:01:00;02   1800  112+08   60.060
      equals  29.97ndf  00:01:00:00   1800  112+08   60.060
      """)
  })
}

test "add counts frames, and so steps over skipped labels" with scenarios {
  with_tool(() => {
    expect run_command("add '00:00:59;29' 1 -r 29.97") == prints("""
              rate     timecode     frame    35mm  seconds
              29.97df  00:00:59;29   1799  112+07   60.027
      +       29.97df  00:00:00;01      1    0+01    0.033
      equals  29.97df  00:01:00;02   1800  112+08   60.060
      """)
  })
}

test "a total of mixed rates isn't rounded before it's converted" with scenarios {
  with_tool(() => {
    expect run_command("add 1+08@24 1@48 --to 48000") == prints("""
               rate   timecode        frame     35mm  seconds
               24     00:00:01:00        24     1+08    1.000
      +        48     00:00:00:01         1     0+01    0.021
      between  24     00:00:01:00        24     1+08    1.000
      and      24     00:00:01:01        25     1+09    1.042
      equals   48000  00:00:01:01000  49000  3062+08    1.021
      At 24 it lands 1/2 of the way from frame 24 to 25.
      """)
  })
}

test "subtract can go back past midnight" with scenarios {
  with_tool(() => {
    expect run_command("subtract 00:00:01:00 1+08 12 -r 24") == prints("""
              rate  timecode        frame   35mm  seconds
              24    00:00:01:00        24   1+08    1.000
      -       24    00:00:01:00        24   1+08    1.000
      -       24    00:00:00:12        12   0+12    0.500
      equals  24    23:59:59:12-1d    -12  -0+12   -0.500
      """)
  })
}

test "a bad value exits with 1, and nothing else is printed" with scenarios {
  with_tool(() => {
    expect run_command("convert 0 '00:01:00;00' -r 29.97")
      == refuses(1, "00:01:00;00: drop-frame skips that label, and starts that minute at frame 02")
    expect run_command("convert 00:00:00:25@25")
      == refuses(1, "00:00:00:25@25: at 25 a second's frames run from 0 to 24")
    expect run_command("convert 1+16@24")
      == refuses(1, "1+16@24: on 35mm film a foot's frames run from 0 to 15")
    expect run_command("convert 1001")
      == refuses(1, "1001: it has no frame rate, so add one such as @24, or give --rate")
    expect run_command("add 1000000000000000000 1 -r 24")
      == refuses(1, "the total: that's more than 10^18 frames, which is too many to count")
    expect run_command("convert 1000000000000000000@24 --to 25") == refuses(
      1,
      "1000000000000000000@24: that's more than 10^18 frames, which is too many to count",
    )
  })
}

test "a bad command line exits with 2" with scenarios {
  with_tool(() => {
    expect run_command("convert 1 --rate 30df")
      == refuses(2, "--rate 30df: drop-frame timecode only exists at 29.97, 59.94 and 119.88")
    expect run_command("convert 1@24 --to 0")
      == refuses(2, "--to 0: a rate's numbers have to be from 1 to 4294967295")
    expect run_command("convert 1@24 --film 70mm")
      == refuses(2, "--film has to be one of 35mm, 16mm (see --help)")
  })
}

test "shots shows each shot's range, its length and its range with handles" with scenarios {
  with_tool(() => {
    write_file("reel.txt", "# Reel 1\r\nsh010 01:00:00:00 01:00:04:00\r\n\r\nsh020 3 6+05")
    expect run_command("shots reel.txt -r 24") == prints("""
      sh010 at 24           in          out       length    handle in   handle out
        timecode   01:00:00:00  01:00:04:00  00:00:04:00  00:59:59:16  01:00:04:08
        frames           86400        86496           96        86392        86504
        35mm           5400+00      5406+00         6+00      5399+08      5406+08

      sh020 at 24           in          out       length       handle in   handle out
        timecode   00:00:00:03  00:00:04:05  00:00:04:02  23:59:59:19-1d  00:00:04:13
        frames               3          101           98              -5          109
        35mm              0+03         6+05         6+02           -0+05         6+13
      """)
    expect run_command("shots") == CommandResult {}
  })
}

test "a comment ends with its line, in a list whose lines end with a lone CR" with scenarios {
  with_tool(() => {
    expect run_command("shots -r 24", input: "# Reel 1\ra 0 10\rb 10 20\r")
      == run_command("shots -r 24", input: "a 0 10\nb 10 20\n")
    expect run_command("shots -r 24", input: "a 0 10 # retake\rb 10 20\r")
      == run_command("shots -r 24", input: "a 0 10\nb 10 20\n")
  })
}

test "lists that each begin with a byte-order mark can be joined" with scenarios {
  with_tool(() => {
    expect run_command("shots -r 24", input: "\u{feff}a 0 10\n\u{feff}#cut 10 20\n")
      == run_command("shots -r 24", input: "a 0 10\n")
    expect run_command("shots -r 24", input: "\u{feff}a 0 10\n\u{feff}# The last reel\n")
      == run_command("shots -r 24", input: "a 0 10\n")
  })
}

test "shots --to rounds outward, and says by how much" with scenarios {
  with_tool(() => {
    arguments = "shots - -r 24 --to 25 --inclusive --handles 2 --film 16mm"
    expect run_command(arguments, input: "a 25 47\n") == prints("""
      a at 24              in         last       length    handle in  handle last
        timecode  00:00:01:01  00:00:01:23  00:00:00:23  00:00:00:23  00:00:02:01
        frames             25           47           23           23           49
        16mm             0+25         1+07         0+23         0+23         1+09
      a at 25              in         last       length    handle in  handle last
        timecode  00:00:01:01  00:00:01:24  00:00:00:24  00:00:00:23  00:00:02:02
        frames             26           49           24           23           52
        16mm             0+26         1+09         0+24         0+23         1+12
      Rounding outward at 25 adds 1/24 of a frame before the shot and 0 after it.
      """)
    expect run_command(arguments, input: "a 24 24\n").stdout
      .ends_with("adds 0 of a frame before the shot and 23/24 after it.\n")
    expect not run_command(arguments, input: "a 24 47\n").stdout.contains("Rounding")
  })
}

test "shots reports every bad line, and then prints no shots" with scenarios {
  with_tool(() => {
    input = "a 0 10\nb 00:01:00;01 2000\n\nc 10 5\nd 01:00:00;00 01:00:04:00\n"
      + "e 01:00:00;00 01:00:04:00@29.97ndf\n"
    expect run_command("shots -r 29.97", input: input) == refuses(1, """
      line 2: 00:01:00;01: drop-frame skips that label, and starts that minute at frame 02
      timecode: line 4: the out point is before the in point. If it's after midnight, add +1d to its timecode
      timecode: line 5: 01:00:04:00: {needs_df_or_ndf}
      timecode: line 6: the in point is at 29.97df, but the out point is at 29.97ndf
      timecode: 4 bad lines, so no shots were printed
      """)
    expect run_command("shots nowhere") == refuses(2, `"nowhere": no such file or folder`)
  })
}

test "shots says what's wrong with a line that isn't a shot" with scenarios {
  with_tool(() => {
    expect run_command("shots -r 24", input: concat(["a 5 5\nb 5\n", [0xff]])) == refuses(1, """
      line 1: the shot has no frames. If its out point is its last frame, give --inclusive
      timecode: line 2: expected a one-word name, an in point and an out point
      timecode: line 3: the line isn't UTF-8
      timecode: 3 bad lines, so no shots were printed
      """)
  })
}

test "a shot is refused if its handles or its new frames can't be counted" with scenarios {
  with_tool(() => {
    input = "a 0 10\nb 999999999999999990 999999999999999999\n"
    flags = each("--handles 2", "--handles 0 --to 25")
    expect run_command("shots -r 24 {flags}", input: input) == refuses(1, """
      line 2: that's more than 10^18 frames, which is too many to count
      timecode: 1 bad line, so no shots were printed
      """)
  })
}

// Unicode's line breaks.
table LineEnding      | characters: Str {
  lf                  | "\n"
  cr_lf               | "\r\n"
  cr                  | "\r"
  vertical_tab        | "\u{b}"
  form_feed           | "\u{c}"
  next_line           | "\u{85}"
  line_separator      | "\u{2028}"
  paragraph_separator | "\u{2029}"
}

// A blank line is a space, so that the endings on its two sides can't join into one CR LF.
table LineKind | is_shot: Bool | is_bad: Bool | template: Str {
  shot         | true          | false        | "NAME 0 10"
  noted_shot   | true          | false        | "NAME 0 10 # retake"
  cut_shot     | false         | false        | "#NAME 0 10"
  heading      | false         | false        | "# Reel 1"
  blank        | false         | false        | " "
  bad          | false         | true         | "NAME 0 # to come"
}

// Where lists are joined, any line may begin with a file's byte-order mark. An empty file adds one.
data DrawnLine { marks: MarkCount, kind: LineKind, ending: LineEnding }

type MarkCount = Int where 0 <= it <= 2

test "each shot is printed, or each bad line is reported, however the lines were saved" (
  lines: List<DrawnLine>,
) with scenarios {
  var input = "", names = List<Text>(), bad_lines = List<Text>()
  for index, line in lines {
    input.add("\u{feff}".repeat(line.marks))
    input.add(line.kind.template.replace("NAME", "sh{index}") + line.ending.characters)
    if line.kind.is_shot { names.push("sh{index}") }
    if line.kind.is_bad { bad_lines.push("timecode: line {index + 1}") }
  }

  with_tool(() => {
    ran = run_command("shots -r 24", input: input)
    expect text_before(" at 24", ran.stdout) == if bad_lines.is_empty() { names } else { [] }
    expect text_before(": expected", ran.stderr) == bad_lines
    expect ran.exit_code == if bad_lines.is_empty() { 0 } else { 1 }
  })
}

// What comes before the marker, in each line that has it.
fn text_before(marker: Str, printed: Str) -> List<Text> {
  printed.lines().filter(line => line.contains(marker)).map(line => "{line.cut_text(marker).0}")
}

test "a colon typed for a semicolon is refused in a sum, unless the rate says ndf" with scenarios {
  with_tool(() => {
    expect run_command("subtract '01:00:04;00' 01:00:00:00 --rate 29.97")
      == refuses(1, "01:00:00:00: {needs_df_or_ndf}")
    expect run_command("subtract '01:00:04;00' 01:00:00:00@29.97ndf --rate 29.97") == prints("""
              rate      timecode      frame     35mm   seconds
              29.97df   01:00:04;00  108012  6750+12  3604.000
      -       29.97ndf  01:00:00:00  108000  6750+00  3603.600
      equals  29.97df   00:00:00;12      12     0+12     0.400
      """)
  })
}

test "a line typed with colons among drop-frame lines is refused" with scenarios {
  with_tool(() => {
    input = "sh010 01:00:00:00 01:00:04:00\nsh020 01:00:04;00 01:00:08;00\n"
    expect run_command("shots --rate 29.97", input: input) == refuses(1, """
      line 1: 01:00:00:00: {needs_df_or_ndf}
      timecode: 1 bad line, so no shots were printed
      """)
  })
}

test "a drop-frame point counts on a bad line too" with scenarios {
  with_tool(() => {
    bad = each("b 00:01:00;00 2000", "b 01:00:00;00", "b 10 5@59.94df", "b 0 00:00:01;00 more")
    ran = run_command("shots -r 29.97", input: "a 01:00:00:00 01:00:04:00\n{bad}\n")
    expect ran.stderr.starts_with("timecode: line 1: 01:00:00:00: {needs_df_or_ndf}\n")
    expect ran.stderr.ends_with("timecode: 2 bad lines, so no shots were printed\n")
  })
}

test "a name, a comment or an unused --rate isn't a drop-frame value" with scenarios {
  with_tool(() => {
    shot = "01:00:00:00@29.97 01:00:04:00@29.97"
    input = each("a;b {shot}", "a@29.97df {shot}", "a {shot} # 1;00", "# 01:00:00;00\na {shot}")
    expect run_command("shots -r {each("29.97", "29.97df")}", input: input).exit_code == 0
  })
}

test "a sum is refused just when it has a drop-frame value and colons at a bare rate" (
  first: TypedValue,
  second: TypedValue,
  more: List<TypedValue>,
) with scenarios {
  values = [first, second] + more
  (group, options) = (values.map(value => value.typing), Options { rate: first.typing.rate.text() })
  with_tool(() => {
    ran = sum_command(each(Sum.all), values.map(value => value.operand(group)), options).run()
    if values.first_where(value => value.typing.is_refused(group)) is some(bad) {
      typed = bad.operand(group).text(options)
      reason = if typed.has(':') { needs_df_or_ndf } else { digits_need_df_or_ndf }
      expect ran == refuses(1, "{typed}: {reason}")
    } else {
      expect ran.exit_code == 0
    }
  })
}

test "each line with colons at a bare rate is reported if the list has a drop-frame value" (
  first: TypedShot,
  more: List<TypedShot>,
) with scenarios {
  list = [first] + more
  group = group_of(list)
  var bad_lines = List<Text>()
  for index, shot in list {
    if shot.typing.is_refused(group) { bad_lines.push("{index + 1}") }
  }

  with_tool(() => {
    ran = shots_command(listed(list), Options { rate: first.typing.start.rate.text() }).run()
    reports = ran.stderr.lines().filter_map(line => line.strip_prefix("timecode: line "))
    expect reports.map(message => "{message.cut(':').0}") == bad_lines
    expect ran.exit_code == if bad_lines.is_empty() { 0 } else { 1 }
    expect ran.stdout.is_empty() == not bad_lines.is_empty()
  })
}

test "a frame number added to a drop-frame timecode gives one label in either order"
    with scenarios {
  with_tool(() => {
    operands = each("'01:00:00;00' 100", "100 '01:00:00;00'", "6+04 '01:00:00;00'")
    rows = printed_lines("add {operands} --rate 29.97")
    expect rows[3] == "equals 29.97df 01:00:03;10 107992 6749+08 3603.333"
    expect rows.any(row => row.ends_with("29.97df 00:00:03;10 100 6+04 3.337"))
  })
}

test "a shot in frame numbers is labeled like the drop-frame shots around it" with scenarios {
  with_tool(() => {
    rows = printed_lines("shots --rate 29.97", "sh010 107892 108012\nsh020 01:00:04;00 108132\n")
    expect rows[0] == "sh010 at 29.97df in out length handle in handle out"
    expect rows[1] == "timecode 01:00:00;00 01:00:04;00 00:00:04;00 00:59:59;22 01:00:04;08"
  })
}

// Each line is drawn with its place in the other order.
test "the order of a list's lines changes no table, nor whether it's refused" (
  drawn: List<(TypedShot, u8)>,
  rate: TypedRate,
  to: TypedRate?,
) with scenarios {
  shots = drawn.map(((shot, _)) => shot)
  list = listed(shots)
  other_order = List.filled_by(list.size, at => at).sorted_by(at => drawn[at].1)
  to_option = to.map(typed => To.typed_for_list(typed, group_of(shots)))
  options = Options { rate: rate.text(), to: to_option }

  with_tool(() => {
    ran = shots_command(list, options).run()
    moved = shots_command(other_order.map(at => list[at]), options).run()
    expect moved.exit_code == ran.exit_code
    expect sorted_tables(moved.stdout) == sorted_tables(ran.stdout)
  })
}

fn sorted_tables(printed: Str) -> List<Text> {
  printed.trim().split_text("\n\n").map(shown => "{shown}").sorted()
}

test "convert takes each value on its own, and a bare --to follows it" with scenarios {
  with_tool(() => {
    expect run_command("convert '01:00:00;00' 01:00:00:00 --rate 29.97 --to 59.94") == prints("""
              rate     timecode      frame      35mm   seconds
      value   29.97df  01:00:00;00  107892   6743+04  3599.996
      equals  59.94df  01:00:00;00  215784  13486+08  3599.996

              rate      timecode      frame      35mm   seconds
      value   29.97ndf  01:00:00:00  108000   6750+00  3603.600
      equals  59.94ndf  01:00:00:00  216000  13500+00  3603.600
      """)
  })
}

test "a bare --to follows the total" with scenarios {
  with_tool(() => {
    expect run_command("add 100 '01:00:00;00' --rate 29.97 --to 59.94") == prints("""
              rate     timecode      frame      35mm   seconds
              29.97df  00:00:03;10     100      6+04     3.337
      +       29.97df  01:00:00;00  107892   6743+04  3599.996
      equals  29.97df  01:00:03;10  107992   6749+08  3603.333
      equals  59.94df  01:00:03;20  215984  13499+00  3603.333
      """)
  })
}

test "a bare --to follows the list, or a shot's ndf" with scenarios {
  with_tool(() => {
    input = """
      sh010 107892 108012
      sh020 01:00:04;00 01:00:08;00
      old 01:00:00:00@29.97ndf 01:00:04:00@29.97ndf
      """
    expect run_command("shots --rate 29.97 --to 59.94", input: input) == prints("""
      sh010 at 29.97df           in          out       length    handle in   handle out
        timecode        01:00:00;00  01:00:04;00  00:00:04;00  00:59:59;22  01:00:04;08
        frames               107892       108012          120       107884       108020
        35mm                6743+04      6750+12         7+08      6742+12      6751+04
      sh010 at 59.94df           in          out       length    handle in   handle out
        timecode        01:00:00;00  01:00:04;00  00:00:04;00  00:59:59;44  01:00:04;16
        frames               215784       216024          240       215768       216040
        35mm               13486+08     13501+08        15+00     13485+08     13502+08

      sh020 at 29.97df           in          out       length    handle in   handle out
        timecode        01:00:04;00  01:00:08;00  00:00:04;00  01:00:03;22  01:00:08;08
        frames               108012       108132          120       108004       108140
        35mm                6750+12      6758+04         7+08      6750+04      6758+12
      sh020 at 59.94df           in          out       length    handle in   handle out
        timecode        01:00:04;00  01:00:08;00  00:00:04;00  01:00:03;44  01:00:08;16
        frames               216024       216264          240       216008       216280
        35mm               13501+08     13516+08        15+00     13500+08     13517+08

      old at 29.97ndf           in          out       length    handle in   handle out
        timecode       01:00:00:00  01:00:04:00  00:00:04:00  00:59:59:22  01:00:04:08
        frames              108000       108120          120       107992       108128
        35mm               6750+00      6757+08         7+08      6749+08      6758+00
      old at 59.94ndf           in          out       length    handle in   handle out
        timecode       01:00:00:00  01:00:04:00  00:00:04:00  00:59:59:44  01:00:04:16
        frames              216000       216240          240       215984       216256
        35mm              13500+00     13515+00        15+00     13499+00     13516+00
      """)
  })
}

test "drop-frame carries from one speed to another, but not through 24" with scenarios {
  with_tool(() => {
    expect printed_lines("convert '00:00:00;000@119.88' --to 29.97")[2]
      .starts_with("equals 29.97df")
    expect printed_lines("add 0@59.94 0+00@29.97df --to 29.97")[4].starts_with("equals 29.97df")
    expect printed_lines("add 0@24 0+00@29.97df --to 29.97")[4].starts_with("equals 29.97ndf")
  })
}

test "a --to with df or ndf does what it says, and gets no value refused" with scenarios {
  with_tool(() => {
    expect run_command("convert '01:00:00;00' --rate 29.97 --to 59.94ndf") == prints("""
              rate      timecode      frame      35mm   seconds
      value   29.97df   01:00:00;00  107892   6743+04  3599.996
      equals  59.94ndf  00:59:56:24  215784  13486+08  3599.996
      """)
    expect run_command("subtract 01:00:04:00 01:00:00:00 --rate 29.97 --to 29.97df") == prints("""
              rate      timecode      frame     35mm   seconds
              29.97ndf  01:00:04:00  108120  6757+08  3607.604
      -       29.97ndf  01:00:00:00  108000  6750+00  3603.600
      equals  29.97ndf  00:00:04:00     120     7+08     4.004
      equals  29.97df   00:00:04;00     120     7+08     4.004
      """)
  })
}

test "a place's frame number, feet and seconds count from the start" with scenarios {
  with_tool(() => {
    arguments = "convert 01:00:00:00 1101 6+04 00:59:58:00 --rate 24"
      + " --start 01:00:00:00 --first-frame 1001"
    expect run_command(arguments) == prints("""
             rate  timecode     frame  35mm  seconds
      value  24    01:00:00:00   1001  0+00    0.000

             rate  timecode     frame  35mm  seconds
      value  24    01:00:04:04   1101  6+04    4.167

             rate  timecode     frame  35mm  seconds
      value  24    01:00:04:04   1101  6+04    4.167

             rate  timecode     frame   35mm  seconds
      value  24    00:59:58:00    953  -3+00   -2.000
      """)
  })
}

test "the --to rate may have a start of its own, and the note counts from it" with scenarios {
  with_tool(() => {
    arguments = "convert 1043 --rate 23.976 --start 01:00:00:00 --first-frame 1001"
      + " --to 44100 --to-start 00:00:00:00 --to-first-frame 0"
    expect run_command(arguments) == prints("""
               rate    timecode        frame     35mm  seconds
      value    23.976  01:00:01:18      1043     2+10    1.752
      between  44100   00:00:01:33152  77252  4828+04    1.752
      and      44100   00:00:01:33153  77253  4828+05    1.752
      At 44100 it lands 7/40 of the way from frame 77252 to 77253.
      """)
  })
}

test "a sum adds lengths to a place" with scenarios {
  with_tool(() => {
    arguments = "add 1025 00:00:02:00 6+08 12 --rate 24 --start 01:00:00:00 --first-frame 1001"
      + " --to 25 --to-start 10:00:00:00"
    expect run_command(arguments) == prints("""
               rate  timecode     frame   35mm  seconds
               24    01:00:01:00   1025   1+08    1.000
      +        24    00:00:02:00     48   3+00    2.000
      +        24    00:00:04:08    104   6+08    4.333
      +        24    00:00:00:12     12   0+12    0.500
      equals   24    01:00:07:20   1189  11+12    7.833
      between  25    10:00:07:20   1196  12+03    7.800
      and      25    10:00:07:21   1197  12+04    7.840
      At 25 it lands 5/6 of the way from frame 1196 to 1197.
      """)
  })
}

test "a start may be on the day before" with scenarios {
  with_tool(() => {
    arguments = "subtract 00:00:00:00 12 --rate 25 --start 23:59:50:00-1d"
    expect run_command(arguments) == prints("""
              rate  timecode        frame   35mm  seconds
              25    00:00:00:00       250  15+10   10.000
      -       25    00:00:00:12        12   0+12    0.480
      equals  25    23:59:59:13-1d    238  14+14    9.520
      """)
  })
}

test "a change of rate keeps the time since the start, and may renumber a reel" with scenarios {
  with_tool(() => {
    reel = "convert 01:00:00:00 --rate 23.976 --start 01:00:00:00 --first-frame 1001"
    expect printed_lines("{reel} --to 25")[2] == "equals 25 01:00:00:00 1001 0+00 0.000"
    expect printed_lines("{reel} --to 23.976 --to-first-frame 1")[2]
      == "equals 23.976 01:00:00:00 1 0+00 0.000"
  })
}

test "a start that a rate doesn't have exits with 1, and is named as it was written"
    with scenarios {
  with_tool(() => {
    expect run_command("convert 100 --rate 24 --start 01:01:00:00 --to 29.97df")
      == refuses(1, "100: the start 01:01:00:00 can't be used at 29.97df: {skipped_label}")
    expect run_command("convert 100 --rate 29.97 --start '01:00:00;00'")
      == refuses(1, "100: the start 01:00:00;00 can't be used at 29.97ndf: {semicolon_at_non_drop}")
    expect run_command("convert 0@25 0@24 --start 1:0:0:24") == refuses(
      1,
      "0@24: the start 1:0:0:24 can't be used at 24: at 24 a second's frames run from 0 to 23",
    )
    expect run_command("add 0 1 --rate 24 --to 29.97 --to-start '1;0:0:0'") == refuses(
      1,
      "the total: the start 1;0:0:0 can't be used at 29.97ndf: {semicolon_at_non_drop}",
    )
  })
}

test "a start's semicolon is only ignored where the label is carried over" with scenarios {
  with_tool(() => {
    to = each("24", "29.97ndf")
    reel = "convert 0 --rate 29.97df --start '01:00:00;00' --to {to}"
    expect printed_lines(reel)[2] == "equals {to} 01:00:00:00 0 0+00 0.000"
    expect run_command("{reel} --to-start '01:00:00;00'")
      == refuses(1, "0: the start 01:00:00;00 can't be used at {to}: {semicolon_at_non_drop}")
  })
}

test "a sum's start is only read at its first value's rate and numbering" with scenarios {
  with_tool(() => {
    expect printed_lines("add 0@30 24@24 --start 01:00:00:29")[3]
      == "equals 30 01:00:01:29 30 1+14 1.000"
    expect printed_lines(
      "add 0 '00:00:01;00' --rate 29.97 --start {each("1:0:0:0", "'1:0:0;0'")}"
    )[3] == "equals 29.97df 01:00:01;00 30 1+14 1.001"
  })
}

test "a start or a first frame that's bad at every rate exits with 2" with scenarios {
  with_tool(() => {
    command = each("convert 1@24", "add 1@24 1@24", "subtract 1@24 1@24", "shots")
    for option in ["--start", "--to-start"] {
      for (text, reason) in [
        ("1001", "a start is a timecode, such as 01:00:00:00"),
        ("1:0:0:0@24", "a start has no @, since it's read at the rate of what it's used with"),
        ("1:60:0:0", "minutes run from 0 to 59"),
      ] {
        expect run_command("{command} --to 25 {option} {text}")
          == refuses(2, "{option} {text}: {reason}")
      }
    }

    for option in ["--first-frame", "--to-first-frame"] {
      for number in ["-1", "1.5", "x", "1000000000000000001", "99999999999999999999"] {
        ran = run_command("{command} --to 25 {option} {number}")
        expect ran.exit_code == 2 and ran.stdout == "" and ran.stderr.contains(option)
      }
    }

    expect run_command("{command} --to-start 00:00:00:00") == refuses(2, "--to-start needs --to")
    expect run_command("{command} --to-first-frame 0") == refuses(2, "--to-first-frame needs --to")
  })
}

test "the largest first frame is accepted, and a frame number past it isn't" with scenarios {
  with_tool(() => {
    reel = "--rate 24 --first-frame 1000000000000000000"
    expect printed_lines("convert 0+00 {reel}")[1]
      == "value 24 00:00:00:00 1000000000000000000 0+00 0.000"
    expect run_command("convert 0+01 {reel}")
      == refuses(1, "0+01: that's more than 10^18 frames, which is too many to count")
  })
}

test "each command's help lists the options for a start" with scenarios {
  with_tool(() => {
    help = run_command("{each("", "convert", "add", "subtract", "shots")} --help").stdout
    for option in ["start TIMECODE", "first-frame N", "to-start TIMECODE", "to-first-frame N"] {
      expect help.contains("  --{option}  ")
    }
  })
}

test "a shot's points count from the start, and its length from zero" with scenarios {
  with_tool(() => {
    arguments = "shots --rate 23.976 --to 25 --start 01:00:00:00 --first-frame 1001"
    input = "sh010 01:00:00:00 01:00:04:05\nsh020 1102 14+04\n"
    expect run_command(arguments, input: input) == prints("""
      sh010 at 23.976           in          out       length    handle in   handle out
        timecode       01:00:00:00  01:00:04:05  00:00:04:05  00:59:59:16  01:00:04:13
        frames                1001         1102          101          993         1110
        35mm                  0+00         6+05         6+05        -0+08         6+13
      sh010 at 25               in          out       length    handle in   handle out
        timecode       01:00:00:00  01:00:04:06  00:00:04:06  00:59:59:16  01:00:04:14
        frames                1001         1107          106          992         1115
        35mm                  0+00         6+10         6+10        -0+09         7+02
      Rounding outward at 25 adds 0 of a frame before the shot and 659/960 after it.

      sh020 at 23.976           in          out       length    handle in   handle out
        timecode       01:00:04:05  01:00:09:12  00:00:05:07  01:00:03:21  01:00:09:20
        frames                1102         1229          127         1094         1237
        35mm                  6+05        14+04         7+15         5+13        14+12
      sh020 at 25               in          out       length    handle in   handle out
        timecode       01:00:04:05  01:00:09:13  00:00:05:08  01:00:03:21  01:00:09:22
        frames                1106         1239          133         1097         1248
        35mm                  6+09        14+14         8+05         6+00        15+07
      Rounding outward at 25 adds 301/960 of a frame before the shot and 21/80 after it.
      """)
  })
}

test "both ends of a shot count from one start, which is numbered as the shot is" with scenarios {
  with_tool(() => {
    arguments = "shots --rate 29.97 --start '01:00:00;00'"
      + " --to 24 --inclusive --film 16mm --first-frame 1"
    input = "a 01:00:59;20 01:01:00;05\nb 1@29.97ndf 01:00:01;29\n"
    expect run_command(arguments, input: input) == prints("""
      a at 29.97df           in         last       length    handle in  handle last
        timecode    01:00:59;20  01:01:00;05  00:00:00;14  01:00:59;12  01:01:00;13
        frames             1791         1804           14         1783         1812
        16mm              44+30        45+03         0+14        44+22        45+11
      a at 24                in         last       length    handle in  handle last
        timecode    01:00:59:17  01:01:00:04  00:00:00:12  01:00:59:11  01:01:00:11
        frames             1434         1445           12         1428         1452
        16mm              35+33        36+04         0+12        35+27        36+11
      Rounding outward at 24 adds 54/125 of a frame before the shot and 223/625 after it.

      b at 29.97df           in         last       length    handle in  handle last
        timecode    01:00:00;00  01:00:01;29  00:00:02;00  00:59:59;22  01:00:02;07
        frames                1           60           60           -7           68
        16mm               0+00         1+19         1+20        -0+08         1+27
      b at 24                in         last       length    handle in  handle last
        timecode    01:00:00:00  01:00:02:00  00:00:02:01  00:59:59:17  01:00:02:06
        frames                1           49           49           -6           55
        16mm               0+00         1+08         1+09        -0+07         1+14
      Rounding outward at 24 adds 0 of a frame before the shot and 119/125 after it.
      """)
  })
}

test "a shot's ends are put in order once they both count from the start" with scenarios {
  with_tool(() => {
    arguments = "shots --rate 24 --start 01:00:00:00 --first-frame 1001"
    expect printed_lines(arguments, "a 01:00:00:00 0+01\n")[2] == "frames 1001 1002 1 993 1010"
    expect run_command(arguments, input: "a 1001 01:00:00:00\nb 0+00 1000\n") == refuses(1, """
      line 1: the shot has no frames. If its out point is its last frame, give --inclusive
      timecode: line 2: the out point is before the in point. If it's after midnight, add +1d to its timecode
      timecode: 2 bad lines, so no shots were printed
      """)
  })
}

test "each shot that can't use a start is a bad line" with scenarios {
  with_tool(() => {
    input = "a 0@29.97ndf 9\nb 0@29.97df 9\n# c\nd 0@29.97ndf 9\n"
    flags = each("--start '1:0:0;0'", "--to 29.97 --to-start '1:0:0;0'")
    expect run_command("shots --rate 29.97 {flags}", input: input) == refuses(1, """
      line 1: the start 1:0:0;0 can't be used at 29.97ndf: {semicolon_at_non_drop}
      timecode: line 4: the start 1:0:0;0 can't be used at 29.97ndf: {semicolon_at_non_drop}
      timecode: 2 bad lines, so no shots were printed
      """)
    expect run_command("shots --rate 24 {flags}", input: "# No shots\n") == CommandResult {}
  })
}

test "a shot is refused if a handle's frame number can't be counted" with scenarios {
  with_tool(() => {
    arguments = "shots --rate 24 --first-frame 1000000000000000000 --inclusive"
    expect printed_lines("{arguments} --handles 0", "a -0+01 0+00\n")[3]
      == "35mm -0+01 0+00 0+02 -0+01 0+00"
    expect run_command("{arguments} --handles 1", input: "a -0+01 0+00\n") == refuses(1, """
      line 1: that's more than 10^18 frames, which is too many to count
      timecode: 1 bad line, so no shots were printed
      """)
  })
}

test "a start is refused just where the model can't use it, with its label and the rate" (
  speed: Speed,
  to: Speed,
  reel: Reel,
) with scenarios {
  is_start_bad = reel.find_start(speed) is none
  (label, at) = if is_start_bad { (reel.start, speed) } else { (reel.to_start else reel.start, to) }

  with_tool(() => {
    command = each("convert 0", "add 0 1@25", "subtract 0 1@25", "shots")
    options = Options { rate: speed.written, to: :exact(to), film: :wide, reel }
    ran = run_command(options.arguments(command), input: "a 0 1\n")
    if is_start_bad or reel.find_to_start(speed, to) is none {
      expect ran.exit_code == 1 and ran.stdout == ""
      expect label is some(bad)
        and ran.stderr.contains("the start {bad.text()} can't be used at {at.written}: ")
    } else {
      expect ran.exit_code == 0
    }
  })
}

test "moving a shot with its start changes only its points' timecodes" (
  drawn: ExactShot,
  start_frame: i32,
  move: i32,
  number: u32,
  to: Speed,
) with scenarios {
  speed = drawn.in_point.speed
  options = Options { rate: speed.written, to: :exact(to) }
  with_tool(() => {
    tables = [0, Int(move)].map(by => {
      start = Zero { frame: start_frame + by, number }
      var shot = drawn.listed("a")
      shot.first.frame += by
      shot.last.frame += by
      label = start.spelled(start.frame, :timecode, speed, :wide)
      reel = "--start '{label}' --first-frame {number} --to-start 10:00:00:00"
      var rows = printed_lines("{options.arguments("shots")} {reel}", shot.line(options, start))

      // Of the timecodes at its own rate, only the length is kept.
      rows[1] = "{rows[1].words().list()[3]}"
      rows
    })

    expect tables[0] == tables[1]
  })
}

test "a start's frames carry over to --to as the same part of a second" with scenarios {
  with_tool(() => {
    arguments = "convert 00:59:59:00@24 00:59:59:00@48 --start 00:59:58:12 --to 48000"
    expect run_command(arguments) == prints("""
              rate   timecode        frame     35mm  seconds
      value   24     00:59:59:00        12     0+12    0.500
      equals  48000  00:59:59:00000  24000  1500+00    0.500

              rate   timecode        frame     35mm  seconds
      value   48     00:59:59:00        36     2+04    0.750
      equals  48000  00:59:59:00000  36000  2250+00    0.750
      """)
  })
}

const between_frames_at_25 =
  "the start 00:59:58:12 can't be used at 25: it falls between two frames there, so give --to-start"

test "a start that would fall between two frames at --to needs --to-start" with scenarios {
  with_tool(() => {
    reel = "--rate 24 --start 00:59:58:12 --to 25"
    expect run_command("convert 00:59:59:00 {reel}")
      == refuses(1, "00:59:59:00: {between_frames_at_25}")
    expect run_command("add 0 1@50 {reel}") == refuses(1, "the total: {between_frames_at_25}")
    expect run_command("shots {reel}", input: "a 0 9\nb 0@50 9@50\nc 0 9\n") == refuses(1, """
      line 1: {between_frames_at_25}
      timecode: line 3: {between_frames_at_25}
      timecode: 2 bad lines, so no shots were printed
      """)
    expect printed_lines("convert 0 {reel} --to-start 00:59:58:12")[2]
      == "equals 25 00:59:58:12 0 0+00 0.000"
  })
}

type WholeRate = Int where 1 <= it <= 60

// At whole rates, timecode keeps the clock's time, so the start can't matter to it.
test "between whole rates, a start that's carried over never moves a timecode" (
  from: WholeRate,
  to: WholeRate,
  start_frame: u8,
  frame: u8,
) with scenarios {
  arguments = "convert 01:00:00:{frame % from} --rate {from} --to {to}"
  with_start = "{arguments} --start 00:59:58:{start_frame % from}"
  with_tool(() => {
    if start_frame % from * to % from == 0 {
      labels = [arguments, with_start].map(run => "{printed_lines(run)[2].words().list()[2]}")
      expect labels[0] == labels[1]
    } else {
      ran = run_command(with_start)
      expect ran.exit_code == 1 and ran.stdout == "" and ran.stderr.contains("give --to-start")
    }
  })
}

test "a bare --to is drop-frame all through a drop-frame list, but for a shot with ndf"
    with scenarios {
  with_tool(() => {
    input = """
      b 00:59:59:00@24 01:00:04:00@24
      a 01:00:00;00 01:00:04;00
      old 01:00:00:00@29.97ndf 01:00:04:00@29.97ndf
      """
    expect run_command("shots --rate 29.97 --to 29.97", input: input) == prints("""
      b at 24                in          out       length    handle in   handle out
        timecode    00:59:59:00  01:00:04:00  00:00:05:00  00:59:58:16  01:00:04:08
        frames            86376        86496          120        86368        86504
        35mm            5398+08      5406+00         7+08      5398+00      5406+08
      b at 29.97df           in          out       length    handle in   handle out
        timecode    00:59:59;00  01:00:04;00  00:00:05;00  00:59:58;20  01:00:04;10
        frames           107862       108012          150       107852       108022
        35mm            6741+06      6750+12         9+06      6740+12      6751+06
      Rounding outward at 29.97df adds 138/1001 of a frame before the shot and 12/1001 after it.

      a at 29.97df           in          out       length    handle in   handle out
        timecode    01:00:00;00  01:00:04;00  00:00:04;00  00:59:59;22  01:00:04;08
        frames           107892       108012          120       107884       108020
        35mm            6743+04      6750+12         7+08      6742+12      6751+04
      a at 29.97df           in          out       length    handle in   handle out
        timecode    01:00:00;00  01:00:04;00  00:00:04;00  00:59:59;22  01:00:04;08
        frames           107892       108012          120       107884       108020
        35mm            6743+04      6750+12         7+08      6742+12      6751+04

      old at 29.97ndf           in          out       length    handle in   handle out
        timecode       01:00:00:00  01:00:04:00  00:00:04:00  00:59:59:22  01:00:04:08
        frames              108000       108120          120       107992       108128
        35mm               6750+00      6757+08         7+08      6749+08      6758+00
      old at 29.97ndf           in          out       length    handle in   handle out
        timecode       01:00:00:00  01:00:04:00  00:00:04:00  00:59:59:22  01:00:04:08
        frames              108000       108120          120       107992       108128
        35mm               6750+00      6757+08         7+08      6749+08      6758+00
      """)
  })
}

// The ways to write a point that don't say ndf. Each _ is a number of seconds.
table Point | template: Str {
  film      | "0:0:_:0@24"
  sound     | "_+00@48000"
  bare      | "_@29.97"
  semicolon | "0:0:_;0@29.97"
  with_df   | "_@59.94df"
}

test "with no ndf, a bare --to numbers every shot of a list the same way" (points: List<Point>)
    with scenarios {
  lines =
    points.map(point => "a {point.template.replace("_", "1")} {point.template.replace("_", "2")}")
  with_tool(() => {
    rows = printed_lines("shots --to 119.88", lines.join("\n"))
    counts = ["df", "ndf"].map(suffix => rows.count(row => row.starts_with("a at 119.88{suffix} ")))
    expect counts.has(points.size) and counts.has(0)
  })
}

test "a shot's ndf only keeps a bare --to non-drop at a speed that has drop-frame" with scenarios {
  with_tool(() => {
    (rate, to, numbered) = each(
      ("24ndf", "29.97", "29.97df"),
      ("59.94ndf", "29.97", "29.97ndf"),
      ("24", "29.97ndf", "29.97ndf"),
    )
    rows = printed_lines("shots --rate {rate} --to {to}", "a 0 24\nb 0@29.97df 30@29.97df\n")
    expect rows[4].starts_with("a at {numbered} ")
  })
}

test "a comment that's indented with a no-break space is passed over" with scenarios {
  with_tool(() => {
    input = "\u{a0}#old 100 200\n\u{3000}\nsh010\u{3000}100\u{a0}200\u{2009}#\u{202f}retake\n"
    expect run_command("shots --rate 24", input: input) == prints("""
      sh010 at 24           in          out       length    handle in   handle out
        timecode   00:00:04:04  00:00:08:08  00:00:04:04  00:00:03:20  00:00:08:16
        frames             100          200          100           92          208
        35mm              6+04        12+08         6+04         5+12        13+00
      """)
  })
}

const other_spaces = "\u{a0}\u{1680}\u{2000}\u{2001}\u{2002}\u{2003}\u{2004}\u{2005}\u{2006}"
  + "\u{2007}\u{2008}\u{2009}\u{200a}\u{202f}\u{205f}\u{3000}"

test "each kind of space does in a list just what a plain one does" with scenarios {
  with_tool(() => {
    input = each(
      " #old 0 10\n \n  a 0  10 \nb 0 10 # retake\n",
      "a 0 10\n #old 0:0:0;0 0:0:1;0\n",
      "a 0 10\nb 0:0:0;0 0:0:1;0\n",
      "two words 0 10\n",
    )
    plain = run_command("shots --rate 29.97", input: input)
    for space in other_spaces.chars {
      expect run_command("shots --rate 29.97", input: input.replace(" ", "{space}")) == plain
    }
  })
}
