// What shots prints, and how it reads a list's lines and words.
import server/scenarios { CommandResult, run_command, write_file }
import ../main { needs_df_or_ndf, prints, refuses, with_tool }

// The tables.

test "shots shows each shot's range, its length and its range with handles" with scenarios {
  with_tool(() => {
    write_file("reel.txt", "# Reel 1\r\nsh010 01:00:00:00 01:00:04:00\r\n\r\nsh020 3 6+05")
    expect run_command("shots reel.txt -r 24") == prints("""
      sh010 at 24           in          out       length    handle in   handle out
        timecode   01:00:00:00  01:00:04:00  00:00:04:00  00:59:59:16  01:00:04:08
        frames           86400        86496           96        86392        86504
        35mm           5400+00      5406+00         6+00      5399+08      5406+08

      sh020 at 24           in          out       length       handle in   handle out
        timecode   00:00:00:03  00:00:04:05  00:00:04:02  23:59:59:19-1d  00:00:04:13
        frames               3          101           98              -5          109
        35mm              0+03         6+05         6+02           -0+05         6+13
      """)
    expect run_command("shots") == CommandResult {}
  })
}

test "a shot may cross midnight, and its handles may reach back past it" with scenarios {
  with_tool(() => {
    list = "\u{feff}# Reel 2\r\nsh010 23:59:58:00 00:00:02:00+1d # over midnight\rsh020 5 6+05\r\n"
    write_file("reel.txt", list)
    expect run_command("shots reel.txt --rate 25 --handles 12") == prints("""
      sh010 at 25           in             out       length    handle in      handle out
        timecode   23:59:58:00  00:00:02:00+1d  00:00:04:00  23:59:57:13  00:00:02:12+1d
        frames         2159950         2160050          100      2159938         2160062
        35mm         134996+14       135003+02         6+04    134996+02       135003+14

      sh020 at 25           in          out       length       handle in   handle out
        timecode   00:00:00:05  00:00:04:01  00:00:03:21  23:59:59:18-1d  00:00:04:13
        frames               5          101           96              -7          113
        35mm              0+05         6+05         6+00           -0+07         7+01
      """)
  })
}

test "shots --to rounds outward, and says by how much" with scenarios {
  with_tool(() => {
    arguments = "shots - -r 24 --to 25 --inclusive --handles 2 --film 16mm"
    expect run_command(arguments, input: "a 25 47\n") == prints("""
      a at 24              in         last       length    handle in  handle last
        timecode  00:00:01:01  00:00:01:23  00:00:00:23  00:00:00:23  00:00:02:01
        frames             25           47           23           23           49
        16mm             0+25         1+07         0+23         0+23         1+09
      a at 25              in         last       length    handle in  handle last
        timecode  00:00:01:01  00:00:01:24  00:00:00:24  00:00:00:23  00:00:02:02
        frames             26           49           24           23           52
        16mm             0+26         1+09         0+24         0+23         1+12
      Rounding outward at 25 adds 1/24 of a frame before the shot and 0 after it.
      """)
    expect run_command(arguments, input: "a 24 24\n").stdout
      .ends_with("adds 0 of a frame before the shot and 23/24 after it.\n")
    expect not run_command(arguments, input: "a 24 47\n").stdout.contains("Rounding")
  })
}

// Bad lines.

test "shots reports every bad line, and then prints no shots" with scenarios {
  with_tool(() => {
    input = "a 0 10\nb 00:01:00;01 2000\n\nc 10 5\nd 01:00:00;00 01:00:04:00\n"
      + "e 01:00:00;00 01:00:04:00@29.97ndf\n"
    expect run_command("shots -r 29.97", input: input) == refuses(1, """
      line 2: 00:01:00;01: drop-frame skips that label, and starts that minute at frame 02
      timecode: line 4: the out point is before the in point. If it's after midnight, add +1d to its timecode
      timecode: line 5: 01:00:04:00: {needs_df_or_ndf}
      timecode: line 6: the in point is at 29.97df, but the out point is at 29.97ndf
      timecode: 4 bad lines, so no shots were printed
      """)
    expect run_command("shots nowhere") == refuses(2, `"nowhere": no such file or folder`)
  })
}

test "shots says what's wrong with a line that isn't a shot" with scenarios {
  with_tool(() => {
    expect run_command("shots -r 24", input: concat(["a 5 5\nb 5\n", [0xff]])) == refuses(1, """
      line 1: the shot has no frames. If its out point is its last frame, give --inclusive
      timecode: line 2: expected a one-word name, an in point and an out point
      timecode: line 3: the line isn't UTF-8
      timecode: 3 bad lines, so no shots were printed
      """)
  })
}

test "a blank line counts in a bad line's number" with scenarios {
  with_tool(() => {
    input = "a 0 10\nb 10 10\nc 20 15\n\nd 0@24 10@25\ne 5\n"
    expect run_command("shots --rate 24", input: input) == refuses(1, """
      line 2: the shot has no frames. If its out point is its last frame, give --inclusive
      timecode: line 3: the out point is before the in point. If it's after midnight, add +1d to its timecode
      timecode: line 5: the in point is at 24, but the out point is at 25
      timecode: line 6: expected a one-word name, an in point and an out point
      timecode: 4 bad lines, so no shots were printed
      """)
  })
}

test "a shot is refused if its handles or its new frames can't be counted" with scenarios {
  with_tool(() => {
    input = "a 0 10\nb 999999999999999990 999999999999999999\n"
    flags = each("--handles 2", "--handles 0 --to 25")
    expect run_command("shots -r 24 {flags}", input: input) == refuses(1, """
      line 2: that's more than 10^18 frames, which is too many to count
      timecode: 1 bad line, so no shots were printed
      """)
  })
}

// Line breaks and byte-order marks.

test "a comment ends with its line, in a list whose lines end with a lone CR" with scenarios {
  with_tool(() => {
    expect run_command("shots -r 24", input: "# Reel 1\ra 0 10\rb 10 20\r")
      == run_command("shots -r 24", input: "a 0 10\nb 10 20\n")
    expect run_command("shots -r 24", input: "a 0 10 # retake\rb 10 20\r")
      == run_command("shots -r 24", input: "a 0 10\nb 10 20\n")
  })
}

test "lists that each begin with a byte-order mark can be joined" with scenarios {
  with_tool(() => {
    expect run_command("shots -r 24", input: "\u{feff}a 0 10\n\u{feff}#cut 10 20\n")
      == run_command("shots -r 24", input: "a 0 10\n")
    expect run_command("shots -r 24", input: "\u{feff}a 0 10\n\u{feff}# The last reel\n")
      == run_command("shots -r 24", input: "a 0 10\n")
  })
}

// Unicode's line breaks.
table LineEnding      | characters: Str {
  lf                  | "\n"
  cr_lf               | "\r\n"
  cr                  | "\r"
  vertical_tab        | "\u{b}"
  form_feed           | "\u{c}"
  next_line           | "\u{85}"
  line_separator      | "\u{2028}"
  paragraph_separator | "\u{2029}"
}

// A blank line is a space, so that the endings on its two sides can't join into one CR LF.
table LineKind | is_shot: Bool | is_bad: Bool | template: Str {
  shot         | true          | false        | "NAME 0 10"
  noted_shot   | true          | false        | "NAME 0 10 # retake"
  cut_shot     | false         | false        | "#NAME 0 10"
  heading      | false         | false        | "# Reel 1"
  blank        | false         | false        | " "
  bad          | false         | true         | "NAME 0 # to come"
}

// Where lists are joined, any line may begin with a file's byte-order mark. An empty file adds one.
data DrawnLine { marks: MarkCount, kind: LineKind, ending: LineEnding }

type MarkCount = Int where 0 <= it <= 2

test "each shot is printed, or each bad line is reported, however the lines were saved" (
  lines: List<DrawnLine>,
) with scenarios {
  var input = "", names = List<Text>(), bad_lines = List<Text>()
  for index, line in lines {
    input.add("\u{feff}".repeat(line.marks))
    input.add(line.kind.template.replace("NAME", "sh{index}") + line.ending.characters)
    if line.kind.is_shot { names.push("sh{index}") }
    if line.kind.is_bad { bad_lines.push("timecode: line {index + 1}") }
  }

  with_tool(() => {
    ran = run_command("shots -r 24", input: input)
    expect text_before(" at 24", ran.stdout) == if bad_lines.is_empty() { names } else { [] }
    expect text_before(": expected", ran.stderr) == bad_lines
    expect ran.exit_code == if bad_lines.is_empty() { 0 } else { 1 }
  })
}

// What comes before the marker, in each line that has it.
fn text_before(marker: Str, printed: Str) -> List<Text> {
  printed.lines().filter(line => line.contains(marker)).map(line => "{line.cut_text(marker).0}")
}

// Spaces.

test "a comment that's indented with a no-break space is passed over" with scenarios {
  with_tool(() => {
    input = "\u{a0}#old 100 200\n\u{3000}\nsh010\u{3000}100\u{a0}200\u{2009}#\u{202f}retake\n"
    expect run_command("shots --rate 24", input: input) == prints("""
      sh010 at 24           in          out       length    handle in   handle out
        timecode   00:00:04:04  00:00:08:08  00:00:04:04  00:00:03:20  00:00:08:16
        frames             100          200          100           92          208
        35mm              6+04        12+08         6+04         5+12        13+00
      """)
  })
}

const other_spaces = "\u{a0}\u{1680}\u{2000}\u{2001}\u{2002}\u{2003}\u{2004}\u{2005}\u{2006}"
  + "\u{2007}\u{2008}\u{2009}\u{200a}\u{202f}\u{205f}\u{3000}"

test "each kind of space does in a list just what a plain one does" with scenarios {
  with_tool(() => {
    input = each(
      " #old 0 10\n \n  a 0  10 \nb 0 10 # retake\n",
      "a 0 10\n #old 0:0:0;0 0:0:1;0\n",
      "a 0 10\nb 0:0:0;0 0:0:1;0\n",
      "two words 0 10\n",
    )
    plain = run_command("shots --rate 29.97", input: input)
    for space in other_spaces.chars {
      expect run_command("shots --rate 29.97", input: input.replace(" ", "{space}")) == plain
    }
  })
}
