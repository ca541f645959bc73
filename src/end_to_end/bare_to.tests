// Whether the --to rate is drop-frame, above all when it's bare, with no df or ndf.
import server/scenarios { run_command }
import ../main { printed_lines, prints, with_tool }

test "only ndf after --to makes a drop-frame value non-drop" with scenarios {
  with_tool(() => {
    expect run_command("convert '00:01:00;02' -r 29.97 --to 29.97") == prints("""
              rate     timecode     frame    35mm  seconds
      value   29.97df  00:01:00;02   1800  112+08   60.060
      equals  29.97df  00:01:00;02   1800  112+08   60.060
      """)
    expect run_command("convert '00:01:00;02' -r 29.97 --to 29.97ndf") == prints("""
              rate      timecode     frame    35mm  seconds
      value   29.97df   00:01:00;02   1800  112+08   60.060
      equals  29.97ndf  00:01:00:00   1800  112+08   60.060
      """)
  })
}

test "a --to with df or ndf does what it says, and gets no value refused" with scenarios {
  with_tool(() => {
    expect run_command("convert '01:00:00;00' --rate 29.97 --to 59.94ndf") == prints("""
              rate      timecode      frame      35mm   seconds
      value   29.97df   01:00:00;00  107892   6743+04  3599.996
      equals  59.94ndf  00:59:56:24  215784  13486+08  3599.996
      """)
    expect run_command("subtract 01:00:04:00 01:00:00:00 --rate 29.97 --to 29.97df") == prints("""
              rate      timecode      frame     35mm   seconds
              29.97ndf  01:00:04:00  108120  6757+08  3607.604
      -       29.97ndf  01:00:00:00  108000  6750+00  3603.600
      equals  29.97ndf  00:00:04:00     120     7+08     4.004
      equals  29.97df   00:00:04;00     120     7+08     4.004
      """)
  })
}

test "convert takes each value on its own, and a bare --to follows it" with scenarios {
  with_tool(() => {
    expect run_command("convert '01:00:00;00' 01:00:00:00 --rate 29.97 --to 59.94") == prints("""
              rate     timecode      frame      35mm   seconds
      value   29.97df  01:00:00;00  107892   6743+04  3599.996
      equals  59.94df  01:00:00;00  215784  13486+08  3599.996

              rate      timecode      frame      35mm   seconds
      value   29.97ndf  01:00:00:00  108000   6750+00  3603.600
      equals  59.94ndf  01:00:00:00  216000  13500+00  3603.600
      """)
  })
}

test "a bare --to follows the total" with scenarios {
  with_tool(() => {
    expect run_command("add 100 '01:00:00;00' --rate 29.97 --to 59.94") == prints("""
              rate     timecode      frame      35mm   seconds
              29.97df  00:00:03;10     100      6+04     3.337
      +       29.97df  01:00:00;00  107892   6743+04  3599.996
      equals  29.97df  01:00:03;10  107992   6749+08  3603.333
      equals  59.94df  01:00:03;20  215984  13499+00  3603.333
      """)
  })
}

test "drop-frame carries from one speed to another, but not through 24" with scenarios {
  with_tool(() => {
    expect printed_lines("convert '00:00:00;000@119.88' --to 29.97")[2]
      .starts_with("equals 29.97df")
    expect printed_lines("add 0@59.94 0+00@29.97df --to 29.97")[4].starts_with("equals 29.97df")
    expect printed_lines("add 0@24 0+00@29.97df --to 29.97")[4].starts_with("equals 29.97ndf")
  })
}

test "a bare --to follows the list, or a shot's ndf" with scenarios {
  with_tool(() => {
    input = """
      sh010 107892 108012
      sh020 01:00:04;00 01:00:08;00
      old 01:00:00:00@29.97ndf 01:00:04:00@29.97ndf
      """
    expect run_command("shots --rate 29.97 --to 59.94", input: input) == prints("""
      sh010 at 29.97df           in          out       length    handle in   handle out
        timecode        01:00:00;00  01:00:04;00  00:00:04;00  00:59:59;22  01:00:04;08
        frames               107892       108012          120       107884       108020
        35mm                6743+04      6750+12         7+08      6742+12      6751+04
      sh010 at 59.94df           in          out       length    handle in   handle out
        timecode        01:00:00;00  01:00:04;00  00:00:04;00  00:59:59;44  01:00:04;16
        frames               215784       216024          240       215768       216040
        35mm               13486+08     13501+08        15+00     13485+08     13502+08

      sh020 at 29.97df           in          out       length    handle in   handle out
        timecode        01:00:04;00  01:00:08;00  00:00:04;00  01:00:03;22  01:00:08;08
        frames               108012       108132          120       108004       108140
        35mm                6750+12      6758+04         7+08      6750+04      6758+12
      sh020 at 59.94df           in          out       length    handle in   handle out
        timecode        01:00:04;00  01:00:08;00  00:00:04;00  01:00:03;44  01:00:08;16
        frames               216024       216264          240       216008       216280
        35mm               13501+08     13516+08        15+00     13500+08     13517+08

      old at 29.97ndf           in          out       length    handle in   handle out
        timecode       01:00:00:00  01:00:04:00  00:00:04:00  00:59:59:22  01:00:04:08
        frames              108000       108120          120       107992       108128
        35mm               6750+00      6757+08         7+08      6749+08      6758+00
      old at 59.94ndf           in          out       length    handle in   handle out
        timecode       01:00:00:00  01:00:04:00  00:00:04:00  00:59:59:44  01:00:04:16
        frames              216000       216240          240       215984       216256
        35mm              13500+00     13515+00        15+00     13499+00     13516+00
      """)
  })
}

test "a bare --to is drop-frame all through a drop-frame list, but for a shot with ndf"
    with scenarios {
  with_tool(() => {
    input = """
      b 00:59:59:00@24 01:00:04:00@24
      a 01:00:00;00 01:00:04;00
      old 01:00:00:00@29.97ndf 01:00:04:00@29.97ndf
      """
    expect run_command("shots --rate 29.97 --to 29.97", input: input) == prints("""
      b at 24                in          out       length    handle in   handle out
        timecode    00:59:59:00  01:00:04:00  00:00:05:00  00:59:58:16  01:00:04:08
        frames            86376        86496          120        86368        86504
        35mm            5398+08      5406+00         7+08      5398+00      5406+08
      b at 29.97df           in          out       length    handle in   handle out
        timecode    00:59:59;00  01:00:04;00  00:00:05;00  00:59:58;20  01:00:04;10
        frames           107862       108012          150       107852       108022
        35mm            6741+06      6750+12         9+06      6740+12      6751+06
      Rounding outward at 29.97df adds 138/1001 of a frame before the shot and 12/1001 after it.

      a at 29.97df           in          out       length    handle in   handle out
        timecode    01:00:00;00  01:00:04;00  00:00:04;00  00:59:59;22  01:00:04;08
        frames           107892       108012          120       107884       108020
        35mm            6743+04      6750+12         7+08      6742+12      6751+04
      a at 29.97df           in          out       length    handle in   handle out
        timecode    01:00:00;00  01:00:04;00  00:00:04;00  00:59:59;22  01:00:04;08
        frames           107892       108012          120       107884       108020
        35mm            6743+04      6750+12         7+08      6742+12      6751+04

      old at 29.97ndf           in          out       length    handle in   handle out
        timecode       01:00:00:00  01:00:04:00  00:00:04:00  00:59:59:22  01:00:04:08
        frames              108000       108120          120       107992       108128
        35mm               6750+00      6757+08         7+08      6749+08      6758+00
      old at 29.97ndf           in          out       length    handle in   handle out
        timecode       01:00:00:00  01:00:04:00  00:00:04:00  00:59:59:22  01:00:04:08
        frames              108000       108120          120       107992       108128
        35mm               6750+00      6757+08         7+08      6749+08      6758+00
      """)
  })
}

test "a shot's ndf only keeps a bare --to non-drop at a speed that has drop-frame" with scenarios {
  with_tool(() => {
    (rate, to, numbered) = each(
      ("24ndf", "29.97", "29.97df"),
      ("59.94ndf", "29.97", "29.97ndf"),
      ("24", "29.97ndf", "29.97ndf"),
    )
    rows = printed_lines("shots --rate {rate} --to {to}", "a 0 24\nb 0@29.97df 30@29.97df\n")
    expect rows[4].starts_with("a at {numbered} ")
  })
}

// The ways to write a point that don't say ndf. Each _ is a number of seconds.
table Point | template: Str {
  film      | "0:0:_:0@24"
  sound     | "_+00@48000"
  bare      | "_@29.97"
  semicolon | "0:0:_;0@29.97"
  with_df   | "_@59.94df"
}

test "with no ndf, a bare --to numbers every shot of a list the same way" (points: List<Point>)
    with scenarios {
  lines =
    points.map(point => "a {point.template.replace("_", "1")} {point.template.replace("_", "2")}")
  with_tool(() => {
    rows = printed_lines("shots --to 119.88", lines.join("\n"))
    counts = ["df", "ndf"].map(suffix => rows.count(row => row.starts_with("a at 119.88{suffix} ")))
    expect counts.has(points.size) and counts.has(0)
  })
}
