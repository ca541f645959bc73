// What convert, add and subtract print, and how they refuse a value or an option.
import server/scenarios { run_command }
import ../main { prints, refuses, with_tool }

test "convert shows each value in every notation" with scenarios {
  with_tool(() => {
    expect run_command("convert '01:02:03;04@29.97' -1+08 --rate 24 --film 16mm") == prints("""
             rate     timecode      frame     16mm   seconds
      value  29.97df  01:02:03;04  111582  2789+22  3723.119

             rate  timecode        frame   16mm  seconds
      value  24    23:59:58:00-1d    -48  -1+08   -2.000
      """)
  })
}

test "a rate is printed by its name or in lowest terms, and needn't be whole" with scenarios {
  with_tool(() => {
    arguments = "convert 01:00:00:00@12.5 100@48000/2002 '00:01:00;008@119.88' 107@100/3"
    expect run_command(arguments) == prints("""
             rate  timecode     frame     35mm   seconds
      value  12.5  01:00:00:00  46800  2925+00  3744.000

             rate    timecode     frame  35mm  seconds
      value  23.976  00:00:04:04    100  6+04    4.171

             rate      timecode      frame    35mm  seconds
      value  119.88df  00:01:00;008   7200  450+00   60.060

             rate   timecode     frame  35mm  seconds
      value  100/3  00:00:03:05    107  6+11    3.210
      """)
  })
}

test "--to shows the frame that a value lands on, or the two that it lands between" with scenarios {
  with_tool(() => {
    expect run_command("convert 90+00@24 01:00:00:00@23.976 --to 25") == prints("""
              rate  timecode     frame   35mm  seconds
      value   24    00:01:00:00   1440  90+00   60.000
      equals  25    00:01:00:00   1500  93+12   60.000

              rate    timecode     frame     35mm   seconds
      value   23.976  01:00:00:00  86400  5400+00  3603.600
      equals  25      01:00:03:15  90090  5630+10  3603.600
      """)
    expect run_command("convert 01:00:00:00@23.976 --to 24") == prints("""
               rate    timecode     frame     35mm   seconds
      value    23.976  01:00:00:00  86400  5400+00  3603.600
      between  24      01:00:03:14  86486  5405+06  3603.583
      and      24      01:00:03:15  86487  5405+07  3603.625
      At 24 it lands 2/5 of the way from frame 86486 to 86487.
      """)
  })
}

test "add counts frames, and so steps over skipped labels" with scenarios {
  with_tool(() => {
    expect run_command("add '00:00:59;29' 1 -r 29.97") == prints("""
              rate     timecode     frame    35mm  seconds
              29.97df  00:00:59;29   1799  112+07   60.027
      +       29.97df  00:00:00;01      1    0+01    0.033
      equals  29.97df  00:01:00;02   1800  112+08   60.060
      """)
  })
}

test "a total of mixed rates isn't rounded before it's converted" with scenarios {
  with_tool(() => {
    expect run_command("add 1+08@24 1@48 --to 48000") == prints("""
               rate   timecode        frame     35mm  seconds
               24     00:00:01:00        24     1+08    1.000
      +        48     00:00:00:01         1     0+01    0.021
      between  24     00:00:01:00        24     1+08    1.000
      and      24     00:00:01:01        25     1+09    1.042
      equals   48000  00:00:01:01000  49000  3062+08    1.021
      At 24 it lands 1/2 of the way from frame 24 to 25.
      """)
  })
}

test "a total of three rates lands exactly at a fourth" with scenarios {
  with_tool(() => {
    expect run_command("add 1+08@24 1@48 10@25 --to 48000") == prints("""
               rate   timecode        frame     35mm  seconds
               24     00:00:01:00        24     1+08    1.000
      +        48     00:00:00:01         1     0+01    0.021
      +        25     00:00:00:10        10     0+10    0.400
      between  24     00:00:01:10        34     2+02    1.417
      and      24     00:00:01:11        35     2+03    1.458
      equals   48000  00:00:01:20200  68200  4262+08    1.421
      At 24 it lands 1/10 of the way from frame 34 to 35.
      """)
  })
}

test "subtract can go back past midnight" with scenarios {
  with_tool(() => {
    expect run_command("subtract 00:00:01:00 1+08 12 -r 24") == prints("""
              rate  timecode        frame   35mm  seconds
              24    00:00:01:00        24   1+08    1.000
      -       24    00:00:01:00        24   1+08    1.000
      -       24    00:00:00:12        12   0+12    0.500
      equals  24    23:59:59:12-1d    -12  -0+12   -0.500
      """)
  })
}

test "a bad value exits with 1, and nothing else is printed" with scenarios {
  with_tool(() => {
    expect run_command("convert 0 '00:01:00;00' -r 29.97")
      == refuses(1, "00:01:00;00: drop-frame skips that label, and starts that minute at frame 02")
    expect run_command("convert 00:00:00:25@25")
      == refuses(1, "00:00:00:25@25: at 25 a second's frames run from 0 to 24")
    expect run_command("convert 1+16@24")
      == refuses(1, "1+16@24: on 35mm film a foot's frames run from 0 to 15")
    expect run_command("convert 1001")
      == refuses(1, "1001: it has no frame rate, so add one such as @24, or give --rate")
    expect run_command("add 1000000000000000000 1 -r 24")
      == refuses(1, "the total: that's more than 10^18 frames, which is too many to count")
    expect run_command("convert 1000000000000000000@24 --to 25") == refuses(
      1,
      "1000000000000000000@24: that's more than 10^18 frames, which is too many to count",
    )
  })
}

test "a bad command line exits with 2" with scenarios {
  with_tool(() => {
    expect run_command("convert 1 --rate 30df")
      == refuses(2, "--rate 30df: drop-frame timecode only exists at 29.97, 59.94 and 119.88")
    expect run_command("convert 100 --rate 24 --to-start 10:00:00:00")
      == refuses(2, "--to-start needs --to")
    expect run_command("convert 1@24 --to 0")
      == refuses(2, "--to 0: a rate's numbers have to be from 1 to 4294967295")
    expect run_command("convert 1@24 --film 70mm")
      == refuses(2, "--film has to be one of 35mm, 16mm (see --help)")
  })
}
