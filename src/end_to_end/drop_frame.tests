// What a drop-frame value does to the other values of its sum or its list.
import server/scenarios { run_command }
import ../main { digits_need_df_or_ndf, needs_df_or_ndf, printed_lines, prints, refuses, with_tool }
import ../model { TypedRate }
import ./commands {
  Options, Sum, To, TypedShot, TypedValue, group_of, listed, shots_command, sum_command,
}

test "a frame number added to a drop-frame timecode gives one label in either order"
    with scenarios {
  with_tool(() => {
    operands = each("'01:00:00;00' 100", "100 '01:00:00;00'", "6+04 '01:00:00;00'")
    rows = printed_lines("add {operands} --rate 29.97")
    expect rows[3] == "equals 29.97df 01:00:03;10 107992 6749+08 3603.333"
    expect rows.any(row => row.ends_with("29.97df 00:00:03;10 100 6+04 3.337"))
  })
}

test "a colon typed for a semicolon is refused in a sum, unless the rate says ndf" with scenarios {
  with_tool(() => {
    expect run_command("subtract '01:00:04;00' 01:00:00:00 --rate 29.97")
      == refuses(1, "01:00:00:00: {needs_df_or_ndf}")
    expect run_command("subtract '01:00:04;00' 01:00:00:00@29.97ndf --rate 29.97") == prints("""
              rate      timecode      frame     35mm   seconds
              29.97df   01:00:04;00  108012  6750+12  3604.000
      -       29.97ndf  01:00:00:00  108000  6750+00  3603.600
      equals  29.97df   00:00:00;12      12     0+12     0.400
      """)
  })
}

test "a sum is refused just when it has a drop-frame value and colons at a bare rate" (
  first: TypedValue,
  second: TypedValue,
  more: List<TypedValue>,
) with scenarios {
  values = [first, second] + more
  (group, options) = (values.map(value => value.typing), Options { rate: first.typing.rate.text() })
  with_tool(() => {
    ran = sum_command(each(Sum.all), values.map(value => value.operand(group)), options).run()
    if values.first_where(value => value.typing.is_refused(group)) is some(bad) {
      typed = bad.operand(group).text(options)
      reason = if typed.has(':') { needs_df_or_ndf } else { digits_need_df_or_ndf }
      expect ran == refuses(1, "{typed}: {reason}")
    } else {
      expect ran.exit_code == 0
    }
  })
}

test "a shot in frame numbers is labeled like the drop-frame shots around it" with scenarios {
  with_tool(() => {
    rows = printed_lines("shots --rate 29.97", "sh010 107892 108012\nsh020 01:00:04;00 108132\n")
    expect rows[0] == "sh010 at 29.97df in out length handle in handle out"
    expect rows[1] == "timecode 01:00:00;00 01:00:04;00 00:00:04;00 00:59:59;22 01:00:04;08"
  })
}

test "a line typed with colons among drop-frame lines is refused" with scenarios {
  with_tool(() => {
    input = "sh010 01:00:00:00 01:00:04:00\nsh020 01:00:04;00 01:00:08;00\n"
    expect run_command("shots --rate 29.97", input: input) == refuses(1, """
      line 1: 01:00:00:00: {needs_df_or_ndf}
      timecode: 1 bad line, so no shots were printed
      """)
  })
}

test "a drop-frame point counts on a bad line too" with scenarios {
  with_tool(() => {
    bad = each("b 00:01:00;00 2000", "b 01:00:00;00", "b 10 5@59.94df", "b 0 00:00:01;00 more")
    ran = run_command("shots -r 29.97", input: "a 01:00:00:00 01:00:04:00\n{bad}\n")
    expect ran.stderr.starts_with("timecode: line 1: 01:00:00:00: {needs_df_or_ndf}\n")
    expect ran.stderr.ends_with("timecode: 2 bad lines, so no shots were printed\n")
  })
}

test "a name, a comment or an unused --rate isn't a drop-frame value" with scenarios {
  with_tool(() => {
    shot = "01:00:00:00@29.97 01:00:04:00@29.97"
    input = each("a;b {shot}", "a@29.97df {shot}", "a {shot} # 1;00", "# 01:00:00;00\na {shot}")
    expect run_command("shots -r {each("29.97", "29.97df")}", input: input).exit_code == 0
  })
}

test "each line with colons at a bare rate is reported if the list has a drop-frame value" (
  first: TypedShot,
  more: List<TypedShot>,
) with scenarios {
  list = [first] + more
  group = group_of(list)
  var bad_lines = List<Text>()
  for index, shot in list {
    if shot.typing.is_refused(group) { bad_lines.push("{index + 1}") }
  }

  with_tool(() => {
    ran = shots_command(listed(list), Options { rate: first.typing.in_point.rate.text() }).run()
    reports = ran.stderr.lines().filter_map(line => line.strip_prefix("timecode: line "))
    expect reports.map(message => "{message.cut(':').0}") == bad_lines
    expect ran.exit_code == if bad_lines.is_empty() { 0 } else { 1 }
    expect ran.stdout.is_empty() == not bad_lines.is_empty()
  })
}

// Each line is drawn with its place in the other order.
test "the order of a list's lines changes no table, nor whether it's refused" (
  drawn: List<(TypedShot, u8)>,
  rate: TypedRate,
  to: TypedRate?,
) with scenarios {
  shots = drawn.map(((shot, _)) => shot)
  list = listed(shots)
  other_order = List.filled_by(list.size, at => at).sorted_by(at => drawn[at].1)
  to_option = to.map(typed => To.typed_for_list(typed, group_of(shots)))
  options = Options { rate: rate.text(), to: to_option }

  with_tool(() => {
    ran = shots_command(list, options).run()
    moved = shots_command(other_order.map(at => list[at]), options).run()
    expect moved.exit_code == ran.exit_code
    expect sorted_tables(moved.stdout) == sorted_tables(ran.stdout)
  })
}

fn sorted_tables(printed: Str) -> List<Text> {
  printed.trim().split_text("\n\n").map(shown => "{shown}").sorted()
}
