// Every word that each command prints for drawn values, compared with the model.
import server/scenarios
import ../model { Film, Reel, Speed, TypedRate }
import ./commands {
  ExactShot, ExactValue, Sum, Options, To, TypedShot, TypedValue, convert_command, group_of, listed,
  shots_command, sum_command,
}

data ExactOptions { rate: Speed, to: Speed?, film: Film, reel: Reel }

fn ExactOptions.options(self) -> Options {
  Options { rate: @rate.written, to: @to.map(speed => To.exact(speed)), film: @film, reel: @reel }
}

test "convert prints what the model does" (value: ExactValue, drawn: ExactOptions) with scenarios {
  convert_command([value.operand()], drawn.options()).expect_its_table()
}

test "add and subtract print what the model does" (
  first: ExactValue,
  second: ExactValue,
  more: List<ExactValue>,
  drawn: ExactOptions,
) with scenarios {
  terms = ([first, second] + more).map(term => term.operand())
  sum_command(each(Sum.all), terms, drawn.options()).expect_its_table()
}

test "shots prints what the model does" (
  first: ExactShot,
  more: List<ExactShot>,
  handles: u8,
  is_inclusive: Bool,
  drawn: ExactOptions,
) with scenarios {
  shots = [first] + more
  list = List.filled_by(shots.size, number => shots[number].listed("sh{number}"))
  shots_command(list, Options { ..drawn.options(), handles, is_inclusive }).expect_its_table()
}

test "convert at rates as they're typed prints what the model does" (
  first: TypedValue,
  more: List<TypedValue>,
  to: TypedRate,
  reel: Reel,
) with scenarios {
  // Each value is taken on its own.
  places = ([first] + more).map(value => value.operand([value.typing]))
  convert_command(places, Options { rate: places[0].rate, to: :typed(to), reel }).expect_its_table()
}

test "a sum at rates as they're typed prints what the model does" (
  first: TypedValue,
  second: TypedValue,
  more: List<TypedValue>,
  to: TypedRate?,
  reel: Reel,
) with scenarios {
  // The values that would be refused are given an ndf.
  var values = [first, second] + more
  group = values.map(value => value.typing)
  for edit value in values {
    if value.typing.is_refused(group) { value.typing.rate.suffix = :ndf }
  }

  terms = values.map(value => value.operand(group))
  options = Options { rate: terms[0].rate, to: to.map(typed => To.typed(typed)), reel }
  sum_command(each(Sum.all), terms, options).expect_its_table()
}

test "a list at rates as they're typed prints what the model does" (
  drawn: List<TypedShot>,
  rate: TypedRate,
  to: TypedRate?,
  reel: Reel,
) with scenarios {
  // The lines that would be refused are left out, along with any drop-frame values that they have.
  all_ends = group_of(drawn)
  list = drawn.filter(shot => not shot.typing.is_refused(all_ends))
  to_option = to.map(typed => To.typed_for_list(typed, group_of(list)))
  shots_command(listed(list), Options { rate: rate.text(), to: to_option, reel }).expect_its_table()
}
