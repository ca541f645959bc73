// The one way that a test builds a command from drawn values, and the table that it should print.
import server/scenarios { CommandResult, run_command }
import ../main { printed_lines, with_tool }
import ../model {
  Film, Form, Notation, Reel, Sheet, Shot, ShotTyping, Speed, TypedRate, Typing, Zero,
}

// A command's arguments and input, and the lines that the model gives for it if it isn't refused.
pub data Command { arguments: Text, input: Text = "", table: List<Text> }

pub fn Command.run(self) -> CommandResult { run_command(@arguments, input: @input) }

pub fn Command.expect_its_table(self) {
  with_tool(() => { expect printed_lines(@arguments, @input) == @table })
}

// What's given to --to. In a list, a bare rate depends on all of the list's values.
pub type To = exact(Speed) | typed(TypedRate) | typed_for_list(TypedRate, List<Typing>)

fn To.text(self) -> Text {
  match self {
    :exact(speed) => speed.written
    :typed(rate) | :typed_for_list(rate, _) => rate.text()
  }
}

fn To.speed_for(self, converted: Speed) -> Speed {
  match self {
    :exact(speed) => speed
    :typed(rate) => rate.target_for(converted)
    :typed_for_list(rate, group) => rate.target_in_list(converted, group)
  }
}

// An option that's none is left off the command line. The last two are only for shots.
pub data Options {
  rate: Text,
  to: To? = none,
  film: Film? = none,
  reel: Reel = Reel {},
  handles: u8? = none,
  is_inclusive: Bool = false,
}

pub fn Options.arguments(self, command: Str, operands: [Text] = []) -> Text {
  var arguments = "{command} --rate {@rate}"
  for operand in operands { arguments.add(" '{operand}'") }
  if @to is some(to) { arguments.add(" --to {to.text()}") }
  if @film is some(film) { arguments.add(" --film {film.written}") }
  if @handles is some(count) { arguments.add(" --handles {count}") }
  if @is_inclusive { arguments.add(" --inclusive") }
  arguments + @reel.options(@to is not none)
}

fn Options.film_in_use(self) -> Film { @film else :wide }

// These options, with starts that a place at each of the speeds can use.
fn Options.usable_at(self, speeds: [Speed]) -> Options {
  Options { ..self, reel: @reel.usable_at(speeds, speed => @to?.speed_for(speed)) }
}

// Shows where a time since the start lands at --to, if that's given.
fn Options.show_at_to(self, edit sheet: Sheet, ticks: Int, from: Speed) {
  speed = @to?.speed_for(from) else return
  sheet.show_time(ticks, speed, @reel.to_start_at(from, speed))
}

// A value of a command: the frame and the speed that it means, and how it and its rate are typed.
pub data Operand { frame: Int, speed: Speed, form: Form, rate: Text }

// It's written with its own rate unless that's the one that --rate gives.
pub fn Operand.text(self, options: Options, start: Zero = Zero {}) -> Text {
  printed = start.spelled(@frame, @form.notation, @speed, options.film_in_use())
  @form.retyped(printed) + if @rate == options.rate { "" } else { "@{@rate}" }
}

pub fn convert_command(places: [Operand], drawn: Options) -> Command {
  options = drawn.usable_at(places.map(place => place.speed))
  var operands = List<Text>(), table = List<Text>()
  for place in places {
    start = options.reel.start_at(place.speed)
    operands.push(place.text(options, start))

    var sheet = Sheet(options.film_in_use())
    sheet.show_frame("value", place.frame, place.speed, start)
    options.show_at_to(edit sheet, start.ticks_to(place.frame, place.speed), place.speed)
    if not table.is_empty() { table.push("") }
    table.append(sheet.lines())
  }

  Command { arguments: options.arguments("convert", operands), table }
}

pub table Sum | symbol: Str | sign: Int {
  add         | "+"         | 1
  subtract    | "-"         | -1
}

// The first term is a place, and the others are lengths.
pub fn sum_command(sum: Sum, terms: [Operand], drawn: Options) -> Command {
  place = terms[0]
  options = drawn.usable_at([place.speed])
  start = options.reel.start_at(place.speed)
  var operands: List<Text> = [place.text(options, start)]
  var sheet = Sheet(options.film_in_use()), ticks = start.ticks_to(place.frame, place.speed)
  sheet.show_frame("", place.frame, place.speed, start)
  for length in terms[1..] {
    operands.push(length.text(options))
    sheet.show_frame(sum.symbol, length.frame, length.speed, Zero {})
    ticks += sum.sign * length.frame * length.speed.ticks_per_frame
  }

  sheet.show_time(ticks, place.speed, start)
  options.show_at_to(edit sheet, ticks, place.speed)
  Command { arguments: options.arguments(sum.name, operands), table: sheet.lines() }
}

// A shot of a list: its first and last frames, and the speed that it's numbered at.
pub data ListedShot { name: Text, first: Operand, last: Operand, speed: Speed }

pub fn ListedShot.line(self, options: Options, start: Zero = Zero {}) -> Text {
  out_point = Operand { ..@last, frame: @modeled(options).out_point(@last.frame) }
  "{@name} {@first.text(options, start)} {out_point.text(options, start)}\n"
}

fn ListedShot.modeled(self, options: Options) -> Shot {
  Shot {
    first: @first.frame,
    last: @last.frame,
    speed: @speed,
    handles: options.handles else 8,
    is_inclusive: options.is_inclusive,
    film: options.film_in_use(),
    reel: options.reel,
  }
}

pub fn shots_command(list: [ListedShot], drawn: Options) -> Command {
  options = drawn.usable_at(list.map(shot => shot.speed))
  var input = "", table = List<Text>()
  for shot in list {
    input.add(shot.line(options, options.reel.start_at(shot.speed)))
    if not table.is_empty() { table.push("") }
    table.append(shot.modeled(options).lines(shot.name, options.to?.speed_for(shot.speed)))
  }

  Command { arguments: options.arguments("shots"), input, table }
}

// Tests draw two kinds of values and shots. These first ones are at any of the model's speeds, and
// are typed just as they're printed, so their numbering is never in doubt.
pub data ExactValue { frame: i32, speed: Speed, notation: Notation }

pub data ExactShot { in_point: ExactValue, more_frames: u16, out_notation: Notation }

pub fn ExactValue.operand(self) -> Operand {
  Operand { frame: @frame, speed: @speed, form: Form.as_printed(@notation), rate: @speed.written }
}

pub fn ExactShot.listed(self, name: Str) -> ListedShot {
  first = @in_point.operand()
  last = Operand {
    ..first,
    frame: first.frame + @more_frames,
    form: Form.as_printed(@out_notation),
  }

  ListedShot { name, first, last, speed: first.speed }
}

// These are typed in any form, at rates that may be bare. So what one means depends on its `group`,
// which is all the values of its sum or its list.
pub data TypedValue { frame: i32, typing: Typing }

pub data TypedShot { first: i32, more_frames: u16, typing: ShotTyping }

fn typed_operand(frame: Int, typing: Typing, group: [Typing]) -> Operand {
  Operand { frame, speed: typing.speed(group), form: typing.form, rate: typing.rate.text() }
}

pub fn TypedValue.operand(self, group: [Typing]) -> Operand {
  typed_operand(@frame, @typing, group)
}

pub fn TypedShot.listed(self, name: Str, group: [Typing]) -> ListedShot {
  ListedShot {
    name,
    first: typed_operand(@first, @typing.in_point, group),
    last: typed_operand(Int(@first) + @more_frames, @typing.out(), group),
    speed: @typing.speed(group),
  }
}

pub fn group_of(list: [TypedShot]) -> List<Typing> { list.flat_map(shot => shot.typing.ends()) }

pub fn listed(list: [TypedShot]) -> List<ListedShot> {
  group = group_of(list)
  List.filled_by(list.size, number => list[number].listed("sh{number}", group))
}
