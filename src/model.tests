// A slow, plain version of what the commands print. It counts time in ticks that divide every rate,
// and shares no code with the program.

const ticks_per_second = 1_200_000

// `skipped` is how many labels are left out of a minute that isn't a tenth.
pub table Speed | written: Str | ticks_per_frame: Int | labels: Int | digits: Int | skipped: Int {
  film          | "24"         | 50_000               | 24          | 2           | 0
  pal           | "25"         | 48_000               | 25          | 2           | 0
  half_pal      | "12.5"       | 96_000               | 13          | 2           | 0
  slow_film     | "23.976"     | 50_050               | 24          | 2           | 0
  non_drop      | "29.97ndf"   | 40_040               | 30          | 2           | 0
  drop          | "29.97df"    | 40_040               | 30          | 2           | 2
  double        | "59.94ndf"   | 20_020               | 60          | 2           | 0
  double_drop   | "59.94df"    | 20_020               | 60          | 2           | 4
  fourfold      | "119.88ndf"  | 10_010               | 120         | 3           | 0
  fourfold_drop | "119.88df"   | 10_010               | 120         | 3           | 8
  slides        | "2/3"        | 1_800_000            | 1           | 2           | 0
  sound         | "48000"      | 25                   | 48_000      | 5           | 0
}

pub table Film | written: Str | foot: Int {
  wide         | "35mm"       | 16
  narrow       | "16mm"       | 40
}

pub type Notation = timecode | frames | footage

pub fn spelled(frame: Int, notation: Notation, speed: Speed, film: Film) -> Text {
  match notation {
    :timecode => timecode(frame, speed)
    :frames => "{frame}"
    :footage => "{sign(frame)}{frame.abs() / film.foot}+{(frame.abs() % film.foot).zero_pad(2)}"
  }
}

fn sign(number: Int) -> Str {
  if number < 0 { "-" } else { "" }
}

// Walks through the day a minute at a time.
fn timecode(frame: Int, speed: Speed) -> Text {
  in_day = 24 * 60 * 60 * speed.labels - 24 * 54 * speed.skipped
  var minute = 0, label = frame.floor_mod(in_day)
  while label >= 60 * speed.labels {
    label -= 60 * speed.labels
    minute += 1
    if minute % 10 != 0 { label += speed.skipped }
  }

  clock = [minute / 60, minute % 60, label / speed.labels].map(field => field.zero_pad(2)).join(":")
  separator = if speed.skipped > 0 { ";" } else { ":" }
  day = frame.floor_div(in_day)
  suffix = if day == 0 { "" } else if day > 0 { "+{day}d" } else { "{day}d" }
  "{clock}{separator}{(label % speed.labels).zero_pad(speed.digits)}{suffix}"
}

fn seconds(ticks: Int) -> Text {
  millisecond = ticks_per_second / 1000
  count = (ticks.abs() + millisecond / 2) / millisecond
  "{sign(ticks.sign() * count)}{count / 1000}.{(count % 1000).zero_pad(3)}"
}

// How much of a frame these ticks are.
fn fraction(ticks: Int, speed: Speed) -> Text {
  common = ticks.gcd(speed.ticks_per_frame)
  if ticks == 0 { "0" } else { "{ticks / common}/{speed.ticks_per_frame / common}" }
}

// What convert, add and subtract print, with single spaces between the columns.
pub type Sheet { film: Film, rows: List<Text> = [], notes: List<Text> = [] }

pub fn Sheet.new(film: Film) -> Sheet {
  Sheet { film, rows: ["rate timecode frame {film.written} seconds"] }
}

pub fn Sheet.show_frame(edit self, title: Str, frame: Int, speed: Speed) {
  cells = Notation.all.map(notation => spelled(frame, notation, speed, @film)).join(" ")
  @rows.push("{title} {speed.written} {cells} {seconds(frame * speed.ticks_per_frame)}".trim())
}

pub fn Sheet.show_time(edit self, ticks: Int, speed: Speed) {
  (frame, past) = (ticks.floor_div(speed.ticks_per_frame), ticks.floor_mod(speed.ticks_per_frame))
  if past == 0 { return @show_frame("equals", frame, speed) }

  @show_frame("between", frame, speed)
  @show_frame("and", frame + 1, speed)
  way = "{fraction(past, speed)} of the way from frame {frame} to {frame + 1}"
  @notes.push("At {speed.written} it lands {way}.")
}

pub fn Sheet.lines(self) -> List<Text> { @rows + @notes }

// A shot's first and last frames, and what the command line says about it.
pub data Shot { first: Int, last: Int, speed: Speed, handles: Int, is_inclusive: Bool, film: Film }

pub fn Shot.out_point(self, last: Int) -> Int {
  if @is_inclusive { last } else { last + 1 }
}

// The first and last frames at `to` that overlap the shot with this many spare frames.
fn Shot.overlapping(self, spare: Int, to: Speed) -> (Int, Int) {
  first_tick = (@first - spare) * @speed.ticks_per_frame
  last_tick = (@last + spare + 1) * @speed.ticks_per_frame - 1
  (first_tick.floor_div(to.ticks_per_frame), last_tick.floor_div(to.ticks_per_frame))
}

fn Shot.rows(self, name: Str, speed: Speed) -> List<Text> {
  (first, last) = @overlapping(0, speed)
  (first_spare, last_spare) = @overlapping(@handles, speed)
  cells = [first, @out_point(last), last - first + 1, first_spare, @out_point(last_spare)]
  out = if @is_inclusive { "last" } else { "out" }
  var rows: List<Text> = ["{name} at {speed.written} in {out} length handle in handle {out}"]
  for notation in Notation.all {
    title = if notation is :footage { @film.written } else { notation.name }
    rows.push("{title} {cells.map(frame => spelled(frame, notation, speed, @film)).join(" ")}")
  }

  rows
}

// What shots prints for it, with single spaces between the columns.
pub fn Shot.lines(self, name: Str, to: Speed?) -> List<Text> {
  speed = to else return @rows(name, @speed)
  var lines = @rows(name, @speed) + @rows(name, speed)
  (first, last) = @overlapping(0, speed)
  before = @first * @speed.ticks_per_frame - first * speed.ticks_per_frame
  after = (last + 1) * speed.ticks_per_frame - (@last + 1) * @speed.ticks_per_frame
  if before > 0 or after > 0 {
    (head, tail) = (fraction(before, speed), fraction(after, speed))
    lines.push(
      "Rounding outward at {speed.written} adds {head} of a frame before the shot and {tail} after it."
    )
  }

  lines
}

// The speeds that have both numberings, and one that doesn't.
pub table Family | decimal: Str | ratio: Str    | non_drop: Speed | drop: Speed? {
  video          | "29.97"      | "60000/2002"  | :non_drop       | :drop
  double         | "59.94"      | "60000/1001"  | :double         | :double_drop
  fourfold       | "0119.880"   | "120000/1001" | :fourfold       | :fourfold_drop
  slow_film      | "23.976"     | "24000/1001"  | :slow_film      | none
}

pub table Suffix | written: Str {
  bare           | ""
  df             | "df"
  ndf            | "ndf"
}

// A rate as it's typed. A df is left out at a speed that has no drop-frame.
pub data TypedRate { family: Family, is_ratio: Bool, suffix: Suffix }

pub fn TypedRate.text(self) -> Text {
  speed = if @is_ratio { @family.ratio } else { @family.decimal }
  if @suffix is :df and @family.drop is none { speed } else { "{speed}{@suffix.written}" }
}

// `if_bare` says whether it's drop-frame when it has no suffix.
pub fn TypedRate.speed(self, if_bare: Bool) -> Speed {
  is_drop = @suffix is :df or (@suffix is :bare and if_bare)
  if is_drop { @family.drop else @family.non_drop } else { @family.non_drop }
}

pub table Form | notation: Notation {
  colons       | :timecode
  semicolon    | :timecode
  frames       | :frames
  footage      | :footage
}

// How a value is typed. A semicolon is left out where it would be refused.
pub data Typing { form: Form, rate: TypedRate }

fn Typing.speed_alone(self) -> Speed { @rate.speed(@form is :semicolon) }

pub fn Typing.text(self, frame: Int, default_rate: TypedRate) -> Text {
  body = spelled(frame, @form.notation, @speed_alone(), :wide)
  rate = if @rate.text() == default_rate.text() { "" } else { "@{@rate.text()}" }
  if @form is :colons { body.replace(";", ":") + rate } else { body + rate }
}

pub fn has_drop_frame(group: [Typing]) -> Bool {
  group.any(typing => typing.speed_alone().skipped > 0)
}

// `group` is all the values of its sum or its list.
pub fn Typing.is_refused(self, group: [Typing]) -> Bool {
  @form is :colons
    and @rate.suffix is :bare
    and @rate.family.drop is not none
    and has_drop_frame(group)
}

pub fn Typing.speed(self, group: [Typing]) -> Speed {
  if @form.notation is :timecode { @speed_alone() } else { @rate.speed(has_drop_frame(group)) }
}

// How a shot's two ends are typed. They're at one speed.
pub data ShotTyping { start: Typing, out_form: Form, out_suffix: Suffix }

pub fn ShotTyping.out(self) -> Typing {
  Typing { form: @out_form, rate: TypedRate { ..@start.rate, suffix: @out_suffix } }
}

pub fn ShotTyping.ends(self) -> List<Typing> { [@start, @out()] }

pub fn ShotTyping.is_refused(self, group: [Typing]) -> Bool {
  are_timecodes = @ends().all(end => end.form.notation is :timecode)
  @ends().any(end => end.is_refused(group))
    or (are_timecodes and @start.speed_alone() != @out().speed_alone())
}

pub fn ShotTyping.speed(self, group: [Typing]) -> Speed {
  timecode_end = @ends().first_where(end => end.form.notation is :timecode)
  (timecode_end else @start).speed(group)
}

pub fn TypedRate.target_for(self, converted: Speed) -> Speed { @speed(converted.skipped > 0) }
