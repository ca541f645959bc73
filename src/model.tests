// A slow, plain version of what the commands print. It counts time in ticks that divide every rate,
// and shares no code with the program.

const ticks_per_second = 1_200_000

// `skipped` is how many labels are left out of a minute that isn't a tenth.
pub table Speed | written: Str | ticks_per_frame: Int | labels: Int | digits: Int | skipped: Int {
  film          | "24"         | 50_000               | 24          | 2           | 0
  pal           | "25"         | 48_000               | 25          | 2           | 0
  half_pal      | "12.5"       | 96_000               | 13          | 2           | 0
  slow_film     | "23.976"     | 50_050               | 24          | 2           | 0
  non_drop      | "29.97ndf"   | 40_040               | 30          | 2           | 0
  drop          | "29.97df"    | 40_040               | 30          | 2           | 2
  double        | "59.94ndf"   | 20_020               | 60          | 2           | 0
  double_drop   | "59.94df"    | 20_020               | 60          | 2           | 4
  fourfold      | "119.88ndf"  | 10_010               | 120         | 3           | 0
  fourfold_drop | "119.88df"   | 10_010               | 120         | 3           | 8
  slides        | "2/3"        | 1_800_000            | 1           | 2           | 0
  sound         | "48000"      | 25                   | 48_000      | 5           | 0
}

pub table Film | written: Str | foot: Int {
  wide         | "35mm"       | 16
  narrow       | "16mm"       | 40
}

pub type Notation = timecode | frames | footage

fn spelled(frame: Int, notation: Notation, speed: Speed, film: Film) -> Text {
  match notation {
    :timecode => timecode(frame, speed)
    :frames => if speed.labels <= 120 and 10_000_000 <= frame <= 99_999_999 {
      "0{frame}"
    } else {
      "{frame}"
    }
    :footage => "{sign(frame)}{frame.abs() / film.foot}+{(frame.abs() % film.foot).zero_pad(2)}"
  }
}

fn sign(number: Int) -> Str {
  if number < 0 { "-" } else { "" }
}

fn frames_in_day(speed: Speed) -> Int { 24 * 60 * 60 * speed.labels - 24 * 54 * speed.skipped }

// Walks through the day a minute at a time.
fn timecode(frame: Int, speed: Speed) -> Text {
  in_day = frames_in_day(speed)
  var minute = 0, label = frame.floor_mod(in_day)
  while label >= 60 * speed.labels {
    label -= 60 * speed.labels
    minute += 1
    if minute % 10 != 0 { label += speed.skipped }
  }

  clock = [minute / 60, minute % 60, label / speed.labels].map(field => field.zero_pad(2)).join(":")
  separator = if speed.skipped > 0 { ";" } else { ":" }
  day = frame.floor_div(in_day)
  suffix = if day == 0 { "" } else if day > 0 { "+{day}d" } else { "{day}d" }
  "{clock}{separator}{(label % speed.labels).zero_pad(speed.digits)}{suffix}"
}

fn seconds(ticks: Int) -> Text {
  millisecond = ticks_per_second / 1000
  count = (ticks.abs() + millisecond / 2) / millisecond
  "{sign(ticks.sign() * count)}{count / 1000}.{(count % 1000).zero_pad(3)}"
}

// How much of a frame these ticks are.
fn fraction(ticks: Int, speed: Speed) -> Text {
  common = ticks.gcd(speed.ticks_per_frame)
  if ticks == 0 { "0" } else { "{ticks / common}/{speed.ticks_per_frame / common}" }
}

type MinuteOfDay = Int where 0 <= it < 24 * 60
type Second = Int where 0 <= it < 60
type FrameField = Int where 0 <= it <= 30

// A start as it's typed. One with a semicolon isn't typed on the keypad.
pub data Label {
  day: i8,
  minute: MinuteOfDay,
  second: Second,
  frame: FrameField,
  is_drop: Bool,
  is_keypad: Bool,
}

pub fn Label.text(self) -> Text {
  separator = if @is_drop { ";" } else { ":" }
  suffix = if @day > 0 { "+{@day}d" } else if @day < 0 { "{@day}d" } else { "" }
  if @is_keypad and not @is_drop {
    return eight_digits([@minute / 60, @minute % 60, @second, @frame]) + suffix
  }

  "{@minute / 60}:{@minute % 60}:{@second}{separator}{@frame}{suffix}"
}

fn eight_digits(fields: [Int]) -> Text { fields.map(field => field.zero_pad(2)).join("") }

// A value's timecode as it's typed on the keypad, at up to 120 frames a second. It keeps its colons
// if its frames need a third digit.
fn on_keypad(with_colons: Str) -> Text {
  day_at = with_colons.find_in(ascii_set("+-")) else with_colons.size
  fields = with_colons[..day_at].split(':').map(field => field.to_int() else panic("not a field"))
  if fields[3] > 99 { return with_colons }
  eight_digits(fields) + with_colons[day_at..]
}

// It returns none if the speed can't use the label.
fn Label.frame_at(self, speed: Speed) -> Int? {
  if @frame >= speed.labels or (@is_drop and speed.skipped == 0) { return none }
  @in_its_second(@frame, speed)
}

// Looks through its second at `to` for a label that's as far through as this one is at `from`.
fn Label.carried_over(self, from: Speed, to: Speed) -> Int? {
  for field in 0..to.labels {
    if field * from.labels == @frame * to.labels { return @in_its_second(field, to) }
  }

  none
}

// The frame of its second that has this last field. It counts the frames of each minute before it.
fn Label.in_its_second(self, field: Int, speed: Speed) -> Int? {
  in_minute = @second * speed.labels + field - left_out(@minute, speed)
  if in_minute < 0 { return none }

  var frame = Int(@day) * frames_in_day(speed) + in_minute
  for minute in 0..@minute { frame += 60 * speed.labels - left_out(minute, speed) }
  frame
}

fn left_out(minute: Int, speed: Speed) -> Int {
  if minute % 10 == 0 { 0 } else { speed.skipped }
}

// A label near this one that every speed has.
fn Label.mended(self) -> Label { Label { ..self, second: 1, frame: 0, is_drop: false } }

// The options for a start, each of which may be left out.
pub data Reel {
  start: Label? = none,
  first_frame: u32? = none,
  to_start: Label? = none,
  to_first_frame: u32? = none,
}

pub fn Reel.options(self, has_to: Bool) -> Text {
  var options = ""
  if @start is some(label) { options.add(" --start '{label.text()}'") }
  if @first_frame is some(number) { options.add(" --first-frame {number}") }
  if has_to and @to_start is some(label) { options.add(" --to-start '{label.text()}'") }
  if has_to and @to_first_frame is some(number) { options.add(" --to-first-frame {number}") }
  options
}

// The frame that places count from, itself counted from 00:00:00:00, and the number that it's
// given.
pub data Zero { frame: Int = 0, number: Int = 0 }

fn start_of(label: Label?, number: u32?, speed: Speed) -> Zero? {
  frame = if label is some(given) { try given.frame_at(speed) } else { 0 }
  Zero { frame, number: number else 0 }
}

pub fn Reel.find_start(self, speed: Speed) -> Zero? { start_of(@start, @first_frame, speed) }

pub fn Reel.find_to_start(self, from: Speed, to: Speed) -> Zero? {
  number = @to_first_frame else @first_frame
  if @to_start is none and @start is some(label) {
    return Zero { frame: try label.carried_over(from, to), number: number else 0 }
  }

  start_of(@to_start, number, to)
}

pub fn Reel.start_at(self, speed: Speed) -> Zero { @find_start(speed) else panic("unusable") }

pub fn Reel.to_start_at(self, from: Speed, to: Speed) -> Zero {
  @find_to_start(from, to) else panic("unusable")
}

// This reel, with its labels mended if a place at one of these speeds couldn't use them, there or
// at the speed that it's converted to.
pub fn Reel.usable_at(self, speeds: [Speed], target: fn(Speed) -> Speed?) -> Reel {
  is_usable = speeds.all(speed => @find_start(speed) is not none)
    and speeds.all(speed => if target(speed) is some(to) {
      @find_to_start(speed, to) is not none
    } else {
      true
    })

  if is_usable { return self }

  Reel {
    ..self,
    start: @start.map(label => label.mended()),
    to_start: @to_start.map(label => label.mended()),
  }
}

// What a place is spelled from. Its timecode doesn't depend on the start.
fn Zero.count(self, frame: Int, notation: Notation) -> Int {
  match notation {
    :timecode => frame
    :frames => @number + (frame - @frame)
    :footage => frame - @frame
  }
}

pub fn Zero.spelled(self, frame: Int, notation: Notation, speed: Speed, film: Film) -> Text {
  spelled(@count(frame, notation), notation, speed, film)
}

pub fn Zero.ticks_to(self, frame: Int, speed: Speed) -> Int {
  (frame - @frame) * speed.ticks_per_frame
}

// What convert, add and subtract print, with single spaces between the columns.
pub type Sheet { film: Film, rows: List<Text> = [], notes: List<Text> = [] }

pub fn Sheet.new(film: Film) -> Sheet {
  Sheet { film, rows: ["rate timecode frame {film.written} seconds"] }
}

pub fn Sheet.show_frame(edit self, title: Str, frame: Int, speed: Speed, start: Zero) {
  cells = Notation.all.map(notation => start.spelled(frame, notation, speed, @film)).join(" ")
  @rows.push("{title} {speed.written} {cells} {seconds(start.ticks_to(frame, speed))}".trim())
}

// The ticks are counted from the start.
pub fn Sheet.show_time(edit self, ticks: Int, speed: Speed, start: Zero) {
  frame = start.frame + ticks.floor_div(speed.ticks_per_frame)
  past = ticks.floor_mod(speed.ticks_per_frame)
  if past == 0 { return @show_frame("equals", frame, speed, start) }

  @show_frame("between", frame, speed, start)
  @show_frame("and", frame + 1, speed, start)
  numbers = [frame, frame + 1].map(side => start.spelled(side, :frames, speed, @film))
  way = "{fraction(past, speed)} of the way from frame {numbers.join(" to ")}"
  @notes.push("At {speed.written} it lands {way}.")
}

pub fn Sheet.lines(self) -> List<Text> { @rows + @notes }

// A shot's first and last frames, and what the command line says about it.
pub data Shot {
  first: Int,
  last: Int,
  speed: Speed,
  handles: Int,
  is_inclusive: Bool,
  film: Film,
  reel: Reel,
}

pub fn Shot.out_point(self, last: Int) -> Int {
  if @is_inclusive { last } else { last + 1 }
}

fn Shot.ticks_to(self, frame: Int) -> Int { @reel.start_at(@speed).ticks_to(frame, @speed) }

// The first and last frames at `to` that overlap the shot with this many spare frames.
fn Shot.overlapping(self, spare: Int, to: Speed, start: Zero) -> (Int, Int) {
  (first_tick, last_tick) = (@ticks_to(@first - spare), @ticks_to(@last + spare + 1) - 1)
  (
    start.frame + first_tick.floor_div(to.ticks_per_frame),
    start.frame + last_tick.floor_div(to.ticks_per_frame),
  )
}

fn Shot.rows(self, name: Str, speed: Speed, start: Zero) -> List<Text> {
  (first, last) = @overlapping(0, speed, start)
  (first_spare, last_spare) = @overlapping(@handles, speed, start)
  points = [first, @out_point(last), first_spare, @out_point(last_spare)]
  out = if @is_inclusive { "last" } else { "out" }
  var rows: List<Text> = ["{name} at {speed.written} in {out} length handle in handle {out}"]
  for notation in Notation.all {
    title = if notation is :footage { @film.written } else { notation.name }
    var cells = points.map(frame => start.spelled(frame, notation, speed, @film))
    cells.insert(2, spelled(last - first + 1, notation, speed, @film))
    rows.push("{title} {cells.join(" ")}")
  }

  rows
}

// What shots prints for it, with single spaces between the columns.
pub fn Shot.lines(self, name: Str, to: Speed?) -> List<Text> {
  var lines = @rows(name, @speed, @reel.start_at(@speed))
  speed = to else return lines
  start = @reel.to_start_at(@speed, speed)
  lines.append(@rows(name, speed, start))
  (first, last) = @overlapping(0, speed, start)
  before = @ticks_to(@first) - start.ticks_to(first, speed)
  after = start.ticks_to(last + 1, speed) - @ticks_to(@last + 1)
  if before > 0 or after > 0 {
    (head, tail) = (fraction(before, speed), fraction(after, speed))
    lines.push(
      "Rounding outward at {speed.written} adds {head} of a frame before the shot and {tail} after it."
    )
  }

  lines
}

// The speeds that have both numberings, and one that doesn't.
pub table Family | decimal: Str | ratio: Str    | non_drop: Speed | drop: Speed? {
  video          | "29.97"      | "60000/2002"  | :non_drop       | :drop
  double         | "59.94"      | "60000/1001"  | :double         | :double_drop
  fourfold       | "0119.880"   | "120000/1001" | :fourfold       | :fourfold_drop
  slow_film      | "23.976"     | "24000/1001"  | :slow_film      | none
}

pub table Suffix | written: Str {
  bare           | ""
  df             | "df"
  ndf            | "ndf"
}

// A rate as it's typed. A df is left out at a speed that has no drop-frame.
pub data TypedRate { family: Family, is_ratio: Bool, suffix: Suffix }

pub fn TypedRate.text(self) -> Text {
  speed = if @is_ratio { @family.ratio } else { @family.decimal }
  if @suffix is :df and @family.drop is none { speed } else { "{speed}{@suffix.written}" }
}

// `if_bare` says whether it's drop-frame when it has no suffix.
pub fn TypedRate.speed(self, if_bare: Bool) -> Speed {
  is_drop = @suffix is :df or (@suffix is :bare and if_bare)
  if is_drop { @family.drop else @family.non_drop } else { @family.non_drop }
}

pub table Form | notation: Notation {
  colons       | :timecode
  semicolon    | :timecode
  keypad       | :timecode
  frames       | :frames
  footage      | :footage
}

// The form that leaves a value as it's printed, with a semicolon just if it's drop-frame.
pub fn Form.as_printed(notation: Notation) -> Form {
  match notation {
    :timecode => :semicolon
    :frames => :frames
    :footage => :footage
  }
}

pub fn Form.retyped(self, printed: Str) -> Text {
  match self {
    :colons => printed.replace(";", ":")
    :keypad => on_keypad(printed.replace(";", ":"))
    :semicolon | :frames | :footage => printed
  }
}

// How a value is typed. A semicolon is left out where it would be refused.
pub data Typing { form: Form, rate: TypedRate }

fn Typing.speed_alone(self) -> Speed { @rate.speed(@form is :semicolon) }

pub fn has_drop_frame(group: [Typing]) -> Bool {
  group.any(typing => typing.speed_alone().skipped > 0)
}

// `group` is all the values of its sum or its list.
pub fn Typing.is_refused(self, group: [Typing]) -> Bool {
  @form is :colons | :keypad
    and @rate.suffix is :bare
    and @rate.family.drop is not none
    and has_drop_frame(group)
}

pub fn Typing.speed(self, group: [Typing]) -> Speed {
  if @form.notation is :timecode { @speed_alone() } else { @rate.speed(has_drop_frame(group)) }
}

// How a shot's two ends are typed. They're at one speed.
pub data ShotTyping { in_point: Typing, out_form: Form, out_suffix: Suffix }

pub fn ShotTyping.out(self) -> Typing {
  Typing { form: @out_form, rate: TypedRate { ..@in_point.rate, suffix: @out_suffix } }
}

pub fn ShotTyping.ends(self) -> List<Typing> { [@in_point, @out()] }

pub fn ShotTyping.is_refused(self, group: [Typing]) -> Bool {
  are_timecodes = @ends().all(end => end.form.notation is :timecode)
  @ends().any(end => end.is_refused(group))
    or (are_timecodes and @in_point.speed_alone() != @out().speed_alone())
}

pub fn ShotTyping.speed(self, group: [Typing]) -> Speed {
  timecode_end = @ends().first_where(end => end.form.notation is :timecode)
  (timecode_end else @in_point).speed(group)
}

pub fn TypedRate.target_for(self, converted: Speed) -> Speed { @speed(converted.skipped > 0) }

// `group` is all the values of the shot's list. Among drop-frame ones, only ndf makes a shot
// non-drop.
pub fn TypedRate.target_in_list(self, shot: Speed, group: [Typing]) -> Speed {
  @speed(has_drop_frame(group) and shot is not :non_drop | :double | :fourfold)
}
