// What holds between the lines of a list.
part of shots

// If one of a list's shots is drop-frame, another is only non-drop if it was written with ndf.
pub proof fn nothing_slips_into_non_drop(
  list: [List<u8>],
  defaults: Defaults,
  start: Start,
  out_point: OutPoint,
  one: Size,
  other: Size,
) {
  require one < list.size, other < list.size

  spec context = context_for(list, defaults)

  claim if parse_line(list[one], context, start, out_point) returns some(first)
      and parse_line(list[other], context, start, out_point) returns some(second)
      and first.range.rate.is_drop_frame
      and has_two_numberings(second.range.rate)
      and not second.range.rate.is_drop_frame {
    list[other].utf8() is some(text)
      and unicode.words(text) is [_, in_text, out_text, ..]
      and is_written_non_drop(in_text, out_text, second.range.rate, defaults)
  }
}

// A bare --to is drop-frame just when the list has a drop-frame value, but for a shot that ndf made
// non-drop. So only ndf can put both numberings in one list.
pub proof fn a_bare_to_follows_the_list(
  list: [List<u8>],
  defaults: Defaults,
  start: Start,
  out_point: OutPoint,
  to_text: Str,
  to_start: ToStart,
  at: Size,
) {
  require at < list.size

  spec context = context_for(list, defaults)

  claim if rates.parse(to_text) returns to
      and to.is_bare()
      and parse_line(list[at], context, start, out_point) returns some(shot) {
    (rate, target) = (shot.range.rate, Target { rate: to, start: to_start }.for_list(context))
    list[at].utf8() is some(text)
      and unicode.words(text) is [_, in_text, out_text, ..]
      and target.rate_for(rate).is_drop_frame
        == (context.is_among_drop_frame
          and not (has_two_numberings(rate)
            and is_written_non_drop(in_text, out_text, rate, defaults)))
  }
}

// Each of its timecodes has ndf, and so does its in point if it has none.
spec fn is_written_non_drop(in_text: Str, out_text: Str, rate: Rate, defaults: Defaults) -> Bool {
  (if is_written_as_timecode(out_text, rate) { contexts.says_non_drop(out_text, defaults) })
    and if is_written_as_timecode(in_text, rate) or not is_written_as_timecode(out_text, rate) {
      contexts.says_non_drop(in_text, defaults)
    }
}

// A line's shot depends on the other lines only through this context.
pub proof fn the_order_of_lines_is_ignored(
  list: [List<u8>],
  moved: [List<u8>],
  defaults: Defaults,
) {
  require is_permutation(list, moved)
  claim context_for(moved, defaults) == context_for(list, defaults)
}

// Moving a shot and its start by the same number of frames leaves its range as it was. Its lengths
// and its rounding come from that range alone.
pub proof fn a_shot_moves_with_its_start(
  in_text: Str,
  out_text: Str,
  start: Start,
  moved_in: Str,
  moved_out: Str,
  moved_start: Start,
  context: Context,
  out_point: OutPoint,
) {
  require moved_start.number == start.number

  claim if parse_range(in_text, out_text, context, start, out_point) returns range
      and start.at(range.rate) returns origin
      and moved_start.at(range.rate) returns moved_origin
      and is_moved(in_text, moved_in, origin, moved_origin, context)
      and is_moved(out_text, moved_out, origin, moved_origin, context) {
    parse_range(moved_in, moved_out, context, moved_start, out_point) returns same and same == range
  }

  if parse_range(in_text, out_text, context, start, out_point) returns range
      and start.at(range.rate) returns origin
      and moved_start.at(range.rate) returns moved_origin {
    a_point_moves_with_its_start(in_text, moved_in, origin, moved_origin, context)

    // The same goes for the out point, so both ends of the range stay where they were.
    a_point_moves_with_its_start(out_text, moved_out, origin, moved_origin, context)
  }
}

// A timecode is moved by writing another. A frame number or feet already move with the start.
fn is_moved(text: Str, moved: Str, from: Origin, to: Origin, context: Context) -> Bool {
  before = values.parse(text, context) catch _ { return false }
  if before.notation is not :timecode { return moved == text }
  after = values.parse(moved, context) catch _ { return false }
  after.notation is :timecode
    and after.rate == before.rate
    and after.frame - before.frame == to.frame - from.frame
}

proof fn a_point_moves_with_its_start(
  text: Str,
  moved: Str,
  from: Origin,
  to: Origin,
  context: Context,
) {
  require to.number == from.number
  claim if is_moved(text, moved, from, to, context) and values.parse(text, context) returns before {
    values.parse(moved, context) returns after
      and after.rate == before.rate
      and after.notation == before.notation
      and distance(moved, after, to) == distance(text, before, from)
  }
}
