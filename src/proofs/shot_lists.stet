// What holds between the lines of a list.
part of shots

// If one of a list's shots is drop-frame, another is only non-drop if it was written with ndf.
pub proof fn nothing_slips_into_non_drop(
  list: [List<u8>],
  given: Defaults,
  start: Start,
  out_point: OutPoint,
  one: Size,
  other: Size,
) {
  require one < list.size, other < list.size

  spec defaults = defaults_for(list, given)

  claim if parse_line(list[one], defaults, start, out_point) returns some(first)
      and parse_line(list[other], defaults, start, out_point) returns some(second)
      and first.range.rate.is_drop_frame
      and has_two_numberings(second.range.rate)
      and not second.range.rate.is_drop_frame {
    list[other].utf8() is some(text)
      and text.words().list() is [_, in_text, out_text, ..]
      and is_written_non_drop(in_text, out_text, given)
  }
}

// Each of its timecodes has ndf, and so does its in point if it has none.
spec fn is_written_non_drop(in_text: Str, out_text: Str, given: Defaults) -> Bool {
  (if values.is_timecode(out_text) { values.says_non_drop(out_text, given) })
    and if values.is_timecode(in_text) or not values.is_timecode(out_text) {
      values.says_non_drop(in_text, given)
    }
}

// A line's shot depends on the other lines only through these defaults.
pub proof fn the_order_of_lines_is_ignored(list: [List<u8>], moved: [List<u8>], given: Defaults) {
  require is_permutation(list, moved)
  claim defaults_for(moved, given) == defaults_for(list, given)
}
