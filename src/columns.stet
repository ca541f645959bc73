// The five numbers that are printed for a shot, at its own rate and at another.
must only panic explicitly

import ./frames { Frame }
import ./ranges { Conversion, Range, is_earlier, is_ordinary, is_ordinary_change }
import ./rates { Rate }
import ./shots { OutPoint, end_at }

// `out` and `handle_out` are out points, so what they name depends on --inclusive.
pub data Columns {
  start: Frame,
  out: Frame,
  length: Frame,
  handle_start: Frame,
  handle_out: Frame,
  rate: Rate,
}

pub fn at_own_rate(shot: Range, handles: Size, out_point: OutPoint) -> Columns {
  claim if succeeds {
    result.rate == shot.rate
      and result.start == shot.start
      and end_at(result.out, out_point) == shot.end
      and result.length == shot.end - shot.start
      and result.handle_start == result.start - handles
      and result.handle_out == result.out + handles
  }

  claim if is_ordinary(shot.start - handles, shot.end + handles) { succeeds }

  columns_of(shot, shot.with_handles(handles), out_point)
}

// Also returns where the shot's ends land. The handles are added before converting, so that none of
// them is lost either.
pub fn at_rate(
  shot: Range,
  handles: Size,
  out_point: OutPoint,
  rate: Rate,
) -> (Columns, Conversion) {
  claim if succeeds {
    (shown, conversion) = result
    (end, handle_end) = (end_at(shown.out, out_point), end_at(shown.handle_out, out_point))
    shown.rate == rate
      and just_covers(shown.start, end, rate, shot, 0)
      and just_covers(shown.handle_start, handle_end, rate, shot, handles)
      and shown.length == end - shown.start
      and conversion == shot.convert(rate)
  }

  claim if is_ordinary(shot.start - handles, shot.end + handles)
      and is_ordinary_change(shot.rate, rate) {
    succeeds
  }

  conversion = shot.convert(rate)
  padded = shot.with_handles(handles).convert(rate).range
  (columns_of(conversion.range, padded, out_point), conversion)
}

fn columns_of(range: Range, padded: Range, out_point: OutPoint) -> Columns {
  Columns {
    start: range.start,
    out: range.end - out_point.frames_before_end,
    length: range.length(),
    handle_start: padded.start,
    handle_out: padded.end - out_point.frames_before_end,
    rate: range.rate,
  }
}

// Whether the frames from `start` up to `end` hold all of the shot and `spare` frames at each of
// its ends, with less than a frame over at either.
pub spec fn just_covers(start: Int, end: Int, rate: Rate, shot: Range, spare: Int) -> Bool {
  (first, after) = (shot.start - spare, shot.end + spare)
  not is_earlier(first, shot.rate, start, rate)
    and is_earlier(first, shot.rate, start + 1, rate)
    and not is_earlier(end, rate, after, shot.rate)
    and is_earlier(end - 1, rate, after, shot.rate)
}
