// The five numbers that are printed for a shot, at its own rate and at another.
must only panic explicitly

import ./frames { Frame }
import ./ranges { Conversion, Range, is_earlier, is_ordinary, is_ordinary_change }
import ./rates { Rate }
import ./shots { OutPoint, end_at }

// `out_frame` and `handle_out` are out points, so what they name depends on --inclusive.
pub data Columns {
  in_frame: Frame,
  out_frame: Frame,
  length: Frame,
  handle_in: Frame,
  handle_out: Frame,
  rate: Rate,
}

pub fn at_own_rate(shot: Range, handles: Size, out_point: OutPoint) -> Columns {
  claim if succeeds {
    result.rate == shot.rate
      and result.in_frame == shot.in_frame
      and end_at(result.out_frame, out_point) == shot.end
      and result.length == shot.end - shot.in_frame
      and result.handle_in == result.in_frame - handles
      and result.handle_out == result.out_frame + handles
  }

  claim if is_ordinary(shot.in_frame - handles, shot.end + handles) { succeeds }

  columns_of(shot, shot.with_handles(handles), out_point)
}

// Also returns where the shot's ends land. The handles are added before converting, so that none of
// them is lost either.
pub fn at_rate(
  shot: Range,
  handles: Size,
  out_point: OutPoint,
  rate: Rate,
) -> (Columns, Conversion) {
  claim if succeeds {
    (shown, conversion) = result
    (end, handle_end) = (end_at(shown.out_frame, out_point), end_at(shown.handle_out, out_point))
    shown.rate == rate
      and just_covers(shown.in_frame, end, rate, shot, 0)
      and just_covers(shown.handle_in, handle_end, rate, shot, handles)
      and shown.length == end - shown.in_frame
      and conversion == shot.convert(rate)
  }

  claim if is_ordinary(shot.in_frame - handles, shot.end + handles)
      and is_ordinary_change(shot.rate, rate) {
    succeeds
  }

  conversion = shot.convert(rate)
  padded = shot.with_handles(handles).convert(rate).range
  (columns_of(conversion.range, padded, out_point), conversion)
}

fn columns_of(range: Range, padded: Range, out_point: OutPoint) -> Columns {
  Columns {
    in_frame: range.in_frame,
    out_frame: range.end - out_point.frames_before_end,
    length: range.length(),
    handle_in: padded.in_frame,
    handle_out: padded.end - out_point.frames_before_end,
    rate: range.rate,
  }
}

// Whether the frames from `in_frame` up to `end` hold all of the shot and `spare` frames at each of
// its ends, with less than a frame over at either.
pub spec fn just_covers(in_frame: Int, end: Int, rate: Rate, shot: Range, spare: Int) -> Bool {
  (first, after) = (shot.in_frame - spare, shot.end + spare)
  not is_earlier(first, shot.rate, in_frame, rate)
    and is_earlier(first, shot.rate, in_frame + 1, rate)
    and not is_earlier(end, rate, after, shot.rate)
    and is_earlier(end - 1, rate, after, shot.rate)
}
