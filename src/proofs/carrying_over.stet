// What becomes of a start at the --to rate, when there's no --to-start.
part of starts

// It's in the same second of the same day, and as far through it. So no timecode at --to slips.
pub proof fn a_start_keeps_its_part_of_a_second(start: Start, from: Rate, to: Rate) {
  claim if start.at(from) returns origin and ToStart.inherited(start).at(from, to) returns carried {
    here = timecodes.timecode_of(origin.frame, from)
    there = timecodes.timecode_of(carried.frame, to)
    reads_as_same_time(here, from, there, to) and carried.number == origin.number
  }

  if start.rescaled_timecode(from, to) returns timecode {
    timecodes.a_frame_gives_back_its_timecode(timecode, to)
  }
}

// It's only refused if the --to rate has no such timecode.
pub proof fn a_start_carries_over_if_it_can(start: Start, from: Rate, there: Timecode, to: Rate) {
  claim if start.at(from) returns origin
      and reads_as_same_time(timecodes.timecode_of(origin.frame, from), from, there, to)
      and timecodes.frame_of(there, to) returns frame {
    ToStart.inherited(start).at(from, to) returns carried and carried.frame == frame
  }
}

spec fn reads_as_same_time(a: Timecode, a_rate: Rate, b: Timecode, b_rate: Rate) -> Bool {
  a.day == b.day
    and labels.seconds_shown(a.label) == labels.seconds_shown(b.label)
    and a.label.frames * labels.per_second(b_rate) == b.label.frames * labels.per_second(a_rate)
}
