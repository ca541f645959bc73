// What depends only on the time since the start.
part of places

// A moment lands exactly as long after the --to start as it was after the start. What's printed
// for the frame there is that far from the --to start, since it reads back.
pub proof fn a_change_of_rate_keeps_the_time_since_the_start(
  given: Str,
  context: Context,
  start: Start,
  to: Rate,
) {
  claim if parse(given, context, start) returns place
      and Instant.of(place.frame, place.rate).land(to) returns landing {
    value = values.parse(given, context)
    is_where_it_lands(landing, distance(given, value, start.at(value.rate)), value.rate, to)
  }

  if parse(given, context, start) returns place { landing_is_exact(place, to) }
}

proof fn landing_is_exact(place: Value, to: Rate) {
  claim if Instant.of(place.frame, place.rate).land(to) returns landing {
    is_where_it_lands(landing, place.frame, place.rate, to)
  }
}

// The start's label has no say in a place's frame number or its feet.
pub proof fn only_timecodes_move_with_the_start(
  place: Value,
  notation: Notation,
  origin: Origin,
  moved: Origin,
  gauge: Gauge,
) {
  require notation is not :timecode, moved.number == origin.number
  claim if text(place, notation, origin, gauge) returns printed {
    text(place, notation, moved, gauge) returns same and same == printed
  }
}
