// Why a place that's printed reads back as the same frame.
part of places

pub proof fn a_place_reads_back(
  frame: Frame,
  written: WrittenRate,
  start: Start,
  notation: Notation,
  gauge: Gauge,
) {
  spec place = Value { frame, rate: written.rate }

  claim if start.at(written.rate) returns origin
      and text(place, notation, origin, gauge) returns printed {
    notations.notation_of(printed, written.rate) == notation
      and parse(printed, printing.on_its_own(written, gauge), start) returns back
      and back == place
  }

  if start.at(written.rate) returns origin
      and frames.checked(frame + start_in(notation, origin)) returns count {
    match notation {
      :timecode => printing.a_timecode_reads_back(count, written, gauge)
      :number => printing.a_frame_number_reads_back(count, written, gauge)
      :footage => printing.footage_reads_back(count, written, gauge)
    }
  }
}
