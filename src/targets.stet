// What --to and its options mean for each place, total or shot that's converted.
must only panic explicitly

import ./contexts { Context }
import ./rates { Rate, WrittenRate, is_same_speed }
import ./starts { Origin, ToStart }

// The rate to convert to, and the start there, which is the same moment as the other start.
pub data Target { rate: WrittenRate, start: ToStart, is_for_drop_frame_list: Bool = false }

// The target for the shots of a list that's read in this context.
pub fn Target.for_list(self, context: Context) -> Target {
  Target { ..self, is_for_drop_frame_list: context.is_among_drop_frame }
}

// The rate that's meant, for what's converted from this one.
pub fn Target.rate_for(self, from: Rate) -> Rate {
  claim is_same_speed(result, @rate.rate)
  claim if not @rate.is_bare() { result == @rate.rate }

  // A bare rate follows what it converts. A shot at a speed such as 24 has no numbering to follow,
  // so it goes by its list.
  @rate.resolve(if from.can_be_drop_frame() { from.is_drop_frame } else { @is_for_drop_frame_list })
}

// The start at that rate.
pub fn Target.origin_for(self, from: Rate) -> Origin { @start.at(from, @rate_for(from)) }
