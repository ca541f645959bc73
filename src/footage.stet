// Film lengths in feet and frames.
must not panic

import cli
import ./frames { Frame, max_frame }

pub table Gauge | title: Str | frames_per_foot: Int {
  mm35          | "35mm"     | 16
  mm16          | "16mm"     | 40
}

pub Gauge is cli.Cli { mm35 as "35mm", mm16 as "16mm" }

// The sign applies to the whole length, so -1+08 is a foot and a half of 35 mm film before 0+00.
pub data Footage { is_negative: Bool = false, feet: Int, frames: Int } where feet >= 0, frames >= 0

pub Footage is Shown {
  fn text(self) -> Text {
    sign = if @is_negative { "-" } else { "" }
    "{sign}{@feet}+{@frames.zero_pad(2)}"
  }
}

pub data PastEndOfFoot { gauge: Gauge }

pub PastEndOfFoot is Shown {
  fn text(self) -> Text {
    "on {@gauge.title} film a foot's frames run from 0 to {@gauge.frames_per_foot - 1}"
  }
}

pub fn footage_of(frame: Frame, gauge: Gauge) -> Footage {
  claim frame_of(result, gauge) == frame
  claim result.is_negative == (frame < 0)  // So frame 0 is never -0+00.

  Footage {
    is_negative: frame < 0,
    feet: frame.abs() / gauge.frames_per_foot,
    frames: frame.abs() % gauge.frames_per_foot,
  }
}

pub fn frame_of(footage: Footage, gauge: Gauge) -> Frame {
  claim {
    foot = match gauge {
      :mm35 => 16
      :mm16 => 40
    }

    length = footage.feet * foot + footage.frames
    if footage.frames < foot and length <= max_frame {
      succeeds and result == if footage.is_negative { -length } else { length }
    } else {
      fails
    }
  }

  if footage.frames >= gauge.frames_per_foot { fail PastEndOfFoot { gauge } }
  count = i128(footage.feet) * gauge.frames_per_foot + footage.frames
  frames.checked(if footage.is_negative { -count } else { count })
}
