# timecode

Converts among timecodes, frame numbers and feet-and-frames counts.
