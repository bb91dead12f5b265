// The part of a capture that's reported.

// Samples are numbered from 1, at the start of the capture.
pub type SampleNumber = Int where it >= 1

// Both ends are included. By default it's the whole capture, since none reaches the largest number.
pub data Stretch { start: SampleNumber = 1, end: SampleNumber = Int.max_value() }
