// The options that decide which requests are measured. They're fixed for a whole run.
//
// The spec functions and the tests' model read these fields, but don't call the methods, so that a
// slip in one of those can't change the code and its check together.
import ./histogram { Nanoseconds }

// What a second submit of an open tag means. When it's `lossy`, the first one's completion was
// dropped. When it's `strict`, both may be in flight.
pub type Mode = strict | lossy

pub data Measuring {
  mode: Mode = :strict,
  from: Nanoseconds = 0,      // when the warm-up ends
  starts_late: Bool = false,  // --first is above 0, so the trace may begin inside a record.
}

pub fn Measuring.is_warm_up(self, submit_time: Nanoseconds) -> Bool { submit_time < @from }

// Returns whether this line's time may have lost its first digits to a chunk that isn't read. Those
// that are left look like a whole time.
pub fn Measuring.may_be_truncated(self, line: Int) -> Bool { @starts_late and line == 1 }
