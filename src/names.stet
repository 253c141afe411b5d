// What a file's name says about its place in the trace.

const suffix = ".trace"

pub type Number = Int where 0 <= it

pub fn is_trace_name(name: Str) -> Bool { not name.starts_with(".") and name.ends_with(suffix) }

// Returns the number in a trace file's name, such as 7 for nvme0-007.trace.
pub fn number_in(name: Str) -> Number? {
  stem = name.trim_suffix(suffix)
  start = (stem.bytes.find_last_where(byte => not byte.is_digit()) else -1) + 1
  stem.bytes[start..].parse_digits(10)
}

// A chunk's position is its number less the first chunk's.
pub spec fn position_of(name: Str, first: Number) -> Int? {
  if name.starts_with(".") or not name.ends_with(suffix) { return none }
  number = try number_in(name)
  if number >= first { number - first } else { none }
}
